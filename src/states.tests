test "a label reads back from its name" (label: Label) { expect parse_label(label.name()) == label }

test "no other name is taken for a label" {
  expect parse_label(
    each("name", "", "1_2", "1_2_3_x", "1_2_3_4_x", "1_2_3_4_5_6", "01_2_3", "1_2_3.old")
  ) is none
}
