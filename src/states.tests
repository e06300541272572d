test "a label reads back from its name" (label: Label) { expect parse_label(label.name()) == label }

test "no other name is taken for a label" {
  expect parse_label(
    each("name", "", "1_2", "1_2_3_x", "1_2_3_4_x", "1_2_3_4_5_6", "01_2_3", "1_2_3.old")
  ) is none
}

test "an exchange is named as earlier versions of the program named it" {
  (name, exchange) = each(
    ("1_2_3", Exchange.over),
    ("1_2_3_0", :begun(:same_file)),
    ("1_2_3_4", :begun(:separate(4, none))),
    ("1_2_3_4_5", :begun(:separate(4, 5))),
    ("1_2_3_uncertain", :uncertain),
  )
  expect parse_label(name)?.exchange == exchange
}
