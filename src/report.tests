test "the list has each case that isn't up to date, by name" {
  cases: List<Case> = [
    Case { name: "OS-5", outcome: :unfinished },
    Case { name: "OS-1", outcome: :copied },
    Case { name: "OS-3", outcome: :postponed(:open_for_writing("OS-3/order")) },
    Case { name: "OS-2", outcome: :postponed(:changing) },
    Case { name: "OS-4", outcome: :gone },
    Case { name: "OS-6", outcome: :unchanged },
  ]
  expect not is_complete(cases)
  expect text(cases).lines() == [
    "1 copied, 1 unchanged, 3 left behind, 1 gone",
    "postponed\tOS-2\tit kept changing",
    "postponed\tOS-3\tOS-3/order is open for writing",
    "gone\tOS-4\tit's no longer in the typists' tree",
    "unfinished\tOS-5\tthe run ended first",
  ]
}

test "a name can't add a line or a column" {
  expect line(Case { name: "वाद\n1\t", outcome: :failed("a\nb") }) == "failed\tवाद�1�\ta�b"
}
