fn india() -> Zone {
  zone.parse_posix("IST-5:30") else panic("that's a valid rule")
}

const monday = Moment.from_seconds(1_803_904_200)

test "the list has each case that isn't up to date, by name" {
  kept = Kept.made_at(monday)
  cases: List<Case> = [
    Case { name: "OS-5", outcome: :unfinished(:run_ended), kept: :undated },
    Case { name: "OS-1", outcome: :copied, kept },
    Case { name: "OS-3", outcome: :postponed(:open_for_writing("OS-3/order")), kept: :nothing },
    Case { name: "OS-2", outcome: :postponed(:changing), kept },
    Case { name: "OS-4", outcome: :gone(:removed), kept },
    Case { name: "OS-6", outcome: :unchanged, kept },
  ]
  expect not is_complete(cases)
  expect text(cases, monday + 24h, india()).lines() == [
    "Evening copy of 2027-03-02 18:00 IST",
    "1 copied, 1 unchanged, 3 left behind, 1 gone",
    "postponed\tOS-2\tit kept changing\tcopy made 2027-03-01 18:00 IST",
    "postponed\tOS-3\tOS-3/order is open for writing\tno copy",
    "gone\tOS-4\tit's no longer in the typists' tree\tcopy made 2027-03-01 18:00 IST",
    "unfinished\tOS-5\tthe run ended first\tcopy of unknown date",
  ]
}

test "a name can't add a line or a column" {
  expect line(Case { name: "वाद\n1\t", outcome: :failed("a\nb"), kept: :unreadable }, india())
    == "failed\tवाद�1�\ta�b\tcopy can't be read"
}

test last_column {
  :case, :nothing, india()    => "no copy"
  :case, :branch, india()     => "-"
  :branch, :undated, india()  => "-"
  :unknown, :nothing, india() => "-"
  :unknown, :undated, india() => "copy of unknown date"
}
