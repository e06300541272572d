test level_of {
  "2027", 1            => :at_cases
  "2027", 2            => :above_cases
  "2027/OS-1", 2       => :at_cases
  "2027/OS-1/order", 2 => :inside_case
}

test is_branch {
  "2027", 2, true        => true
  "cause-list", 2, false => false
  "2027/OS-1", 2, true   => false
}

test is_below {
  "2027/OS-1", "2027"  => true
  "2027", "."          => true
  "2027", "2027"       => false
  "20270/OS-1", "2027" => false
  "2027", "2027/OS-1"  => false
}
