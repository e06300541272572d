fn rule(posix: Str) -> Zone { zone.parse_posix(posix) else panic("that's a valid rule") }

// The instant after `end_of`, in UTC.
fn after(written: Str, posix: Str) -> Text? {
  end_of(written, rule(posix)).map(end => zone.format("%F %T%.f", end + instant))
}

const india = "IST-5:30"
const london = "GMT0BST,M3.5.0/1,M10.5.0"

test after {
  "2027-03-01", india           => "2027-03-01 18:30:00"
  "2027-03-01 18:04", india     => "2027-03-01 12:35:00"
  "2027-03-01 18:04:11", india  => "2027-03-01 12:34:12"
  "2028-02-29", india           => "2028-02-29 18:30:00"
  "9999-12-31", india           => "9999-12-31 18:30:00"

  // The clocks skip from 1:00 to 2:00 on the first of these days, and go back on the second.
  "2027-03-28 00:59", london    => "2027-03-28 01:00:00"
  "2027-03-28 01:00:00", london => "2027-03-28 01:00:00"
  "2027-03-28 01:59", london    => "2027-03-28 01:00:00"
  "2027-03-28", london          => "2027-03-28 23:00:00"
  "2027-10-31 01:30", london    => "2027-10-31 01:31:00"
  "2027-10-31", london          => "2027-11-01 00:00:00"
}

test "a malformed time is refused" {
  written = each(
    "",
    "today",
    "2027-02-30",
    "2027-3-1",
    "27-03-01",
    "2027-03",
    "2027-03-01 ",
    " 2027-03-01",
    "2027-03-01 18",
    "2027-03-01 24:00",
    "2027-03-01 8:04",
    "2027-03-0118:04",
    "2027-03-01T18:04",
    "2027-03-01 18:04:60",
    "2027-03-01 18:04:11.5",
    "2027-03-01 18:04:11 IST",
  )
  expect end_of(written, rule(india)) is none
}

test "a time that's shown ends within a second of its moment" (micros: u32, seconds: u32) {
  moment = Moment.from_seconds(seconds) + instant * micros
  expect end_of(text(moment, rule(india)), rule(india)) is some(end) and moment <= end < moment + 1s
}
