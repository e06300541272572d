// The times that --history shows, and that --at takes.
import zone { Zone }

// A way to write a local time, and how long a span that names.
table Form | pattern: Str        | span: Duration {
  day      | "%Y-%m-%d"          | 24h
  minute   | "%Y-%m-%d %H:%M"    | 1m
  second   | "%Y-%m-%d %H:%M:%S" | 1s
}

const instant = 1us

pub fn text(moment: Moment, local: Zone) -> Text { local.format(Form.second.pattern, moment) }

// The last instant of a day, a minute or a second. It's none if `written` is none of those.
pub fn end_of(written: Str, local: Zone) -> Moment? {
  for form in Form.all {
    start = zone.parse(form.pattern, written)?.local_time() else continue

    // The parser lets some slips pass, such as a missing digit or a 60th second.
    if Zone.new_utc().to_moment(start) is not :unique(as_utc) { return none }
    if zone.format(form.pattern, as_utc) != written { return none }

    return match local.to_moment(try start.plus(form.span - 1s)) {
      :unique(last_second) | :ambiguous(_, last_second) => last_second + 1s - instant
      :skipped(before_jump, _) => (try local.next_change(before_jump)) - instant
    }
  }

  none
}
