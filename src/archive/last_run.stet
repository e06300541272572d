// When the last run began. States are dated and removed by the clock, so a run whose clock is far
// from that time is refused.
part of archive

const last_run_file = "{own_folder}/last-run"
const most_behind = 1h
const most_ahead = 40 * 24h

// Whether a run that's beginning takes the clock on trust.
pub type ClockCheck = trusted | against_last_run(now: Moment)

pub data ClockJump { now: Moment, last_run: Moment }

spec fn is_near(now: Moment, last_run: Moment) -> Bool {
  last_run - now <= 1h and now - last_run <= 960h
}

spec fn has_checked_clock(clock: ClockCheck) -> Bool {
  if clock is :against_last_run(now) { check_clock(_, now) returned _ }
}

fn check_clock(folder: io.Folder, now: Moment) {
  claim never uses files except [files.read]
  claim (fails ClockJump) == any read_last_run returned saved { not is_near(now, saved) }

  last_run = read_last_run(folder) catch e {
    if e.reason is not :missing { warn("can't check the clock by", e) }
    return
  }

  if now < last_run - most_behind or now > last_run + most_ahead {
    fail ClockJump { now, last_run }
  }
}

fn read_last_run(folder: io.Folder) -> Moment {
  states.parse_date(folder.read(last_run_file)) else fail folder.error(last_run_file, :invalid)
}

// A failure costs only the next run's check, so this run goes on.
pub fn Archive.remember_start(self, started: Moment) {
  @folder.save(last_run_file, "{started.micros()}") catch e { warn("can't save", e) }
}
