// What became of each case, and the list of those that weren't brought up to date.
import printf
import zone { Zone }
import ./archive { Kept }
import ./listing { Role }
import ./survey { Fingerprint }
import ./visit { Unrest }

pub type Outcome =
  | copied
  | unchanged
  | gone(Loss)
  | postponed(Unrest)
  | failed(reason: Text)
  | unfinished(Lateness)

// An emptied case is still in the tree, so a look needs its state to tell whether it has changed.
pub type Loss = removed | emptied(Fingerprint)

pub type Lateness = run_ended | changed_later

pub data Case { name: Text, outcome: Outcome, kept: Kept, role: Role = :case }

const time_pattern = "%Y-%m-%d %H:%M %Z"

// Whether the typists may have work in the case that the copy lacks.
pub table is_behind(outcome: Outcome) -> Bool {
  :copied or :unchanged or :gone(_)             => false
  :postponed(_) or :failed(_) or :unfinished(_) => true
}

// Why a case is on the list, or none if it isn't.
fn explanation(outcome: Outcome) -> Text? {
  match outcome {
    :copied | :unchanged => none
    :gone(:removed) => "it's no longer in the typists' tree"
    :gone(:emptied(_)) => "it has been emptied"
    :postponed(:changing) => "it kept changing"
    :postponed(:open_for_writing(path)) => "{path} is open for writing"
    :postponed(:no_room) => "the backup disk was full"
    :failed(reason) => reason
    :unfinished(:run_ended) => "the run ended first"
    :unfinished(:changed_later) => "it changed after its turn"
  }
}

pub fn is_complete(cases: [Case]) -> Bool {
  claim result == every case in cases { case.outcome is :copied | :unchanged | :gone(_) }

  not cases.any(case => is_behind(case.outcome))
}

// A line for each case that isn't up to date, with tabs between its columns.
fn lines(cases: [Case], local: Zone) -> List<Text> {
  claim result.size == cases.count(case => case.outcome is not :copied | :unchanged)
  claim every case in cases {
    if line(case, local) is some(listed) { result.has(listed) }
  }

  cases.filter_map(case => line(case, local))
}

fn line(case: Case, local: Zone) -> Text? {
  claim (result is none) == (case.outcome is :copied | :unchanged)
  claim if result is some(listed) { listed.contains(printf.replace_control_chars(case.name)) }

  why = try explanation(case.outcome)
  columns: List<Text> = [
    case.outcome.name,
    case.name,
    why,
    last_column(case.role, case.kept, local),
  ]
  columns.map(column => printf.replace_control_chars(column)).join("\t")
}

// Only a case's line tells of a copy. Where the tree doesn't show what a name is, its copy does.
fn last_column(role: Role, kept: Kept, local: Zone) -> Text {
  match (role, kept) {
    (:branch, _) | (_, :branch) | (:unknown, :nothing) => "-"
    (_, :nothing) => "no copy"
    (_, :made_at(time)) => "copy made {local.format(time_pattern, time)}"
    (_, :undated) => "copy of unknown date"
    (_, :unreadable) => "copy can't be read"
    (_, :cleared) => "copy cleared"
  }
}

fn heading(started: Moment, local: Zone) -> Text {
  "Evening copy of {local.format(time_pattern, started)}\n"
}

// Stands in for the report during a run, so that after a crash nobody goes by yesterday's.
pub fn placeholder(started: Moment, local: Zone) -> Text {
  "{heading(started, local)}This run hasn't finished, so any case may be at an earlier state.\n"
}

pub fn text(cases: [Case], started: Moment, local: Zone) -> Text {
  claim every case in cases {
    if line(case, local) is some(listed) { result.contains(listed) }
  }

  copied = cases.count(case => case.outcome is :copied)
  unchanged = cases.count(case => case.outcome is :unchanged)
  behind = cases.count(case => is_behind(case.outcome))
  gone = cases.count(case => case.outcome is :gone(_))
  var report = heading(started, local)
  report += "{copied} copied, {unchanged} unchanged, {behind} left behind, {gone} gone\n"
  list = lines(cases.sorted_by(case => case.name[..]), local)
  for at, listed in list {
    invariant every done in list[..at] { report.contains(done) }

    report.add("{listed}\n")
  }

  report
}
