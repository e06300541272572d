// The command that brings states of cases back, into a new folder.
import file_details
import io
import printf
import system
import zone
import ./archive { Archive }
import ./exit
import ./states
import ./survey
import ./transfer
import ./when

type Outcome = restored | missing | failed(reason: Text)

data Case { name: Text, outcome: Outcome }

table Doubt   | message: Str {
  which_state | "a run broke off, and it can no longer be told which copy was in place then"
}

pub table Mistake | message: Str {
  inside_copy     | "TO can't be inside COPY"
  bad_time        | "--at has to be a time, such as 2027-03-01, 2027-03-01 18:04 or 2027-03-01 18:04:11"
}

pub fn bring_back(from: Path, to: Path, name: Str, at: Str?) -> u8 {
  // Nothing is made inside COPY.
  claim before file_details.make_folder(path, _, _) {
    any io.is_within(inner, outer) returned false {
      identical(inner, path) and identical(outer, from)
    }
  }

  claim if succeeds {
    last run returned done and (result == 0) == every case in done { case.outcome is :restored }
  }

  time: Moment? = match at {
    some(written) => when.end_of(written, zone.local(system.time_zone())) else fail Mistake.bad_time
    none => none
  }

  cases = {
    store = archive.open_to_read(from)
    if io.is_within(to, from) { fail Mistake.inside_copy }
    run(store, archive.name_from(name), time, to)
  }

  io.write_stdout(report(cases))
  if cases.all(case => case.outcome is :restored) { 0 } else { exit.left_behind }
}

// Restores the cases at or below `top`, as they were at that time, or else as they are now. A
// case that's been cleared is no longer among them, unless it's asked for by name or by time. It
// fails only before it has restored any.
fn run(store: Archive, top: Str, time: Moment?, to: Path) -> List<Case> {
  found = store.cases_under(top)
  if found.cases.is_empty() and found.unreadable.is_empty() { fail archive.Refusal.no_state }

  target = make_target(to)
  var cases = found.unreadable.map((name, e) => Case { name, outcome: :failed(e.unquoted()) })
  var branches = Set<Text>()
  drafts = prefix_for_drafts(found.cases)
  omits_cleared = time is none and found.cases != [top]
  for number, name in found.cases {
    outcome = {
      ending = restore_case(store, name, time, target, "{drafts}{number}", edit branches)
      if ending is :missing and omits_cleared and store.was_cleared(name) { continue }
      ending
    } catch failure {
      match failure {
        io.Error(e) => :failed(e.unquoted())
        Doubt(doubt) => :failed(doubt.message)
      }
    }

    cases.push(Case { name, outcome })
  }

  cases
}

// Fails if anything has that name.
fn make_target(to: Path) -> io.Folder {
  claim before io.Folder.open_to_edit(path) {
    any file_details.make_folder(made, _, _) returned _ { identical(made, path) }
  }

  claim if succeeds {
    any io.Folder.open_to_edit returned opened { opened == result }
  }

  file_details.make_folder(to, 0o700)
  io.Folder.open_to_edit(to)
}

// What begins the names that cases are built under, and none of their own.
fn prefix_for_drafts(names: [Text]) -> Text {
  var prefix = ".unfinished-"
  while names.any(name => name.starts_with(prefix)) { prefix += "-" }
  prefix
}

// Returns the state's path in COPY.
fn find_state(store: Archive, name: Str, time: Moment?) -> Text? {
  // No other state is given in place of the one from that time.
  claim if succeeds and time is some(then) {
    last Archive.states(_, name) returned found and match result {
      some(path) => any state in found {
        state.path == path and states.was_in_place(state, then) and not state.is_uncertain
      }
      none => every state in found { not states.was_in_place(state, then) }
    }
  }

  claim if succeeds and time is none and result is some(path) { path == "cases/{name}" }

  then = time else return store.current_copy(name)
  state = try states.at(store.states(name), then)
  if state.is_uncertain { fail Doubt.which_state }
  state.path
}

// The case is built as `draft`, and gets its own name only once it's whole.
fn restore_case(
  store: Archive,
  name: Str,
  time: Moment?,
  target: io.Folder,
  draft: Str,
  edit branches: Set<Text>,
) -> Outcome {
  claim before io.Folder.rename_new(_, from, to, _, _) {
    from == draft
      and to == name
      and last find_state(_, name, time) returned some(state)
      and last survey.of(store.folder, state) returned some(listed)
      and transfer.copy_case(store.folder, state, listed, target, draft, :backup, none) returned _
      and io.Folder.sync_all returned _
  }

  claim if succeeds {
    (result is :restored and io.Folder.rename_new returned _)
      or (result is :missing and find_state returned none)
  }

  state = find_state(store, name, time) else return :missing
  listed = store.survey(state)
  {
    transfer.copy_case(store.folder, state, listed, target, draft, :backup)
    target.sync_all(
      listed.entries.filter(entry => entry.kind is not :link).map(entry => "{draft}{entry.suffix}")
    )
    make_branches(store, name, target, edit branches)
    target.rename_new(draft, name)
  } catch e {
    // This makes room for the other cases. The first failure is the one to report.
    target.remove_tree(draft, durable: false) catch _ {}
    fail e
  }

  :restored
}

// Makes the folders above a case, apart from those that are `made` already.
fn make_branches(store: Archive, name: Str, target: io.Folder, edit made: Set<Text>) {
  parts = name.split('/').list()
  for count in 1..parts.size {
    branch = parts[..count].join("/")
    if made.has(branch) { continue }

    // It may have been taken out of COPY, with its cases' current copies.
    target.make_folders(branch, mode: 0o700)
    transfer.copy_folder_alone(store.folder, archive.place_of(branch), target, branch, :backup)
    made.add(branch)
  }
}

// The counts, and a line for each case that wasn't restored.
fn report(cases: [Case]) -> Text {
  lines = cases.sorted_by(case => case.name[..]).filter_map(case => line(case))
  "{cases.size - lines.size} restored, {lines.size} not restored\n{lines.join("")}"
}

fn line(case: Case) -> Text? {
  why: Str = match case.outcome {
    :restored => return none
    :missing => "no state from that time"
    :failed(reason) => reason
  }

  "{case.outcome.name}\t{printf.replace_control_chars(case.name)}\t{printf.replace_control_chars(why)}\n"
}
