// evening-copy SOURCE COPY
// evening-copy COPY --history CASE
// evening-copy COPY TO --restore NAME [--at WHEN]
import cli
import cores
import file_details
import io
import sockets
import system
import tasks
import zone
import ./archive
import ./clearing
import ./command_line { Options, Settings }
import ./evening
import ./history as case_history
import ./ledger
import ./listing
import ./pacing
import ./report
import ./restore
import ./transfer
import ./visit
import ./when

const exit_left_behind: u8 = 1
const exit_trouble: u8 = 2
pub const time_to_stop = 30s

table Mistake  | message: Str {
  nested       | "SOURCE and COPY can't be inside one another"
  inside_copy  | "TO can't be inside COPY"
  bad_time     | "--at has to be a time, such as 2027-03-01, 2027-03-01 18:04 or 2027-03-01 18:04:11"
  empty_source | listing.empty_source
}

fn open_folders(
  from: Path,
  to: Path,
  settings: Settings,
  started: Moment,
) -> (io.Folder, archive.Archive) {
  source = io.Folder.open_to_read(from)
  if io.is_within(to, from) or io.is_within(from, to) { fail Mistake.nested }
  if source.list_names().is_empty() { fail Mistake.empty_source }
  clock: archive.ClockCheck = if settings.trusts_clock {
    :trusted
  } else {
    :against_last_run(started)
  }

  (source, archive.open(to, settings.depth, settings.keep, clock))
}

fn run(from: Path, to: Path, settings: Settings) -> u8 {
  // The clock is checked unless the command line says to trust it.
  claim before archive.open(_, _, _, clock) {
    if settings.trusts_clock {
      clock is :trusted
    } else {
      any Clock.now returned now { clock == :against_last_run(now) }
    }
  }

  started = Clock.now()
  local = tasks.uncanceled(forever, () => zone.local(system.time_zone()))
  copy_tree(from, to, settings, started, local) catch archive.ClockJump(jump) {
    (now, last_run) = (when.text(jump.now, local), when.text(jump.last_run, local))
    times = "it's {now}, and the last run began at {last_run}"
    complain("the clock may be wrong: {times}. If it's right, run with --trust-clock")
  }
}

// A signal cancels this task. What the report needs is done even so, and the rest is cut short.
fn copy_tree(from: Path, to: Path, settings: Settings, started: Moment, local: zone.Zone) -> u8 {
  // Every case is paced as the command line says.
  claim before ledger.Ledger.new(pace, _) { pace == settings.pace }

  // The earlier report is gone before anything that may take long, and before any case is touched.
  claim before archive.Archive.prepare(_) { archive.Archive.withdraw_report returned _ }
  claim before evening.run(_, _, _, _, _, _) { archive.Archive.withdraw_report returned _ }

  // States are kept for as long as the command line says.
  claim before archive.open(_, _, keep, _) { keep == settings.keep }
  claim before archive.Archive.prepare(_) { archive.Archive.remember_keep returned _ }

  // No case is cleared but those that the command line names.
  claim before archive.Archive.clear(_, name) {
    settings.to_clear is some(top) and clearing.is_at_or_below(name, top)
  }

  // The report is made from all of the evening's cases.
  claim before conclude(_, cases, _, _) {
    any evening.settle returned ending { ending.0 == cases }
  }

  claim if succeeds { conclude returned result }

  (source, store) = tasks.uncanceled(forever, () => {
    (source, store) = open_folders(from, to, settings, started)
    store.withdraw_report(report.placeholder(started, local))
    store.remember_keep()
    store.remember_start(started)
    (source, store)
  })

  // After a signal no case is visited, so the next run can finish this.
  cores.without_blocking(() => store.prepare()) catch cores.Interrupted(_) {}

  evening.run(source, store, store.depth, settings.pace, settings.to_clear, cases => {
    conclude(store, cases, started, local)
  })
}

fn conclude(store: archive.Archive, cases: [report.Case], started: Moment, local: zone.Zone) -> u8 {
  claim last report.text(cases) returned text and publish(_, text) called
  claim (result == 0)
    == (publish returned _
      and every case in cases { case.outcome is :copied | :unchanged | :gone(_) })

  publish(store, report.text(cases, started, local)) catch e { return complain(e.unquoted()) }
  if report.is_complete(cases) { 0 } else { exit_left_behind }
}

fn publish(store: archive.Archive, text: Str) {
  claim io.write_stdout(text.bytes) called
  claim if succeeds {
    io.Folder.save(_, "report.txt", text.bytes) returned _ and io.write_stdout never failed
  }

  // A full disk is when the list is most needed, so it's printed even if it can't be saved.
  store.save_report(text) catch e {
    io.write_stdout(text)
    fail e
  }

  io.write_stdout(text)
}

fn complain(message: Str) -> u8 {
  io.report(exit_trouble, "evening-copy: {system.unquoted_line(message)}")
}

fn print_history(from: Path, name: Str) -> u8 {
  local = zone.local(system.time_zone())

  // COPY is let go first, so that a pager that's left open can't keep the evening's run out.
  text = case_history.text(archive.open_to_read(from), archive.name_from(name), local)
  io.write_stdout(text)
  0
}

fn bring_back(from: Path, to: Path, name: Str, at: Str?) -> u8 {
  // Nothing is made inside COPY.
  claim before file_details.make_folder(path, _, _) {
    any io.is_within(inner, outer) returned false {
      identical(inner, path) and identical(outer, from)
    }
  }

  claim if succeeds {
    last restore.run returned done
      and (result == 0) == every case in done { case.outcome is :restored }
  }

  time: Moment? = match at {
    some(written) => when.end_of(written, zone.local(system.time_zone())) else fail Mistake.bad_time
    none => none
  }

  cases = {
    store = archive.open_to_read(from)
    if io.is_within(to, from) { fail Mistake.inside_copy }
    restore.run(store, archive.name_from(name), time, to)
  }

  io.write_stdout(restore.report(cases))
  if cases.all(case => case.outcome is :restored) { 0 } else { exit_left_behind }
}

fn or_complain(
  command: fn() -> u8 fails io.Error | zone.UnknownZone | Mistake | archive.Refusal,
) -> u8 {
  command() catch failure {
    match failure {
      io.Error(e) => complain(e.unquoted())
      zone.UnknownZone(e) => complain("{e}")
      Mistake(mistake) => complain(mistake.message)
      archive.Refusal(refusal) => complain("can't use COPY: {refusal.message}")
    }
  }
}

fn main() -> u8 {
  command = cli.read<Options>("evening-copy").command() catch e { return cli.report(e) }
  match command {
    :history(from, name) => or_complain(() => print_history(from.path(), name))
    :restore(from, to, name, at) => or_complain(() => bring_back(from.path(), to.path(), name, at))

    // The limit acts like a signal, so that a case that has hung can't keep the next evening's run
    // out.
    :run(from, to, settings) => sockets.until_signal([:int, :term, :hup], time_to_stop, () => {
      tasks.limit_waits(
        settings.limit,
        () => or_complain(() => run(from.path(), to.path(), settings)),
      )
    }).0
  }
}

// ---- Claims about the whole program ----
// Stet takes these only in main's own file.

// These are all the ways in which the program changes a disk. The rules below confine each of them.
claim never uses files except [
  files.read,
  io.Folder.open_or_create,
  io.Folder.open_to_edit,
  file_details.make_folder,
  io.Folder.lock,
  io.Folder.sync,
  io.Folder.sync_all,
  io.Folder.sync_tree,
  io.Folder.swap,
  io.Folder.rename_new,
  io.Folder.save,
  io.Folder.remove,
  io.Folder.remove_tree,
  io.Folder.make_folders,
  file_details.set_metadata,
  file_details.make_hard_link_in,
  io.Folder.create_new,
  io.File.write_at,
  io.File.close,
  Disk.copy_range,
  FileControl.any_link_in,
]

// ---- Opening COPY and TO ----

// Only a run opens COPY to be changed.
claim before io.Folder.open_or_create(path) {
  any cli.read<Options>(_, _, _, _, _) returned options {
    options.history is none
      and options.restore is none
      and options.destination is some(to)
      and identical(path, to.path())
  }
}

// That run is the one that the command line asks for.
claim before run(_, _, settings) { Options.command returned :run(_, _, settings) }

// COPY isn't opened for a --keep that has a part in m.
claim before io.Folder.open_or_create(_) {
  any cli.read<Options>(_, _, _, _, _) returned options {
    options.keep is not some(typed) or not command_line.has_part_in_m(typed)
  }
}

// Signals are caught from before COPY is opened.
claim before archive.open(_, _, _, _) inside sockets.until_signal { true }

// The only other folder that's opened so is a restore's TO, once it has been made, new and private.
claim before file_details.make_folder(path, mode, _) {
  mode == 0o700 and any cli.read<Options>(_, _, _, _, _) returned options {
    options.history is none
      and options.restore is not none
      and options.destination is some(to)
      and identical(path, to.path())
  }
}

claim never uses io.Folder.open_to_edit except [io.Folder.open_or_create, restore.make_target]

spec fn is_new(folder: io.Folder) -> Bool {
  any restore.make_target returned opened { opened == folder }
}

spec fn is_copy(folder: io.Folder) -> Bool {
  any io.Folder.open_or_create returned opened { opened == folder }
}

spec fn is_staged(folder: io.Folder, path: Str) -> Bool {
  is_copy(folder) and path.starts_with(".evening-copy/staging/")
}

spec fn is_shelved(folder: io.Folder, path: Str) -> Bool {
  is_copy(folder) and path.starts_with(".evening-copy/earlier/")
}

// ---- Accepting a case ----

// A case is copied, put in place and given a receipt only by a visit, whose claims say when.
claim never uses archive.Archive.stage except [visit.visit]
claim never uses archive.Archive.install except [visit.visit]
claim never uses archive.Archive.write_receipt except [visit.visit]
claim never uses archive.Archive.discard except [visit.visit]
claim never uses pacing.Activity.see except [visit.visit]
claim never uses pacing.Activity.new except [ledger.Ledger.begin_turn]

// ---- Moving ----

// Nothing is moved into or out of COPY/cases, except by `install` and `clear`.
claim never uses archive.Archive.clear except [clearing.run]
claim never uses io.Folder.swap except [archive.Archive.install, archive.Archive.try_swapping]

claim never uses io.Folder.rename_new except [
  archive.Archive.install,
  archive.Archive.clear,
  archive.Archive.finish_exchange,
  archive.Archive.throw_away,
  archive.Archive.remove_empty_shelf,
  restore.restore_case,
]

claim before io.Folder.swap(folder, from, _, _) {
  is_staged(folder, from) or is_shelved(folder, from)
}

// The folder and the paths have a rule each, which is far quicker to prove than one for both.
claim before io.Folder.rename_new(folder, _, _, _, into) {
  into is none and (is_new(folder) or is_copy(folder))
}

claim before io.Folder.rename_new(folder, from, to, _, _) {
  is_new(folder)
    or from.starts_with(".evening-copy/staging/")
    or (from.starts_with(".evening-copy/earlier/") and to.starts_with(".evening-copy/staging/"))
    or ((from.starts_with(".evening-copy/earlier/") or from.starts_with("cases/"))
      and to.starts_with(".evening-copy/earlier/"))
}

// An earlier state leaves its shelf only by these, whose claims say when.
claim never uses archive.Archive.throw_away except [
  archive.Archive.recover,
  archive.Archive.remove_states,
]

claim never uses archive.Archive.remove_states except [archive.Archive.tidy_shelves]
claim never uses archive.Archive.renew_receipt except [archive.Archive.remove_states]

// ---- Writing and removing ----

// Nothing is written or removed in COPY/cases, or in an earlier state. A file can be written only
// if `create_new` has made it.
claim before io.Folder.save(folder, _, _, _, _) { is_copy(folder) }

claim before io.Folder.save(_, path, _, _, _) {
  path == "report.txt"
    or path == ".evening-copy/depth"
    or path == ".evening-copy/keep"
    or path == ".evening-copy/last-run"
    or path.starts_with(".evening-copy/receipts/")
    or (path.starts_with(".evening-copy/earlier/") and path.ends_with("/name"))
}

claim never uses io.Folder.save except [
  archive.Archive.save_report,
  archive.Archive.keep_to_depth,
  archive.Archive.write_receipt,
  archive.Archive.save_date,
  archive.Archive.make_shelf,
  archive.Archive.remember_keep,
  archive.Archive.remember_start,
  archive.Archive.renew_receipt,
]

claim before io.Folder.remove(folder, path, _) { is_copy(folder) and path == "report.txt" }
claim before io.Folder.remove_tree(folder, path, _) { is_staged(folder, path) or is_new(folder) }

claim before io.Folder.create_new(folder, path, _, _, _) {
  is_staged(folder, path) or is_new(folder)
}

claim before transfer.copy_case(_, _, _, folder, path) { is_staged(folder, path) or is_new(folder) }
claim before file_details.make_hard_link_in(folder, _, path) { is_staged(folder, path) }
claim before transfer.copy_link(_, _, folder, path) { is_staged(folder, path) or is_new(folder) }
claim never uses FileControl.any_link_in except [transfer.copy_link]
claim never uses file_details.make_hard_link_in except [transfer.share]

// Otherwise only folders are made in COPY/cases, and only `add_branch` sets a mode or an owner
// there.
claim before io.Folder.make_folders(folder, _, _, _) { is_copy(folder) or is_new(folder) }
claim before file_details.set_metadata<io.Folder>(folder, _) { is_copy(folder) or is_new(folder) }
claim before file_details.set_metadata(_, path) { path != "" }  // So never of an open file.

claim never uses file_details.set_metadata except [
  transfer.copy_case,
  archive.Archive.add_branch,
  restore.make_branches,
]
