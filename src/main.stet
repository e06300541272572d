// evening-copy SOURCE COPY
// evening-copy COPY --history CASE
// evening-copy COPY TO --restore NAME [--at WHEN]
import cli
import cores
import file_details
import io
import sockets
import system
import tasks
import time
import zone
import ./archive
import ./clearing
import ./evening
import ./history as case_history
import ./layout
import ./ledger
import ./listing
import ./pacing
import ./report
import ./restore
import ./transfer
import ./visit
import ./when

// Copies each case folder of SOURCE into COPY/cases once it has settled, and lists those that
// didn't. Each copy that's replaced is kept as an earlier state of its case.
//
//     evening-copy SOURCE COPY
//     evening-copy COPY --history CASE
//     evening-copy COPY TO --restore NAME [--at WHEN]
data Options {
  source: cli.File,
  destination: cli.File?,
  depth: layout.Depth?,  // how far below SOURCE the case folders are (default 1)
  quiet: Duration?,      // how long a case has to rest before it's copied (default 30s)
  patience: Duration?,   // how long to wait for one case before postponing it (default 30m)
  limit: Duration?,      // when to stop and list what's unfinished (default 12h)
  // how long to keep a state once it's replaced (default 90d, or the last one given)
  keep: Text?,
  trust_clock: Bool,  // run even if the clock is far from when the last run began
  clear: Text?,       // clear this case, those in this folder, or . for all, if they've left SOURCE
  history: Text?,     // list this case's states, and what changed in each
  restore: Text?,     // bring back this case, the cases in this folder, or . for all
  at: Text?,          // restore them as they were at the end of this local day, minute or second
}
  where (quiet else default_quiet) >= pacing.clock_tick, "--quiet has to be at least 2s",
    (patience else default_patience) >= (quiet else default_quiet),
    "--patience can't be shorter than --quiet",
    history is not none or destination is not none,
    "expected SOURCE COPY, or COPY TO with --restore",
    history is none or (destination is none and restore is none), "--history takes only COPY",
    at is none or restore is not none, "--at goes only with --restore",
    keep is not some(typed) or not has_part_in_m(typed),
    "--keep can't have a part in m, since m means minutes, and not months. Give days, as 180d",
    keep is none or parse_keep(keep) is not none,
    "--keep has to be a length of time, such as 36h or 180d",
    clear is not some(name) or layout.parse_name(name) is not none,
    "--clear can't be empty, begin with / or have a .. part",
    (history is none and restore is none)
      or (depth is none
        and quiet is none
        and patience is none
        and limit is none
        and keep is none
        and not trust_clock
        and clear is none), "a run's options can't be given with --history or --restore"

Options is cli.Cli {
  source as "SOURCE",
  destination as "COPY",
  keep as "--keep TIME",
  clear as "--clear NAME",
  history as "--history CASE",
  restore as "--restore NAME",
  at as "--at WHEN"
}

const not_letters = ascii_set_where(byte => not byte.is_letter())

fn has_part_in_m(typed: Str) -> Bool { typed.split_in(not_letters).has("m") }

fn parse_keep(typed: Str?) -> Duration? {
  keep = try time.parse_duration(try typed)
  if keep >= 0s { keep } else { none }
}

// These aren't the fields' defaults, so that an option that wasn't given can be told from one that
// was.
const default_depth = 1
const default_quiet = 30s
const default_patience = 30m
const default_limit = 12h

const exit_left_behind: u8 = 1
const exit_trouble: u8 = 2
pub const time_to_stop = 30s

table Mistake  | message: Str {
  nested       | "SOURCE and COPY can't be inside one another"
  inside_copy  | "TO can't be inside COPY"
  bad_time     | "--at has to be a time, such as 2027-03-01, 2027-03-01 18:04 or 2027-03-01 18:04:11"
  empty_source | listing.empty_source
}

fn open_folders(options: Options, to: Path, started: Moment) -> (io.Folder, archive.Archive) {
  from = options.source.path()
  source = io.Folder.open_to_read(from)
  if io.is_within(to, from) or io.is_within(from, to) { fail Mistake.nested }
  if source.list_names().is_empty() { fail Mistake.empty_source }
  clock: archive.ClockCheck = if options.trust_clock {
    :trusted
  } else {
    :against_last_run(started)
  }

  (source, archive.open(to, options.depth else default_depth, parse_keep(options.keep), clock))
}

fn run(options: Options, to: Path) -> u8 {
  // The clock is checked unless the command line says to trust it.
  claim before archive.open(_, _, _, clock) {
    if options.trust_clock {
      clock is :trusted
    } else {
      any Clock.now returned now { clock == :against_last_run(now) }
    }
  }

  started = Clock.now()
  local = tasks.uncanceled(forever, () => zone.local(system.time_zone()))
  copy_tree(options, to, started, local) catch archive.ClockJump(jump) {
    (now, last_run) = (when.text(jump.now, local), when.text(jump.last_run, local))
    times = "it's {now}, and the last run began at {last_run}"
    complain("the clock may be wrong: {times}. If it's right, run with --trust-clock")
  }
}

// A signal cancels this task. What the report needs is done even so, and the rest is cut short.
fn copy_tree(options: Options, to: Path, started: Moment, local: zone.Zone) -> u8 {
  // Every case is paced as the command line says.
  claim before ledger.Ledger.new(pace, _) {
    pace.quiet == (options.quiet else 30s) and pace.patience == (options.patience else 30m)
  }

  // The earlier report is gone before anything that may take long, and before any case is touched.
  claim before archive.Archive.prepare(_) { archive.Archive.withdraw_report returned _ }
  claim before evening.run(_, _, _, _, _, _) { archive.Archive.withdraw_report returned _ }

  // States are kept for as long as the command line says.
  claim before archive.open(_, _, keep, _) { keep == parse_keep(options.keep) }
  claim before archive.Archive.prepare(_) { archive.Archive.remember_keep returned _ }

  // No case is cleared but those that the command line names.
  claim before archive.Archive.clear(_, name) {
    options.clear is some(typed)
      and layout.parse_name(typed) is some(top)
      and clearing.is_at_or_below(name, top)
  }

  // The report is made from all of the evening's cases.
  claim before conclude(_, cases, _, _) {
    any evening.settle returned ending { ending.0 == cases }
  }

  claim if succeeds { conclude returned result }

  (source, store) = tasks.uncanceled(forever, () => {
    (source, store) = open_folders(options, to, started)
    store.withdraw_report(report.placeholder(started, local))
    store.remember_keep()
    store.remember_start(started)
    (source, store)
  })

  // After a signal no case is visited, so the next run can finish this.
  cores.without_blocking(() => store.prepare()) catch cores.Interrupted(_) {}

  pace = pacing.Pace {
    quiet: options.quiet else default_quiet,
    patience: options.patience else default_patience,
  }

  to_clear = if options.clear is some(typed) { layout.parse_name(typed) } else { none }
  evening.run(source, store, store.depth, pace, to_clear, cases => {
    conclude(store, cases, started, local)
  })
}

fn conclude(store: archive.Archive, cases: [report.Case], started: Moment, local: zone.Zone) -> u8 {
  claim last report.text(cases) returned text and publish(_, text) called
  claim (result == 0)
    == (publish returned _
      and every case in cases { case.outcome is :copied | :unchanged | :gone(_) })

  publish(store, report.text(cases, started, local)) catch e { return complain(e.unquoted()) }
  if report.is_complete(cases) { 0 } else { exit_left_behind }
}

fn publish(store: archive.Archive, text: Str) {
  claim io.write_stdout(text.bytes) called
  claim if succeeds {
    io.Folder.save(_, "report.txt", text.bytes) returned _ and io.write_stdout never failed
  }

  // A full disk is when the list is most needed, so it's printed even if it can't be saved.
  store.save_report(text) catch e {
    io.write_stdout(text)
    fail e
  }

  io.write_stdout(text)
}

fn complain(message: Str) -> u8 {
  io.report(exit_trouble, "evening-copy: {system.unquoted_line(message)}")
}

fn print_history(from: Path, name: Str) -> u8 {
  local = zone.local(system.time_zone())

  // COPY is let go first, so that a pager that's left open can't keep the evening's run out.
  text = case_history.text(archive.open_to_read(from), archive.name_from(name), local)
  io.write_stdout(text)
  0
}

fn bring_back(from: Path, to: Path, name: Str, at: Str?) -> u8 {
  // Nothing is made inside COPY.
  claim before file_details.make_folder(path, _, _) {
    any io.is_within(inner, outer) returned false {
      identical(inner, path) and identical(outer, from)
    }
  }

  claim if succeeds {
    last restore.run returned done
      and (result == 0) == every case in done { case.outcome is :restored }
  }

  time: Moment? = match at {
    some(written) => when.end_of(written, zone.local(system.time_zone())) else fail Mistake.bad_time
    none => none
  }

  cases = {
    store = archive.open_to_read(from)
    if io.is_within(to, from) { fail Mistake.inside_copy }
    restore.run(store, archive.name_from(name), time, to)
  }

  io.write_stdout(restore.report(cases))
  if cases.all(case => case.outcome is :restored) { 0 } else { exit_left_behind }
}

fn or_complain(
  command: fn() -> u8 fails io.Error | zone.UnknownZone | Mistake | archive.Refusal,
) -> u8 {
  command() catch failure {
    match failure {
      io.Error(e) => complain(e.unquoted())
      zone.UnknownZone(e) => complain("{e}")
      Mistake(mistake) => complain(mistake.message)
      archive.Refusal(refusal) => complain("can't use COPY: {refusal.message}")
    }
  }
}

fn main() -> u8 {
  options = cli.read<Options>("evening-copy") catch e { return cli.report(e) }
  if options.history is some(name) {
    return or_complain(() => print_history(options.source.path(), name))
  }

  to = options.destination else panic("only --history goes without a second folder")
  if options.restore is some(name) {
    return or_complain(() => bring_back(options.source.path(), to.path(), name, options.at))
  }

  // The limit acts like a signal, so that a case that has hung can't keep the next evening's run
  // out.
  sockets.until_signal([:int, :term, :hup], time_to_stop, () => {
    tasks.limit_waits(
      options.limit else default_limit,
      () => or_complain(() => run(options, to.path())),
    )
  }).0
}

// ---- Claims about the whole program ----
// Stet takes these only in main's own file.

// These are all the ways in which the program changes a disk. The rules below confine each of them.
claim never uses files except [
  files.read,
  io.Folder.open_or_create,
  io.Folder.open_to_edit,
  file_details.make_folder,
  io.Folder.lock,
  io.Folder.sync,
  io.Folder.sync_all,
  io.Folder.sync_tree,
  io.Folder.swap,
  io.Folder.rename_new,
  io.Folder.save,
  io.Folder.remove,
  io.Folder.remove_tree,
  io.Folder.make_folders,
  file_details.set_metadata,
  file_details.make_hard_link_in,
  io.Folder.create_new,
  io.File.write_at,
  io.File.close,
  Disk.copy_range,
  FileControl.any_link_in,
]

// ---- Opening COPY and TO ----

// Only a run opens COPY to be changed.
claim before io.Folder.open_or_create(path) {
  any cli.read<Options>(_, _, _, _, _) returned options {
    options.history is none
      and options.restore is none
      and options.destination is some(to)
      and identical(path, to.path())
  }
}

// COPY isn't opened for a --keep that has a part in m.
claim before io.Folder.open_or_create(_) {
  any cli.read<Options>(_, _, _, _, _) returned options {
    options.keep is not some(typed) or not has_part_in_m(typed)
  }
}

// Signals are caught from before COPY is opened.
claim before archive.open(_, _, _, _) inside sockets.until_signal { true }

// The only other folder that's opened so is a restore's TO, once it has been made, new and private.
claim before file_details.make_folder(path, mode, _) {
  mode == 0o700 and any cli.read<Options>(_, _, _, _, _) returned options {
    options.history is none
      and options.restore is not none
      and options.destination is some(to)
      and identical(path, to.path())
  }
}

claim never uses io.Folder.open_to_edit except [io.Folder.open_or_create, restore.make_target]

spec fn is_new(folder: io.Folder) -> Bool {
  any restore.make_target returned opened { opened == folder }
}

spec fn is_copy(folder: io.Folder) -> Bool {
  any io.Folder.open_or_create returned opened { opened == folder }
}

spec fn is_staged(folder: io.Folder, path: Str) -> Bool {
  is_copy(folder) and path.starts_with(".evening-copy/staging/")
}

spec fn is_shelved(folder: io.Folder, path: Str) -> Bool {
  is_copy(folder) and path.starts_with(".evening-copy/earlier/")
}

// ---- Accepting a case ----

// A case is copied, put in place and given a receipt only by a visit, whose claims say when.
claim never uses archive.Archive.stage except [visit.visit]
claim never uses archive.Archive.install except [visit.visit]
claim never uses archive.Archive.write_receipt except [visit.visit]
claim never uses archive.Archive.discard except [visit.visit]
claim never uses pacing.Activity.see except [visit.visit]
claim never uses pacing.Activity.new except [ledger.Ledger.begin_turn]

// ---- Moving ----

// Nothing is moved into or out of COPY/cases, except by `install` and `clear`.
claim never uses archive.Archive.clear except [clearing.run]
claim never uses io.Folder.swap except [archive.Archive.install, archive.Archive.try_swapping]

claim never uses io.Folder.rename_new except [
  archive.Archive.install,
  archive.Archive.clear,
  archive.Archive.finish_exchange,
  archive.Archive.throw_away,
  archive.Archive.remove_empty_shelf,
  restore.restore_case,
]

claim before io.Folder.swap(folder, from, _, _) {
  is_staged(folder, from) or is_shelved(folder, from)
}

// The folder and the paths have a rule each, which is far quicker to prove than one for both.
claim before io.Folder.rename_new(folder, _, _, _, into) {
  into is none and (is_new(folder) or is_copy(folder))
}

claim before io.Folder.rename_new(folder, from, to, _, _) {
  is_new(folder)
    or from.starts_with(".evening-copy/staging/")
    or (from.starts_with(".evening-copy/earlier/") and to.starts_with(".evening-copy/staging/"))
    or ((from.starts_with(".evening-copy/earlier/") or from.starts_with("cases/"))
      and to.starts_with(".evening-copy/earlier/"))
}

// An earlier state leaves its shelf only by these, whose claims say when.
claim never uses archive.Archive.throw_away except [
  archive.Archive.recover,
  archive.Archive.remove_states,
]

claim never uses archive.Archive.remove_states except [archive.Archive.tidy_shelves]
claim never uses archive.Archive.renew_receipt except [archive.Archive.remove_states]

// ---- Writing and removing ----

// Nothing is written or removed in COPY/cases, or in an earlier state. A file can be written only
// if `create_new` has made it.
claim before io.Folder.save(folder, _, _, _, _) { is_copy(folder) }

claim before io.Folder.save(_, path, _, _, _) {
  path == "report.txt"
    or path == ".evening-copy/depth"
    or path == ".evening-copy/keep"
    or path == ".evening-copy/last-run"
    or path.starts_with(".evening-copy/receipts/")
    or (path.starts_with(".evening-copy/earlier/") and path.ends_with("/name"))
}

claim never uses io.Folder.save except [
  archive.Archive.save_report,
  archive.Archive.keep_to_depth,
  archive.Archive.write_receipt,
  archive.Archive.save_date,
  archive.Archive.make_shelf,
  archive.Archive.remember_keep,
  archive.Archive.remember_start,
  archive.Archive.renew_receipt,
]

claim before io.Folder.remove(folder, path, _) { is_copy(folder) and path == "report.txt" }
claim before io.Folder.remove_tree(folder, path, _) { is_staged(folder, path) or is_new(folder) }

claim before io.Folder.create_new(folder, path, _, _, _) {
  is_staged(folder, path) or is_new(folder)
}

claim before transfer.copy_case(_, _, _, folder, path) { is_staged(folder, path) or is_new(folder) }
claim before file_details.make_hard_link_in(folder, _, path) { is_staged(folder, path) }
claim before transfer.copy_link(_, _, folder, path) { is_staged(folder, path) or is_new(folder) }
claim never uses FileControl.any_link_in except [transfer.copy_link]
claim never uses file_details.make_hard_link_in except [transfer.share]

// Otherwise only folders are made in COPY/cases, and only `add_branch` sets a mode or an owner
// there.
claim before io.Folder.make_folders(folder, _, _, _) { is_copy(folder) or is_new(folder) }
claim before file_details.set_metadata<io.Folder>(folder, _) { is_copy(folder) or is_new(folder) }
claim before file_details.set_metadata(_, path) { path != "" }  // So never of an open file.

claim never uses file_details.set_metadata except [
  transfer.copy_case,
  archive.Archive.add_branch,
  restore.make_branches,
]
