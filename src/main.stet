// evening-copy SOURCE COPY
import cli
import cores
import io
import sockets
import system
import tasks
import zone
import ./archive
import ./evening
import ./pacing
import ./report
import ./transfer
import ./visit

// A case is put in place and given a receipt only by a visit, whose claims say when it may be.
claim never uses archive.Archive.install except [visit.visit]
claim never uses archive.Archive.write_receipt except [visit.visit]
claim never uses io.Folder.swap except [archive.Archive.install, archive.Archive.try_swapping]
claim never uses io.Folder.rename_new except [archive.Archive.install]

claim never uses archive.Archive.stage except [visit.visit]

// Only a visit adds to what's been seen of a case.
claim never uses pacing.Activity.see except [visit.visit]

// Copies are built and removed only in the staging folder, and never where they're kept.
claim before transfer.copy_case(_, _, _, _, to) { to.starts_with(".evening-copy/staging/") }
claim before io.Folder.remove_tree(_, path, _) { path.starts_with(".evening-copy/staging/") }

// Copies each case folder of SOURCE into COPY/cases once it has settled, and lists those that
// didn't.
data Options {
  source: cli.File,
  destination: cli.File,
  depth: archive.Depth = 1,  // how far below SOURCE the case folders are
  quiet: Duration = 30s,     // how long a case has to rest before it's copied
  patience: Duration = 30m,  // how long to wait for one case before postponing it
}
  where quiet >= pacing.clock_tick, "--quiet has to be at least 2s",
    patience >= quiet, "--patience can't be shorter than --quiet"

Options is cli.Cli { source as "SOURCE", destination as "COPY" }

const exit_left_behind: u8 = 1
const exit_trouble: u8 = 2
const time_to_stop = 30s

table Mistake  | message: Str {
  nested       | "SOURCE and COPY can't be inside one another"
  empty_source | "SOURCE is empty, so its disk may not be mounted"
}

fn open_folders(options: Options) -> (io.Folder, archive.Archive) {
  (from, to) = (options.source.path(), options.destination.path())
  source = io.Folder.open_to_read(from)
  if io.is_within(to, from) or io.is_within(from, to) { fail Mistake.nested }
  if source.list_names().is_empty() { fail Mistake.empty_source }
  (source, archive.open(to, options.depth))
}

// A signal cancels this task. What the report needs is done even so, and the rest is cut short.
fn run(options: Options) -> u8 {
  // Every case is paced as the command line says.
  claim before pacing.Activity.new(pace) {
    pace.quiet == options.quiet and pace.patience == options.patience
  }

  started = Clock.now()
  (source, store, local) = tasks.uncanceled(forever, () => {
    local = zone.local(system.time_zone())
    (source, store) = open_folders(options)
    store.withdraw_report(report.placeholder(started, local))
    (source, store, local)
  })

  // After a signal no case is visited, so the next run can finish this.
  cores.without_blocking(() => store.prepare()) catch cores.Interrupted(_) {}

  pace = pacing.Pace { quiet: options.quiet, patience: options.patience }
  evening.run(source, store, options.depth, pace, cases => {
    publish(store, report.text(cases, started, local)) catch e { return complain(e.unquoted()) }
    if report.is_complete(cases) { 0 } else { exit_left_behind }
  })
}

fn publish(store: archive.Archive, text: Str) {
  // A full disk is when the list is most needed, so it's printed even if it can't be saved.
  store.save_report(text) catch e {
    io.write_stdout(text)
    fail e
  }

  io.write_stdout(text)
}

fn complain(message: Str) -> u8 {
  io.report(exit_trouble, "evening-copy: {system.unquoted_line(message)}")
}

fn run_or_complain(options: Options) -> u8 {
  run(options) catch failure {
    match failure {
      io.Error(e) => complain(e.unquoted())
      zone.UnknownZone(e) => complain("{e}")
      Mistake(mistake) => complain(mistake.message)
      archive.Refusal(refusal) => complain("can't use COPY: {refusal.message}")
    }
  }
}

fn main() -> u8 {
  options = cli.read<Options>("evening-copy") catch e { return cli.report(e) }
  sockets.until_signal([:int, :term, :hup], time_to_stop, () => run_or_complain(options)).0
}
