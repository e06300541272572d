// The command that makes an evening's copy: it opens the folders, has the cases copied, and
// publishes the report.
import cores
import io
import system
import tasks
import zone
import ./archive
import ./clearing
import ./command_line { Settings }
import ./evening
import ./exit
import ./ledger
import ./listing
import ./report
import ./when

pub table Mistake | message: Str {
  nested          | "SOURCE and COPY can't be inside one another"
  empty_source    | listing.empty_source
}

pub fn run(from: Path, to: Path, settings: Settings) -> u8 {
  // The clock is checked unless the command line says to trust it.
  claim before archive.open(_, _, _, clock) {
    if settings.trusts_clock {
      clock is :trusted
    } else {
      any Clock.now returned now { clock == :against_last_run(now) }
    }
  }

  started = Clock.now()
  local = tasks.uncanceled(forever, () => zone.local(system.time_zone()))
  copy_tree(from, to, settings, started, local) catch archive.ClockJump(jump) {
    (now, last_run) = (when.text(jump.now, local), when.text(jump.last_run, local))
    times = "it's {now}, and the last run began at {last_run}"
    exit.complain("the clock may be wrong: {times}. If it's right, run with --trust-clock")
  }
}

// A signal cancels this task. What the report needs is done even so, and the rest is cut short.
fn copy_tree(from: Path, to: Path, settings: Settings, started: Moment, local: zone.Zone) -> u8 {
  // Every case is paced as the command line says.
  claim before ledger.Ledger.new(pace, _) { pace == settings.pace }

  // The earlier report is gone before anything that may take long, and before any case is touched.
  claim before archive.Archive.prepare(_) { archive.Archive.withdraw_report returned _ }
  claim before evening.run(_, _, _, _, _) { archive.Archive.withdraw_report returned _ }

  // States are kept for as long as the command line says.
  claim before archive.open(_, _, keep, _) { keep == settings.keep }
  claim before archive.Archive.prepare(_) { archive.Archive.remember_keep returned _ }

  // No case is cleared but those that the command line names.
  claim before archive.Archive.clear(_, name) {
    settings.to_clear is some(top) and clearing.is_at_or_below(name, top)
  }

  // The report is made from all of the evening's cases.
  claim before conclude(_, cases, _, _) {
    any evening.settle returned ending { ending.0 == cases }
  }

  claim if succeeds { conclude returned result }

  (source, store) = tasks.uncanceled(forever, () => {
    (source, store) = open_folders(from, to, settings, started)
    store.withdraw_report(report.placeholder(started, local))
    store.remember_keep()
    store.remember_start(started)
    (source, store)
  })

  // After a signal no case is visited, so the next run can finish this.
  cores.without_blocking(() => store.prepare()) catch cores.Interrupted(_) {}

  evening.run(source, store, settings.pace, settings.to_clear, cases => {
    conclude(store, cases, started, local)
  })
}

fn open_folders(
  from: Path,
  to: Path,
  settings: Settings,
  started: Moment,
) -> (io.Folder, archive.Archive) {
  source = io.Folder.open_to_read(from)
  if io.is_within(to, from) or io.is_within(from, to) { fail Mistake.nested }
  if source.list_names().is_empty() { fail Mistake.empty_source }
  clock: archive.ClockCheck = if settings.trusts_clock {
    :trusted
  } else {
    :against_last_run(started)
  }

  (source, archive.open(to, settings.depth, settings.keep, clock))
}

fn conclude(store: archive.Archive, cases: [report.Case], started: Moment, local: zone.Zone) -> u8 {
  claim last report.text(cases) returned text and publish(_, text) called
  claim (result == 0)
    == (publish returned _
      and every case in cases { case.outcome is :copied | :unchanged | :gone(_) })

  publish(store, report.text(cases, started, local)) catch e { return exit.complain(e.unquoted()) }
  if report.is_complete(cases) { 0 } else { exit.left_behind }
}

fn publish(store: archive.Archive, text: Str) {
  claim io.write_stdout(text.bytes) called
  claim if succeeds {
    io.Folder.save(_, "report.txt", text.bytes) returned _ and io.write_stdout never failed
  }

  // A full disk is when the list is most needed, so it's printed even if it can't be saved.
  store.save_report(text) catch e {
    io.write_stdout(text)
    fail e
  }

  io.write_stdout(text)
}
