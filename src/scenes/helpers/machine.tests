// The simulated machine: its files, and breaking in on a run.
import file_details
import io
import sim
import server/scenarios { main_host, read_file, start_command, wait }
import /src/survey

// Uses the simulated machine's disk directly. Any failure fails the test.
pub fn on_machine<R, E: Shown>(action: fn() -> R fails E) -> R {
  main_host().run_function(() => action() catch e { panic("{e}") })
}

// `read_file` finds a file under only one of its names, and a copy shares its files.
pub fn text_at(path: Str) -> Text? {
  on_machine(() => {
    some(io.Folder.open_to_read(".").read_text(path)) catch io.Error { reason: :missing, .. } {
      none
    }
  })
}

pub fn names_in(path: Path) -> List<Text> { on_machine(() => io.list_names(path)) }

// Everything at or below a path, with all that a check records.
pub fn snapshot(path: Str) -> survey.Survey {
  on_machine(() => survey.of(io.Folder.open_to_read("."), path)) else panic("it's at rest")
}

pub fn everything() -> List<survey.Survey> { names_in(".").map(name => snapshot(name)) }

// What a copy keeps of everything at or below a path.
pub fn details(path: Str) -> List<Text> {
  snapshot(path).entries.map(entry => {
    contents = if entry.kind is :file { text_at("{path}{entry.suffix}") } else { none }
    "{entry.suffix} {entry.kind} {entry.mode} {entry.user} {entry.group} {entry.modified} {contents else ""}"
  })
}

pub fn rename(from: Path, to: Path) { on_machine(() => io.rename(from, to)) }

pub fn delete(path: Path) { on_machine(() => io.remove_tree(path)) }

pub fn make_folder(path: Path) { on_machine(() => io.make_folders(path)) }

pub fn overwrite_and_backdate(path: Str, text: Str) {
  on_machine(() => {
    here = io.Folder.open_to_edit(".")
    modified = here.stat(path)?.modified
    here.open_to_write(path).write_at(0, text)
    file_details.set_metadata(here, path, modified: modified)
  })
}

// Runs the test once for each file operation of `work`, which `interruption` comes just before.
// There have to be fewer than `most` of them.
pub fn at_every_file_operation<R>(
  most: Int,
  work: concurrent fn() -> R,
  interruption: concurrent fn(),
) -> R {
  operation = each(1..=most)
  (outcome, interrupted) = sim.pause_at_file_operation(operation, 1m, work, _ => interruption())
  if operation == most { expect interrupted is none }  // So no operation was left out.
  outcome
}

pub fn kill_at_every_file_operation(most: Int, arguments: Str) {
  copying = start_command(arguments)
  at_every_file_operation(most, () => wait(10s), () => copying.signal(:kill))
}

// Stops the run with SIGTERM, and returns its exit code and its report, which it has to have saved.
pub fn stop_at_every_file_operation(most: Int, arguments: Str) -> (Int?, Text) {
  copying = start_command(arguments)
  exit_code =
    at_every_file_operation(most, () => copying.wait_for_exit(1m), () => copying.signal(:term))
  expect copying.stderr() == "" and read_file("backup/report.txt") == copying.stdout()
  (exit_code, copying.stdout())
}

pub const a_year = 365 * 24h
