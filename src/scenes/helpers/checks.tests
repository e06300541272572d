// What a test can ask of COPY, of a report and of a restore.
import codec
import sha256
import server/scenarios { CommandResult, read_file, run_command }
import ./court { files_of, nightly }
import ./machine { details, names_in, snapshot, text_at }

pub fn copy_of(file: Str) -> Text? { text_at("backup/cases/{file}") }

pub fn has_copy(name: Str, text: Str) -> Bool { files_of(name).all(file => copy_of(file) == text) }

pub fn is_in_copy(name: Str) -> Bool { not snapshot("backup/cases/{name}").is_absent() }

pub const leftover = "backup/.evening-copy/staging/left"

// What a case is filed under in .evening-copy.
pub fn key_of(name: Str) -> Text { codec.hex(sha256.sha256(name)) }

// Where a case's earlier states are.
pub fn shelf_of(name: Str) -> Path { "backup/.evening-copy/earlier/{key_of(name)}" }

// A report's counts and its list, without the dates of the copies.
pub fn findings(printed: Str) -> List<Text> {
  printed.lines()[1..].map(line => copy line.cut_last('\t').0)
}

pub fn expect_refusal(arguments: Str, message: Str) {
  refused = run_command(arguments)
  expect refused.exit_code == 2 and refused.stdout == ""
  expect refused.stderr.contains(message)
}

pub fn expect_run(options: Str, exit_code: Int, lines: [Text]) {
  ended = run_command("{nightly} {options}")
  expect ended.stdout.lines()[1..].join("\n") == lines.join("\n")
  expect ended.exit_code == exit_code and ended.stderr == ""
  expect read_file("backup/report.txt") == ended.stdout
}

pub const first_copy = "copy made 2027-03-01 09:00 UTC"

pub const emptied_tree = "failed\t.\tSOURCE is empty, so its disk may not be mounted"

pub fn gone_line(name: Str, last_column: Str) -> Text {
  "gone\t{name}\tit's no longer in the typists' tree\t{last_column}"
}

pub fn cleared_line(name: Str) -> Text { gone_line(name, "copy cleared") }

pub fn history_of(name: Str) -> List<Text> {
  ended = run_command("backup --history {name}")
  expect ended.exit_code == 0 and ended.stderr == ""
  ended.stdout.lines().map(line => copy line)
}

// The times of a case's states, newest first.
pub fn dates_of(name: Str) -> List<Text> {
  history_of(name).filter(line => not line.starts_with("\t")).map(line => copy line.cut('\t').0)
}

pub const one_restored = "1 restored, 0 not restored"

pub fn expect_restore(arguments: Str, lines: [Str]) {
  expect run_command("backup {arguments}") == CommandResult {
    exit_code: if lines.size > 1 { 1 } else { 0 },
    stdout: "{lines.join("\n")}\n",
  }
}

pub fn unused_name() -> Text { "out-{names_in(".").size}" }

// The details of a case, as it's restored from that time.
pub fn restored(name: Str, time: Str) -> List<Text> {
  to = unused_name()
  expect_restore("{to} --restore {name} --at '{time}'", [one_restored])
  details("{to}/{name}")
}

// The details of each state of a case, newest first.
pub fn all_restored(name: Str) -> List<List<Text>> {
  dates_of(name).map(time => restored(name, time))
}

pub fn expect_missing(name: Str, time: Str) {
  to = unused_name()
  expect_restore("{to} --restore {name} --at '{time}'", [
    "0 restored, 1 not restored",
    "missing\t{name}\tno state from that time",
  ])
  expect names_in("./{to}") == []
}
