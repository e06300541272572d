// These tests run the real main on a simulated machine.
import file_details
import server/scenarios {
  main_host, move_clock, power_loss, remove_file, run_command, set_disk_fault, start_command, wait,
  write_file,
}
import ./moving
import ./scenes/helpers/checks {
  all_restored, cleared_line, copy_of, dates_of, expect_refusal, expect_restore, expect_run,
  findings, first_copy, gone_line, history_of, is_in_copy, one_restored, restored, shelf_of,
  unused_name,
}
import ./scenes/helpers/court {
  brisk, clear_all, dispose_of_a, nightly, save_and_copy, with_docket, with_two_states, without_a,
}
import ./scenes/helpers/machine {
  a_year, at_every_file_operation, delete, details, everything, kill_at_every_file_operation,
  make_folder, names_in, on_machine, rename, snapshot, stop_at_every_file_operation,
}

pub fn on_new_machine(scene: fn()) { scenarios.run(main, autostart: false, scene) }

test "a case that can't be cleared is listed as failed, and the others go on" with scenarios {
  with_docket(() => {
    delete("court/pending")
    shelf = shelf_of("pending/A")
    main_host().edit_disk(disk => disk.denied = ["{shelf}"])
    expect_run("--clear pending", 1, [
      "0 copied, 1 unchanged, 1 left behind, 1 gone",
      "failed\tpending/A\t{shelf}: access is denied\t{first_copy}",
      cleared_line("pending/B"),
    ])
    expect names_in("backup/cases/pending") == ["A"] and copy_of("pending/A/order") == "A"
  })
}

// Checks that a case that's left the tree has the one state that it had, whole, and that a plain
// restore goes by whether that's still in COPY/cases.
fn expect_whole_or_cleared(name: Str, was: List<Text>) {
  expect all_restored(name) == [was]
  to = unused_name()
  expect run_command("backup {to} --restore .").exit_code == 0
  for top in ["backup/cases", to] {
    expect details("{top}/{name}") == if is_in_copy(name) { was } else { [] }
  }
}

fn expect_next_run_to_clear_a(was: List<Text>) {
  ended = run_command(clear_all)
  expect ended.exit_code == 0 and ended.stderr == "" and not is_in_copy("pending/A")

  // A power cut may undo only a move that no run has reported, and so hasn't synced.
  power_loss()
  if ended.stdout.contains("copy cleared") { expect not is_in_copy("pending/A") }
  expect_whole_or_cleared("pending/A", was)
}

test "a kill at any point leaves a gone case whole or cleared, and loses no state" with scenarios {
  set_time_limit(120s)
  without_a(was => {
    kill_at_every_file_operation(600, clear_all)
    expect_whole_or_cleared("pending/A", was)
    expect_next_run_to_clear_a(was)
  })
}

test "whatever fails while a case is cleared, its state is kept" with scenarios {
  set_time_limit(120s)
  without_a(was => {
    ended = simulate(() => run_command(clear_all))
    power_loss()
    if ended.exit_code == 0 or ended.stdout.contains("copy cleared") {
      expect not is_in_copy("pending/A")
    }

    expect_whole_or_cleared("pending/A", was)
    expect_next_run_to_clear_a(was)
  })
}

test "a copy that there's no room to keep isn't cleared" with scenarios {
  without_a(was => {
    copying = start_command(clear_all)
    wait(1s)
    main_host().edit_disk(disk => disk.free_bytes = 0)
    _ = copying.wait_for_exit(1m)
    expect copying.stdout().contains("1 left behind, 0 gone\nfailed\tpending/A\t")
    expect copying.stdout().ends_with(": the disk is full\t{first_copy}\n")

    main_host().edit_disk(disk => disk.free_bytes = 1_000_000)
    expect details("backup/cases/pending/A") == was
    expect_next_run_to_clear_a(was)
  })
}

test "a signal stops the clearing between cases, and the report says which were cleared"
    with scenarios {
  with_docket(() => {
    delete("court/pending")
    make_folder("backup/.evening-copy/earlier")
    copying = start_command(clear_all)
    wait(1s)
    set_disk_fault(:stalled("backup/.evening-copy/earlier"))
    wait(10s)
    copying.signal(:term)
    wait(1s)
    set_disk_fault(:ok)

    expect copying.wait_for_exit(1s) == 1
    expect copying.stdout().lines()[1..] == [
      "0 copied, 1 unchanged, 1 left behind, 1 gone",
      cleared_line("pending/A"),
      "unfinished\tpending/B\tthe run ended first\t{first_copy}",
    ]
    expect names_in("backup/cases/pending") == ["B"]
  })
}

test "after a signal at any point, a case is said to be cleared just if it is" with scenarios {
  set_time_limit(120s)
  without_a(_ => {
    (exit_code, printed) = stop_at_every_file_operation(600, clear_all)
    is_kept = is_in_copy("pending/A")
    expect exit_code == if is_kept { 1 } else { 0 }
    expect printed.contains(cleared_line("pending/A")) == not is_kept
  })
}

test "nothing is cleared if the tree has emptied, or a folder of it can't be read" with scenarios {
  without_a(was => {
    copying = start_command(clear_all)
    wait(1s)
    if each(false, true) {
      for name in ["pending", "disposed"] { rename("court/{name}", "./{name}") }
    } else {
      main_host().edit_disk(disk => disk.denied = ["court/disposed"])
    }

    expect copying.wait_for_exit(1m) == 1 and not copying.stdout().contains("copy cleared")
    expect details("backup/cases/pending/A") == was
  })
}

fn empty_line(folder: Str) -> Text {
  "failed\t{folder}\tit's empty, so its disk may not be mounted\t-"
}

test "a folder whose disk may not be mounted has no case cleared, until it's removed"
    with scenarios {
  with_docket(() => {
    for name in ["A", "B"] { rename("court/pending/{name}", "./{name}") }
    gone = [gone_line("pending/A", first_copy), gone_line("pending/B", first_copy)]
    expect_run("--clear {each(".", "pending", "pending/B")}", 1, [
      "0 copied, 1 unchanged, 1 left behind, 2 gone",
      empty_line("pending"),
      gone[0],
      gone[1],
    ])
    expect names_in("backup/cases/pending") == ["A", "B"]

    counts = "0 copied, 1 unchanged, 0 left behind, 2 gone"
    for options in ["", "--clear disposed"] { expect_run(options, 0, [counts, gone[0], gone[1]]) }
    delete("court/pending")
    expect_run("--clear .", 0, [counts, cleared_line("pending/A"), cleared_line("pending/B")])
    expect names_in("backup/cases/pending") == []
  })
}

test "a folder's last case is cleared once the folder holds another" with scenarios {
  with_docket(() => {
    delete("court/disposed/C")
    expect_run("--clear .", 1, [
      "0 copied, 2 unchanged, 1 left behind, 1 gone",
      empty_line("disposed"),
      gone_line("disposed/C", first_copy),
    ])

    dispose_of_a()
    expect_run("--clear .", 0, [
      "1 copied, 1 unchanged, 0 left behind, 2 gone",
      cleared_line("disposed/C"),
      cleared_line("pending/A"),
    ])
  })
}

table Spot | path: Str {
  top      | "."
  room     | "room"
  year     | "room/2026"
  case     | "room/2026/A"
  neighbor | "room/20260"
  annex    | "annex"
}

type Upheaval = remove | unmount | leave_a_pipe
type Upheavals = List<(Spot, Upheaval)> where it.size <= 3

fn upheave(path: Str, upheaval: Upheaval) {
  court = io.Folder.open_to_edit("court")
  if path == "." or not court.exists(path) { return }
  court.remove_tree(path)
  if upheaval is :remove { return }
  court.make_folders(path)
  if upheaval is :leave_a_pipe { file_details.make_pipe(court_path("{path}/pipe"), 0o600) }
}

fn court_path(path: Str) -> Path {
  court: Path = "court"
  court.inside(path) else panic("it's a plain path")
}

test "whatever leaves the tree, its cases are cleared unless one is below an empty folder" (
  upheavals: Upheavals,
  named: Spot,
) with scenarios {
  set_time_limit(120s)
  on_new_machine(() => {
    cases: [Str] = ["annex/2026/D", "room/2026/A", "room/2026/B", "room/20260/C"]
    for name in cases + ["hall/2027/E"] { write_file("court/{name}/order", name) }
    expect run_command("{brisk} --depth 3").exit_code == 0
    for (spot, upheaval) in upheavals { on_machine(() => upheave(spot.path, upheaval)) }

    due = cases.filter(
      name => snapshot("court/{name}").is_absent()
        and (named is :top or "{name}/".starts_with("{named.path}/"))
    )
    empty = ["annex", "room", "room/2026", "room/20260"].filter(
      folder => due.any(name => name.starts_with("{folder}/"))
        and not snapshot("court/{folder}").is_absent()
        and names_in(court_path(folder)).is_empty()
    )

    ended = run_command("{brisk} --depth 3 --clear {named.path}")
    expect cases.filter(name => not is_in_copy(name)) == if empty.is_empty() { due } else { [] }
    expect ended.stdout.lines().filter(line => line.starts_with("failed")).join("\n")
      == empty.map(folder => empty_line(folder)).join("\n")
    expect ended.exit_code == if empty.is_empty() { 0 } else { 1 }
  })
}

test "whenever a folder's disk is unmounted, no case that was on it is cleared" with scenarios {
  set_time_limit(120s)
  without_a(_ => {
    ended = at_every_file_operation(
      600,
      () => run_command(clear_all),
      () => rename("court/pending/B", "B"),
    )

    expect copy_of("pending/B/order") == "B"
    if ended.stdout.contains("\tpending/B\t") {
      expect ended.exit_code == 1 and is_in_copy("pending/A")
    }
  })
}

// Does something with the clock out by that much, and then puts the clock right.
fn with_clock_out<R>(by: Duration, action: fn() -> R) -> R {
  move_clock(by)
  outcome = action()
  move_clock(-by)
  outcome
}

test "a run with a wrong clock is refused, and spoils no state" with scenarios {
  with_docket(() => {
    first = details("court/pending/A")
    write_file("court/pending/A/order", "v2")
    expect run_command(nightly).exit_code == 0
    second = details("court/pending/A")
    write_file("court/pending/A/order", "v3")

    was = everything()
    for error in [-a_year, -2h, 41 * 24h, a_year] {
      with_clock_out(error, () => expect_refusal(nightly, "--trust-clock"))
      expect everything() == was
    }

    expect_run("", 0, ["1 copied, 2 unchanged, 0 left behind, 0 gone"])
    expect all_restored("pending/A") == [details("court/pending/A"), second, first]
  })
}

test "each run is measured from the last, and --trust-clock lets one go ahead" with scenarios {
  with_docket(() => {
    unchanged: [Text] = ["0 copied, 3 unchanged, 0 left behind, 0 gone"]
    for error in [-30m, 39 * 24h] { with_clock_out(error, () => expect_run("", 0, unchanged)) }
    for time in ["2027-03-01 09:01:02", "2027-04-09 09:01:02"] { expect_refusal(nightly, time) }
    expect_run("--trust-clock", 0, unchanged)
    expect_run("", 0, unchanged)
    with_clock_out(a_year, () => expect_refusal(nightly, "--trust-clock"))
    expect_refusal("backup --history pending/A --trust-clock", "a run's options")
    expect_refusal("backup out --restore . --trust-clock", "a run's options")
  })
}

// How far the clock is from where it was for the last run that went ahead.
table Jump      | by: Duration  | is_near: Bool {
  far_back      | -a_year       | false
  just_too_far  | -62m          | false
  back          | -59m          | true
  next_day      | 24h           | true
  ahead         | 40 * 24h - 2m | true
  just_too_late | 40 * 24h + 1m | false
  far_ahead     | a_year        | false
}

type Runs = List<(Jump, Bool)> where it.size <= 6

test "a run changes COPY only if its clock is near the last run's, or is vouched for" (runs: Runs)
    with scenarios {
  set_time_limit(120s)
  without_a(_ => {
    for number, (jump, is_vouched_for) in runs {
      // Each run would have something to copy, remove, clear, remember and mend.
      write_file("court/pending/B/order", "draft {number}")
      delete("backup/.evening-copy/{if number % 2 == 0 { "staging" } else { "depth" }}")
      was = everything()
      move_clock(jump.by)
      option = if is_vouched_for { "--trust-clock" } else { "" }
      ended = run_command("{clear_all} --keep {number}s {option}")
      if jump.is_near or is_vouched_for {
        expect ended.exit_code == 0 and copy_of("pending/B/order") == "draft {number}"
      } else {
        expect ended.exit_code == 2 and everything() == was
        move_clock(-jump.by)
      }
    }
  })
}

const last_run = "backup/.evening-copy/last-run"

type Loss = missing | damaged | denied | folder

test "a run goes ahead if the last one's time is missing, or can't be read or saved"
    with scenarios {
  with_docket(() => {
    loss = each(Loss.all)
    if loss is :missing | :folder { remove_file(last_run) }
    if loss is :folder { make_folder(last_run) }
    if loss is :damaged { write_file(last_run, each("", "noon", "{Int.max_value()}")) }
    if loss is :denied { main_host().edit_disk(disk => disk.denied = [last_run]) }
    ended = with_clock_out(a_year, () => run_command(nightly))
    expect ended.exit_code == 0 and ended.stderr.contains(last_run) == (loss is not :missing)
    expect findings(ended.stdout) == ["0 copied, 3 unchanged, 0 left behind, 0 gone"]
    expect run_command(nightly).exit_code == if loss is :missing | :damaged { 2 } else { 0 }
  })
}

test "a run that's cut off is remembered, and one that's refused isn't" with scenarios {
  without_a(_ => {
    with_clock_out(a_year, () => expect_refusal("{brisk} --trust-clock", "another --depth"))
    expect run_command(nightly).exit_code == 0
    move_clock(a_year)
    _ = start_command("{nightly} --trust-clock")
    wait(1s)
    power_loss()
    expect run_command(nightly).exit_code == 0
  })
}

// Puts a `cp -a` of the backup in its place.
fn move_backup() {
  rename("backup", "old-disk")
  on_machine(() => moving.copy_with_links("old-disk", "backup"))
}

test "a backup that's moved after a kill at any point restores as the original does"
    with scenarios {
  set_time_limit(120s)
  with_docket(() => {
    (time, first) = ("2027-03-01 09:00:30", details("court/pending/A"))
    write_file("court/pending/A/order", "a longer order")
    kill_at_every_file_operation(700, nightly)
    (was_placed, history) = (copy_of("pending/A/order") != "A", history_of("pending/A"))
    move_backup()
    expect restored("pending/A", time) == first and history_of("pending/A") == history

    expect run_command(nightly).exit_code == 0 and restored("pending/A", time) == first
    expect_restore("out --restore pending/A", [one_restored])
    expect details("out/pending/A") == details("court/pending/A")

    // No receipt holds after a move, so that run made a new copy in any case.
    expect dates_of("pending/A").size == if was_placed { 3 } else { 2 }
  })
}

test "where it can't be told which copy was in place, only that time fails, until it's overdue"
    with scenarios {
  with_two_states(() => {
    first = restored("A", "2027-03-01 09:00")
    wait(1m)
    third = save_and_copy(["A/index"], "Wed")

    // This is what an older version left, if it was killed just after that exchange.
    shelf = shelf_of("A")
    label = names_in(shelf)[1]
    rename("{shelf}/{label}", "{shelf}/{label}_{snapshot("backup/cases/A").entries[0].inode}")
    move_backup()

    for number in 0..2 {
      expect_restore("out{number} --restore . --at '2027-03-01 09:01'", [
        "0 restored, 1 not restored",
        "failed\tA\ta run broke off, and it can no longer be told which copy was in place then",
      ])
      expect history_of("A").has("2027-03-01 09:01:04\tuncertain")
      expect restored("A", "2027-03-01 09:00") == first and restored("A", "2027-03-02") == third
      ended = run_command(brisk)
      expect ended.exit_code == 0 and ended.stderr.contains("A uncertain") == (number == 0)
    }

    expect run_command("{brisk} --keep 0s").exit_code == 0 and all_restored("A") == [third]
  })
}
