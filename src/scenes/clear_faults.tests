// A clearing that fails or is cut off loses no case.
import server/scenarios { main_host, power_loss, run_command, set_disk_fault, start_command, wait }
import ./helpers/checks {
  all_restored, cleared_line, copy_of, expect_run, first_copy, is_in_copy, shelf_of, unused_name,
}
import ./helpers/court { clear_all, with_docket, without_a }
import ./helpers/machine {
  delete, details, kill_at_every_file_operation, make_folder, names_in,
  stop_at_every_file_operation,
}

// Checks that a case that's left the tree has the one state that it had, whole, and that a plain
// restore goes by whether that's still in COPY/cases.
fn expect_whole_or_cleared(name: Str, was: List<Text>) {
  expect all_restored(name) == [was]
  to = unused_name()
  expect run_command("backup {to} --restore .").exit_code == 0
  for top in ["backup/cases", to] {
    expect details("{top}/{name}") == if is_in_copy(name) { was } else { [] }
  }
}

fn expect_next_run_to_clear_a(was: List<Text>) {
  ended = run_command(clear_all)
  expect ended.exit_code == 0 and ended.stderr == "" and not is_in_copy("pending/A")

  // A power cut may undo only a move that no run has reported, and so hasn't synced.
  power_loss()
  if ended.stdout.contains("copy cleared") { expect not is_in_copy("pending/A") }
  expect_whole_or_cleared("pending/A", was)
}

test "a case that can't be cleared is listed as failed, and the others go on" with scenarios {
  with_docket(() => {
    delete("court/pending")
    shelf = shelf_of("pending/A")
    main_host().edit_disk(disk => disk.denied = ["{shelf}"])
    expect_run("--clear pending", 1, [
      "0 copied, 1 unchanged, 1 left behind, 1 gone",
      "failed\tpending/A\t{shelf}: access is denied\t{first_copy}",
      cleared_line("pending/B"),
    ])
    expect names_in("backup/cases/pending") == ["A"] and copy_of("pending/A/order") == "A"
  })
}

test "a copy that there's no room to keep isn't cleared" with scenarios {
  without_a(was => {
    copying = start_command(clear_all)
    wait(1s)
    main_host().edit_disk(disk => disk.free_bytes = 0)
    _ = copying.wait_for_exit(1m)
    expect copying.stdout().contains("1 left behind, 0 gone\nfailed\tpending/A\t")
    expect copying.stdout().ends_with(": the disk is full\t{first_copy}\n")

    main_host().edit_disk(disk => disk.free_bytes = 1_000_000)
    expect details("backup/cases/pending/A") == was
    expect_next_run_to_clear_a(was)
  })
}

test "a kill at any point leaves a gone case whole or cleared, and loses no state" with scenarios {
  set_time_limit(120s)
  without_a(was => {
    kill_at_every_file_operation(600, clear_all)
    expect_whole_or_cleared("pending/A", was)
    expect_next_run_to_clear_a(was)
  })
}

test "whatever fails while a case is cleared, its state is kept" with scenarios {
  set_time_limit(120s)
  without_a(was => {
    ended = simulate(() => run_command(clear_all))
    power_loss()
    if ended.exit_code == 0 or ended.stdout.contains("copy cleared") {
      expect not is_in_copy("pending/A")
    }

    expect_whole_or_cleared("pending/A", was)
    expect_next_run_to_clear_a(was)
  })
}

test "a signal stops the clearing between cases, and the report says which were cleared"
    with scenarios {
  with_docket(() => {
    delete("court/pending")
    make_folder("backup/.evening-copy/earlier")
    copying = start_command(clear_all)
    wait(1s)
    set_disk_fault(:stalled("backup/.evening-copy/earlier"))
    wait(10s)
    copying.signal(:term)
    wait(1s)
    set_disk_fault(:ok)

    expect copying.wait_for_exit(1s) == 1
    expect copying.stdout().lines()[1..] == [
      "0 copied, 1 unchanged, 1 left behind, 1 gone",
      cleared_line("pending/A"),
      "unfinished\tpending/B\tthe run ended first\t{first_copy}",
    ]
    expect names_in("backup/cases/pending") == ["B"]
  })
}

test "after a signal at any point, a case is said to be cleared just if it is" with scenarios {
  set_time_limit(120s)
  without_a(_ => {
    (exit_code, printed) = stop_at_every_file_operation(600, clear_all)
    is_kept = is_in_copy("pending/A")
    expect exit_code == if is_kept { 1 } else { 0 }
    expect printed.contains(cleared_line("pending/A")) == not is_kept
  })
}
