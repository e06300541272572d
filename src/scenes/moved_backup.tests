// A backup that's been moved never restores the wrong contents.
import server/scenarios { run_command, wait, write_file }
import /src/copying { copy_with_links }
import ./helpers/checks {
  all_restored, copy_of, dates_of, expect_restore, history_of, one_restored, restored, shelf_of,
}
import ./helpers/court { brisk, nightly, save_and_copy, with_docket, with_two_states }
import ./helpers/machine {
  details, kill_at_every_file_operation, names_in, on_machine, rename, snapshot,
}

// Puts a `cp -a` of the backup in its place.
fn move_backup() {
  rename("backup", "old-disk")
  on_machine(() => copy_with_links("old-disk", "backup"))
}

test "a backup that's moved after a kill at any point restores as the original does"
    with scenarios {
  set_time_limit(120s)
  with_docket(() => {
    (time, first) = ("2027-03-01 09:00:30", details("court/pending/A"))
    write_file("court/pending/A/order", "a longer order")
    kill_at_every_file_operation(700, nightly)
    (was_placed, history) = (copy_of("pending/A/order") != "A", history_of("pending/A"))
    move_backup()
    expect restored("pending/A", time) == first and history_of("pending/A") == history

    expect run_command(nightly).exit_code == 0 and restored("pending/A", time) == first
    expect_restore("out --restore pending/A", [one_restored])
    expect details("out/pending/A") == details("court/pending/A")

    // No receipt holds after a move, so that run made a new copy in any case.
    expect dates_of("pending/A").size == if was_placed { 3 } else { 2 }
  })
}

test "where it can't be told which copy was in place, only that time fails, until it's overdue"
    with scenarios {
  with_two_states(() => {
    first = restored("A", "2027-03-01 09:00")
    wait(1m)
    third = save_and_copy(["A/index"], "Wed")

    // This is what an older version left, if it was killed just after that exchange.
    shelf = shelf_of("A")
    label = names_in(shelf)[1]
    rename("{shelf}/{label}", "{shelf}/{label}_{snapshot("backup/cases/A").entries[0].inode}")
    move_backup()

    for number in 0..2 {
      expect_restore("out{number} --restore . --at '2027-03-01 09:01'", [
        "0 restored, 1 not restored",
        "failed\tA\ta run broke off, and it can no longer be told which copy was in place then",
      ])
      expect history_of("A").has("2027-03-01 09:01:04\tuncertain")
      expect restored("A", "2027-03-01 09:00") == first and restored("A", "2027-03-02") == third
      ended = run_command(brisk)
      expect ended.exit_code == 0 and ended.stderr.contains("A uncertain") == (number == 0)
    }

    expect run_command("{brisk} --keep 0s").exit_code == 0 and all_restored("A") == [third]
  })
}
