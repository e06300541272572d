// The folders above the cases, such as one for each year.
import file_details
import io
import server/scenarios { main_host, remove_file, run_command, start_command, wait, write_file }
import /src/main { on_new_machine }
import ./helpers/checks { all_restored, emptied_tree, expect_run, first_copy, has_copy }
import ./helpers/court { brisk, command, nightly, type_case, with_docket }
import ./helpers/machine { at_every_file_operation, delete, details, on_machine, rename, snapshot }

test "a year that can't be read is listed, and the others are copied" with scenarios {
  on_new_machine(() => {
    for name in ["2026/OS-1", "2027/OS-1"] { type_case(name, "Tue") }
    main_host().edit_disk(disk => disk.denied = ["court/2026"])
    ended = run_command("{command} --depth 2")
    expect ended.exit_code == 1
    expect ended.stdout.lines()[1..] == [
      "1 copied, 0 unchanged, 1 left behind, 0 gone",
      "failed\t2026\tcourt/2026: access is denied\t-",
    ]
    expect has_copy("2027/OS-1", "Tue")
  })
}

test "a year that takes a loose file's place isn't copied as one case" with scenarios {
  on_new_machine(() => {
    for name in ["2026/OS-1", "2026/OS-2"] { type_case(name, "Mon") }
    expect run_command("{command} --depth 2").exit_code == 0
    rename("court/2026", "2026")
    write_file("court/2026", "moved")
    copying = start_command("{command} --depth 2")
    wait(1s)
    remove_file("court/2026")
    type_case("2026/OS-1", "Tue")

    expect copying.wait_for_exit(2m) == 0
    expect has_copy("2026/OS-1", "Tue") and has_copy("2026/OS-2", "Mon")
    expect copying.stdout().lines()[1..] == [
      "1 copied, 0 unchanged, 0 left behind, 1 gone",
      "gone\t2026/OS-2\tit's no longer in the typists' tree\tcopy made 2027-03-01 09:00 UTC",
    ]
  })
}

test "a folder that takes a copied file's name fails until that copy is moved away" with scenarios {
  with_docket(() => {
    write_file("court/appeals", "none yet")
    expect run_command(nightly).exit_code == 0
    was = snapshot("backup/cases/appeals")
    delete("court/appeals")
    write_file("court/appeals/D/order", "D")
    expect_run("--clear .", 1, [
      "0 copied, 3 unchanged, 2 left behind, 0 gone",
      "failed\tappeals\tbackup/cases/appeals: it isn't a folder\t-",
      "failed\tappeals/D\tbackup/cases/appeals: it isn't a folder\tno copy",
    ])
    expect snapshot("backup/cases/appeals") == was

    rename("backup/cases/appeals", "appeals")
    expect_run("--clear .", 0, ["1 copied, 3 unchanged, 0 left behind, 0 gone"])
  })
}

test "a year that's renamed at any point is copied under one name or the other" with scenarios {
  set_time_limit(120s)
  on_new_machine(() => {
    type_case("2026/OS-1", "Tue")
    wait(1m)
    ended = at_every_file_operation(
      450,
      () => run_command("{command} --depth 2"),
      () => rename("court/2026", "court/2027"),
    )

    expect has_copy("2026/OS-1", "Tue") or has_copy("2027/OS-1", "Tue")
    expect ended.exit_code == 0
  })
}

test "a case's earlier states are restored even if its year has become a link" with scenarios {
  on_new_machine(() => {
    type_case("2026/A", "Mon")
    first = details("court/2026/A")
    expect run_command("{brisk} --depth 2").exit_code == 0
    type_case("2026/A", "Tue")
    expect run_command("{brisk} --depth 2").exit_code == 0
    rename("court/2026", "2026")
    rename("backup/cases/2026", "old-2026")
    on_machine(() => file_details.make_symlink("../2026", "court/2026"))

    expect run_command("{brisk} --depth 2").exit_code == 0

    expect all_restored("2026/A") == [first]
  })
}

test "the line for a tree that has emptied says nothing of a copy" with scenarios {
  with_docket(() => {
    write_file("court/pending/A/order", "decided")
    copying = start_command(nightly)
    wait(1s)
    for name in ["pending", "disposed"] { rename("court/{name}", "./{name}") }

    expect copying.wait_for_exit(1m) == 1
    expect copying.stdout().lines()[2] == "{emptied_tree}\t-"
  })
}

// The ways in which a folder above the cases, or a loose file beside it, comes to be listed.
type Mishap = unreadable | unreadable_for_a_while | copy_unreadable | takes_other_kind

test "only a case's line tells of a copy, however a folder comes to be listed" with scenarios {
  on_new_machine(() => {
    (name, depth) = each(("heard", 2), ("heard", 3), ("room/heard", 3))
    (is_folder, is_copied, mishap) = (each(true, false), each(true, false), each(Mishap.all))
    run = "{brisk} --depth {depth}"
    write_file("court/room/other/B/order", "B")
    if not is_copied { expect run_command(run).exit_code == 0 }
    write_file(if is_folder { "court/{name}/2027/A/order" } else { "court/{name}" }, "A")
    if is_copied { expect run_command(run).exit_code == 0 }

    // With no copy, a name that can't be opened might be of either kind.
    if not is_copied and (not is_folder or mishap is :takes_other_kind) { return }
    write_file("court/room/other/B/order", "decided")
    if mishap is :takes_other_kind {
      on_machine(() => io.Folder.open_to_edit("court").remove_tree(name))

      write_file(if is_folder { "court/{name}" } else { "court/{name}/2027/A/order" }, "A")
    } else {
      top = if mishap is :copy_unreadable { "backup/cases" } else { "court" }
      main_host().edit_disk(disk => disk.denied = ["{top}/{name}"])
    }

    copying = start_command(run)
    wait(1s)
    if mishap is :unreadable_for_a_while {
      main_host().edit_disk(disk => disk.denied = [])
      on_machine(() => io.Folder.open_to_edit("court").remove_tree(name))
    }

    expect copying.wait_for_exit(1m) == 1
    line = copying.stdout().lines().first_where(line => line.starts_with("failed\t{name}\t"))
    expect line?.cut_last('\t').1
      == if is_folder or mishap is :takes_other_kind {
        "-"
      } else if mishap is :copy_unreadable {
        "copy can't be read"
      } else {
        first_copy
      }
  })
}
