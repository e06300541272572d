// A case that has left the tree or been emptied keeps its copy, even if all of them have.
import file_details
import io
import server/scenarios { main_host, remove_file, run_command, start_command, wait, write_file }
import /src/main { on_new_machine }
import ./helpers/checks { copy_of, emptied_tree, findings, has_copy }
import ./helpers/court { after_copying, brisk, command, keep_saving, on_tuesday }
import ./helpers/machine { at_every_file_operation, make_folder, on_machine, rename }

test "a case that has left the tree is kept and listed" with scenarios {
  on_tuesday(["OS-1", "OS-2"], () => {
    on_machine(() => io.remove_tree("court/OS-1"))
    write_file("court/lock", "")
    copying = start_command(command)
    wait(1s)
    remove_file("court/lock")

    expect copying.wait_for_exit(2m) == 0
    expect copying.stdout().lines()[1..] == [
      "1 copied, 0 unchanged, 0 left behind, 1 gone",
      "gone\tOS-1\tit's no longer in the typists' tree\tcopy made 2027-03-01 09:00 UTC",
    ]
    expect has_copy("OS-1", "Mon")
  })
}

test "a case that has become a link keeps its copy, and is listed" with scenarios {
  on_tuesday(["OS-1"], () => {
    rename("court/OS-1", "OS-1")
    on_machine(() => file_details.make_symlink("../OS-1", "court/OS-1"))

    ended = run_command(command)
    expect ended.exit_code == 1 and ended.stdout.contains("failed\tOS-1\tit's no longer a folder")
    expect has_copy("OS-1", "Mon")
  })
}

test "an emptied case keeps its copy and is listed, until it has a file again" with scenarios {
  after_copying(["A/order", "A/scans/1.pdf", "B/order"], () => {
    for file in ["order", "scans/1.pdf"] { remove_file("court/A/{file}") }
    write_file("court/B/order", "")
    make_folder("court/C")
    emptied = "gone\tA\tit has been emptied"

    first = run_command(brisk)
    expect first.exit_code == 0
    expect findings(first.stdout) == ["2 copied, 0 unchanged, 0 left behind, 1 gone", emptied]
    expect copy_of("A/order") == "Mon" and copy_of("A/scans/1.pdf") == "Mon"
    expect copy_of("B/order") == ""

    second = start_command("court backup --quiet 2s --patience 30m")
    expect second.wait_for_exit(10s) == 0
    expect findings(second.stdout()) == ["0 copied, 2 unchanged, 0 left behind, 1 gone", emptied]

    write_file("court/A/new", "Wed")
    expect findings(run_command(brisk).stdout) == ["1 copied, 2 unchanged, 0 left behind, 0 gone"]
    expect copy_of("A/new") == "Wed"
    expect copy_of("A/order") is none and copy_of("A/scans/1.pdf") is none
    expect main_host().edit_disk(disk => disk.is_folder("backup/cases/A/scans"))
  })
}

test "an emptied case is copied once its old copy has been moved away" with scenarios {
  after_copying(["A/order", "B/index"], () => {
    remove_file("court/A/order")
    write_file("court/B/index", "Tue")
    copying = start_command(brisk)
    keep_saving(["B/index"], each(0s, 3s))  // So it's moved before A's turn has ended, or after.
    rename("backup/cases/A", "A")

    expect copying.wait_for_exit(1m) == 0
    expect findings(copying.stdout()) == ["2 copied, 0 unchanged, 0 left behind, 0 gone"]
    expect main_host().edit_disk(disk => disk.is_folder("backup/cases/A"))
  })
}

test "an emptied case that changes after its turn gets another" with scenarios {
  after_copying(["A/order", "B/index"], () => {
    remove_file("court/A/order")
    copying = start_command(brisk)
    keep_saving(["B/index"], 3s)
    write_file("court/A/order", "Tue")

    expect copying.wait_for_exit(1m) == 0 and copy_of("A/order") == "Tue"
    expect findings(copying.stdout()) == ["2 copied, 0 unchanged, 0 left behind, 0 gone"]
  })
}

test "a case that's emptied at any point keeps its document in the copy" with scenarios {
  set_time_limit(120s)
  after_copying(["A/scans/1.pdf"], () => {
    write_file("court/A/scans/1.pdf", "Tue")
    ended = at_every_file_operation(
      350,
      () => run_command(brisk),
      () => remove_file("court/A/scans/1.pdf"),
    )

    expect ended.exit_code == 0
    expect copy_of("A/scans/1.pdf") == "Tue"
      or (copy_of("A/scans/1.pdf") == "Mon" and ended.stdout.contains("\tit has been emptied\t"))
  })
}

test "an empty folder doesn't replace a loose file's copy, or one that can't be read"
    with scenarios {
  after_copying(["A/scans/1.pdf", "register"], () => {
    for file in ["A/scans/1.pdf", "register"] { remove_file("court/{file}") }
    make_folder("court/register")
    main_host().edit_disk(disk => disk.denied = ["backup/cases/A/scans"])
    expect findings(run_command(brisk).stdout) == [
      "0 copied, 0 unchanged, 1 left behind, 1 gone",
      "failed\tA\tbackup/cases/A/scans: access is denied",
      "gone\tregister\tit has been emptied",
    ]

    main_host().edit_disk(disk => disk.denied = [])
    expect copy_of("A/scans/1.pdf") == "Mon" and copy_of("register") == "Mon"
  })
}

test "a tree that empties during the run is listed as failed" with scenarios {
  after_copying(["A/index", "B/index"], () => {
    for file in ["A/index", "C/index"] { write_file("court/{file}", "Tue") }
    copying = start_command(brisk)
    wait(1s)
    for name in ["A", "B", "C"] { rename("court/{name}", "./{name}") }

    expect copying.wait_for_exit(1m) == 1
    expect findings(copying.stdout()) == [
      "0 copied, 0 unchanged, 1 left behind, 2 gone",
      emptied_tree,
      "gone\tA\tit's no longer in the typists' tree",
      "gone\tB\tit's no longer in the typists' tree",
    ]
    expect copy_of("A/index") == "Mon" and copy_of("B/index") == "Mon"
  })
}

test "whenever the tree empties, the run fails unless it had copied it all" with scenarios {
  set_time_limit(120s)
  on_new_machine(() => {
    write_file("court/2027/A/index", "Tue")
    depth = each(1, 2)
    ended = at_every_file_operation(
      350,
      () => run_command("{brisk} --depth {depth}"),
      () => rename("court/2027", "2027"),
    )

    match ended.exit_code {
      0 => {
        expect copy_of("2027/A/index") == "Tue" and not ended.stdout.contains("\ngone\t")
      }
      1 => { expect findings(ended.stdout).has(emptied_tree) }
      else => {
        expect ended.exit_code == 2 and ended.stderr.contains("SOURCE is empty")
      }
    }
  })
}

test "a tree that's empty only for a while doesn't fail" with scenarios {
  after_copying(["A/index"], () => {
    write_file("court/A/index", "Tue")
    copying = start_command("court backup --quiet 50s")
    wait(1s)
    rename("court/A", "A")
    wait(70s)  // It's listed meanwhile.
    rename("A", "court/A")

    expect copying.wait_for_exit(3m) == 0 and copy_of("A/index") == "Tue"
  })
}

test "a tree that has only a pipe in it isn't empty" with scenarios {
  on_new_machine(() => {
    make_folder("court")
    on_machine(() => file_details.make_pipe("court/pipe", 0o600))

    expect findings(run_command(brisk).stdout) == ["0 copied, 0 unchanged, 0 left behind, 0 gone"]
  })
}
