// Busy and hung cases keep their copies, and hold up no others.
import server/scenarios { main_host, run_command, set_disk_fault, start_command, wait, write_file }
import /src/ledger
import /src/main { on_new_machine }
import ./helpers/checks { copy_of, findings, has_copy }
import ./helpers/court { brisk, command, keep_typing, on_tuesday, type_case }

test "busy cases keep Monday's copy, and don't hold up a quiet one" with scenarios {
  busy: [Str] = ["OS-1", "OS-2", "OS-3", "OS-4", "OS-5"]  // More than are tried at once.
  on_tuesday(busy + ["OS-6"], () => {
    keep_typing(busy, 5s)
    copying = start_command(command)
    keep_typing(busy, 5s)
    expect has_copy("OS-6", "Tue")

    keep_typing(busy, 110s)
    expect copying.exit_code() is none
    keep_typing(busy, 10s)
    expect copying.exit_code() == 1
    for name in busy {
      expect has_copy(name, "Mon")
      expect copying.stdout().contains("postponed\t{name}\tit kept changing")
    }
  })
}

test "with --depth, a busy case doesn't hold up the rest of its year" with scenarios {
  on_new_machine(() => {
    type_case("2027/OS-2", "Tue")
    main_host().edit_disk(disk => disk.folders["court/2028"] = true)
    copying = start_command("{command} --depth 2")
    keep_typing(["2027/OS-1"], 4m)
    expect copying.exit_code() == 1
    expect copying.stdout().contains("postponed\t2027/OS-1\tit kept changing\tno copy")
    expect has_copy("2027/OS-2", "Tue")
    expect main_host().edit_disk(disk => disk.is_folder("backup/cases/2028"))
    expect not main_host().edit_disk(disk => disk.is_folder("backup/cases/2027/OS-1"))
  })
}

test "a case on a disk that has hung doesn't hold up the others" with scenarios {
  on_tuesday(["OS-1", "OS-2"], () => {
    set_disk_fault(:stalled("court/OS-1"))
    copying = start_command(command)
    wait(5s)
    expect has_copy("OS-1", "Mon") and has_copy("OS-2", "Tue")
    set_disk_fault(:ok)
    expect copying.wait_for_exit(1m) == 0
    expect has_copy("OS-1", "Tue")
  })
}

test "fewer than sixteen stalled tries don't hold up a quiet case" with scenarios {
  on_new_machine(() => {
    stalled = each(1..=15)
    for number in 0..stalled { write_file("court/2026/A{number}/order", "Tue") }
    write_file("court/2027/Z/order", "Tue")
    copying = start_command("{brisk} --depth 2")

    // The year hangs once it's been listed. The quiet case's save puts it at the back of the line.
    wait(1s)
    set_disk_fault(:stalled("court/2026"))
    write_file("court/2027/Z/order", "Wed")
    wait(4s + 3s * (stalled / 4))
    expect copy_of("2027/Z/order") == "Wed"

    set_disk_fault(:ok)
    expect copying.wait_for_exit(1m) == 0
    expect findings(copying.stdout())
      == ["{stalled + 1} copied, 0 unchanged, 0 left behind, 0 gone"]
  })
}

test "a year that has hung is listed, and doesn't hold up the other years" with scenarios {
  on_new_machine(() => {
    // The year is at the top or under a courtroom, and has few cases or more than there are
    // workers.
    (room, depth) = each(("", 2), ("room-1/", 3))
    hung = List.filled_by(each(1, 4, 9, ledger.workers + 1), number => "{room}2026/OS-{number}")
    quiet = "{room}2027/OS-1"
    for name in hung + [quiet] { type_case(name, "Mon") }
    expect run_command("{command} --depth {depth}").exit_code == 0
    type_case(quiet, "Tue")
    set_disk_fault(:stalled("court/{room}2026"))
    copying = start_command("{command} --depth {depth}")

    exit_code = copying.wait_for_exit(5m)
    expect has_copy(quiet, "Tue") and exit_code == 1
    expect copying.stdout().contains("failed\t{room}2026\tcourt/{room}2026: it's busy\t")
    for name in hung {
      expect has_copy(name, "Mon") and copying.stdout().contains("failed\t{name}\t")
    }
  })
}

test "a case that stays hung doesn't cost the others the next evening's copy" with scenarios {
  on_tuesday(["OS-1", "OS-2"], () => {
    set_disk_fault(:stalled("court/OS-1"))
    tuesday = start_command(command)
    wait(23h)
    expect tuesday.exit_code() == 1 and tuesday.stdout().contains("unfinished\tOS-1\t")
    type_case("OS-2", "Wed")
    wait(1h)
    wednesday = start_command(command)
    wait(1m)
    expect has_copy("OS-2", "Wed") and has_copy("OS-1", "Mon")

    // A try that's only slow has far longer than --patience.
    wait(11h)
    set_disk_fault(:ok)
    expect wednesday.wait_for_exit(1m) == 0 and has_copy("OS-1", "Tue")
  })
}
