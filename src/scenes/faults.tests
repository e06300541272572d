// A disk that's full, damaged or failing costs as few cases as it can.
import server/scenarios {
  main_host, power_loss, read_file, run_command, set_disk_fault, start_command, wait, write_file,
}
import ./helpers/checks { has_copy, key_of, leftover }
import ./helpers/court { command, on_tuesday, type_case }
import ./helpers/machine { at_every_file_operation }

// What the archive holds of OS-1 after a run that broke off.
fn parts_of_first_case() -> List<Text> {
  key = key_of("OS-1")
  [".evening-copy/staging/{key}", "cases/OS-1"].flat_map(
    top => ["", "/index", "/orders", "/orders/1"].map(part => "backup/{top}{part}")
  ) + ["backup/.evening-copy/receipts/{key}"]
}

test "whatever fails, each case is whole, and the next run catches up" with scenarios {
  set_time_limit(120s)
  names: [Str] = ["OS-1", "OS-2"]
  on_tuesday(names, () => {
    ended = simulate(() => run_command(command))
    for name in names {
      expect has_copy(name, "Tue") or (has_copy(name, "Mon") and ended.exit_code != 0)
    }

    expect run_command(command).exit_code == 0
    power_loss()
    for name in names { expect has_copy(name, "Tue") }
  })
}

test "a case that doesn't fit or can't be read is listed, and the rest are copied" with scenarios {
  on_tuesday(["OS-1", "OS-2", "OS-3"], () => {
    write_file("court/OS-1/scan", "x".repeat(20_000))
    main_host().edit_disk(disk => {
      disk.free_bytes = 10_000
      disk.denied = ["court/OS-2/orders"]
    })

    ended = run_command(command)
    expect ended.exit_code == 1
    expect ended.stdout.contains("failed\tOS-1\t") and ended.stdout.contains("failed\tOS-2\t")
    expect has_copy("OS-1", "Mon") and has_copy("OS-2", "Mon") and has_copy("OS-3", "Tue")
  })
}

test "a case that fills the disk for a while doesn't cost another its copy" with scenarios {
  set_time_limit(120s)
  on_tuesday(["OS-1", "OS-2"], () => {
    write_file("court/OS-1/scan", "x".repeat(20_000))
    wait(5s)
    type_case("OS-2", "Tue")
    main_host().edit_disk(disk => disk.free_bytes = 10_000)

    // OS-1 is held up at each point of its try, until OS-2 has had its own.
    copying = start_command(command)
    at_every_file_operation(
      450,
      () => wait(40s),
      () => set_disk_fault(:stalled("court/OS-1"), optional: true),
    )

    set_disk_fault(:ok)
    expect copying.wait_for_exit(2m) == 1
    expect has_copy("OS-1", "Mon") and has_copy("OS-2", "Tue")
    expect copying.stdout().contains("1 left behind, 0 gone\nfailed\tOS-1\t")
  })
}

test "leftovers that fill the disk don't stop the run" with scenarios {
  on_tuesday(["OS-1"], () => {
    write_file("{leftover}/scan", "x".repeat(20_000))
    main_host().edit_disk(disk => disk.free_bytes = 0)
    expect run_command(command).exit_code == 0
    expect has_copy("OS-1", "Tue")
  })
}

test "a leftover that can't be removed doesn't stop the evening's copy" with scenarios {
  on_tuesday(["OS-1"], () => {
    write_file("{leftover}/orders/1", "Sun")
    write_file("{leftover}-too/index", "Sun")
    main_host().edit_disk(disk => disk.denied = ["{leftover}/orders"])
    ended = run_command(command)
    expect ended.exit_code == 0 and has_copy("OS-1", "Tue")
    expect ended.stderr.contains(leftover) and read_file("{leftover}-too/index") is none
  })
}

test "lasting damage to any part of one case's archive costs no other case" with scenarios {
  on_tuesday(["OS-1", "OS-2"], () => {
    parts = parts_of_first_case()
    for file in ["index", "orders/1"] { write_file("{parts[0]}/{file}", "Sun") }
    damaged = each(parts)
    main_host().edit_disk(disk => disk.denied = [damaged])
    ended = run_command(command)
    expect has_copy("OS-2", "Tue")

    main_host().edit_disk(disk => disk.denied = [])
    is_listed = ended.stdout.contains("failed\tOS-1\t")
    expect ended.exit_code == if is_listed { 1 } else { 0 }
    expect has_copy("OS-1", "Tue") or (has_copy("OS-1", "Mon") and is_listed)
  })
}

test "a receipt that can't be read doesn't keep its case at Monday's state" with scenarios {
  on_tuesday(["OS-1"], () => {
    receipts = parts_of_first_case().filter(part => part.contains("/receipts/"))
    main_host().edit_disk(disk => disk.denied = receipts)
    _ = run_command(command)
    expect has_copy("OS-1", "Tue")
  })
}

test "a copy that can't be read is replaced, though its case is unchanged" with scenarios {
  on_tuesday(["OS-1"], () => {
    expect run_command(command).exit_code == 0
    write_file("backup/cases/OS-1/orders/1", "???")
    main_host().edit_disk(disk => disk.denied = ["backup/cases/OS-1/orders"])
    _ = run_command(command)
    main_host().edit_disk(disk => disk.denied = [])
    expect has_copy("OS-1", "Tue")
  })
}
