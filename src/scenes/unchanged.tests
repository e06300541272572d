// A case that hasn't changed is skipped, and a file that hasn't is shared.
import io
import server/scenarios { main_host, run_command, wait, write_file }
import ./helpers/checks { copy_of, findings, has_copy }
import ./helpers/court { after_copying, brisk, command, on_tuesday, type_case }
import ./helpers/machine { on_machine }

test "a case is copied again only if it or its copy has changed" with scenarios {
  on_tuesday(["OS-1", "OS-2", "OS-3"], () => {
    expect run_command(command).stdout.contains("3 copied, 0 unchanged")
    wait(1m)
    type_case("OS-1", "Wed")
    write_file("backup/cases/OS-2/orders/1", "???")
    expect run_command(command).stdout.contains("2 copied, 1 unchanged")
    expect has_copy("OS-1", "Wed") and has_copy("OS-2", "Tue") and has_copy("OS-3", "Tue")
  })
}

test "a case that was left behind isn't called unchanged the next evening" with scenarios {
  on_tuesday(["OS-1"], () => {
    write_file("court/OS-1/scan", "x".repeat(20_000))
    main_host().edit_disk(disk => disk.free_bytes = 10_000)
    for _ in 0..2 {
      expect run_command(command).stdout.contains("0 unchanged, 1 left behind")
    }

    main_host().edit_disk(disk => disk.free_bytes = 1_000_000)
    expect run_command(command).stdout.contains("1 copied") and has_copy("OS-1", "Tue")
  })
}

test "a copy that someone has edited is replaced by a true one" with scenarios {
  after_copying(["A/index", "A/scan"], () => {
    on_machine(() => io.open_to_write("backup/cases/A/scan").add("day"))

    write_file("court/A/index", "Tue")
    expect findings(run_command(brisk).stdout) == ["1 copied, 0 unchanged, 0 left behind, 0 gone"]
    expect copy_of("A/index") == "Tue" and copy_of("A/scan") == "Mon"
  })
}

test "a scan that hasn't changed needs no room, and doesn't make its case look changed"
    with scenarios {
  after_copying(["A/index"], () => {
    write_file("court/A/scan", "x".repeat(20_000))
    expect run_command(brisk).exit_code == 0
    main_host().edit_disk(disk => disk.free_bytes = 10_000)
    for day in ["Tue", "Wed", "Thu"] {
      write_file("court/A/index", day)
      expect run_command(brisk).exit_code == 0 and copy_of("A/index") == day
      expect run_command(brisk).stdout.contains("0 copied, 1 unchanged")
    }
  })
}
