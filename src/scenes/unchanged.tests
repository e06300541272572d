// A case that hasn't changed is skipped, and a file that hasn't is shared.
import file_details
import io
import server/scenarios { main_host, run_command, wait, write_file }
import ./helpers/checks {
  copy_of, expect_restore, expect_run, findings, has_copy, history_of, one_restored,
}
import ./helpers/court { after_copying, brisk, command, on_tuesday, type_case, with_docket }
import ./helpers/machine { on_machine, rename, snapshot, text_at }

test "a case is copied again only if it or its copy has changed" with scenarios {
  on_tuesday(["OS-1", "OS-2", "OS-3"], () => {
    expect run_command(command).stdout.contains("3 copied, 0 unchanged")
    wait(1m)
    type_case("OS-1", "Wed")
    write_file("backup/cases/OS-2/orders/1", "???")
    expect run_command(command).stdout.contains("2 copied, 1 unchanged")
    expect has_copy("OS-1", "Wed") and has_copy("OS-2", "Tue") and has_copy("OS-3", "Tue")
  })
}

test "a case that was left behind isn't called unchanged the next evening" with scenarios {
  on_tuesday(["OS-1"], () => {
    write_file("court/OS-1/scan", "x".repeat(20_000))
    main_host().edit_disk(disk => disk.free_bytes = 10_000)
    for _ in 0..2 {
      expect run_command(command).stdout.contains("0 unchanged, 1 left behind")
    }

    main_host().edit_disk(disk => disk.free_bytes = 1_000_000)
    expect run_command(command).stdout.contains("1 copied") and has_copy("OS-1", "Tue")
  })
}

test "a copy that someone has edited is replaced by a true one" with scenarios {
  after_copying(["A/index", "A/scan"], () => {
    on_machine(() => io.open_to_write("backup/cases/A/scan").add("day"))

    write_file("court/A/index", "Tue")
    expect findings(run_command(brisk).stdout) == ["1 copied, 0 unchanged, 0 left behind, 0 gone"]
    expect copy_of("A/index") == "Tue" and copy_of("A/scan") == "Mon"
  })
}

test "a scan that hasn't changed needs no room, and doesn't make its case look changed"
    with scenarios {
  after_copying(["A/index"], () => {
    write_file("court/A/scan", "x".repeat(20_000))
    expect run_command(brisk).exit_code == 0
    main_host().edit_disk(disk => disk.free_bytes = 10_000)
    for day in ["Tue", "Wed", "Thu"] {
      write_file("court/A/index", day)
      expect run_command(brisk).exit_code == 0 and copy_of("A/index") == day
      expect run_command(brisk).stdout.contains("0 copied, 1 unchanged")
    }
  })
}

fn links_to(path: Path) -> Int? { on_machine(() => file_details.metadata(path, false))?.links }

const one_copied = "1 copied, 2 unchanged, 0 left behind, 0 gone"

test "a file that's renamed is a new file, and the others are still shared" with scenarios {
  with_docket(() => {
    write_file("court/pending/A/scan", "a scan")
    expect_run("", 0, [one_copied])
    rename("court/pending/A/order", "court/pending/A/decree")
    expect_run("", 0, [one_copied])

    history = history_of("pending/A")
    expect history[0].ends_with("\tcurrent") and history[3].ends_with("\tearlier")
    expect history[1..3] == ["\tadded\tpending/A/decree", "\tremoved\tpending/A/order"]
    expect links_to("backup/cases/pending/A/scan") == 2
    expect links_to("backup/cases/pending/A/decree") == 1
  })
}

test "a typist's hard links become separate files" with scenarios {
  with_docket(() => {
    on_machine(
      () => file_details.make_hard_link("court/pending/A/order", "court/pending/A/certified")
    )
    expect_run("", 0, [one_copied])
    expect_restore("out --restore pending/A", [one_restored])
    for top in ["backup/cases", "out"] {
      files = snapshot("{top}/pending/A").entries[1..].map(entry => entry.inode)
      expect files.size == 2 and files[0] != files[1]
      for file in ["certified", "order"] { expect text_at("{top}/pending/A/{file}") == "A" }
    }
  })
}
