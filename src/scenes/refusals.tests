// A mistaken command is refused, and so is one that finds COPY in use.
import server/scenarios { main_host, read_file, set_disk_fault, start_command, wait, write_file }
import ./helpers/checks { expect_refusal, expect_restore, has_copy, history_of, one_restored }
import ./helpers/court { brisk, command, nightly, on_tuesday, with_docket, with_two_states }
import ./helpers/machine { delete, everything, make_folder }

test "a mistaken command is refused" with scenarios {
  on_tuesday(["OS-1"], () => {
    mondays_report = read_file("backup/report.txt")
    main_host().edit_disk(disk => disk.folders["unmounted"] = true)
    expect_refusal("nowhere backup", "nowhere: no such file or folder")
    expect_refusal("court", "expected SOURCE COPY")
    expect_refusal("unmounted backup", "SOURCE is empty")
    expect_refusal("court court/backup", "inside one another")
    expect_refusal("backup/cases backup", "inside one another")
    expect_refusal("backup court", "isn't an earlier evening's copy")
    expect_refusal("court backup --depth 2", "another --depth")
    expect_refusal("court backup --keep=-1d", "--keep has to be a length of time")
    expect_refusal("court backup --depth 0", "--depth")
    expect_refusal("court backup --quiet 1s", "at least 2s")
    expect_refusal("court backup --patience 10s", "shorter than --quiet")
    expect has_copy("OS-1", "Mon") and read_file("court/OS-1/index") == "Tue"
    expect read_file("backup/report.txt") == mondays_report
  })
}

test "a mistaken request for a history is refused" with scenarios {
  with_two_states(() => {
    for name in ["Z", ".", "A/index", "A/scans", "../cases/A", "/A"] {
      expect_refusal("backup --history {name}", "no state")
    }

    for option in ["--depth 1", "--quiet 30s", "--patience 30m", "--limit 12h", "--keep 1d"] {
      expect_refusal("backup --history A {option}", "a run's options")
    }

    expect_refusal("court backup --history A", "takes only COPY")
    expect_refusal("court --history A", "isn't an evening's copy")
    expect_refusal("nowhere --history A", "no such file or folder")
    expect not main_host()
      .edit_disk(disk => disk.is_folder("nowhere") or disk.is_folder("court/cases"))
  })
}

test "a mistaken restore is refused, and makes nothing" with scenarios {
  with_two_states(() => {
    expect_restore("out --restore A", [one_restored])
    make_folder("empty")
    was = everything()
    for to in ["out", "empty", "out/A/index"] {
      expect_refusal("backup {to} --restore A", "exists")
    }

    for to in ["backup", "backup/x", "backup/cases/B"] {
      expect_refusal("backup {to} --restore A", "inside COPY")
    }

    for name in ["Z", "A/index", "..", "/", "''"] {
      expect_refusal("backup new --restore {name}", "no state")
    }

    for option in ["--depth 1", "--quiet 30s", "--patience 30m", "--limit 12h", "--keep 1d"] {
      expect_refusal("backup new --restore A {option}", "a run's options")
    }

    expect_refusal("court new --restore A", "isn't an evening's copy")
    expect_refusal("backup --restore A", "COPY TO")
    expect_refusal("backup new --restore A --at 2027-02-30", "--at has to be a time")
    for other in ["court backup", "backup --history A"] {
      expect_refusal("{other} --at 2027-03-01", "only with --restore")
    }

    expect_refusal("backup new --restore A --history A", "takes only COPY")
    expect everything() == was
  })
}

test "a mistaken --clear is refused, and changes nothing" with scenarios {
  with_docket(() => {
    delete("court/pending/A")
    was = everything()
    for name in ["../court", "/pending", "''", "pending/../pending"] {
      expect_refusal("{nightly} --clear {name}", "--clear can't be")
      expect_refusal("court new --clear {name}", "--clear can't be")
    }

    expect_refusal("backup --history pending/B --clear pending", "a run's options")
    expect_refusal("backup out --restore . --clear pending", "a run's options")
    expect everything() == was
  })
}

test "a second run at the same time is refused" with scenarios {
  on_tuesday(["OS-1"], () => {
    copying = start_command(command)
    wait(1s)
    expect_refusal(command, "another run is using it")
    expect copying.wait_for_exit(1m) == 0
    expect has_copy("OS-1", "Tue")
  })
}

test "a history is refused while a run is using the copy" with scenarios {
  on_tuesday(["OS-1"], () => {
    copying = start_command(command)
    wait(1s)
    expect_refusal("backup --history OS-1", "another run is using it")
    expect copying.wait_for_exit(1m) == 0
    expect history_of("OS-1").size == 4
  })
}

test "a run is refused during a restore, but other readers aren't" with scenarios {
  with_two_states(() => {
    set_disk_fault(:stalled("backup/cases/A/index"))
    restoring = [start_command("backup out --restore A"), start_command("backup out2 --restore A")]
    wait(1s)
    expect_refusal(brisk, "is using it")
    set_disk_fault(:ok)
    for process in restoring { expect process.wait_for_exit(1m) == 0 }

    write_file("court/A/index", "Wed")
    copying = start_command(brisk)
    wait(1s)
    expect_refusal("backup out3 --restore A", "is using it")
    expect copying.wait_for_exit(1m) == 0
  })
}
