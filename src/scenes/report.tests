// However a run ends, report.txt is true of it.
import server/scenarios {
  main_host, move_clock, read_file, run_command, set_disk_fault, start_command, wait, write_file,
}
import /src/main { on_new_machine, time_to_stop }
import ./helpers/checks { expect_refusal, has_copy, leftover }
import ./helpers/court { command, keep_typing, on_tuesday, type_case }
import ./helpers/machine { at_every_file_operation, stop_at_every_file_operation }

test "the report is saved, with the date of each copy that was left" with scenarios {
  on_tuesday(["OS-1", "OS-2"], () => {
    move_clock(24h)
    copying = start_command("TZ=IST-5:30 {command}")
    keep_typing(["OS-1"], 1m)
    expect read_file("backup/report.txt")?.contains("This run hasn't finished") == true
    keep_typing(["OS-1"], 70s)
    expect copying.stdout().lines() == [
      "Evening copy of 2027-03-02 14:31 IST",
      "1 copied, 0 unchanged, 1 left behind, 0 gone",
      "postponed\tOS-1\tit kept changing\tcopy made 2027-03-01 14:30 IST",
    ]
    expect read_file("backup/report.txt") == copying.stdout()
  })
}

test "a run that's killed while it clears up doesn't leave Monday's report" with scenarios {
  on_tuesday(["OS-1"], () => {
    write_file("{leftover}/scan", "half")
    set_disk_fault(:stalled(leftover))
    copying = start_command(command)
    wait(1s)
    copying.signal(:kill)
    set_disk_fault(:ok)
    expect read_file("backup/report.txt")?.contains("This run hasn't finished") == true
  })
}

test "a run that can't write its placeholder doesn't leave Monday's report" with scenarios {
  on_tuesday(["OS-1"], () => {
    set_disk_fault(:full)
    expect_refusal(command, "report.txt")
    expect read_file("backup/report.txt") is none
  })
}

test "a run that's told to stop lists what it hadn't finished" with scenarios {
  on_tuesday(["OS-1", "OS-2", "OS-3"], () => {
    type_case("OS-1", "draft")
    set_disk_fault(:stalled("court/OS-2"))
    copying = start_command(command)
    wait(10s)
    copying.signal(each(:int, :term, :hup))

    expect copying.wait_for_exit(1s) == 1
    expect copying.stdout().lines()[1..] == [
      "1 copied, 0 unchanged, 2 left behind, 0 gone",
      "unfinished\tOS-1\tthe run ended first\tcopy made 2027-03-01 09:00 UTC",
      "unfinished\tOS-2\tthe run ended first\tcopy made 2027-03-01 09:00 UTC",
    ]
    expect read_file("backup/report.txt") == copying.stdout()
    expect has_copy("OS-1", "Mon") and has_copy("OS-2", "Mon") and has_copy("OS-3", "Tue")
  })
}

test "a run that's told to stop while it clears up lists every case" with scenarios {
  on_tuesday(["OS-1", "OS-2"], () => {
    write_file("{leftover}/scan", "half")
    set_disk_fault(:stalled(leftover))
    copying = start_command(command)
    wait(1s)
    copying.signal(each(:int, :term, :hup))

    expect copying.wait_for_exit(1s) == 1
    expect copying.stdout().lines()[1..] == [
      "0 copied, 0 unchanged, 2 left behind, 0 gone",
      "unfinished\tOS-1\tthe run ended first\tcopy made 2027-03-01 09:00 UTC",
      "unfinished\tOS-2\tthe run ended first\tcopy made 2027-03-01 09:00 UTC",
    ]
    expect read_file("backup/report.txt") == copying.stdout() and copying.stderr() == ""
    set_disk_fault(:ok)
    expect run_command(command).exit_code == 0
    expect has_copy("OS-1", "Tue") and read_file("{leftover}/scan") is none
  })
}

test "a case that's filed just before a signal is listed" with scenarios {
  on_tuesday(["OS-1"], () => {
    type_case("OS-1", "draft")
    copying = start_command(command)
    wait(5s)
    type_case("OS-2", "Tue")
    copying.signal(:term)

    expect copying.wait_for_exit(1s) == 1
    expect copying.stdout().contains("unfinished\tOS-2\tthe run ended first\tno copy")
  })
}

test "a signal at any point ends the run with a true report" with scenarios {
  set_time_limit(120s)
  on_tuesday(["OS-1"], () => {
    write_file("{leftover}/scan", "half")
    (exit_code, printed) = stop_at_every_file_operation(450, command)
    if exit_code == 0 {
      expect printed.lines()[1..] == ["1 copied, 0 unchanged, 0 left behind, 0 gone"]
      expect has_copy("OS-1", "Tue")
    } else if printed.contains("\nunfinished\t.\t") {
      expect exit_code == 1 and printed.contains("1 copied, 0 unchanged, 1 left behind")
      expect has_copy("OS-1", "Tue")
    } else {
      expect exit_code == 1 and printed.contains("\nunfinished\tOS-1\t")
      expect has_copy("OS-1", "Mon") or has_copy("OS-1", "Tue")
    }
  })
}

test "a signal ends the run with its report even if the whole tree has hung" with scenarios {
  on_new_machine(() => {
    type_case("2027/OS-1", "Tue")
    copying = start_command("{command} --depth 2")
    wait(5s)
    set_disk_fault(:stalled("court"))
    wait(each(30s, 70s, 2m))  // Before the next listing, during it, or after it has timed out.
    copying.signal(:term)

    expect copying.wait_for_exit(time_to_stop) == 1
    expect copying.stdout().lines()[1..] == [
      "0 copied, 0 unchanged, 2 left behind, 0 gone",
      "failed\t.\tthe typists' tree couldn't be listed in time\t-",
      "unfinished\t2027/OS-1\tthe run ended first\tno copy",
    ]
  })
}

test "a signal ends the run with its report even if the first listing has hung" with scenarios {
  on_new_machine(() => {
    type_case("2026/OS-1", "Mon")
    expect run_command("{command} --depth 2").exit_code == 0
    set_disk_fault(:stalled("court/2026"))
    copying = start_command("{command} --depth 2")
    wait(10s)
    copying.signal(:term)

    expect copying.wait_for_exit(time_to_stop) == 1
    expect copying.stdout().lines()[1..] == [
      "0 copied, 0 unchanged, 2 left behind, 0 gone",
      "failed\t.\tthe typists' tree couldn't be listed in time\t-",
      "unfinished\t2026/OS-1\tthe run ended first\tcopy made 2027-03-01 09:00 UTC",
    ]
  })
}

test "wherever the tree hangs, a run that has begun ends with its report" with scenarios {
  set_time_limit(120s)
  on_new_machine(() => {
    type_case("2027/OS-1", "Tue")
    wait(1m)
    copying = start_command("{command} --depth 2 --limit 3m")
    at_every_file_operation(
      450,
      () => wait(10s),
      () => set_disk_fault(:stalled("court"), optional: true),
    )

    if not main_host().edit_disk(disk => disk.is_folder("backup")) {
      // It's still checking SOURCE and COPY, and holds no lock.
      copying.signal(:kill)
      return
    }

    if copying.exit_code() is none {
      if each(true, false) { copying.signal(:term) } else { wait(4m) }
    }

    exit_code = copying.wait_for_exit(time_to_stop)
    expect read_file("backup/report.txt") == copying.stdout()
    if exit_code == 0 { expect has_copy("2027/OS-1", "Tue") } else { expect exit_code == 1 }
  })
}

test "however short the limit, the run ends with its report" with scenarios {
  on_tuesday(["OS-1"], () => {
    ended = run_command("{command} --limit {each(0s, 1ms, 20ms, 1s)}")
    expect ended.exit_code == 1 and ended.stderr == ""
    expect ended.stdout.contains("1 left behind, 0 gone\nunfinished\tOS-1\t")
    expect read_file("backup/report.txt") == ended.stdout and has_copy("OS-1", "Mon")
  })
}
