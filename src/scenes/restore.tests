// What --restore brings back, and what it lists.
import file_details
import io
import server/scenarios { main_host, remove_file, run_command, wait, write_file }
import /src/main { on_new_machine }
import ./helpers/checks {
  dates_of, expect_missing, expect_refusal, expect_restore, history_of, one_restored, restored,
}
import ./helpers/court { after_copying, brisk, type_case, with_two_states }
import ./helpers/machine { details, make_folder, names_in, on_machine, rename, snapshot }

test "a restore gives the current copy in a private folder, and only reads COPY" with scenarios {
  with_two_states(() => {
    was = snapshot("backup")
    expect_restore("out --restore {each("A", "A/", ".")}", [one_restored])
    expect names_in("out") == ["A"] and details("out/A") == details("court/A")
    expect snapshot("out").entries[0].mode == 0o700

    on_machine(() => io.open_to_write("out/A/index").add("day"))
    _ = history_of("A")
    expect snapshot("backup") == was
  })
}

test "a restore gives the state that was in place at the end of a day, minute or second"
    with scenarios {
  after_copying(["A/index", "A/order"], () => {
    first = details("court/A")
    write_file("court/A/index", "Tue")
    remove_file("court/A/order")
    write_file("court/A/scans/1.pdf", "Tue")
    expect run_command(brisk).exit_code == 0
    second = details("court/A")
    expect dates_of("A") == ["2027-03-01 09:01:04", "2027-03-01 09:00:02"]

    for time in ["09:00:02", "09:00", "09:01:03"] {
      expect restored("A", "2027-03-01 {time}") == first
    }

    for time in ["2027-03-01 09:01:04", "2027-03-01 09:01", "2027-03-01", "2030-01-01"] {
      expect restored("A", time) == second
    }

    expect_missing("A", "2027-03-01 09:00:01")
    expect run_command("TZ=IST-5:30 backup out --restore A --at '2027-03-01 14:30'").exit_code == 0
    expect details("out/A") == first
  })
}

test "a whole tree is restored as it was, without the cases that came later" with scenarios {
  on_new_machine(() => {
    for name in ["2026/A", "2027/B"] { type_case(name, "Mon") }
    expect run_command("{brisk} --depth 2").exit_code == 0
    were = [details("court/2026/A"), details("court/2027/B")]
    wait(2s)
    for name in ["2026/A", "2027/B", "2027/C"] { type_case(name, "Tue") }
    expect run_command("{brisk} --depth 2").exit_code == 0

    expect_restore("out --restore . --at '2027-03-01 09:00:03'", [
      "2 restored, 1 not restored",
      "missing\t2027/C\tno state from that time",
    ])
    expect [details("out/2026/A"), details("out/2027/B")] == were and names_in("out/2027") == ["B"]
    expect_restore("out2 --restore 2027", ["2 restored, 0 not restored"])
    expect names_in("out2") == ["2027"] and names_in("out2/2027") == ["B", "C"]
    for name in ["2027/B", "2027/C"] { expect details("out2/{name}") == details("court/{name}") }
  })
}

test "a year is restored with its mode and its gone cases, and without its neighbors"
    with scenarios {
  on_new_machine(() => {
    for name in ["2027/A", "2027/B", "2027/C", "20270/D"] { type_case(name, "Mon") }
    write_file("court/.unfinished-0", "a loose file")
    on_machine(() => file_details.chmod("court/2027", 0o750))
    expect run_command("{brisk} --depth 2").exit_code == 0
    rename("court/2027/B", "B")
    type_case("2027/C", "Tue")
    expect run_command("{brisk} --depth 2").exit_code == 0

    expect_restore("out --restore 2027", ["3 restored, 0 not restored"])
    expect names_in("out") == ["2027"] and snapshot("out/2027").entries[0].mode == 0o750
    expect details("out/2027/B") == details("B")
    expect_refusal("backup --history 2027", "no state")

    // This case has only an earlier state left.
    rename("backup/cases/2027/C", "C")
    expect_restore("all --restore .", [
      "4 restored, 1 not restored",
      "missing\t2027/C\tno state from that time",
    ])
    expect names_in("all") == [".unfinished-0", "2027", "20270"]
  })
}

test "a case that doesn't fit or can't be read is listed, and the rest are restored"
    with scenarios {
  after_copying(["A/index", "B/orders/1", "C/index"], () => {
    write_file("court/A/scan", "x".repeat(20_000))
    expect run_command(brisk).exit_code == 0
    main_host().edit_disk(disk => {
      disk.free_bytes = 10_000
      disk.denied = ["backup/cases/B/orders"]
    })

    expect_restore("out --restore .", [
      "1 restored, 2 not restored",
      "failed\tA\tout/.unfinished-0/scan: the disk is full",
      "failed\tB\tbackup/cases/B/orders: access is denied",
    ])
    expect names_in("out") == ["C"]
  })
}

test "a year or a shelf that can't be read is listed by a restore that may need it" with scenarios {
  on_new_machine(() => {
    for name in ["2026/A", "2027/B"] { type_case(name, "Mon") }
    expect run_command("{brisk} --depth 2").exit_code == 0
    main_host().edit_disk(disk => disk.denied = ["backup/cases/2026"])
    expect_restore("one --restore 2027", [one_restored])
    expect_restore("two --restore .", [
      "1 restored, 1 not restored",
      "failed\t2026\tbackup/cases/2026: access is denied",
    ])

    make_folder("backup/.evening-copy/earlier")
    main_host().edit_disk(disk => disk.denied = ["backup/.evening-copy/earlier"])
    expect_restore("three --restore 2027/B", [one_restored])
    expect_restore("four --restore 2027", [
      "1 restored, 1 not restored",
      "failed\t2027\tbackup/.evening-copy/earlier: access is denied",
    ])
  })
}

test "whatever fails during a restore, each case is whole or absent" with scenarios {
  set_time_limit(120s)
  after_copying(["A/index", "A/orders/1", "register"], () => {
    ended = simulate(() => run_command("backup out --restore ."))
    for name in ["A", "register"] {
      expect details("out/{name}") == details("court/{name}")
        or (snapshot("out/{name}").is_absent() and ended.exit_code != 0)
    }
  })
}
