// A case that changes after its turn is copied or listed.
import sim
import server/scenarios { main_host, read_file, set_disk_fault, start_command, wait, write_file }
import /src/main { on_new_machine }
import ./helpers/checks { copy_of, findings }
import ./helpers/court { after_copying, brisk, keep_saving }
import ./helpers/machine { rename }

test "a document that's moved into a case that has had its turn is copied" with scenarios {
  after_copying(["A/index", "B/index", "B/order"], () => {
    write_file("court/B/index", "Tue")
    copying = start_command(brisk)
    wait(1s)
    rename("court/B/order", "court/A/order")

    expect copying.wait_for_exit(1m) == 0
    expect findings(copying.stdout()) == ["2 copied, 0 unchanged, 0 left behind, 0 gone"]
    expect copy_of("A/order") == "Mon" and copy_of("B/order") is none
  })
}

test "a save after a case's turn is copied, even once patience has passed" with scenarios {
  after_copying(["A/index", "B/index"], () => {
    keep_saving(["B/index"], 200ms)
    copying = start_command(brisk)
    keep_saving(["B/index"], 1s)
    write_file("court/A/index", "Tue")
    keep_saving(["B/index"], 10s)

    expect copying.exit_code() == 1
    expect findings(copying.stdout())
      == ["1 copied, 0 unchanged, 1 left behind, 0 gone", "postponed\tB\tit kept changing"]
    expect copy_of("A/index") == "Tue"
  })
}

test "a case that gets busy after its turn is postponed, with fresh patience" with scenarios {
  after_copying(["A/index", "B/index"], () => {
    keep_saving(["B/index"], 200ms)
    copying = start_command(brisk)
    keep_saving(["B/index"], 1s)
    keep_saving(["A/index", "B/index"], 10s)
    expect copying.exit_code() is none
    keep_saving(["A/index", "B/index"], 2s)

    expect copying.exit_code() == 1
    expect findings(copying.stdout()) == [
      "0 copied, 0 unchanged, 2 left behind, 0 gone",
      "postponed\tA\tit kept changing",
      "postponed\tB\tit kept changing",
    ]
    expect copy_of("A/index") == "Mon" and copy_of("B/index") == "Mon"
  })
}

test "a case that changes after the second look is listed" with scenarios {
  after_copying(["A/index", "B/index", "C/index"], () => {
    write_file("court/B/index", "Tue")
    copying = start_command(brisk)
    wait(1s)
    write_file("court/A/index", "Tue")
    wait(2s)
    write_file("court/C/index", "Tue")

    expect copying.wait_for_exit(1m) == 1
    expect findings(copying.stdout()) == [
      "2 copied, 0 unchanged, 1 left behind, 0 gone",
      "unfinished\tC\tit changed after its turn",
    ]
    expect copy_of("A/index") == "Tue" and copy_of("C/index") == "Mon"
  })
}

test "a case is counted once, and as copied if either of its turns copied it" with scenarios {
  on_new_machine(() => {
    for file in ["2026/A/index", "2026/B/index"] { write_file("court/{file}", "Mon") }
    keep_saving(["2027/C/index"], 200ms)
    copying = start_command("{brisk} --depth 2")
    keep_saving(["2027/C/index"], 3s)
    expect copy_of("2026/A/index") == "Mon" and copy_of("2026/B/index") == "Mon"

    // The second look misses both. A's further turn finds it as it was, and B's copies it again.
    rename("court/2026", "2026")
    keep_saving(["2027/C/index"], 4s)
    write_file("2026/B/index", "Tue")
    rename("2026", "court/2026")

    expect copying.wait_for_exit(1m) == 1
    expect findings(copying.stdout())
      == ["2 copied, 0 unchanged, 1 left behind, 0 gone", "postponed\t2027/C\tit kept changing"]
    expect copy_of("2026/B/index") == "Tue"
  })
}

test "a case that can't be looked at again is listed" with scenarios {
  after_copying(["A/orders/1", "B/index"], () => {
    write_file("court/B/index", "Tue")
    copying = start_command(brisk)
    wait(1s)
    main_host().edit_disk(disk => disk.denied = ["court/A/orders"])

    expect copying.wait_for_exit(1m) == 1
    expect findings(copying.stdout()) == [
      "1 copied, 0 unchanged, 1 left behind, 0 gone",
      "failed\tA\tcourt/A/orders: access is denied",
    ]
  })
}

test "a year that's found hung before the second look doesn't keep the run going" with scenarios {
  on_new_machine(() => {
    write_file("court/2026/A/index", "Mon")
    copying = start_command("{brisk} --depth 2")
    keep_saving(["2027/B/index"], 3s)
    set_disk_fault(:stalled("court/2026"))

    expect copying.wait_for_exit(5m) == 1
    expect findings(copying.stdout()) == [
      "1 copied, 0 unchanged, 2 left behind, 0 gone",
      "failed\t2026\tcourt/2026: it's busy",
      "failed\t2026/A\tcourt/2026: it's busy",
    ]
  })
}

test "a run that's stopped before it has looked again doesn't pass as complete" with scenarios {
  after_copying(["A/index"], () => {
    // The signal comes ever later, and finds A hung so that no try or look can end after it.
    var endings = List<(Int?, List<Text>)>()
    for operation in 1..=200 {
      copying = start_command(brisk)
      (exit_code, _) = sim.pause_at_file_operation(
        operation,
        1m,
        () => copying.wait_for_exit(1m),
        _ => {
          set_disk_fault(:stalled("court/A"), optional: true)
          copying.signal(:term)
        },
      )

      set_disk_fault(:ok)
      endings.push((exit_code, findings(copying.stdout())))
    }

    endings.dedup()
    expect endings == [
      (1, ["0 copied, 0 unchanged, 1 left behind, 0 gone", "unfinished\tA\tthe run ended first"]),
      (1, ["0 copied, 1 unchanged, 1 left behind, 0 gone", "unfinished\t.\tthe run ended first"]),
      (0, ["0 copied, 1 unchanged, 0 left behind, 0 gone"]),
    ]
  })
}

// The last of these cases is new, if anything is ever saved in it.
type CaseFolder = a | b | c | d

type Deed = save(CaseFolder) | file_order(CaseFolder) | move_order(from: CaseFolder, to: CaseFolder)

table Gap  | time: Duration {
  short    | 300ms
  mid_rest | 1300ms
  rested   | 2300ms
}

type Deeds = List<(Deed, Gap)> where it.size <= 8

fn carry_out(deed: Deed, text: Str) {
  match deed {
    :save(case) => write_file("court/{case.name}/index", text)
    :file_order(case) => write_file("court/{case.name}/order", text)
    :move_order(from, to) => {
      if read_file("court/{from.name}/order") is none or to is :d { return }
      write_file("court/{from.name}/index", text)
      rename("court/{from.name}/order", "court/{to.name}/order")
    }
  }
}

// The cases whose copies differ from what the typists have.
fn stale_cases() -> List<CaseFolder> {
  CaseFolder.all.filter(
    case => ["index", "order"].any(
      file => copy_of("{case.name}/{file}") != read_file("court/{case.name}/{file}")
    )
  )
}

fn expect_listed(stale: [CaseFolder], ended: scenarios.HostProcess) {
  for case in stale {
    expect ended.exit_code() == 1 and ended.stdout().contains("\t{case.name}\t")
  }
}

test "when a run ends, each case is as its copy is, or is listed" (deeds: Deeds) with scenarios {
  set_time_limit(120s)
  after_copying(["a/index", "b/index", "b/order", "c/index", "c/order"], () => {
    write_file("court/b/index", "Tue")
    copying = start_command(brisk)
    wait(500ms)
    for number, (deed, gap) in deeds {
      if copying.exit_code() is not none { break }
      was_stale = stale_cases()
      carry_out(deed, "draft {number}")

      // If the run is just ending, this deed may come after its last look.
      wait(50ms)
      if copying.exit_code() is not none {
        expect_listed(was_stale.filter(case => stale_cases().has(case)), copying)
        return
      }

      wait(gap.time)
    }

    _ = copying.wait_for_exit(1m)
    expect_listed(stale_cases(), copying)
  })
}
