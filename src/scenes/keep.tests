// States are removed once --keep has passed, and no sooner.
import file_details
import time
import server/scenarios {
  main_host, move_clock, read_file, remove_file, run_command, wait, write_file,
}
import ./helpers/checks {
  all_restored, copy_of, dates_of, expect_missing, expect_refusal, history_of, shelf_of,
}
import ./helpers/court {
  after_copying, brisk, nightly, save_and_copy, with_docket, with_two_states,
}
import ./helpers/machine {
  a_year, details, everything, names_in, on_machine, overwrite_and_backdate, rename, snapshot,
}

test "states are removed once their time is up, and COPY remembers that time" with scenarios {
  after_copying(["A/index", "A/scan", "B/index", "B/scan"], () => {
    second = save_and_copy(["A/index", "B/index"], "Tue")
    first_date = dates_of("A")[1]
    rename("court/B", "B")
    wait(5s)
    third = save_and_copy(["A/index"], "Wed", "--keep 3s")
    expect all_restored("A") == [third, second] and all_restored("B") == [details("B")]
    expect_missing("A", first_date)

    wait(5s)
    expect run_command(brisk).stdout.contains("0 copied, 1 unchanged, 0 left behind, 1 gone")
    expect all_restored("A") == [third] and all_restored("B") == [details("B")]
    for folder in ["earlier", "staging"] { expect names_in("backup/.evening-copy/{folder}") == [] }
  })
}

test "a state is kept for 90 days after it's replaced, however old it is" with scenarios {
  after_copying(["A/index"], () => {
    move_clock(200 * 24h)
    _ = save_and_copy(["A/index"], "Tue", "--trust-clock")
    move_clock(90 * 24h - 1m)
    expect run_command("{brisk} --trust-clock").exit_code == 0 and dates_of("A").size == 2
    expect_refusal("{brisk} --keep 1s --depth 2", "another --depth")  // So it isn't remembered.
    expect run_command(brisk).exit_code == 0 and dates_of("A").size == 2
    move_clock(1m)
    expect run_command(brisk).exit_code == 0 and dates_of("A").size == 1
  })
}

test "a longer --keep holds in later runs, and one that's damaged removes nothing" with scenarios {
  with_two_states(() => {
    move_clock(100 * 24h)
    expect run_command("{brisk} --trust-clock --keep {each("101d", "200y")}").exit_code == 0
    is_damaged = each(false, true)
    if is_damaged { write_file("backup/.evening-copy/keep", "") }
    write_file("court/A/index", "Wed")
    ended = run_command(brisk)
    expect ended.exit_code == 0 and ended.stderr.contains("/keep") == is_damaged
    expect dates_of("A").size == 3
  })
}

test "removing a state doesn't hide an edit to the copy" with scenarios {
  after_copying(["A/index", "A/scan"], () => {
    typed = save_and_copy(["A/index"], "Tue")
    wait(1s)
    overwrite_and_backdate("backup/cases/A/scan", "???")
    expect run_command("{brisk} --keep 0s").stdout.contains("1 copied")
    expect details("backup/cases/A") == typed
  })
}

test "a loose file keeps its date in the report when a state that shares it is removed"
    with scenarios {
  after_copying(["A/index", "register"], () => {
    mode = snapshot("court/register").entries[0].mode
    on_machine(() => file_details.chmod("court/register", mode))
    expect run_command(brisk).stdout.contains("1 copied") and history_of("register").size == 2
    remove_file("court/register")
    wait(1h)
    expect run_command("{brisk} --keep 60s").stdout.ends_with("\tcopy made 2027-03-01 09:01 UTC\n")
    expect history_of("register").size == 1
  })
}

test "a full disk removes nothing early, and doesn't stop what's due from being removed"
    with scenarios {
  after_copying(["A/index"], () => {
    for text in ["x".repeat(20_000), "Tue"] { _ = save_and_copy(["A/index"], text) }
    were = all_restored("A")
    write_file("court/A/index", "y".repeat(10_000))
    main_host().edit_disk(disk => disk.free_bytes = 1000)
    expect run_command(brisk).stdout.contains("\nfailed\tA\t")
    main_host().edit_disk(disk => disk.free_bytes = 1_000_000)
    expect all_restored("A") == were

    if each(false, true) { remove_file("backup/report.txt") }
    main_host().edit_disk(disk => disk.free_bytes = 0)
    expect run_command("{brisk} --keep 1s").exit_code == 0
    main_host().edit_disk(disk => disk.free_bytes = 1_000_000)
    expect all_restored("A") == [details("court/A"), were[0]]
  })
}

test "a shelf that can't be read costs no other case its copy or its tidying" with scenarios {
  after_copying(["A/index", "B/index"], () => {
    _ = save_and_copy(["A/index", "B/index"], "Tue")
    for file in ["A/index", "B/index"] { write_file("court/{file}", "Wed") }
    shelf = shelf_of("A")
    main_host().edit_disk(disk => disk.denied = ["{shelf}"])
    ended = run_command("{brisk} --keep 0s")
    main_host().edit_disk(disk => disk.denied = [])

    expect ended.exit_code == 1
      and ended.stdout.contains("\nfailed\tA\t")
      and ended.stderr.contains("{shelf}")
    expect copy_of("A/index") == "Tue" and copy_of("B/index") == "Wed"
    expect dates_of("A").size == 2 and dates_of("B").size == 2
  })
}

test "whatever fails while a state is removed, it's whole or gone, and the others stay"
    with scenarios {
  set_time_limit(120s)
  after_copying(["A/index", "A/scan"], () => {
    first = details("court/A")
    second = save_and_copy(["A/index"], "Tue")
    move_clock(50 * 24h)
    third = save_and_copy(["A/index"], "Wed", "--trust-clock")
    move_clock(50 * 24h)
    _ = simulate(() => run_command("{brisk} --trust-clock"))

    // A receipt that couldn't be read or renewed may have cost a new copy.
    var found = all_restored("A")
    found.dedup()
    expect found == [third, second, first] or found == [third, second]
    expect run_command("{brisk} --trust-clock").exit_code == 0
    found = all_restored("A")
    found.dedup()
    expect found == [third, second]
  })
}

test "a --keep in minutes is refused, since it may have been meant as months" with scenarios {
  with_docket(() => {
    write_file("court/pending/A/order", "decided")
    was = everything()
    for keep in ["6m", "1y6m", "1h30m"] { expect_refusal("{nightly} --keep {keep}", "180d") }
    expect_refusal("{nightly} --keep 6m", "m means minutes")
    expect everything() == was

    for options in ["--keep 180d --limit 30m", "--keep 360s"] {
      expect run_command("{nightly} {options}").exit_code == 0
    }

    wait(355s)
    expect run_command(nightly).exit_code == 0 and dates_of("pending/A").size == 2
    wait(10s)
    expect run_command(nightly).exit_code == 0 and dates_of("pending/A").size == 1
  })
}

table Unit | suffix: Str | length: Duration {
  years    | "y"         | a_year
  weeks    | "w"         | 168h
  days     | "d"         | 24h
  hours    | "h"         | 1h
  m        | "m"         | 1m
  minutes  | "min"       | 1m
  seconds  | "s"         | 1s
  millis   | "ms"        | 1ms
}

type Parts = List<(Unit, u8)> where 1 <= it.size <= 4

test "any --keep with a part in m is refused, and any other is remembered as it's written" (
  drawn: Parts,
  is_spaced: Bool,
) with scenarios {
  var parts = drawn.sorted_by(((unit, _)) => Int(unit))
  parts.dedup_by(((unit, _)) => unit.length)
  gap = if is_spaced { " " } else { "" }
  written = parts.map(((unit, count)) => "{count}{gap}{unit.suffix}").join(gap)
  after_copying(["A/index"], () => {
    was = everything()
    ended = run_command("{brisk} --keep '{written}'")
    if parts.any(((unit, _)) => unit is :m) {
      expect ended.exit_code == 2 and ended.stderr.contains("180d") and everything() == was
    } else {
      expect ended.exit_code == 0
      remembered = time.parse_duration(read_file("backup/.evening-copy/keep")?.trim() else "")
      expect remembered?.ms() == parts.sum(((unit, count)) => unit.length.ms() * Int(count))
    }
  })
}
