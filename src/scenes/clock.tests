// A run is refused if the clock is far from when the last one began.
import server/scenarios {
  main_host, move_clock, power_loss, remove_file, run_command, start_command, wait, write_file,
}
import ./helpers/checks { all_restored, copy_of, expect_refusal, expect_run, findings }
import ./helpers/court { brisk, clear_all, nightly, with_docket, without_a }
import ./helpers/machine { a_year, delete, details, everything, make_folder }

// Does something with the clock out by that much, and then puts the clock right.
fn with_clock_out<R>(by: Duration, action: fn() -> R) -> R {
  move_clock(by)
  outcome = action()
  move_clock(-by)
  outcome
}

test "a run with a wrong clock is refused, and spoils no state" with scenarios {
  with_docket(() => {
    first = details("court/pending/A")
    write_file("court/pending/A/order", "v2")
    expect run_command(nightly).exit_code == 0
    second = details("court/pending/A")
    write_file("court/pending/A/order", "v3")

    was = everything()
    for error in [-a_year, -2h, 41 * 24h, a_year] {
      with_clock_out(error, () => expect_refusal(nightly, "--trust-clock"))
      expect everything() == was
    }

    expect_run("", 0, ["1 copied, 2 unchanged, 0 left behind, 0 gone"])
    expect all_restored("pending/A") == [details("court/pending/A"), second, first]
  })
}

test "each run is measured from the last, and --trust-clock lets one go ahead" with scenarios {
  with_docket(() => {
    unchanged: [Text] = ["0 copied, 3 unchanged, 0 left behind, 0 gone"]
    for error in [-30m, 39 * 24h] { with_clock_out(error, () => expect_run("", 0, unchanged)) }
    for time in ["2027-03-01 09:01:02", "2027-04-09 09:01:02"] { expect_refusal(nightly, time) }
    expect_run("--trust-clock", 0, unchanged)
    expect_run("", 0, unchanged)
    with_clock_out(a_year, () => expect_refusal(nightly, "--trust-clock"))
    expect_refusal("backup --history pending/A --trust-clock", "a run's options")
    expect_refusal("backup out --restore . --trust-clock", "a run's options")
  })
}

// How far the clock is from where it was for the last run that went ahead.
table Jump      | by: Duration  | is_near: Bool {
  far_back      | -a_year       | false
  just_too_far  | -62m          | false
  back          | -59m          | true
  next_day      | 24h           | true
  ahead         | 40 * 24h - 2m | true
  just_too_late | 40 * 24h + 1m | false
  far_ahead     | a_year        | false
}

type Runs = List<(Jump, Bool)> where it.size <= 6

test "a run changes COPY only if its clock is near the last run's, or is vouched for" (runs: Runs)
    with scenarios {
  set_time_limit(120s)
  without_a(_ => {
    for number, (jump, is_vouched_for) in runs {
      // Each run would have something to copy, remove, clear, remember and mend.
      write_file("court/pending/B/order", "draft {number}")
      delete("backup/.evening-copy/{if number % 2 == 0 { "staging" } else { "depth" }}")
      was = everything()
      move_clock(jump.by)
      option = if is_vouched_for { "--trust-clock" } else { "" }
      ended = run_command("{clear_all} --keep {number}s {option}")
      if jump.is_near or is_vouched_for {
        expect ended.exit_code == 0 and copy_of("pending/B/order") == "draft {number}"
      } else {
        expect ended.exit_code == 2 and everything() == was
        move_clock(-jump.by)
      }
    }
  })
}

const last_run = "backup/.evening-copy/last-run"

type Loss = missing | damaged | denied | folder

test "a run goes ahead if the last one's time is missing, or can't be read or saved"
    with scenarios {
  with_docket(() => {
    loss = each(Loss.all)
    if loss is :missing | :folder { remove_file(last_run) }
    if loss is :folder { make_folder(last_run) }
    if loss is :damaged { write_file(last_run, each("", "noon", "{Int.max_value()}")) }
    if loss is :denied { main_host().edit_disk(disk => disk.denied = [last_run]) }
    ended = with_clock_out(a_year, () => run_command(nightly))
    expect ended.exit_code == 0 and ended.stderr.contains(last_run) == (loss is not :missing)
    expect findings(ended.stdout) == ["0 copied, 3 unchanged, 0 left behind, 0 gone"]
    expect run_command(nightly).exit_code == if loss is :missing | :damaged { 2 } else { 0 }
  })
}

test "a run that's cut off is remembered, and one that's refused isn't" with scenarios {
  without_a(_ => {
    with_clock_out(a_year, () => expect_refusal("{brisk} --trust-clock", "another --depth"))
    expect run_command(nightly).exit_code == 0
    move_clock(a_year)
    _ = start_command("{nightly} --trust-clock")
    wait(1s)
    power_loss()
    expect run_command(nightly).exit_code == 0
  })
}
