// Each copy that's replaced is kept as a state, whatever fails.
import server/scenarios {
  move_clock, power_loss, remove_file, run_command, start_command, wait, write_file,
}
import ./helpers/checks {
  all_restored, dates_of, expect_missing, expect_refusal, expect_restore, history_of, restored,
}
import ./helpers/court { after_copying, brisk, keep_saving, save_and_copy, with_two_states }
import ./helpers/machine {
  details, kill_at_every_file_operation, overwrite_and_backdate, rename, snapshot,
}

fn is_copy_as_typed() -> Bool { details("backup/cases/A") == details("court/A") }

// Checks that A has the states that it had, by their dates and details, and then one as it's typed
// for each of the runs that has `placed` a copy.
fn expect_states(older: [Text], were: [List<Text>], placed: [Bool]) {
  expect all_restored("A") == List.filled(placed.count(has => has), details("court/A")) + were
  expect dates_of("A").last_items(older.size) == older
}

fn expect_states_after_another_run(older: [Text], were: [List<Text>]) {
  was_placed = is_copy_as_typed()
  ended = run_command(brisk)
  expect ended.exit_code == 0 and ended.stderr == ""
  power_loss()
  expect is_copy_as_typed()
  expect_states(older, were, [was_placed, ended.stdout.contains("1 copied")])
}

// Runs a scene once A has two states that share a scan, and has been saved again.
fn before_third_state(scene: fn([Text], [List<Text>])) {
  after_copying(["A/index", "A/scan"], () => {
    first = details("court/A")
    second = save_and_copy(["A/index"], "Tue")
    write_file("court/A/index", "Wed")
    scene(dates_of("A"), [second, first])
  })
}

test "a case's history has its states, newest first, and what changed in each" with scenarios {
  with_two_states(() => {
    expect history_of(each("A", "A/", "./A")) == [
      "2027-03-01 09:01:04\tcurrent",
      "\tchanged\tA/index",
      "\tremoved\tA/order",
      "\tadded\tA/scans/1.pdf",
      "2027-03-01 09:00:02\tearlier",
    ]
    expect run_command("TZ=IST-5:30 backup --history A").stdout.starts_with("2027-03-01 14:31:04\t")
  })
}

test "a case that's emptied or never rests gets no new state" with scenarios {
  after_copying(["A/index", "B/index"], () => {
    were = [details("court/A"), details("court/B")]
    remove_file("court/B/index")
    keep_saving(["A/index"], 200ms)
    copying = start_command(brisk)
    keep_saving(["A/index"], 1s)
    expect_refusal("backup --history A", "is using it")
    keep_saving(["A/index"], 20s)

    expect copying.exit_code() == 1 and history_of("A").size == 1 and history_of("B").size == 1
    expect_restore("out --restore .", ["2 restored, 0 not restored"])
    expect [details("out/A"), details("out/B")] == were
  })
}

test "no other state stands in for a copy that was taken away" with scenarios {
  with_two_states(() => {
    first = restored("A", "2027-03-01 09:00")
    rename("backup/cases/A", "A")
    expect history_of("A") == ["2027-03-01 09:00:02\tearlier"] and all_restored("A") == [first]
    wait(1m)
    expect run_command(brisk).exit_code == 0
    expect_missing("A", "2027-03-01 09:01")
    expect all_restored("A") == [details("court/A"), first]
  })
}

test "states keep their order if the clock is set back" with scenarios {
  with_two_states(() => {
    move_clock(-24h)
    write_file("court/A/index", "Wed")
    expect run_command("{brisk} --trust-clock").exit_code == 0
    expect dates_of("A").map(date => copy date[..16])
      == ["2027-02-28 09:01", "2027-03-01 09:01", "2027-03-01 09:00"]
    expect restored("A", "2027-03-02") == details("court/A")
  })
}

test "a kill at any point loses no state, and repeats none" with scenarios {
  set_time_limit(120s)
  before_third_state((older, were) => {
    kill_at_every_file_operation(500, brisk)
    expect_states(older, were, [is_copy_as_typed()])
    expect_states_after_another_run(older, were)
  })
}

test "whatever fails, no state is lost or repeated" with scenarios {
  set_time_limit(120s)
  before_third_state((older, were) => {
    _ = simulate(() => run_command(brisk))

    // `simulate` may cut the power after any later command, and so undo an exchange that wasn't
    // synced. The states are read with no further run only once that can't come between two reads.
    if each(false, true) {
      power_loss()
      expect_states(older, were, [is_copy_as_typed()])
    }

    expect_states_after_another_run(older, were)
  })
}

type Work = nothing | save_index | save_scan | file_order | remove_order | rewrite_scan_and_backdate

table Retention | option: Str  | days: Int? {
  unsaid        | ""           | none
  short         | "--keep 36h" | 1
  long          | "--keep 84h" | 3
}

type Evenings = List<(Work, Retention)> where it.size <= 7

// A state as README.md describes it, with its days counted from the first evening.
data Modeled { details: List<Text>, placed: Int, replaced: Int? = none }

fn do_work(work: Work, day: Int) {
  match work {
    :nothing => {}
    :save_index => write_file("court/A/index", "day {day}")
    :save_scan => write_file("court/A/scan", "day {day}")
    :file_order => write_file("court/A/orders/1", "day {day}")
    :remove_order => remove_file("court/A/orders/1")
    :rewrite_scan_and_backdate => overwrite_and_backdate("court/A/scan", "{day}")
  }
}

test "after any evenings, each day restores as it was until its time is up" (evenings: Evenings)
    with scenarios {
  set_time_limit(120s)
  after_copying(["A/index", "A/scan"], () => {
    var model: List<Modeled> = [Modeled { details: details("court/A"), placed: 0 }], keep_days = 90
    for at, (work, retention) in evenings {
      day = at + 1
      move_clock(24h)
      was = snapshot("court/A")
      do_work(work, day)
      expect run_command("{brisk} {retention.option}").exit_code == 0

      keep_days = retention.days else keep_days
      model.retain(state => day - (state.replaced else day) <= keep_days)
      if snapshot("court/A") != was {
        model[model.size - 1].replaced = day
        model.push(Modeled { details: details("court/A"), placed: day })
      }
    }

    expect dates_of("A").size == model.size
    for day in 0..=evenings.size {
      date = "2027-03-0{day + 1}"
      match model.last_where(state => state.placed <= day) {
        some(state) => { expect restored("A", date) == state.details }
        none => expect_missing("A", date)
      }
    }
  })
}
