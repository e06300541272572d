// A case is copied only in a state that it has rested in.
import file_details
import io
import server/scenarios {
  CommandResult, read_file, remove_file, run_command, start_command, wait, write_file,
}
import /src/main { on_new_machine }
import ./helpers/checks { copy_of, has_copy }
import ./helpers/court { command, keep_typing, on_tuesday, type_case }
import ./helpers/machine { at_every_file_operation, on_machine, rename }

test "a quiet tree is copied in full" with scenarios {
  on_tuesday(["OS-1", "OS-2"], () => {
    write_file("court/cause-list", "OS-1")
    expect run_command(command) == CommandResult {
      stdout: "Evening copy of 2027-03-01 09:01 UTC\n3 copied, 0 unchanged, 0 left behind, 0 gone\n",
    }

    expect has_copy("OS-1", "Tue") and has_copy("OS-2", "Tue")
    expect copy_of("cause-list") == "OS-1"
  })
}

test "a case is copied as soon as its typist has rested" with scenarios {
  on_tuesday(["OS-1"], () => {
    copying = start_command(command)
    keep_typing(["OS-1"], 45s)
    type_case("OS-1", "final")
    wait(29s)
    expect has_copy("OS-1", "Mon")
    expect copying.wait_for_exit(3s) == 0
    expect has_copy("OS-1", "final")
  })
}

test "a save at any point of the copy never leaves a mixed case" with scenarios {
  on_tuesday(["OS-1"], () => {
    write_file("court/OS-1/lock", "")
    removes_a_file = each(false, true)
    ended = at_every_file_operation(
      350,
      () => run_command(command),
      () => {
        type_case("OS-1", "Wed")
        if removes_a_file { remove_file("court/OS-1/lock") }
      },
    )

    expect ended.exit_code == 0
    has_lock = copy_of("OS-1/lock") is not none
    expect (has_copy("OS-1", "Tue") and has_lock)
      or (has_copy("OS-1", "Wed") and has_lock != removes_a_file)
  })
}

type Replacement = nothing | file | folder | link | pipe

fn move_away(path: Path, replacement: Replacement) {
  io.rename(path, "moved")
  match replacement {
    :nothing => {}
    :file => io.save(path, "Wed")
    :folder => io.make_folders(path)
    :link => file_details.make_symlink("../../moved", path)
    :pipe => file_details.make_pipe(path, 0o600)
  }
}

test "a case that's rearranged at any point is tried again, and doesn't fail" with scenarios {
  set_time_limit(120s)
  on_tuesday(["OS-1"], () => {
    part = each("orders", "index")
    replacement = each(Replacement.all)
    ended = at_every_file_operation(
      350,
      () => run_command(command),
      () => on_machine(() => move_away("court/OS-1/{part}", replacement)),
    )

    expect ended.stdout.lines()[1..] == ["1 copied, 0 unchanged, 0 left behind, 0 gone"]
  })
}

table Busy | folder: Str {
  first    | "OS-1"
  second   | "OS-2"
  uncopied | "OS-3"
}

type Act = save | move

table Pause | time: Duration {
  brief     | 5s
  near_rest | 25s
  rest      | 35s
  listing   | 65s
}

type Acts = List<(Busy, Act, Pause)> where it.size <= 8

// What the typists have done to a case. `rested` has each text that it kept for 30s on end.
data History {
  text: Text = "Tue",
  is_away: Bool = false,
  kept_for: Duration = 1m,
  rested: Set<Text>,
}

test "whatever the typists do, a copy is whole and rested, and is new or listed" (
  acts: Acts,
  is_stopped: Bool,
) with scenarios {
  set_time_limit(120s)
  on_tuesday(["OS-1", "OS-2"], () => {
    type_case("OS-3", "Tue")
    wait(1m)
    var histories = List.filled(3, History { rested: Set.of(["Tue"]) })

    // This case keeps the run going until the others have all been worked on.
    type_case("clock", "")
    copying = start_command("court backup --patience 20m")
    wait(1s)
    for number, (case, act, pause) in acts {
      edit history = histories[Int(case)]
      name = case.folder
      if act is :move or history.is_away {
        (here, away): (Path, Path) = ("court/{name}", "./{name}")
        if history.is_away { rename(away, here) } else { rename(here, away) }
        history.is_away = not history.is_away
      } else {
        history.text = "draft {number}"
        type_case(name, history.text)
      }

      history.kept_for = 0s
      keep_typing(["clock"], pause.time)
      for edit other in histories {
        other.kept_for += pause.time
        if other.kept_for >= 30s { other.rested.add(other.text) }
      }
    }

    if is_stopped {
      copying.signal(:term)
    } else {
      for edit history in histories { history.rested.add(history.text) }
    }

    expect copying.wait_for_exit(2m) == if is_stopped { 1 } else { 0 }
    for case in Busy.all {
      history = histories[Int(case)]
      name = case.folder
      copied = copy_of("{name}/index")
      expect copy_of("{name}/orders/1") == copied
      if copied is some(text) and text != "Mon" {
        expect history.rested.has(text)
      } else if history.is_away {
        expect (copied is none) == (case is :uncopied)
        expect copied is none or copying.stdout().contains("\t{name}\t")
      } else {
        expect is_stopped and copying.stdout().contains("unfinished\t{name}\t")
      }

      if not history.is_away { expect read_file("court/{name}/index") == history.text }
    }
  })
}

test "cases with like names are kept apart, even when they're copied at once" with scenarios {
  on_new_machine(() => {
    names: [Str] = ["2026/OS-1", "2027/OS-1", "2027/os-1", "202/7OS-1"]
    for name in names { type_case(name, name) }
    expect simulate(only: [], () => run_command("{command} --depth 2")).exit_code == 0
    for name in names { expect has_copy(name, name) }
    expect run_command("{command} --depth 2").stdout.contains("0 copied, 4 unchanged")
  })
}
