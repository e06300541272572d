// --clear takes nothing if a disk of the typists' may not be mounted.
import file_details
import io
import server/scenarios { main_host, run_command, start_command, wait, write_file }
import /src/main { on_new_machine }
import ./helpers/checks { cleared_line, copy_of, expect_run, first_copy, gone_line, is_in_copy }
import ./helpers/court { brisk, clear_all, dispose_of_a, with_docket, without_a }
import ./helpers/machine {
  at_every_file_operation, delete, details, names_in, on_machine, rename, snapshot,
}

fn empty_line(folder: Str) -> Text {
  "failed\t{folder}\tit's empty, so its disk may not be mounted\t-"
}

test "nothing is cleared if the tree has emptied, or a folder of it can't be read" with scenarios {
  without_a(was => {
    copying = start_command(clear_all)
    wait(1s)
    if each(false, true) {
      for name in ["pending", "disposed"] { rename("court/{name}", "./{name}") }
    } else {
      main_host().edit_disk(disk => disk.denied = ["court/disposed"])
    }

    expect copying.wait_for_exit(1m) == 1 and not copying.stdout().contains("copy cleared")
    expect details("backup/cases/pending/A") == was
  })
}

test "a folder whose disk may not be mounted has no case cleared, until it's removed"
    with scenarios {
  with_docket(() => {
    for name in ["A", "B"] { rename("court/pending/{name}", "./{name}") }
    gone = [gone_line("pending/A", first_copy), gone_line("pending/B", first_copy)]
    expect_run("--clear {each(".", "pending", "pending/B")}", 1, [
      "0 copied, 1 unchanged, 1 left behind, 2 gone",
      empty_line("pending"),
      gone[0],
      gone[1],
    ])
    expect names_in("backup/cases/pending") == ["A", "B"]

    counts = "0 copied, 1 unchanged, 0 left behind, 2 gone"
    for options in ["", "--clear disposed"] { expect_run(options, 0, [counts, gone[0], gone[1]]) }
    delete("court/pending")
    expect_run("--clear .", 0, [counts, cleared_line("pending/A"), cleared_line("pending/B")])
    expect names_in("backup/cases/pending") == []
  })
}

test "an empty folder isn't listed while a case is left behind" with scenarios {
  with_docket(() => {
    for name in ["A", "B"] { rename("court/pending/{name}", "./{name}") }
    gone = [gone_line("pending/A", first_copy), gone_line("pending/B", first_copy)]
    {
      _order = on_machine(() => {
        order = io.open_to_write("court/disposed/C/order")
        order.add(" is adjourned")
        order
      })

      expect_run("--clear .", 1, [
        "0 copied, 0 unchanged, 1 left behind, 2 gone",
        "postponed\tdisposed/C\tdisposed/C/order is open for writing\t{first_copy}",
        gone[0],
        gone[1],
      ])
    }

    expect_run("--clear .", 1, [
      "1 copied, 0 unchanged, 1 left behind, 2 gone",
      empty_line("pending"),
      gone[0],
      gone[1],
    ])
    expect names_in("backup/cases/pending") == ["A", "B"]
  })
}

test "a folder's last case is cleared once the folder holds another" with scenarios {
  with_docket(() => {
    delete("court/disposed/C")
    expect_run("--clear .", 1, [
      "0 copied, 2 unchanged, 1 left behind, 1 gone",
      empty_line("disposed"),
      gone_line("disposed/C", first_copy),
    ])

    dispose_of_a()
    expect_run("--clear .", 0, [
      "1 copied, 1 unchanged, 0 left behind, 2 gone",
      cleared_line("disposed/C"),
      cleared_line("pending/A"),
    ])
  })
}

table Spot | path: Str {
  top      | "."
  room     | "room"
  year     | "room/2026"
  case     | "room/2026/A"
  neighbor | "room/20260"
  annex    | "annex"
}

type Upheaval = remove | unmount | leave_a_pipe
type Upheavals = List<(Spot, Upheaval)> where it.size <= 3

fn upheave(path: Str, upheaval: Upheaval) {
  court = io.Folder.open_to_edit("court")
  if path == "." or not court.exists(path) { return }
  court.remove_tree(path)
  if upheaval is :remove { return }
  court.make_folders(path)
  if upheaval is :leave_a_pipe { file_details.make_pipe(court_path("{path}/pipe"), 0o600) }
}

fn court_path(path: Str) -> Path {
  court: Path = "court"
  court.inside(path) else panic("it's a plain path")
}

test "whatever leaves the tree, its cases are cleared unless one is below an empty folder" (
  upheavals: Upheavals,
  named: Spot,
) with scenarios {
  set_time_limit(120s)
  on_new_machine(() => {
    cases: [Str] = ["annex/2026/D", "room/2026/A", "room/2026/B", "room/20260/C"]
    for name in cases + ["hall/2027/E"] { write_file("court/{name}/order", name) }
    expect run_command("{brisk} --depth 3").exit_code == 0
    for (spot, upheaval) in upheavals { on_machine(() => upheave(spot.path, upheaval)) }

    due = cases.filter(
      name => snapshot("court/{name}").is_absent()
        and (named is :top or "{name}/".starts_with("{named.path}/"))
    )
    empty = ["annex", "room", "room/2026", "room/20260"].filter(
      folder => due.any(name => name.starts_with("{folder}/"))
        and not snapshot("court/{folder}").is_absent()
        and names_in(court_path(folder)).is_empty()
    )

    ended = run_command("{brisk} --depth 3 --clear {named.path}")
    expect cases.filter(name => not is_in_copy(name)) == if empty.is_empty() { due } else { [] }
    expect ended.stdout.lines().filter(line => line.starts_with("failed")).join("\n")
      == empty.map(folder => empty_line(folder)).join("\n")
    expect ended.exit_code == if empty.is_empty() { 0 } else { 1 }
  })
}

test "whenever a folder's disk is unmounted, no case that was on it is cleared" with scenarios {
  set_time_limit(120s)
  without_a(_ => {
    ended = at_every_file_operation(
      600,
      () => run_command(clear_all),
      () => rename("court/pending/B", "B"),
    )

    expect copy_of("pending/B/order") == "B"
    if ended.stdout.contains("\tpending/B\t") {
      expect ended.exit_code == 1 and is_in_copy("pending/A")
    }
  })
}
