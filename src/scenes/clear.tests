// Which cases --clear takes, and what can be restored of them afterward.
import file_details
import server/scenarios { move_clock, remove_file, run_command, start_command, wait, write_file }
import ./helpers/checks {
  all_restored, cleared_line, copy_of, expect_refusal, expect_restore, expect_run, first_copy,
  gone_line, history_of, is_in_copy, one_restored,
}
import ./helpers/court { clear_all, dispose_of_a, keep_saving, nightly, with_docket, without_a }
import ./helpers/machine {
  at_every_file_operation, delete, details, names_in, on_machine, rename, snapshot,
}

fn expect_to_clear_a(options: Str = "") {
  expect_run("--clear pending {options}", 0, [
    "1 copied, 2 unchanged, 0 left behind, 1 gone",
    "gone\tpending/A\tit's no longer in the typists' tree\tcopy cleared",
  ])
}

const a_is_missing = "missing\tpending/A\tno state from that time"

test "a case that has moved is cleared, and later runs and restores don't list it" with scenarios {
  with_docket(() => {
    dispose_of_a()
    expect_to_clear_a()
    expect names_in("backup/cases/pending") == ["B"]
    expect names_in("backup/cases/disposed") == ["A", "C"]
    expect_run(each("", "--clear pending"), 0, ["0 copied, 3 unchanged, 0 left behind, 0 gone"])
    expect_restore("out --restore .", ["3 restored, 0 not restored"])
    expect_restore("out2 --restore pending", [one_restored])
  })
}

test "a cleared case that comes back is copied, and --clear isn't remembered" with scenarios {
  with_docket(() => {
    dispose_of_a()
    expect_to_clear_a()
    rename("court/disposed/A", "court/pending/A")
    expect_run("", 0, [
      "1 copied, 2 unchanged, 0 left behind, 1 gone",
      gone_line("disposed/A", "copy made 2027-03-01 09:01 UTC"),
    ])
    expect details("backup/cases/pending/A") == details("court/pending/A")
    expect copy_of("disposed/A/order") == "A"
  })
}

test "only the cases at or below NAME are cleared, and the folders above them stay" with scenarios {
  with_docket(() => {
    delete("court/pending/A")
    delete("court/disposed/C")
    counts = "0 copied, 1 unchanged, 0 left behind, 2 gone"
    kept = gone_line("disposed/C", first_copy)
    unmatched = each("pend", "pending/A/order", "pending/B", "A")
    expect_run("--clear {unmatched}", 0, [counts, kept, gone_line("pending/A", first_copy)])
    expect copy_of("pending/A/order") == "A" and copy_of("disposed/C/order") == "C"

    expect_run("--clear ./pending/A/", 0, [counts, kept, cleared_line("pending/A")])
    expect names_in("backup/cases/pending") == ["B"] and copy_of("disposed/C/order") == "C"

    delete("court/disposed")
    expect_run("--clear .", 0, [
      "0 copied, 1 unchanged, 0 left behind, 1 gone",
      cleared_line("disposed/C"),
    ])
    expect names_in("backup/cases/disposed") == []
  })
}

test "a loose file or link is cleared, and a folder of cases may then take its name"
    with scenarios {
  with_docket(() => {
    write_file("court/appeals", "none yet")
    on_machine(() => file_details.make_symlink("pending", "court/latest"))

    expect run_command(nightly).exit_code == 0
    for name in ["appeals", "latest"] { delete("court/{name}") }
    expect_run("--clear .", 0, [
      "0 copied, 3 unchanged, 0 left behind, 2 gone",
      cleared_line("appeals"),
      cleared_line("latest"),
    ])
    expect names_in("backup/cases") == ["disposed", "pending"]

    write_file("court/appeals/D/order", "D")
    expect_run("--clear .", 0, ["1 copied, 3 unchanged, 0 left behind, 0 gone"])
    expect_restore("out --restore appeals", [one_restored])
    expect_restore("all --restore .", ["4 restored, 0 not restored"])
  })
}

test "if --clear is given twice, the last one counts" with scenarios {
  without_a(_ => {
    delete("court/disposed")
    expect_run("--clear pending --clear disposed", 0, [
      "0 copied, 1 unchanged, 0 left behind, 2 gone",
      cleared_line("disposed/C"),
      gone_line("pending/A", first_copy),
    ])
    expect copy_of("pending/A/order") == "A"
  })
}

test "an emptied case isn't cleared" with scenarios {
  with_docket(() => {
    remove_file("court/pending/A/order")
    expect_run("--clear .", 0, [
      "0 copied, 2 unchanged, 0 left behind, 1 gone",
      "gone\tpending/A\tit has been emptied\t{first_copy}",
    ])
    expect copy_of("pending/A/order") == "A"
  })
}

test "nothing is cleared while a case is left behind" with scenarios {
  with_docket(() => {
    was = snapshot("backup/cases/pending/A")
    dispose_of_a()
    keep_saving(["disposed/A/order"], 200ms)
    copying = start_command("{nightly} --clear pending")
    keep_saving(["disposed/A/order"], 20s)

    expect copying.exit_code() == 1
    expect copying.stdout().lines()[1..] == [
      "0 copied, 2 unchanged, 1 left behind, 1 gone",
      "postponed\tdisposed/A\tit kept changing\tno copy",
      gone_line("pending/A", first_copy),
    ]
    expect snapshot("backup/cases/pending/A") == was
    expect_to_clear_a()
  })
}

test "a case that's back for the last look isn't cleared" with scenarios {
  with_docket(() => {
    rename("court/pending/A", "A")
    keep_saving(["pending/B/order"], 200ms)
    copying = start_command("court backup --depth 2 --quiet 2s --clear .")
    keep_saving(["pending/B/order"], 3s)  // A is found gone meanwhile.
    rename("A", "court/pending/A")

    expect copying.wait_for_exit(1m) == 0 and not copying.stdout().contains("\ngone\t")
    expect details("backup/cases/pending/A") == details("court/pending/A")
  })
}

test "a case or a folder that's moved at any point stays in COPY/cases under some name"
    with scenarios {
  set_time_limit(120s)
  with_docket(() => {
    moves_folder = each(false, true)
    ended = at_every_file_operation(
      600,
      () => run_command(clear_all),
      () => if moves_folder { rename("court/pending", "court/heard") } else { dispose_of_a() },
    )

    // A move in the middle of the second look is seen by the last, which only lists the case.
    is_behind = ended.stdout.contains("\tit changed after its turn\t")
    expect ended.exit_code == if is_behind { 1 } else { 0 }
    if is_behind { expect names_in("backup/cases/pending") == ["A", "B"] }
    expect is_in_copy("pending")
    expect ["pending", "heard", "disposed"].any(folder => copy_of("{folder}/A/order") == "A")
  })
}

test "a cleared case's states can be restored until their time is up" with scenarios {
  with_docket(() => {
    first = details("court/pending/A")
    write_file("court/pending/A/order", "decided")
    expect run_command(nightly).exit_code == 0
    second = details("court/pending/A")

    // Its time runs from the clearing, however old the copy is.
    move_clock(50 * 24h)
    dispose_of_a()
    expect_to_clear_a("--trust-clock")
    expect all_restored("pending/A") == [second, first]
    expect not history_of("pending/A").any(line => line.ends_with("current"))
    expect_restore("then --restore . --at 2027-03-02", [
      "3 restored, 1 not restored",
      "missing\tdisposed/A\tno state from that time",
    ])
    expect details("then/pending/A") == second
    expect_restore("since --restore . --at 2027-05-01", [
      "3 restored, 1 not restored",
      a_is_missing,
    ])
    expect_restore("named --restore pending/A", ["0 restored, 1 not restored", a_is_missing])

    move_clock(90 * 24h - 1m)
    expect run_command("{nightly} --trust-clock").exit_code == 0
    expect all_restored("pending/A") == [second]
    expect_restore("all --restore .", ["3 restored, 0 not restored"])
    move_clock(1m)
    expect run_command(nightly).exit_code == 0 and names_in("backup/.evening-copy/earlier") == []
    expect_refusal("backup --history pending/A", "no state")
  })
}

test "a cleared case whose states have run out isn't listed by a restore of its time"
    with scenarios {
  without_a(_ => {
    at = "--at '2027-03-01 09:00:30'"
    expect run_command("{clear_all} --keep 2s").exit_code == 0
    expect_restore("o --restore . {at}", ["3 restored, 0 not restored"])
    wait(3s)
    expect run_command(nightly).exit_code == 0
    expect_restore("p --restore . {at}", ["2 restored, 0 not restored"])
    expect_refusal("backup q --restore pending/A {at}", "no state")
    expect not names_in(".").has("q")
  })
}

test "a cleared case that has come back is missing if its new copy is taken away" with scenarios {
  with_docket(() => {
    dispose_of_a()
    expect_to_clear_a()
    write_file("court/pending/A/order", "reopened")
    expect run_command(nightly).exit_code == 0
    expect_restore("out --restore pending", ["2 restored, 0 not restored"])
    delete("backup/cases/pending/A")
    expect_restore("out2 --restore pending", ["1 restored, 1 not restored", a_is_missing])
  })
}

test "a folder whose cases have all been cleared restores as nothing" with scenarios {
  with_docket(() => {
    delete("court/disposed")
    expect run_command("{nightly} --clear disposed").exit_code == 0
    expect_restore("out --restore disposed", ["0 restored, 0 not restored"])
  })
}
