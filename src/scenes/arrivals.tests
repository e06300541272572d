// Cases that are filed, or come back, during a run.
import file_details
import server/scenarios { start_command, wait }
import ./helpers/checks { has_copy }
import ./helpers/court { command, keep_typing, on_tuesday, type_case }
import ./helpers/machine { on_machine, rename }

test "a case that's filed during the run is copied too" with scenarios {
  on_tuesday(["OS-1"], () => {
    copying = start_command(command)
    wait(1s)
    type_case("OS-2", "Tue")
    if each(false, true) { keep_typing(["OS-1"], 70s) } else { wait(70s) }
    expect has_copy("OS-2", "Tue")
    expect copying.wait_for_exit(1m) == 0
  })
}

test "a stream of new cases doesn't keep the run going" with scenarios {
  on_tuesday(["OS-1"], () => {
    copying = start_command(command)
    for number in 0..20 {
      type_case("new-{number}", "Tue")
      wait(10s)
    }

    expect copying.exit_code() == 1
    expect copying.stdout().contains("unfinished\tnew-12\tthe run ended first\tno copy")
  })
}

test "a case that comes back after it was found gone is copied" with scenarios {
  on_tuesday(["OS-1", "OS-2"], () => {
    type_case("OS-3", "Tue")  // This one has no copy, so it isn't even listed while it's gone.
    keep_typing(["OS-1"], 5s)
    rename("court/OS-2", "OS-2")
    copying = start_command(command)
    wait(1s)
    rename("court/OS-3", "OS-3")
    keep_typing(["OS-1"], each(60s, 70s))
    rename("OS-2", "court/OS-2")
    rename("OS-3", "court/OS-3")

    expect copying.wait_for_exit(2m) == 0
    expect copying.stdout().lines()[1..] == ["3 copied, 0 unchanged, 0 left behind, 0 gone"]
    expect has_copy("OS-2", "Tue") and has_copy("OS-3", "Tue")
  })
}

test "a pipe among the cases is left out, and doesn't keep the run going" with scenarios {
  on_tuesday(["OS-1"], () => {
    on_machine(() => file_details.make_pipe("court/pipe", 0o600))

    copying = start_command(command)
    expect copying.wait_for_exit(35s) == 0
    expect copying.stdout().lines()[1..] == ["1 copied, 0 unchanged, 0 left behind, 0 gone"]
  })
}
