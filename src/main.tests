// These tests run the real main on a simulated machine.
import server/scenarios {
  CommandResult, main_host, read_file, run_command, start_command, wait, write_file,
}

const command = "court backup --patience 2m"

// A typist saves an order and then the index, so a settled case has the same text in both.
fn type_case(name: Str, text: Str) {
  write_file("court/{name}/orders/1", text)
  write_file("court/{name}/index", text)
}

fn has_copy(name: Str, text: Str) -> Bool {
  ["orders/1", "index"].all(file => read_file("backup/cases/{name}/{file}") == text)
}

// Runs a scene on Tuesday evening. These cases were copied on Monday, and have been edited since.
fn on_tuesday(names: [Str], scene: fn()) {
  scenarios.run(main, autostart: false, () => {
    for name in names { type_case(name, "Mon") }
    expect run_command(command).exit_code == 0
    for name in names { type_case(name, "Tue") }
    wait(1m)
    scene()
  })
}

test "a quiet tree is copied in full" with scenarios {
  on_tuesday(["OS-1", "OS-2"], () => {
    write_file("court/cause-list", "OS-1")
    expect run_command(command) == CommandResult { stdout: "3 copied, 0 left behind, 0 gone\n" }
    expect has_copy("OS-1", "Tue") and has_copy("OS-2", "Tue")
    expect read_file("backup/cases/cause-list") == "OS-1"
  })
}

fn expect_refusal(arguments: Str, message: Str) {
  refused = run_command(arguments)
  expect refused.exit_code == 2 and refused.stdout == ""
  expect refused.stderr.contains(message)
}

test "a mistaken command is refused" with scenarios {
  on_tuesday(["OS-1"], () => {
    main_host().edit_disk(disk => disk.folders["unmounted"] = true)
    expect_refusal("nowhere backup", "nowhere: no such file or folder")
    expect_refusal("unmounted backup", "SOURCE is empty")
    expect_refusal("court court/backup", "inside one another")
    expect_refusal("backup/cases backup", "inside one another")
    expect_refusal("backup court", "isn't an earlier evening's copy")
    expect_refusal("court backup --depth 2", "another --depth")
    expect_refusal("court backup --depth 0", "--depth")
    expect_refusal("court backup --quiet 1s", "at least 2s")
    expect_refusal("court backup --patience 10s", "shorter than --quiet")
    expect has_copy("OS-1", "Mon") and read_file("court/OS-1/index") == "Tue"
  })
}
