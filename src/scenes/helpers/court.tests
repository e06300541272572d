// The typists at work, and the courts that the tests start from.
import server/scenarios { remove_file, run_command, wait, write_file }
import /src/main { on_new_machine }
import ./machine { delete, details, rename }

pub const command = "court backup --patience 2m"

pub const brisk = "court backup --quiet 2s --patience 6s"

pub const nightly = "{brisk} --depth 2"

pub const clear_all = "{nightly} --clear ."

// A typist saves an order and then the index, so a settled case has the same text in both.
pub fn files_of(name: Str) -> List<Text> { ["{name}/orders/1", "{name}/index"] }

pub fn type_case(name: Str, text: Str) {
  for file in files_of(name) { write_file("court/{file}", text) }
}

// Saves the files again and again, for that long.
pub fn keep_saving(files: [Text], time: Duration, interval: Duration = 200ms) {
  for draft in 0..time / interval {
    for file in files { write_file("court/{file}", "draft {draft}") }
    wait(interval)
  }
}

pub fn keep_typing(names: [Str], time: Duration) {
  keep_saving(names.flat_map(name => files_of(name)), time, interval: 5s)
}

// Saves the files, copies the tree, and returns the details that A then has.
pub fn save_and_copy(files: [Str], text: Str, options: Str = "") -> List<Text> {
  for file in files { write_file("court/{file}", text) }
  expect run_command("{brisk} {options}").exit_code == 0
  details("court/A")
}

// Runs a scene on Tuesday evening. These cases were copied on Monday, and have been edited since.
pub fn on_tuesday(names: [Str], scene: fn()) {
  on_new_machine(() => {
    for name in names { type_case(name, "Mon") }
    expect run_command(command).exit_code == 0
    for name in names { type_case(name, "Tue") }
    wait(1m)
    scene()
  })
}

// Runs a scene once these files have been copied. Each says "Mon", and none has been edited since.
pub fn after_copying(files: [Str], scene: fn()) {
  on_new_machine(() => {
    for file in files { write_file("court/{file}", "Mon") }
    expect run_command(brisk).exit_code == 0
    wait(1m)
    scene()
  })
}

// Runs a scene once A has been copied at 09:00:02, and in another state at 09:01:04.
pub fn with_two_states(scene: fn()) {
  after_copying(["A/index", "A/order"], () => {
    write_file("court/A/index", "Tue")
    remove_file("court/A/order")
    write_file("court/A/scans/1.pdf", "Tue")
    for _ in 0..2 { expect run_command(brisk).exit_code == 0 }
    scene()
  })
}

// Runs a scene once these three cases have been copied. Each holds an order that says its letter.
pub fn with_docket(scene: fn()) {
  on_new_machine(() => {
    for name in ["pending/A", "pending/B", "disposed/C"] {
      write_file("court/{name}/order", name.last_bytes(1))
    }

    expect run_command(nightly).exit_code == 0
    wait(1m)
    scene()
  })
}

pub fn dispose_of_a() { rename("court/pending/A", "court/disposed/A") }

// Runs a scene once pending/A, which had these details, has been deleted.
pub fn without_a(scene: fn(List<Text>)) {
  with_docket(() => {
    was = details("court/pending/A")
    delete("court/pending/A")
    scene(was)
  })
}
