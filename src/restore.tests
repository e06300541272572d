import sim
import system { FakeDisk, FileTime }
import tasks
import unix
import ./copying { copy_case, copy_with_links, surveyed }

with Fs, Disk, FileInfo, FileControl = FakeDisk.new(), Process = unix.FakeProcess.new()

const most_changes = 70  // A copy of the case makes fewer changes to the disk than this.
const typed_at = FileTime.from_seconds(1_700_000_000)

fn here() -> io.Folder { io.Folder.open_to_edit(".") }

fn entries(path: Str) -> List<survey.Entry> { surveyed(here(), path).entries }

// What a restore has to get right, at or below a path.
fn contents(top: Str) -> List<Text> {
  entries(top).map(entry => {
    path = "{top}{entry.suffix}"
    holds: List<u8> = match entry.kind {
      :file => here().read(path)
      :link => file_details.link_target_in(here(), path)
      :folder => []
    }

    "{entry.suffix} {entry.mode} {holds.utf8_lossy()}"
  })
}

fn backdate(top: Str, time: FileTime) {
  for entry in entries(top) {
    file_details.set_metadata(here(), "{top}{entry.suffix}", modified: time)
  }
}

// The case's contents at that time, or none if it's listed as failed.
fn restored(name: Str, time: Moment?) -> List<Text>? {
  io.remove_tree("out", durable: false)
  [case] = run(archive.open_to_read("backup"), name, time, "out") else panic("it's one case")
  if case.outcome is :failed(_) { return none }
  expect case.outcome is :restored
  contents("out/{name}")
}

type Edit = longer | same_size | removal | link_target | mode | nothing | loose_file

// Each leaves the times as they were, so that they can't tell the two states apart.
fn make_edit(what: Edit) {
  match what {
    :longer => io.save("court/A/order", "Tuesday")
    :same_size => io.save("court/A/order", "Tue")
    :removal => io.remove("court/A/order")
    :link_target => {
      io.remove("court/A/related")
      file_details.make_symlink("C", "court/A/related")
    }
    :mode => file_details.chmod("court/A/order", 0o600)
    :nothing => {}
    :loose_file => io.save("court/register", "Tue")
  }

  backdate("court", typed_at)
}

// What happens to the backup after the break, and whether that leaves enough to tell by.
table Fate                     | can_tell: Bool {
  stays                        | true
  moved                        | true
  moved_onto_like_inodes       | true
  moved_without_links          | false
  moved_without_times          | false
  older_stays                  | true
  older_moved                  | false
  older_moved_onto_like_inodes | false
}

// Rewrites the label of an exchange that broke off, which has an inode as its fourth part.
fn relabel(parts_for: fn([Str]) -> List<Text>) {
  for entry in entries("backup/.evening-copy/earlier") {
    [_, key, label] = entry.suffix.split('/').list() else continue
    parts = label.split('_').list()
    if parts.size < 4 { continue }
    shelf = "backup/.evening-copy/earlier/{key}"
    here().rename_new("{shelf}/{label}", "{shelf}/{parts_for(parts).join("_")}")
  }
}

fn befall(fate: Fate, name: Str, old_contents: List<Text>) {
  // An older version of the program wrote nothing after the inode.
  is_older = fate is :older_stays | :older_moved | :older_moved_onto_like_inodes
  if is_older { relabel(parts => parts[..4].map(part => copy part)) }
  if fate is :stays | :older_stays { return }

  // A move with no pause is as if the run's clock had been fast.
  if fate is :older_moved_onto_like_inodes { _ = tasks.sleep(1s) }
  io.rename("backup", "old-disk")
  if fate is :moved_without_links {
    transfer.copy_case(here(), "old-disk", surveyed(here(), "old-disk"), here(), "backup", :typists)
  } else {
    copy_with_links("old-disk", "backup")
  }

  if fate is :moved_without_times { backdate("backup", FileTime.from_seconds(5)) }
  if fate is :moved_onto_like_inodes | :older_moved_onto_like_inodes {
    // By chance, the old copy gets the number that the new one had.
    tops = entries("backup").filter(
      entry => (entry.suffix == "/cases/{name}" or entry.suffix.count("/") == 4)
        and contents("backup{entry.suffix}") == old_contents
    )
    inode = tops.first()?.inode else panic("the old copy is never lost")
    relabel(
      parts => parts[..3].map(part => copy part) + ["{inode}"] + parts[4..].map(part => copy part)
    )
  }
}

test "whatever changed, wherever a copy broke off and however COPY is moved, no restore is wrong" {
  set_time_limit(120s)
  sim.set_max_delay(0ms)
  io.make_folders("court/A")
  for file in ["A/order", "A/scan", "register"] { here().save("court/{file}", "Mon") }
  file_details.make_symlink("B", "court/A/related")
  backdate("court", typed_at)
  what = each(Edit.all)
  name = if what is :loose_file { "register" } else { "A" }
  copy_case(name)
  (monday, mondays) = (Clock.now(), contents("court/{name}"))

  _ = tasks.sleep(24h)
  make_edit(what)
  changes = each(0..=most_changes)
  Fs.failing_changes = [changes]
  copy_case(name) catch _ { expect changes < most_changes }
  Fs.failing_changes = []
  (tuesday, in_place) = (Clock.now(), contents("backup/cases/{name}"))

  fate = each(Fate.all)
  befall(fate, name, mondays)

  // The same holds with no further run, and after one. What's in place is never in doubt.
  for step in 0..2 {
    found = restored(name, monday)
    expect found == mondays or (found is none and not fate.can_tell)
    expect restored(name, tuesday) == in_place
    _ = tasks.sleep(24h)
    if step == 0 { copy_case(name) }
    expect restored(name, none) == contents("court/{name}")
  }
}
