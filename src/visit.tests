import file_details
import system { FakeDisk }
import tasks
import unix

fn disk_with_a_case() -> FakeDisk {
  var disk = FakeDisk.new()
  disk.write_file("court/OS-1/order", "adjourned")
  disk
}

with Fs, Disk, FileInfo, FileControl = disk_with_a_case(), Process = unix.FakeProcess.new()

// Visits a case, and again once it has had time to rest.
fn second_finding(name: Str) -> Finding {
  source = io.Folder.open_to_read("court")
  store = archive.open("backup", 1)
  var activity = Activity(pacing.Pace { quiet: 30s, patience: 10m })
  expect visit(source, store, name, edit activity) is :unsettled(:changing, :after(_))
  _ = tasks.sleep(30s)
  visit(source, store, name, edit activity)
}

test "a case that has rested is copied" {
  expect second_finding("OS-1") == :copied
  expect io.read_text("backup/cases/OS-1/order") == "adjourned"
}

test "a case is absent only once it has stayed away" { expect second_finding("OS-2") == :absent }

test "a case with a file open for writing isn't copied" {
  _saving = io.open_to_write("court/OS-1/order")
  expect second_finding("OS-1") == :unsettled(:open_for_writing("OS-1/order"), :after(30s))
  expect io.list_names("backup/cases") == []
}

test "a case with a file that can't be read fails, and leaves nothing" {
  file_details.chmod("court/OS-1/order", 0)
  expect second_finding("OS-1") fails io.Error { reason: :denied, .. }
  expect io.list_names("backup/cases") == []
  expect io.list_names("backup/.evening-copy/staging") == []
}

test "a user who isn't root copies a file that only its group may read" {
  court = io.Folder.open_to_edit("court")
  file_details.set_metadata(court, "OS-1/order", 0o060, user: 1001, group: 50)
  Process.own_user = 1002
  Fs.user = 1002
  expect second_finding("OS-1") == :copied
  expect io.read_text("backup/cases/OS-1/order") == "adjourned"
}
