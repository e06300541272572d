import file_details
import system { FakeDisk }

fn disk_with_years() -> FakeDisk {
  var disk = FakeDisk.new()
  for path in ["2026/OS-1/order", "2026/register", "2027/OS-1/order", "cause-list"] {
    disk.write_file("court/{path}", "")
  }

  disk
}

with Fs, Disk, FileInfo, FileControl = disk_with_years()

fn listed(depth: Int) -> Listing { of(io.Folder.open_to_read("court"), depth) }

test "cases are at one depth, and loose files above it count too" {
  expect listed(1) == Listing { cases: ["2026", "2027", "cause-list"] }
  expect listed(2) == Listing {
    cases: ["cause-list", "2026/OS-1", "2026/register", "2027/OS-1"],
    branches: ["2026", "2027"],
  }

  expect listed(Int.max_value()).cases.size == 4
}

test "a link to a folder isn't entered" {
  file_details.make_symlink("2027", "court/current")
  expect listed(2).cases.filter(name => name.starts_with("current")) == ["current"]
}

test "a pipe beside the years isn't taken for an unreadable one" {
  file_details.make_pipe("court/pipe", 0o600)
  expect listed(2).cases.has("pipe") and listed(2).unreadable.is_empty()
}

test "a year that can't be read doesn't hide the others" {
  file_details.chmod("court/2026", 0)
  expect listed(2).cases == ["cause-list", "2027/OS-1"]
  expect listed(2).unreadable.keys() == ["2026"]
}
