import system { FakeDisk }
import tasks

fn disk_with_a_case() -> FakeDisk {
  var disk = FakeDisk.new()
  disk.write_file("court/OS-1/index", "one order")
  disk.write_file("court/OS-1/orders/1", "adjourned")
  disk.write_file("court/OS-2/index", "no orders")
  disk
}

with Fs, Disk, FileInfo, FileControl = disk_with_a_case()

fn surveyed(name: Str) -> Survey {
  of(io.Folder.open_to_read("court"), name) else panic("nothing moves during these surveys")
}

test "a survey lists each folder before its contents, and follows no link" {
  file_details.make_symlink("../OS-2", "court/OS-1/related")
  file_details.make_pipe("court/OS-1/pipe", 0o600)
  expect surveyed("OS-1").entries.map(entry => "{entry.kind.name} {entry.suffix}")
    == ["folder ", "file /index", "folder /orders", "file /orders/1", "link /related"]
}

test "a case that isn't there is absent" {
  expect surveyed("OS-3").is_absent()
  expect surveyed("2025/OS-3").is_absent()
  file_details.make_symlink(".", "court/2026")
  expect surveyed("2026/OS-1").is_absent()
  expect not surveyed("OS-1").is_absent()
}

test "a link is a document, but a pipe or a folder isn't" {
  io.make_folders("court/OS-3/scans")
  file_details.make_pipe("court/OS-3/pipe", 0o600)
  expect not surveyed("OS-3").has_documents()
  file_details.make_symlink("nowhere", "court/OS-3/scans/related")
  expect surveyed("OS-3").has_documents()
}

type Edit = overwrite | overwrite_and_backdate | replace | add | add_and_remove | rename | chmod

fn make_edit(what: Edit) {
  order: Path = "court/OS-1/orders/1"
  was = file_details.metadata(order, false) else panic("the order is there")
  match what {
    :overwrite => io.open_to_write(order).write_at(0, "dismissed")
    :overwrite_and_backdate => {
      io.open_to_write(order).write_at(0, "dismissed")
      file_details.set_times(order, was.modified, was.accessed)
    }
    :replace => io.save(order, "dismissed")
    :add => io.save("court/OS-1/orders/2", "")
    :add_and_remove => {
      io.save("court/OS-1/orders/2", "")
      io.remove("court/OS-1/orders/2")
    }
    :rename => io.rename(order, "court/OS-1/orders/2")
    :chmod => file_details.chmod(order, 0o400)
  }
}

test "every kind of edit shows" {
  earlier = surveyed("OS-1")
  _ = tasks.sleep(1s)
  make_edit(each(Edit.all))
  later = surveyed("OS-1")
  expect later != earlier
  expect later.fingerprint() != earlier.fingerprint()
  expect later.last_change() != earlier.last_change()
}

test "reading a case, or editing another, doesn't show" {
  earlier = surveyed("OS-1")
  _ = tasks.sleep(1s)
  _ = io.read("court/OS-1/index")
  io.save("court/OS-2/index", "one order")
  expect surveyed("OS-1") == earlier
}

test "a folder that can't be read fails the survey" {
  file_details.chmod("court/OS-1/orders", 0)
  expect surveyed("OS-1") fails io.Error { reason: :denied, .. }
}

test "a fingerprint depends on every field of every entry" (
  a: Entry,
  b: Entry,
  before: List<Entry>,
) {
  mixed = each(
    Entry { ..a, suffix: b.suffix },
    Entry { ..a, kind: b.kind },
    Entry { ..a, size: b.size },
    Entry { ..a, mode: b.mode },
    Entry { ..a, user: b.user },
    Entry { ..a, group: b.group },
    Entry { ..a, inode: b.inode },
    Entry { ..a, modified: b.modified },
    Entry { ..a, changed: b.changed },
  )
  (first, second) = (Survey { entries: before + [a] }, Survey { entries: before + [mixed] })
  expect (first.fingerprint() == second.fingerprint()) == (a == mixed)
}
