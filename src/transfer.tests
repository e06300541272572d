import system { FakeDisk, FileTime }
import unix

fn disk_with_a_case() -> FakeDisk {
  var disk = FakeDisk.new()
  disk.write_file("court/OS-1/orders/1", "adjourned")
  disk.write_file("backup/other", "")
  disk
}

with Fs, Disk, FileInfo, FileControl = disk_with_a_case(), Process = unix.FakeProcess.new()

// Surveys the case, lets `meanwhile` change it, and copies it to backup/new.
fn copy_after<E>(meanwhile: fn() fails E) {
  source = io.Folder.open_to_read("court")
  listed = survey.of(source, "OS-1") else panic("nothing moves during the survey")
  meanwhile()
  copy_case(source, "OS-1", listed, io.Folder.open_to_edit("backup"), "new", :typists)
}

fn copy_now() {
  copy_after(() => {})
}

fn metadata(path: Path) -> unix.Metadata {
  file_details.metadata(path, false) else panic("it was copied")
}

test "contents arrive whole, on the same disk or another" {
  if each(false, true) { Fs.mount("backup") }
  scan = List.filled_by(each(0, 1, piece_bytes + 1), i => u8(i % 251))
  io.save("court/OS-1/scan", scan)
  copy_now()
  expect io.read("backup/new/scan") == scan
  expect io.read_text("backup/new/orders/1") == "adjourned"
}

test "empty folders and links are kept, wherever the links lead" {
  io.make_folders("court/OS-1/exhibits")
  file_details.make_symlink("../../nowhere", "court/OS-1/related")
  copy_now()
  expect io.list_names("backup/new/exhibits") == []
  expect file_details.link_target_in(io.Folder.open_to_read("backup"), "new/related")
    == "../../nowhere".bytes
}

test "modes, owners and times are kept" {
  typed_at = FileTime.from_seconds(1_700_000_000, 5)
  court = io.Folder.open_to_edit("court")
  path = each("orders", "orders/1")
  file_details.set_metadata(court, "OS-1/{path}", 0o750, modified: typed_at, user: 1001, group: 50)
  copy_now()
  copied = file_details.metadata_in(io.Folder.open_to_read("backup"), "new/{path}")
  expect copied.map(found => (found.mode, found.user, found.group, found.modified))
    == (0o750, 1001, 50, typed_at)
}

test "a user who isn't root owns the copy, which has no set-ID bit" {
  court = io.Folder.open_to_edit("court")
  file_details.set_metadata(court, "OS-1/orders/1", 0o6755, user: 1001, group: 50)
  Process.own_user = 1002
  Fs.user = 1002
  copy_now()
  copied = metadata("backup/new/orders/1")
  expect (copied.mode, copied.user) == (0o755, 1002)
}

test "a file that has shrunk fails the copy" {
  expect copy_after(() => io.save("court/OS-1/orders/1", "a")) fails io.Error {
    reason: :changed,
    ..,
  }
}

test "a file that has grown is copied only as far as it was surveyed" {
  copy_after(() => io.save("court/OS-1/orders/1", "adjourned to Monday"))
  expect metadata("backup/new/orders/1").size == 9
}

test "a copy is never mixed into an older one" {
  io.make_folders("backup/new")
  expect copy_now() fails io.Error { reason: :exists, .. }
}

// Copies the case again, to backup/next, and returns whether its order shares the first copy's.
fn is_shared_with_next_copy() -> Bool {
  source = io.Folder.open_to_read("court")
  listed = survey.of(source, "OS-1") else panic("nothing moves during the survey")
  copy_case(source, "OS-1", listed, io.Folder.open_to_edit("backup"), "next", :typists, "new")
  (original, copied) = (metadata("court/OS-1/orders/1"), metadata("backup/next/orders/1"))
  expect io.read("backup/next/orders/1") == io.read("court/OS-1/orders/1")
  expect (copied.mode, copied.modified) == (original.mode, original.modified)
  expect not copied.is_same_file(original)
  file_details.metadata("backup/new/orders/1", false)?.inode == copied.inode
}

test "a file that hasn't changed is shared, by root or another user" {
  user = each(0, 1002)
  Process.own_user = user
  Fs.user = user
  copy_now()
  expect is_shared_with_next_copy()
}

type Difference = first_byte | last_byte | longer | mode | user | group | time | removed

test "a file isn't shared if it or its copy has changed in any way" {
  size = piece_bytes + 1
  io.save("court/OS-1/orders/1", List.filled(size, u8(7)))
  copy_now()
  (folder, path) = (io.Folder.open_to_edit("."), each("court/OS-1/orders/1", "backup/new/orders/1"))
  modified = metadata("court/OS-1/orders/1").modified
  difference = each(Difference.all)
  match difference {
    :first_byte => folder.open_to_write(path).write_at(0, "x")
    :last_byte => folder.open_to_write(path).write_at(size - 1, "x")
    :longer => folder.open_to_write(path).write_at(size, "x")
    :mode => file_details.set_metadata(folder, path, mode: 0o400)
    :user => file_details.set_metadata(folder, path, user: 1001)
    :group => file_details.set_metadata(folder, path, group: 50)
    :time => file_details.set_metadata(folder, path, modified: FileTime.from_seconds(5))
    :removed => {
      folder.remove(path)
      folder.save("court/OS-1/orders/1", "new")
    }
  }

  if difference is :first_byte | :last_byte | :longer {
    file_details.set_metadata(folder, path, modified: modified)
  }

  expect not is_shared_with_next_copy()
}

test "a typist's own file isn't shared, even if someone has linked it into the copy" {
  copy_now()
  io.remove("backup/new/orders/1")
  file_details.make_hard_link("court/OS-1/orders/1", "backup/new/orders/1")
  expect not is_shared_with_next_copy()
}

test "a file that can't be linked to is copied" {
  copy_now()
  Fs.supports_links = false
  expect not is_shared_with_next_copy()
}

test "a mode is kept on a disk that has no ACLs, but not if asking for one fails" {
  has_acls = each(false, true)
  FileInfo.read_attributes.answer_next(:failed(if has_acls { :other } else { :unsupported }))
  if has_acls {
    expect copy_now() fails io.Error { reason: :other, .. }
  } else {
    copy_now()
    expect metadata("backup/new").mode == metadata("court/OS-1").mode
  }
}

test "a user who isn't root also copies what has an ACL for its owner alone" {
  Process.own_user = 1002
  Fs.user = 1002
  for _ in 0..3 {
    FileInfo.read_attributes.answer_next(:ok([copy access.acl_attribute.bytes]))
  }

  copy_now()
  expect metadata("backup/new").mode == 0o700 and metadata("backup/new/orders/1").mode == 0o600
}
