// Copies what a survey lists from one tree to another.
import file_details
import io
import system { FileTime }
import unix
import ./access { Access, Origin }
import ./survey { Entry, Survey }

const piece_bytes = 1 << 20

// Copies the case `name` to the new name `to`. Nothing is synced, and a failure leaves part of it.
//
// A file that's the same in the target's `previous` copy is linked to, and takes no more room.
pub fn copy_case(
  source: io.Folder,
  name: Str,
  listed: Survey,
  target: io.Folder,
  to: Str,
  origin: Origin,
  previous: Str? = none,
) {
  claim before file_details.set_metadata<io.Folder>(folder, path) {
    folder == target and path.starts_with(to)
  }

  claim before io.Folder.make_folders(_, path, _, _) { path.starts_with(to) }

  if target.exists(to) { fail target.error(to, :exists) }
  runner = unix.Process.user()
  var made = List<(Entry, Access)>()
  for entry in listed.entries {
    from_path = "{name}{entry.suffix}"
    to_path = "{to}{entry.suffix}"
    match entry.kind {
      :folder => {
        made.push((entry, access.for_copy(entry, origin.folder_has_acl(source, from_path), runner)))
        target.make_folders(to_path, mode: 0o700, durable: false)
      }
      :link => {
        made.push((entry, access.for_copy(entry, has_acl: false, runner)))
        copy_link(source, from_path, target, to_path)
      }
      :file => {
        original = source.open(from_path)
        wanted = access.for_copy(entry, origin.has_acl(original), runner)
        if previous is some(top)
            and share(original, entry, wanted, target, "{top}{entry.suffix}", to_path) {
          continue
        }

        made.push((entry, wanted))
        file = target.create_new(to_path, none, mode: 0o600)
        copy_contents(original, file, entry.size)
        file.close()
      }
    }
  }

  // This comes last because filling a folder moves its time. It goes from the inside out, so that
  // nothing is touched in a folder that has been given to a typist.
  for (entry, wanted) in reverse made {
    set_access(target, "{to}{entry.suffix}", wanted, entry.modified)
  }
}

// Makes `to` a folder with the permissions of the folder `name`, and copies none of its contents.
// Does nothing if that folder has moved away.
pub fn copy_folder_alone(source: io.Folder, name: Str, target: io.Folder, to: Str, origin: Origin) {
  folder = source.subfolder(name) catch e {
    if survey.is_dead_end(e) { return }
    fail e
  }

  entry = survey.entry_of("", :folder, file_details.metadata_of(folder))
  wanted = access.for_copy(entry, origin.has_acl(folder), unix.Process.user())
  target.make_folders(to, mode: 0o700)
  set_access(target, to, wanted)
}

fn set_access(target: io.Folder, path: Str, wanted: Access, modified: FileTime? = none) {
  file_details.set_metadata(
    target,
    path,
    wanted.mode,
    modified,
    user: wanted.user,
    group: wanted.group,
  )
}

// Makes `to` another name for the file `kept`, if that's just what a new copy would be. Someone may
// have edited it, so it's compared in full. No damage to it gets in the way of a new copy.
fn share(
  original: io.File,
  entry: Entry,
  wanted: Access,
  target: io.Folder,
  kept: Str,
  to: Str,
) -> Bool {
  claim before file_details.make_hard_link_in(_, from, _) {
    from == kept
      and last file_details.metadata_in(target, kept) returned some(found)
      and found.kind is :file
      and found.size == entry.size
      and found.modified == entry.modified
      and any io.Folder.open(_, path) returned opened {
        path == kept and have_same_contents(original, opened, entry.size) returned true
      }
  }

  claim result == file_details.make_hard_link_in(target, kept, to) returned _

  {
    found = file_details.metadata_in(target, kept) else return false
    is_same = found.kind is :file
      and found.size == entry.size
      and found.modified == entry.modified
      and wanted.matches(found, unix.Process.user())
      and not found.is_same_file(file_details.metadata_of(original))
      and have_same_contents(original, target.open(kept), entry.size)
    if is_same { file_details.make_hard_link_in(target, kept, to) }
    is_same
  } catch io.Error(_) {
    false
  }
}

// Compares the first `size` bytes. It's false if either file has fewer.
pub fn have_same_contents(first: io.File, second: io.File, size: Int) -> Bool {
  for at in 0..size by piece_bytes {
    count = min(size - at, piece_bytes)
    piece = first.read_exact(at, count) else return false
    if second.read_exact(at, count) != piece { return false }
  }

  true
}

fn copy_link(source: io.Folder, from: Str, target: io.Folder, to: Str) {
  claim before io.Folder.with_parent(folder, path, _) { folder == target and path == to }

  leads_to = file_details.link_target_in(source, from)
  target.with_parent(to, (parent, name) => {
    made = FileControl.any_link_in(leads_to, parent.handle, system.raw_name_bytes(name))
    if made is :failed(reason) { fail reason }
  })
}

// Copies exactly `size` bytes, so that a file that keeps growing can't keep it going.
fn copy_contents(from: io.File, to: io.File, size: Int) {
  var at = copy_in_kernel(from, to, size)
  while at < size {
    piece = from.read_exact(at, min(size - at, piece_bytes)) else fail from.error(:changed)
    to.write_at(at, piece)
    at += piece.size
  }
}

// Copies as much as copy_file_range will, and returns how much that was.
fn copy_in_kernel(from: io.File, to: io.File, size: Int) -> Int {
  var at = 0
  while at < size {
    match Disk.copy_range(from.handle, at, to.handle, at, size - at) {
      :ok(0) | :failed(:cross_device | :invalid | :unsupported) => break
      :ok(count) => at += count
      :failed(reason) if reason is :full | :read_only | :too_large => fail to.error(reason)
      :failed(reason) => fail from.error(reason)
      :timed_out => fail from.error(:busy)
      :canceled => fail from.error(:canceled)
      :malformed => fail from.error(:other)
    }
  }

  at
}
