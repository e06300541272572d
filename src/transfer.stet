// Copies what a survey lists from one tree to another.
import file_details
import io
import system
import unix
import ./survey { Entry, Survey }

const piece_bytes = 1 << 20
const root_user = 0
const access_acl = "system.posix_acl_access"

// Copies the case `name` to the new name `to`. Nothing is synced, and a failure leaves part of it.
//
// A file that's the same in the target's `previous` copy is linked to, and takes no more room.
// `heeds_acls` is false for a source that's itself a copy, and so has safe modes already. An ACL
// there was only handed down by a folder above it.
pub fn copy_case(
  source: io.Folder,
  name: Str,
  listed: Survey,
  target: io.Folder,
  to: Str,
  previous: Str? = none,
  heeds_acls: Bool = true,
) {
  claim before file_details.set_metadata<io.Folder>(folder, path) {
    folder == target and path.starts_with(to)
  }

  claim before io.Folder.make_folders(_, path, _, _) { path.starts_with(to) }

  if target.exists(to) { fail target.error(to, :exists) }
  keeps_owner = Process.user() == root_user
  var made = List<Entry>()
  for found in listed.entries {
    var entry = found
    from_path = "{name}{entry.suffix}"
    to_path = "{to}{entry.suffix}"
    match entry.kind {
      :folder => {
        if heeds_acls {
          entry.mode = safe_mode(source.subfolder(from_path), entry.mode)
        }

        target.make_folders(to_path, mode: 0o700, durable: false)
      }
      :link => copy_link(source, from_path, target, to_path)
      :file => {
        original = source.open(from_path)
        if heeds_acls { entry.mode = safe_mode(original, entry.mode) }
        if previous is some(top)
            and share(original, entry, target, "{top}{entry.suffix}", to_path) {
          continue
        }

        file = target.create_new(to_path, none, mode: 0o600)
        copy_contents(original, file, entry.size)
        file.close()
      }
    }

    made.push(entry)
  }

  // This comes last because filling a folder moves its time. It goes from the inside out, so that
  // nothing is touched in a folder that has been given to a typist.
  for entry in reverse made {
    file_details.set_metadata(
      target,
      "{to}{entry.suffix}",
      mode: mode_of_copy(entry.kind, entry.mode, keeps_owner),
      modified: entry.modified,
      user: if keeps_owner { entry.user } else { none },
      group: if keeps_owner { entry.group } else { none },
    )
  }
}

// Makes `to` another name for the file `kept`, if that's just what a new copy would be. Someone may
// have edited it, so it's compared in full. No damage to it gets in the way of a new copy.
fn share(original: io.File, entry: Entry, target: io.Folder, kept: Str, to: Str) -> Bool {
  claim before file_details.make_hard_link_in(_, from, _) {
    from == kept
      and last file_details.metadata_in(target, kept) returned some(found)
      and found.kind is :file
      and found.size == entry.size
      and found.modified == entry.modified
      and any io.Folder.open(_, path) returned opened {
        path == kept and have_same_contents(original, opened, entry.size) returned true
      }
  }

  claim result == file_details.make_hard_link_in(target, kept, to) returned _

  {
    found = file_details.metadata_in(target, kept) else return false
    is_same = looks_like_copy(found, entry, Process.user())
      and not found.is_same_file(file_details.metadata_of(original))
      and have_same_contents(original, target.open(kept), entry.size)
    if is_same { file_details.make_hard_link_in(target, kept, to) }
    is_same
  } catch io.Error(_) {
    false
  }
}

fn looks_like_copy(found: unix.Metadata, entry: Entry, user: Int) -> Bool {
  keeps_owner = user == root_user
  found.kind is :file
    and found.size == entry.size
    and found.modified == entry.modified
    and found.mode == mode_of_copy(:file, entry.mode, keeps_owner)
    and if keeps_owner {
      found.user == entry.user and found.group == entry.group
    } else {
      found.user == user
    }
}

// Compares the first `size` bytes. It's false if either file has fewer.
pub fn have_same_contents(first: io.File, second: io.File, size: Int) -> Bool {
  for at in 0..size by piece_bytes {
    count = min(size - at, piece_bytes)
    piece = first.read_exact(at, count) else return false
    if second.read_exact(at, count) != piece { return false }
  }

  true
}

// Makes `to` a folder with the permissions of the folder `name`, and copies none of its contents.
// Does nothing if that folder has moved away.
pub fn copy_folder_alone(
  source: io.Folder,
  name: Str,
  target: io.Folder,
  to: Str,
  heeds_acls: Bool = true,
) {
  folder = source.subfolder(name) catch e {
    if survey.is_dead_end(e) { return }
    fail e
  }

  original = file_details.metadata_of(folder)
  mode = if heeds_acls { safe_mode(folder, original.mode) } else { original.mode }
  keeps_owner = Process.user() == root_user
  target.make_folders(to, mode: 0o700)
  file_details.set_metadata(
    target,
    to,
    mode: mode_of_copy(:folder, mode, keeps_owner),
    user: if keeps_owner { original.user } else { none },
    group: if keeps_owner { original.group } else { none },
  )
}

// The part of a mode that lets nobody new in once the ACL is gone. With an ACL, the group's bits
// are only a limit on the users that it names, and it may keep some of the others out.
fn safe_mode(original: any file_details.Opened, mode: Int) -> Int {
  names = file_details.attributes(original) catch io.Error { reason: :unsupported, .. } { [] }
  if names.any(name => name == access_acl.bytes) { mode & 0o7700 } else { mode }
}

fn mode_of_copy(kind: survey.Kind, mode: Int, keeps_owner: Bool) -> Int? {
  // Whoever made a copy can read it, to sync it and to restore it. Root always can.
  claim if result is some(bits) { keeps_owner or (bits & 0o400) != 0 }

  match kind {
    :link => none
    // A folder that its owner can't write couldn't be moved into place, or replaced tomorrow.
    :folder => mode | 0o700
    // A set-ID bit on a file with a new owner would lend out that owner's rights.
    :file => if keeps_owner { mode } else { (mode & 0o777) | 0o400 }
  }
}

fn copy_link(source: io.Folder, from: Str, target: io.Folder, to: Str) {
  claim before io.Folder.with_parent(folder, path, _) { folder == target and path == to }

  leads_to = file_details.link_target_in(source, from)
  target.with_parent(to, (parent, name) => {
    made = FileControl.any_link_in(leads_to, parent.handle, system.raw_name_bytes(name))
    if made is :failed(reason) { fail reason }
  })
}

// Copies exactly `size` bytes, so that a file that keeps growing can't keep it going.
fn copy_contents(from: io.File, to: io.File, size: Int) {
  var at = copy_in_kernel(from, to, size)
  while at < size {
    piece = from.read_exact(at, min(size - at, piece_bytes)) else fail from.error(:changed)
    to.write_at(at, piece)
    at += piece.size
  }
}

// Copies as much as copy_file_range will, and returns how much that was.
fn copy_in_kernel(from: io.File, to: io.File, size: Int) -> Int {
  var at = 0
  while at < size {
    match Disk.copy_range(from.handle, at, to.handle, at, size - at) {
      :ok(0) | :failed(:cross_device | :invalid | :unsupported) => break
      :ok(count) => at += count
      :failed(reason) if reason is :full | :read_only | :too_large => fail to.error(reason)
      :failed(reason) => fail from.error(reason)
      :timed_out => fail from.error(:busy)
      :canceled => fail from.error(:canceled)
      :malformed => fail from.error(:other)
    }
  }

  at
}
