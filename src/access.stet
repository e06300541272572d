// Who may open a copy: the mode and the owner that it gets.
import file_details
import io
import unix
import ./survey { Entry }

const root_user = 0
pub const acl_attribute = "system.posix_acl_access"

// What's being copied from. In the backup the modes are safe already, and an ACL was only handed
// down by a folder above it, so it doesn't count.
pub type Origin = typists | backup

pub fn Origin.has_acl(self, original: any file_details.Opened) -> Bool {
  if self is :backup { return false }
  names = file_details.attributes(original) catch io.Error { reason: :unsupported, .. } { [] }
  names.any(name => name == acl_attribute.bytes)
}

// The same for a folder that isn't open yet, which is opened only if it has to be.
pub fn Origin.folder_has_acl(self, tree: io.Folder, path: Str) -> Bool {
  self is :typists and @has_acl(tree.subfolder(path))
}

// A link has no mode. With no user and group, the copy belongs to whoever runs the program.
pub data Access { mode: Int?, user: Int?, group: Int? }

pub fn for_copy(original: Entry, has_acl: Bool, runner: Int) -> Access {
  keeps_owner = runner == root_user

  // With an ACL, the group's bits are only a limit on the users that it names, and it may keep some
  // of the others out. So only the owner's bits are sure to let nobody new in once it's gone.
  safe_mode = if has_acl { original.mode & 0o7700 } else { original.mode }
  Access {
    mode: mode_of_copy(original.kind, safe_mode, keeps_owner),
    user: if keeps_owner { original.user } else { none },
    group: if keeps_owner { original.group } else { none },
  }
}

pub fn Access.matches(self, found: unix.Metadata, runner: Int) -> Bool {
  found.mode == @mode
    and found.user == (@user else runner)
    and (@group is none or found.group == @group)
}

fn mode_of_copy(kind: survey.Kind, mode: Int, keeps_owner: Bool) -> Int? {
  // Whoever made a copy can read it, to sync it and to restore it. Root always can.
  claim if result is some(bits) { keeps_owner or (bits & 0o400) != 0 }

  match kind {
    :link => none
    // A folder that its owner can't write couldn't be moved into place, or replaced tomorrow.
    :folder => mode | 0o700
    // A set-ID bit on a file with a new owner would lend out that owner's rights.
    :file => if keeps_owner { mode } else { (mode & 0o777) | 0o400 }
  }
}
