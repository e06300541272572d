// The check that's made of a case before and after it's copied.
//
// A survey reads no contents. It relies on the change time (ctime), which Linux moves at every
// write, rename and change of mode, and which a program can't put back.
import bytes { Bytes }
import codec
import file_details
import io
import sha256
import system { FileTime }
import unix

pub type Kind = folder | file | link

// What the system says of one file, folder or link.
pub data Entry {
  suffix: Text,  // What follows the case's name in its path: "/orders/1.odt", or "" for the case.
  kind: Kind,
  size: Int,
  mode: Int,
  user: Int,
  group: Int,
  inode: Int,
  modified: FileTime,
  changed: FileTime,
}

// All that's in a case, with each folder before its contents.
pub data Survey { entries: List<Entry> }

Survey is Bytes { is_saved = false }

// A hash that stands for a survey, where there are too many to keep.
pub data Fingerprint { hex: Text }

// Pipes, sockets and devices have no kind, since they hold nothing to copy.
table kind_of(kind: system.FileKind) -> Kind? {
  :folder => :folder
  :file   => :file
  :link   => :link
  else    => none
}

// Whether a path led to nothing, or to a file or a link in place of a folder. A typist can cause
// that at any moment by moving something, so it's no fault of the disk's.
pub fn is_dead_end(e: io.Error) -> Bool { e.reason is :missing | :not_folder | :link }

pub fn entry_of(suffix: Str, kind: Kind, found: unix.Metadata) -> Entry {
  Entry {
    suffix,
    kind,
    size: found.size,
    mode: found.mode,
    user: found.user,
    group: found.group,
    inode: found.inode,
    modified: found.modified,
    changed: found.changed,
  }
}

// The survey of a loose file that has been looked up already.
pub fn of_file(found: unix.Metadata) -> Survey { Survey { entries: [entry_of("", :file, found)] } }

// Surveys the case `name`. Returns none if something in it moved away during the survey.
pub fn of(tree: io.Folder, name: Str) -> Survey? {
  var entries = List<Entry>(), pending: List<Text> = [""]
  while pending.pop() is some(suffix) {
    path = "{name}{suffix}"
    {
      found = file_details.metadata_in(tree, path) else fail tree.error(path, :missing)
      kind = kind_of(found.kind) else continue
      entries.push(entry_of(suffix, kind, found))

      // A folder's times are read before its names, so a name that's missed here shows up as a
      // change in the next survey.
      if kind is :folder {
        for child in tree.list_names(path).reversed() { pending.push("{suffix}/{child}") }
      }
    } catch e {
      if not is_dead_end(e) { fail e }
      if not entries.is_empty() { return none }
    }
  }

  Survey { entries }
}

// False if a survey would find the case absent. It's quick, however large the case is.
pub fn may_be_there(tree: io.Folder, name: Str) -> Bool {
  claim result
    or (last io.Folder.stat(tree, name) returned found
      and found?.kind is not some(:folder | :file | :link))

  found = tree.stat(name) catch _ { return true }
  found is some(stat) and kind_of(stat.kind) is not none
}

pub fn Survey.is_absent(self) -> Bool { @entries.is_empty() }

pub fn Survey.is_folder(self) -> Bool { @entries.first()?.kind == :folder }

// There's no file or link in it, at any depth.
pub spec fn is_bare(found: Survey) -> Bool {
  every entry in found.entries { entry.kind is :folder }
}

pub fn Survey.has_documents(self) -> Bool {
  claim result == not is_bare(self)

  @entries.any(entry => entry.kind is :file | :link)
}

// When the case last changed, by the clock of the machine that stores it.
pub fn Survey.last_change(self) -> Moment? { @entries.map(entry => entry.changed.moment()).max() }

// What stays the same when a file gains or loses another name.
pub fn Survey.without_change_times(self) -> List<Entry> {
  @entries.map(entry => Entry { ..entry, changed: FileTime.from_seconds(0) })
}

pub fn Survey.fingerprint(self) -> Fingerprint {
  Fingerprint { hex: codec.hex(sha256.sha256(bytes.encode(self))) }
}
