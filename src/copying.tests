// Helpers for the tests that copy on a fake disk, without running main.
import file_details
import io
import ./archive { Archive }
import ./layout { Depth }
import ./survey { Survey }
import ./transfer

pub fn surveyed(tree: io.Folder, name: Str) -> Survey {
  survey.of(tree, name) else panic("nothing moves during the survey")
}

pub fn stage_case(store: Archive, name: Str) {
  court = io.Folder.open_to_read("court")
  store.stage(court, name, surveyed(court, name))
}

// Copies a case from court to backup, as a run does once it has settled.
pub fn copy_case(name: Str, depth: Depth = 1) {
  store = archive.open("backup", depth)
  store.prepare()
  stage_case(store, name)
  store.install(name)
}

// Does what `cp -a` does: all is kept but the inodes and the change times.
pub fn copy_with_links(from: Str, to: Str) {
  here = io.Folder.open_to_edit(".")
  listed = surveyed(here, from)
  transfer.copy_case(here, from, listed, here, to, :typists)
  var first_names = Map<Int, Text>()
  for entry in listed.entries {
    path = "{to}{entry.suffix}"
    if first_names.get(entry.inode) is some(first) {
      here.remove(path, durable: false)
      file_details.make_hard_link_in(here, first, path)
    } else {
      first_names[entry.inode] = path
    }
  }

  for entry in listed.entries {
    file_details.set_metadata(here, "{to}{entry.suffix}", modified: entry.modified)
  }
}
