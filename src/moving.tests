// A helper for the tests that move COPY.
import file_details
import io
import ./survey
import ./transfer

// Does what `cp -a` does: all is kept but the inodes and the change times.
pub fn copy_with_links(from: Str, to: Str) {
  here = io.Folder.open_to_edit(".")
  listed = survey.of(here, from) else panic("nothing moves during the survey")
  transfer.copy_case(here, from, listed, here, to)
  var first_names = Map<Int, Text>()
  for entry in listed.entries {
    path = "{to}{entry.suffix}"
    if first_names.get(entry.inode) is some(first) {
      here.remove(path, durable: false)
      file_details.make_hard_link_in(here, first, path)
    } else {
      first_names[entry.inode] = path
    }
  }

  for entry in listed.entries {
    file_details.set_metadata(here, "{to}{entry.suffix}", modified: entry.modified)
  }
}
