import system { FakeDisk, FileTime }
import unix
import ./copying { copy_case }

with Fs, Disk, FileInfo, FileControl = FakeDisk.new(), Process = unix.FakeProcess.new()

// The lines under the newer of two states, between which the tree was edited.
fn changes_after<E>(name: Str, edit_tree: fn(io.Folder) fails E) -> List<Text> {
  copy_case(name)
  edit_tree(io.Folder.open_to_edit("court"))
  copy_case(name)
  text(archive.open_to_read("backup"), name, Zone.new_utc())
    .lines()
    .filter_map(line => line.strip_prefix("\t").map(rest => copy rest))
}

const typed_at = FileTime.from_seconds(1_700_000_000)

type Edit = contents | target | kind | mode | user | group | time

test "each kind of change shows by itself, whether or not the other files are shared" {
  io.make_folders("court/A")
  for file in ["order", "index"] { io.save("court/A/{file}", "a") }
  for link in ["related", "appeal"] { file_details.make_symlink("b", "court/A/{link}") }
  for file in ["order", "related"] {
    file_details.set_metadata(io.Folder.open_to_edit("court"), "A/{file}", modified: typed_at)
  }

  what = each(Edit.all)
  path = if what is :target | :kind { "A/related" } else { "A/order" }
  found = changes_after("A", court => {
    if what is :target | :kind { court.remove(path) }
    match what {
      :contents => court.save(path, "b")
      :target => file_details.make_symlink("c", "court/A/related")
      :kind => court.save(path, "b", mode: 0o777)
      :mode => file_details.set_metadata(court, path, mode: 0o400)
      :user => file_details.set_metadata(court, path, user: 1001)
      :group => file_details.set_metadata(court, path, group: 50)
      :time => file_details.set_metadata(court, path, modified: FileTime.from_seconds(5))
    }

    if what is not :time { file_details.set_metadata(court, path, modified: typed_at) }
    if each(false, true) { FileControl.link_in.answer_next(:failed(:unsupported)) }
  })

  expect found == ["changed\t{path}"]
}

test "changes are sorted by path, leave folders out, and can't add a line" {
  io.make_folders("court/A/a")
  for file in ["a/1", "b", "z"] { io.Folder.open_to_edit("court/A").save(file, "") }
  found = changes_after("A", court => {
    court.remove("A/b")
    for folder in ["A/b", "A/empty"] { court.make_folders(folder) }
    for file in ["a/1", "a.odt", "b/1", "c\n\td"] { court.save("A/{file}", "new") }
  })

  expect found
    == ["added\tA/a.odt", "changed\tA/a/1", "removed\tA/b", "added\tA/b/1", "added\tA/c��d"]
}

test "a loose file is its own path" {
  io.make_folders("court")
  io.save("court/register", "Mon")
  expect changes_after("register", court => court.save("register", "Tue")) == ["changed\tregister"]
}
