import file_details
import system { FakeDisk }
import unix

with Fs, Disk, FileInfo, FileControl = FakeDisk.new(), Process = unix.FakeProcess.new()

const case = "2027/OS-1"

fn type_case(version: Str) {
  io.make_folders("court/2027/OS-1")
  io.save("court/2027/OS-1/order", version)
  io.save("court/2027/OS-1/index", version)
}

fn Archive.stage_case(self) {
  source = io.Folder.open_to_read("court")
  @stage(source, case, survey.of(source, case) else panic("nothing moves during the survey"))
}

fn prepared() -> Archive {
  archive = open("backup", 2)
  archive.prepare()
  archive
}

fn copy_case() {
  archive = prepared()
  archive.stage_case()
  archive.install(case)
  archive.discard(case)
}

fn copied() -> (Text, Text) {
  (io.read_text("backup/cases/2027/OS-1/order"), io.read_text("backup/cases/2027/OS-1/index"))
}

test "a new copy replaces all of the old one" {
  type_case("Monday")
  io.save("court/2027/OS-1/draft", "")
  copy_case()
  type_case("Tuesday")
  io.remove("court/2027/OS-1/draft")
  copy_case()
  expect copied() == ("Tuesday", "Tuesday")
  expect io.list_names("backup/cases/2027/OS-1") == ["index", "order"]
  expect io.list_names("backup/.evening-copy/staging") == []
}

test "a copy that's discarded, or left behind, doesn't touch the old one" {
  type_case("Monday")
  copy_case()
  type_case("Tuesday")
  {
    archive = prepared()
    archive.stage_case()
    if each(true, false) { archive.discard(case) }
  }

  _ = prepared()
  expect copied() == ("Monday", "Monday")
  expect io.list_names("backup/.evening-copy/staging") == []
}

test "a power cut at any point leaves the old copy or the new one" {
  type_case("Monday")
  copy_case()
  type_case("Tuesday")
  changes = each(0..=70)
  Disk.power_loss_after = changes
  is_done = {
    copy_case()
    true
  } catch _ {
    false
  }

  Disk.restart(each(0..6))
  expect copied() == ("Tuesday", "Tuesday") or (not is_done and copied() == ("Monday", "Monday"))
  if changes == 70 { expect is_done }  // So no point was left out.

  copy_case()
  expect copied() == ("Tuesday", "Tuesday")
}

test "a folder's copy isn't replaced by a link" {
  type_case("Monday")
  copy_case()
  io.remove_tree("court/2027/OS-1")
  file_details.make_symlink("elsewhere", "court/2027/OS-1")
  expect copy_case() fails Refusal.other_kind
  expect copied() == ("Monday", "Monday")
}

test "someone else's folder is refused, but an empty disk isn't" {
  type_case("Monday")
  expect open("court", 1) fails Refusal.not_an_archive
  expect io.list_names("court") == ["2027"]
  io.make_folders("backup/lost+found")
  expect open("backup", 1) succeeds
}

test "an archive that's open is refused" {
  _first = open("backup", 1)
  expect open("backup", 1) fails Refusal.in_use
}

test "an archive keeps its depth" {
  _ = open("backup", 2)
  expect open("backup", 1) fails Refusal.other_depth
}

test "a disk that can't swap is refused" {
  Fs.supports_swaps = false
  expect prepared() fails Refusal.no_swaps
}

test "a damaged receipt vouches for nothing" {
  type_case("Monday")
  copy_case()
  archive = open("backup", 2)
  original = Fingerprint { hex: "00" }
  archive.write_receipt(case, original)
  expect archive.is_current(case, original)

  saved = archive.folder.read(receipt_path(case))
  archive.folder.save(receipt_path(case), saved[..each(0, 1, saved.size / 2)])
  expect not archive.is_current(case, original)
}

test "cleaning up after a run that broke off is safe against a power cut" {
  type_case("Monday")
  copy_case()
  type_case("Tuesday")
  Fs.failing_changes = [each(0..=70)]
  copy_case() catch _ {}
  Fs.failing_changes = []

  _ = prepared()
  Disk.restart(each(0..6))
  expect copied() == ("Monday", "Monday") or copied() == ("Tuesday", "Tuesday")
}
