import file_details
import sim
import system { FakeDisk }
import tasks
import unix
import ./copying { copy_case, stage_case }

with Fs, Disk, FileInfo, FileControl = FakeDisk.new(), Process = unix.FakeProcess.new()

const case = "2027/OS-1"
const depth = 2
const most_changes = 100  // A copy of it makes fewer changes to the disk than this.

fn type_case(version: Str) {
  io.make_folders("court/2027/OS-1")
  if not io.exists("court/2027/OS-1/scan") { io.save("court/2027/OS-1/scan", "never changes") }
  io.save("court/2027/OS-1/order", version)
  io.save("court/2027/OS-1/index", version)
}

fn prepared() -> Archive {
  archive = open("backup", depth)
  archive.prepare()
  archive
}

fn copied() -> (Text, Text) {
  (io.read_text("backup/cases/2027/OS-1/order"), io.read_text("backup/cases/2027/OS-1/index"))
}

test "a new copy replaces all of the old one" {
  type_case("Monday")
  io.save("court/2027/OS-1/draft", "")
  copy_case(case, depth)
  type_case("Tuesday")
  io.remove("court/2027/OS-1/draft")
  copy_case(case, depth)
  expect copied() == ("Tuesday", "Tuesday")
  expect io.list_names("backup/cases/2027/OS-1") == ["index", "order", "scan"]
  expect io.list_names("backup/.evening-copy/staging") == []
}

test "a copy that's discarded, or left behind, doesn't touch the old one" {
  type_case("Monday")
  copy_case(case, depth)
  type_case("Tuesday")
  {
    archive = prepared()
    stage_case(archive, case)
    if each(true, false) { archive.discard(case) }
  }

  _ = prepared()
  expect copied() == ("Monday", "Monday")
  expect io.list_names("backup/.evening-copy/staging") == []
}

test "a power cut at any point leaves the old copy or the new one" {
  type_case("Monday")
  copy_case(case, depth)
  type_case("Tuesday")
  changes = each(0..=most_changes)
  Disk.power_loss_after = changes
  is_done = {
    copy_case(case, depth)
    true
  } catch _ {
    false
  }

  Disk.restart(each(0..6))
  expect copied() == ("Tuesday", "Tuesday") or (not is_done and copied() == ("Monday", "Monday"))
  if changes == most_changes { expect is_done }  // So no point was left out.

  copy_case(case, depth)
  expect copied() == ("Tuesday", "Tuesday")
}

test "a folder's copy isn't replaced by a link" {
  type_case("Monday")
  copy_case(case, depth)
  io.remove_tree("court/2027/OS-1")
  file_details.make_symlink("elsewhere", "court/2027/OS-1")
  expect copy_case(case, depth) fails Obstacle.other_kind
  expect copied() == ("Monday", "Monday")
}

test "someone else's folder is refused, but an empty disk isn't" {
  type_case("Monday")
  expect open("court", 1) fails Refusal.not_an_archive
  expect io.list_names("court") == ["2027"]
  io.make_folders("backup/lost+found")
  expect open("backup", 1) succeeds
}

test "an archive that's open is refused" {
  _first = open("backup", 1)
  expect open("backup", 1) fails Refusal.in_use
}

test "an archive keeps its depth" {
  _ = open("backup", 2)
  expect open("backup", 1) fails Refusal.other_depth
}

test "a disk that can't swap is refused" {
  Fs.supports_swaps = false
  expect prepared() fails Refusal.no_swaps
}

test "a damaged receipt vouches for nothing" {
  type_case("Monday")
  copy_case(case, depth)
  archive = open("backup", depth)
  original = Fingerprint { hex: "00" }
  archive.write_receipt(case, original)
  expect archive.is_current(case, original)

  saved = archive.folder.read(receipt_path(case))
  archive.folder.save(receipt_path(case), saved[..each(0, 1, saved.size / 2)])
  expect not archive.is_current(case, original)
}

test "cleaning up after a run that broke off is safe against a power cut" {
  type_case("Monday")
  copy_case(case, depth)
  type_case("Tuesday")
  Fs.failing_changes = [each(0..=most_changes)]
  copy_case(case, depth) catch _ {}
  Fs.failing_changes = []

  _ = prepared()
  Disk.restart(each(0..6))
  expect copied() == ("Monday", "Monday") or copied() == ("Tuesday", "Tuesday")
}

// What each of the case's states says, oldest first. Each has to be whole.
fn versions() -> List<Text> {
  archive = open("backup", depth)
  archive.states(case).map(state => {
    order = archive.folder.read_text("{state.path}/order")
    expect archive.folder.read_text("{state.path}/index") == order
    expect archive.folder.read_text("{state.path}/scan") == "never changes"
    order
  })
}

fn dates() -> List<(Moment, Moment?)> {
  open("backup", depth).states(case).map(state => (state.placed, state.replaced))
}

// Copies this version a day from now, and returns when that was.
fn copy_next_day(version: Str) -> Moment {
  sim.set_max_delay(0ms)  // So the copy takes no time.
  _ = tasks.sleep(24h)
  type_case(version)
  copy_case(case, depth)
  Clock.now()
}

test "each copy that's replaced is kept, with its dates, where only its owner can look" {
  [monday, tuesday, wednesday] =
    ["Monday", "Tuesday", "Wednesday"].map(day => copy_next_day(day)) else panic("there are three")
  expect versions() == ["Monday", "Tuesday", "Wednesday"]
  expect dates() == [(monday, tuesday), (tuesday, wednesday), (wednesday, none)]
  expect io.list_names("backup/cases/2027") == ["OS-1"]
  expect file_details.metadata("backup/.evening-copy/earlier", false)?.mode == 0o700
}

test "wherever a copy breaks off, no state is lost, repeated or redated" {
  set_time_limit(120s)
  monday = copy_next_day("Monday")
  has_shelf = each(false, true)
  if has_shelf { _ = copy_next_day("Monday") }
  (was, were) = (versions(), dates())

  changes = each(0..=most_changes)
  is_power_cut = each(false, true)
  if is_power_cut { Disk.power_loss_after = changes } else { Fs.failing_changes = [changes] }
  is_done = {
    _ = copy_next_day("Tuesday")
    true
  } catch _ {
    false
  }

  if changes == most_changes { expect is_done }  // So no point was left out.
  tuesday = Clock.now()
  Fs.failing_changes = []
  if is_power_cut { Disk.restart(each(0..4)) }

  // The same holds with no further run, after one has cleared up, and if the power fails then.
  for step in 0..3 {
    if step == 1 { _ = prepared() }
    if step == 2 { Disk.restart(each(0, 1)) }
    if copied().0 == "Tuesday" {
      expect versions() == was + ["Tuesday"]
      expect dates()
        == were.map(((placed, replaced)) => (placed, some(replaced else tuesday)))
          + [(tuesday, none)]
    } else {
      expect not is_done and versions() == was and dates() == were
    }
  }

  found = versions()
  _ = copy_next_day("Wednesday")
  expect versions() == found + ["Wednesday"] and dates()[0].0 == monday
}

test "a copy that can't be kept isn't replaced" {
  _ = copy_next_day("Monday")
  _ = copy_next_day("Tuesday")
  Fs.denied = [each("backup/{earlier}", "backup/{shelf_of(key_of(case))}")]
  expect copy_next_day("Wednesday") fails io.Error { reason: :denied, .. }
  Fs.denied = []
  expect versions() == ["Monday", "Tuesday"]
}

test "a copy that's taken away leaves a gap between the states" {
  monday = copy_next_day("Monday")
  tuesday = copy_next_day("Tuesday")
  io.remove_tree("backup/cases/2027/OS-1")
  expect dates() == [(monday, tuesday)]
  wednesday = copy_next_day("Wednesday")
  expect dates() == [(monday, tuesday), (wednesday, none)]
}

test "a copy with no saved date goes by its receipt, unless that's an older copy's" {
  monday = copy_next_day("Monday")
  open("backup", depth).write_receipt(case, Fingerprint { hex: "00" })
  io.Folder.open_to_edit("backup").remove(date_path(key_of(case)))
  _ = tasks.sleep(1h)
  io.save("backup/cases/2027/OS-1/note", "")
  estimate = monday.round_down(10ms)  // The disk's clock is coarser than the program's.
  expect dates() == [(estimate, none)]

  tuesday = copy_next_day("Tuesday")
  io.Folder.open_to_edit("backup").save(date_path(key_of(case)), "damaged")
  expect dates() == [(estimate, tuesday), (tuesday.round_down(10ms), none)]
}

test "a loose file that's copied again unchanged is shared, and no break loses its first state" {
  sim.set_max_delay(0ms)
  io.make_folders("court")
  io.save("court/register", "Monday")
  copy_case("register", depth)
  monday = Clock.now()
  _ = tasks.sleep(24h)
  changes = each(0..=most_changes)
  Fs.failing_changes = [changes]
  copy_case("register", depth) catch _ { expect changes < most_changes }
  Fs.failing_changes = []

  archive = if each(false, true) { prepared() } else { open("backup", depth) }
  found = archive.states("register")
  periods = found.map(state => (state.placed, state.replaced))
  expect periods == [(monday, Clock.now()), (Clock.now(), none)]
    or (periods == [(monday, none)] and changes < most_changes)
  for state in found { expect archive.folder.read_text(state.path) == "Monday" }
  if changes == most_changes { expect archive.metadata("cases/register").links == 2 }
}

test "a loose file's copy with no saved date isn't redated by being shared" {
  sim.set_max_delay(0ms)
  io.make_folders("court")
  io.save("court/register", "Monday")
  copy_case("register", depth)
  monday = Clock.now().round_down(10ms)
  io.Folder.open_to_edit("backup").remove(date_path(key_of("register")))
  _ = tasks.sleep(24h)
  copy_case("register", depth)
  expect open("backup", depth).states("register")[0].placed == monday
}

test "a copy that's cleared is kept as a state that ended then" {
  monday = copy_next_day("Monday")
  tuesday = copy_next_day("Tuesday")
  _ = tasks.sleep(24h)
  wednesday = Clock.now()
  expect prepared().clear(case)
  expect io.list_names("backup/cases/2027") == [] and versions() == ["Monday", "Tuesday"]

  thursday = copy_next_day("Thursday")
  expect dates() == [(monday, tuesday), (tuesday, wednesday), (thursday, none)]
}

test "a date is saved as earlier versions of the program saved it" {
  monday = copy_next_day("Monday")
  archive = prepared()
  expect archive.folder.read_text(date_path(key_of(case))) == "{monday.micros()}"
  expect archive.clear(case)
  expect archive.folder.read_text(date_path(key_of(case))) == "{monday.micros()} cleared"
  expect archive.saved_date(case) == SavedDate { placed: monday, is_cleared: true }
}

test "only a case's copy is cleared" {
  _ = copy_next_day("Monday")
  expect not prepared().clear(each(".", "2027", "2027/OS-2", "2027/OS-1/scan"))
  expect versions() == ["Monday"] and copied() == ("Monday", "Monday")
}

// Clears the case, with a failure after that many changes. Returns whether it got to the end.
fn clear_until(changes: Int, is_power_cut: Bool) -> Bool {
  archive = prepared()
  if is_power_cut { Disk.power_loss_after = changes } else { Fs.failing_changes = [changes] }
  is_done = archive.clear(case) catch _ { false }
  Fs.failing_changes = []
  if changes == most_changes { expect is_done }  // So no point was left out.
  is_done
}

test "wherever clearing breaks off, the copy is whole, in its place or on its shelf" {
  set_time_limit(120s)
  monday = copy_next_day("Monday")
  _ = tasks.sleep(24h)
  is_power_cut = each(false, true)
  is_done = clear_until(each(0..=most_changes), is_power_cut)

  // A later run syncs the year's folder, as it puts another case there.
  if not is_power_cut {
    _ = prepared()
    io.sync("backup/cases/2027")
  }

  Disk.restart(each(0..6))
  if io.exists("backup/cases/2027/OS-1") {
    expect not is_done and dates() == [(monday, none)]
  } else {
    expect dates() == [(monday, Clock.now())]
  }

  expect versions() == ["Monday"]
}

test "removing a state whose clearing broke off is safe against a power cut" {
  set_time_limit(120s)
  _ = copy_next_day("Monday")
  _ = clear_until(each(0..=most_changes), false)
  _ = tasks.sleep(91 * 24h)
  _ = prepared()

  Disk.restart(each(0..6))
  if io.exists("backup/cases/2027/OS-1") { expect versions() == ["Monday"] }
}

test "wherever a loose file's clearing breaks off, it isn't lost, and can be cleared again" {
  set_time_limit(120s)
  io.make_folders("court/2027")
  io.save("court/2027/OS-1", "Monday")
  copy_case(case, depth)
  _ = clear_until(each(0..=most_changes), each(false, true))
  Disk.restart(each(0..4))

  // A power cut may have left the file with both of its names, and so as two states.
  archive = prepared()
  _ = archive.clear(case)
  var texts = archive.states(case).map(state => archive.folder.read_text(state.path))
  texts.dedup()
  expect texts == ["Monday"] and io.list_names("backup/cases/2027") == []
}

test "the clock may be an hour behind the last run's start, or 40 days ahead, and no more" {
  started = Clock.now()
  open("backup", 1).remember_start(started)
  for by in [-1h, 0s, 960h] {
    expect open("backup", 1, none, :against_last_run(started + by)) succeeds
  }

  for by in [-1h - 1us, 960h + 1us] {
    expect open("backup", 1, none, :against_last_run(started + by)) fails ClockJump { .. }
  }
}

test "after a break, the old state is still found if the copy in place is lost or unreadable" {
  monday = copy_next_day("Monday")
  Fs.failing_changes = [each(0..=most_changes)]
  _ = copy_next_day("Tuesday") catch _ { monday }
  Fs.failing_changes = []
  was_replaced = copied().0 == "Tuesday"
  is_lost = each(false, true)
  if is_lost {
    io.remove_tree("backup/cases/2027/OS-1")
  } else {
    file_details.chmod("backup/cases/2027/OS-1", 0)
  }

  earlier_states = prepared().states(case).filter(state => state.replaced is not none)
  expect earlier_states.map(state => (state.placed, state.is_uncertain))
    == if was_replaced { [(monday, false)] } else { [] }
}
