// The folder that holds the copy. A case's new copy is built aside, and then takes the old one's
// place in one step.
//
//     cases/                   the copy of the typists' tree
//     report.txt               the latest run's report
//     .evening-copy/depth      the depth of its cases
//     .evening-copy/keep       the last --keep that was given
//     .evening-copy/last-run   when the last run began
//     .evening-copy/staging/   copies that are being built, and old ones that are being removed
//     .evening-copy/receipts/  for each case, what it was copied from, and when
//     .evening-copy/earlier/   for each case, a shelf of the copies that were replaced or cleared
part archive/clear, archive/dates, archive/keep, archive/last_run
part archive/receipts, archive/recovery, archive/shelves

import bytes { Bytes }
import codec
import file_details
import io
import sha256
import system { FileTime }
import tasks
import time
import unix
import ./layout { Depth }
import ./listing { Listing }
import ./states { Exchange, Label, Newcomer, State }
import ./survey { Fingerprint, Survey }
import ./transfer

const cases = "cases"
const report_file = "report.txt"
const own_folder = ".evening-copy"
const depth_file = "{own_folder}/depth"
const staging = "{own_folder}/staging"
const receipts = "{own_folder}/receipts"

// Why COPY can't be used for a command.
pub table Refusal | message: Str {
  not_an_archive  | "it has other files in it, and isn't an earlier evening's copy"
  in_use          | "another run is using it"
  not_a_copy      | "it isn't an evening's copy"
  no_state        | "it has no state of a case by that name"
  other_depth     | "it was made with another --depth"
  no_swaps        | "its disk can't exchange two folders in one step"
}

// Why one case's new copy can't take the old one's place.
pub table Obstacle | message: Str {
  other_kind       | "it's no longer a folder, so move its old copy away"
  no_swaps         | Refusal.no_swaps.message
}

// An open archive, which no other run can change until this is dropped.
pub type Archive {
  pub readonly folder: io.Folder,
  lock: io.Lock,
  pub readonly depth: Depth,
  given_keep: Duration? = none,
}

// Opens an archive, or makes one. It has to be prepared before a case is staged.
pub fn open(
  path: Path,
  depth: Depth,
  given_keep: Duration? = none,
  clock: ClockCheck = :trusted,
) -> Archive {
  claim if succeeds {
    any io.Folder.open_or_create returned opened { opened == result.folder }
  }

  claim if succeeds { result.depth == depth and result.given_keep == given_keep }

  // Nothing is made or saved in it until the clock has passed its check.
  claim never uses files except [
    files.read,
    io.Folder.open_or_create,
    io.Folder.lock,
    io.Folder.make_folders,
    io.Folder.save,
  ]

  claim before io.Folder.make_folders(_, _, _, _) { has_checked_clock(clock) }
  claim before io.Folder.save(_, _, _, _, _) { has_checked_clock(clock) }
  claim if succeeds { has_checked_clock(clock) }

  folder = io.Folder.open_or_create(path)
  lock = folder.lock(wait: 0s) catch io.Error { reason: :busy, .. } { fail Refusal.in_use }
  names = folder.list_names()
  if not names.has(own_folder) and names.any(name => name != "lost+found") {
    fail Refusal.not_an_archive
  }

  if clock is :against_last_run(now) { check_clock(folder, now) }

  // These are private because the files in them may still belong to the typists.
  folder.make_folders(own_folder, mode: 0o700)
  folder.make_folders(staging, mode: 0o700)
  folder.make_folders(receipts, mode: 0o700)
  folder.make_folders(cases, mode: 0o700)

  archive = Archive { folder, lock, depth, given_keep }
  archive.keep_to_depth()
  archive
}

// Opens an archive just as it is, beside any others that only read it.
pub fn open_to_read(path: Path) -> Archive {
  folder = io.Folder.open_to_read(path)
  lock = folder.lock(wait: 0s, shared: true) catch io.Error { reason: :busy, .. } {
    fail Refusal.in_use
  }

  if not folder.exists(depth_file) { fail Refusal.not_a_copy }
  depth = folder.read_text(depth_file).trim().to_int() else fail Refusal.not_a_copy
  Archive { folder, lock, depth: Depth.of(depth) else fail Refusal.not_a_copy }
}

pub fn name_from(typed: Str) -> Text { layout.parse_name(typed) else fail Refusal.no_state }

pub fn Archive.prepare(self) {
  @make_room()
  @try_swapping()
}

// Removes what a run that broke off has left, and the states whose time is up. It may take long.
fn Archive.make_room(self) {
  // It never touches a current copy.
  claim before io.Folder.rename_new(folder, from, to, _, into) {
    folder == @folder
      and into is none
      and from.starts_with(".evening-copy/earlier/")
      and (to.starts_with(".evening-copy/earlier/") or to.starts_with(".evening-copy/staging/"))
  }

  claim before io.Folder.remove_tree(folder, path, _) {
    folder == @folder and path.starts_with(".evening-copy/staging/")
  }

  @clear_staging()
  @tidy_shelves()
}

// At a smaller depth a folder of cases would be replaced as one, with the old cases that it keeps.
fn Archive.keep_to_depth(self) {
  if not @folder.exists(depth_file) { @folder.save(depth_file, "{@depth}\n") }
  if @folder.read_text(depth_file).trim() != "{@depth}" { fail Refusal.other_depth }
}

fn Archive.clear_staging(self) {
  claim before io.Folder.remove_tree(_, _, _) { io.Folder.sync_tree(@folder, "") returned _ }

  leftovers = @folder.list_names(staging)

  // A run that was killed may not have synced its last move. If an old copy were emptied first, a
  // power cut could put it back.
  if not leftovers.is_empty() { @folder.sync_tree() }
  for name in leftovers {
    // One that stays is in the way of its own case alone.
    @folder.remove_tree("{staging}/{name}", durable: false) catch e { warn("can't remove", e) }
  }
}

// Reports a failure that the run can go on without mending, unless it has been told to stop.
fn warn(problem: Literal, e: io.Error) {
  if tasks.is_canceled() { fail e }
  Log.line("evening-copy: {problem} {system.unquoted_line(e.unquoted())}")
}

// Refuses an unfit disk on the first evening, instead of when a case first has to be replaced.
fn Archive.try_swapping(self) {
  claim before io.Folder.swap(_, _, to, _) { to.starts_with(".evening-copy/staging/") }

  trial = "{staging}/trial"
  @folder.make_folders("{trial}/a", durable: false)
  @folder.make_folders("{trial}/b", durable: false)
  can_swap = @folder.swap("{trial}/a", "{trial}/b", durable: false)
  @folder.remove_tree(trial, durable: false)
  if not can_swap { fail Refusal.no_swaps }
}

// A file name for a case whose own name may be long, or have slashes.
fn key_of(name: Str) -> Text { codec.hex(sha256.sha256(name)) }

pub fn place_of(name: Str) -> Text { "{cases}/{name}" }

fn staged_path(name: Str) -> Text { "{staging}/{key_of(name)}" }

// Makes one of the folders above the cases, so that it's there even if it has none.
pub fn Archive.add_branch(self, source: io.Folder, name: Str) {
  transfer.copy_folder_alone(source, name, @folder, place_of(name), :typists)
}

// Builds a new copy of a case, which shares its unchanged files with the old one.
pub fn Archive.stage(self, source: io.Folder, name: Str, listed: Survey) {
  claim if succeeds {
    last transfer.copy_case(
      source,
      name,
      listed,
      @folder,
      staged_path(name),
      :typists,
      _,
    ) returned _
  }

  // The shelf takes room too, so it's made while a full disk still leads to another try.
  previous = @current_copy(name)
  if previous is not none { @make_shelf(name) }
  transfer.copy_case(source, name, listed, @folder, staged_path(name), :typists, previous)
}

spec fn is_synced_copy(name: Str, path: Str) -> Bool {
  path == staged_path(name) and Archive.sync_staged(_, path) returned _
}

spec fn are_cases_untouched() -> Bool {
  io.Folder.swap never called
    and every io.Folder.rename_new(_, _, to) returned _ { to.starts_with(".evening-copy/") }
}

// Puts the staged copy in place, durably, and keeps the old one as an earlier state.
//
// After a failure it isn't known where a power cut would leave the new copy, so don't discard then.
// The next run will.
pub fn Archive.install(self, name: Str) {
  // It moves this case's staged copy to this case's place, in one durable step, once it's synced.
  claim before io.Folder.rename_new(_, from, to, durable, _) {
    durable
      and (to.starts_with(".evening-copy/")
        or (to == "cases/{name}" and is_synced_copy(name, from) and are_cases_untouched()))
  }

  // A copy is replaced only by an exchange that leaves it on its case's shelf.
  claim before io.Folder.swap(_, from, to, durable) {
    durable
      and to == "cases/{name}"
      and are_cases_untouched()
      and last Archive.next_label(_, name) returned label
      and from == state_path(key_of(name), label)
      and last io.Folder.rename_new(_, moved, from) returned _
      and is_synced_copy(name, moved)
  }

  // No state is thrown away here, but only a new copy that an earlier run left on the shelf.
  claim before io.Folder.rename_new(_, from, to, _, _) {
    to.starts_with(".evening-copy/earlier/")
      or to == "cases/{name}"
      or any Archive.occupant(_, shelf, label) returned :new_copy {
        from == state_path(shelf, label)
      }
  }

  // A folder's copy gives way only to another folder.
  claim before io.Folder.swap(_, _, to, _) {
    last io.Folder.stat(_, to) returned some(previous)
      and (previous.kind is not :folder or any io.Folder.stat(_, path) returned some(next) {
        path == staged_path(name) and next.kind is :folder
      })
  }

  claim if succeeds {
    io.Folder.swap returned true or io.Folder.rename_new(_, _, "cases/{name}") returned _
  }

  key = key_of(name)
  staged = staged_path(name)
  place = place_of(name)
  is_folder = @folder.stat(staged)?.kind == :folder
  @recover(key)
  @sync_staged(staged)

  if @folder.stat(place) is some(previous) {
    // A folder of cases that's been moved elsewhere and linked to mustn't cost us their copies.
    if previous.kind is :folder and not is_folder { fail Obstacle.other_kind }
    label = @next_label(name)
    shelved = state_path(key, label)
    @folder.rename_new(staged, shelved)
    if not @folder.swap(shelved, place) { fail Obstacle.no_swaps }
    @finish_exchange(key, label, :over)
  } else {
    @folder.make_folders(place.cut_last('/').0, mode: 0o700)
    @save_date(key, Clock.now())
    @folder.rename_new(staged, place)
  }
}

// For a large case `sync_tree` would sync the whole disk, and so wait for all that a busy case has
// written. A link is saved with the folder that holds it.
fn Archive.sync_staged(self, path: Str) {
  claim if succeeds {
    last Archive.survey(_, path) returned staged and every entry in staged.entries {
      entry.kind is :link or io.Folder.sync(@folder, "{path}{entry.suffix}") returned _
    }
  }

  for entry in @survey(path).entries {
    if entry.kind is not :link {
      @folder.sync("{path}{entry.suffix}")
    } else if entry.suffix == "" {
      @folder.sync(staging)
    }
  }
}

fn Archive.names_if_any(self, path: Str) -> List<Text> {
  @folder.list_names(path) catch io.Error { reason: :missing, .. } { [] }
}

fn Archive.metadata(self, path: Str) -> unix.Metadata {
  file_details.metadata_in(@folder, path) else fail @folder.error(path, :missing)
}

// Nothing else should be changing the archive, so here that's a failure.
pub fn Archive.survey(self, path: Str) -> Survey {
  survey.of(@folder, path) else fail @folder.error(path, :changed)
}

// Removes whatever is staged for a case.
pub fn Archive.discard(self, name: Str) { @folder.remove_tree(staged_path(name), durable: false) }

// Whether the case's copy holds a file or a link. It fails if that can't be told.
pub fn Archive.has_documents(self, name: Str) -> Bool {
  // It makes no check of the case itself, so the caller's is still the latest.
  claim survey.of(name: name) never called
  claim if succeeds {
    last survey.of(@folder, "cases/{name}") returned some(kept)
      and result == not survey.is_bare(kept)
  }

  @survey(place_of(name)).has_documents()
}

// What the archive has under a name. The top of the tree counts as a `branch`.
pub type Kept = nothing | made_at(Moment) | undated | unreadable | cleared | branch

pub fn Archive.kept(self, name: Str) -> Kept {
  // A gone case with no copy isn't listed, so only a look that found none may say so.
  claim (result is :nothing) == file_details.metadata_in(@folder, "cases/{name}") returned none
  claim result is not :cleared  // Only the run that clears it can say that.

  if name == "." { return :branch }
  {
    top = file_details.metadata_in(@folder, place_of(name)) else return :nothing
    if layout.is_branch(name, @depth, top.kind is :folder) { return :branch }
    receipt = @receipt(name) else return :undated

    // A loose file's change time also moves when a state that shares it is removed.
    is_dated = receipt.placed_at == top.changed
      or (top.kind is :file and receipt.duplicate == survey.of_file(top).fingerprint())
    if is_dated { :made_at(receipt.placed_at.moment()) } else { :undated }
  } catch _ {
    :unreadable
  }
}

pub fn Archive.list(self) -> Listing { listing.of(@folder.subfolder(cases), @depth) }

pub fn Archive.save_report(self, text: Str) { @folder.save(report_file, text, mode: 0o600) }

// Takes the earlier run's report away, even if the disk has no room for the placeholder.
pub fn Archive.withdraw_report(self, placeholder: Str) {
  claim if succeeds {
    io.Folder.save(@folder, "report.txt", placeholder.bytes) returned _
  }

  @save_report(placeholder) catch _ {
    @folder.remove(report_file)

    // What's due to be removed may be what has filled the disk.
    @make_room()
    @save_report(placeholder)
  }
}
