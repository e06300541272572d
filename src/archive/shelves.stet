// The copies that have been replaced or cleared.
//
// A new copy is first moved to the name that the old one is to be kept under, and then the two are
// exchanged. So the step that replaces a copy is the step that keeps it.
part of archive

const earlier = "{own_folder}/earlier"
const name_file = "name"
const first_keep = 90 * 24h

// This follows the saved date of a copy that's been cleared, until a new copy's date replaces both.
const cleared_mark = " cleared"

fn shelf_of(key: Str) -> Text { "{earlier}/{key}" }

fn state_path(key: Str, label: Label) -> Text {
  claim result.starts_with(".evening-copy/earlier/")

  "{earlier}/{key}/{label.name()}"
}

// Where something from a case's shelf is put to be removed.
fn bin_path(key: Str, name: Str) -> Text {
  claim result.starts_with(".evening-copy/staging/")

  "{staging}/{key}_{name}"
}

fn name_path(key: Str) -> Text { "{earlier}/{key}/{name_file}" }

fn date_path(key: Str) -> Text {
  claim result.starts_with(".evening-copy/receipts/")

  "{receipts}/{key}.date"
}

fn Archive.names_if_any(self, path: Str) -> List<Text> {
  @folder.list_names(path) catch io.Error { reason: :missing, .. } { [] }
}

fn Archive.metadata(self, path: Str) -> unix.Metadata {
  file_details.metadata_in(@folder, path) else fail @folder.error(path, :missing)
}

// The labels on a case's shelf, oldest first.
fn Archive.labels(self, key: Str) -> List<Label> {
  @names_if_any(shelf_of(key))
    .filter_map(name => states.parse_label(name))
    .sorted_by(label => label.number)
}

// The states of a case, oldest first. A run that broke off needn't have been cleared up.
pub fn Archive.states(self, name: Str) -> List<State> {
  key = key_of(name)
  var found = List<State>(), unsaved_date: Moment? = none
  for label in @labels(key) {
    occupant = @occupant(key, label)
    if occupant is :new_copy { continue }
    found.push(State {
      path: state_path(key, label),
      placed: label.placed,
      replaced: label.replaced,
      is_uncertain: occupant is :unknown,
    })

    if label.is_unfinished() { unsaved_date = label.replaced }
  }

  if @current_copy(name) is some(path) {
    found.push(State { path, placed: unsaved_date else @date_of_copy(name), replaced: none })
  }

  found
}

// Where the case's copy is. There's none for a folder above the cases, or for a path inside one.
pub fn Archive.current_copy(self, name: Str) -> Text? {
  level = name.count("/") + 1
  if name == "." or level > @depth { return none }

  // A link may have been copied in place of a folder above it.
  found = try (@folder.stat(place_of(name)) catch io.Error { reason: :link, .. } { none })
  if level < @depth and found.kind is :folder { none } else { place_of(name) }
}

// The cases at or below `top` that have a state, and the folders that may hide more of them.
pub fn Archive.cases_under(self, top: Str) -> Listing {
  if top != "." and top.count("/") + 1 >= @depth {
    has_state = @current_copy(top) is not none or not @states(top).is_empty()
    return Listing { cases: if has_state { [top] } else { [] } }
  }

  var found = @list()
  with_copies = Set.of(found.cases.map(name => key_of(name)))
  keys = @names_if_any(earlier) catch e {
    found.unreadable[top] = e
    []
  }

  for key in keys {
    if with_copies.has(key) { continue }
    {
      if @labels(key).any(label => @occupant(key, label) is not :new_copy) {
        found.cases.push(@name_on_shelf(key))
      }
    } catch e {
      found.unreadable[top] = e
    }
  }

  found.cases.retain(name => is_within(name, top))
  found.unreadable.retain((name, _) => is_within(name, top) or is_within(top, name))
  found
}

pub fn is_within(name: Str, top: Str) -> Bool {
  top == "." or name == top or name.starts_with("{top}/")
}

fn Archive.name_on_shelf(self, key: Str) -> Text {
  name = @folder.read_text(name_path(key))
  if key_of(name) != key { fail @folder.error(name_path(key), :changed) }
  name
}

// Makes the folder for a case's earlier states. It has the case's name in it, so that they can be
// found even if someone takes the current copy away.
fn Archive.make_shelf(self, name: Str) {
  key = key_of(name)
  if not @folder.exists(name_path(key)) {
    @folder.make_folders(shelf_of(key), mode: 0o700)
    @folder.save(name_path(key), name)
  }

  // An estimate goes by change times, which move once the copy's files are shared.
  if not @folder.exists(date_path(key)) { @save_date(key, @estimate_date(name)) }
}

// The label for the case's current copy, if it leaves its place now.
fn Archive.label_for_copy(self, name: Str) -> Label {
  // So its --keep runs from now, however old the copy is.
  claim if succeeds {
    last Clock.now returned result.replaced and result.exchange is :over
  }

  Label {
    number: (@labels(key_of(name)).last()?.number else 0) + 1,
    placed: @date_of_copy(name),
    replaced: Clock.now(),
  }
}

// When the case's copy was put in place, provided that no exchange of its is unfinished.
fn Archive.date_of_copy(self, name: Str) -> Moment {
  saved = @saved_date(name)
  states.parse_date(saved.strip_suffix(cleared_mark) else saved) else @estimate_date(name)
}

fn Archive.saved_date(self, name: Str) -> List<u8> {
  @folder.read(date_path(key_of(name))) catch io.Error { reason: :missing, .. } { [] }
}

// This is for a copy that predates the saving of dates, or whose date was lost.
fn Archive.estimate_date(self, name: Str) -> Moment {
  {
    // The receipt may be for the copy before this one. It isn't if any part of this one is as old.
    if @receipt(name) is some(receipt)
        and @survey(place_of(name)).entries.any(entry => entry.changed <= receipt.placed_at) {
      return receipt.placed_at.moment()
    }
  } catch io.Error(_) {}

  @metadata(place_of(name)).changed.moment()
}

fn Archive.save_date(self, key: Str, placed: Moment, mark: Str = "") {
  @folder.save(date_path(key), "{placed.micros()}{mark}")
}

// Moves a case's copy to its shelf, durably, as if it had been replaced by nothing. Returns false
// if it has no copy, as a folder above the cases hasn't.
pub fn Archive.clear(self, name: Str) -> Bool {
  // It takes only this case out of COPY/cases, in one durable step that leaves it on its shelf.
  claim before io.Folder.rename_new(_, from, to, durable, _) {
    durable
      and (from.starts_with(".evening-copy/earlier/")
        or (from == "cases/{name}"
          and last Archive.label_for_copy(_, name) returned label
          and to == state_path(key_of(name), label)))
  }

  // The folders above the cases stay.
  claim before io.Folder.rename_new(_, from, _, _, _) {
    from.starts_with(".evening-copy/earlier/")
      or (name != "."
        and (name.count("/") + 1 == @depth or any io.Folder.stat(_, path) returned some(found) {
          path == from and found.kind is not :folder
        }))
  }

  // No state is thrown away here, but only a new copy that an earlier run left on the shelf.
  claim before Archive.throw_away(_, shelf, label) {
    last Archive.occupant(_, shelf, label) returned :new_copy
  }

  claim if succeeds { result == io.Folder.rename_new(_, "cases/{name}") returned _ }

  place = @current_copy(name) else return false
  key = key_of(name)
  @recover(key)
  @make_shelf(name)
  label = @label_for_copy(name)

  // The mark comes first, since it means nothing while the copy is in place.
  @save_date(key, label.placed, cleared_mark)
  @folder.rename_new(place, state_path(key, label))
  true
}

// Whether a case that has no copy was cleared, and didn't lose it some other way.
pub fn Archive.was_cleared(self, name: Str) -> Bool { @saved_date(name).ends_with(cleared_mark) }

// It leaves the shelf first, so that what's left of it after a crash isn't taken for a state.
fn Archive.throw_away(self, key: Str, label: Label) {
  claim before io.Folder.rename_new(_, from, _, durable, _) {
    from == state_path(key, label) and durable
  }

  claim before io.Folder.remove_tree(_, path, _) { io.Folder.rename_new(_, _, path) returned _ }

  bin = bin_path(key, label.name())
  @folder.rename_new(state_path(key, label), bin)
  @folder.remove_tree(bin, durable: false)
}

// Saves the --keep that this run was given, for later ones.
pub fn Archive.remember_keep(self) {
  keep = @given_keep else return
  text = "{time.format_duration(keep)}\n"
  if (@folder.read(keep_file) catch _ { [] }) == text.bytes { return }

  // A shorter one may have been given because the disk is full.
  @folder.save(keep_file, text) catch _ {
    @make_room()
    @folder.save(keep_file, text)
  }
}

// How long a state is kept once it has been replaced.
fn Archive.keep(self) -> Duration {
  // It's 90 days only if none was ever given.
  claim if succeeds {
    if @given_keep is some(given) {
      result == given
    } else {
      (last io.Folder.read_text(@folder, ".evening-copy/keep") returned saved
          and time.parse_duration(saved.trim()) == result)
        or (result == 2160h and any io.Folder.read_text failed e { e.reason is :missing })
    }
  }

  if @given_keep is some(keep) { return keep }
  saved = @folder.read_text(keep_file) catch io.Error { reason: :missing, .. } { return first_keep }
  time.parse_duration(saved.trim()) else fail @folder.error(keep_file, :invalid)
}

// Clears up after exchanges that broke off, and removes the states whose time is up.
fn Archive.tidy_shelves(self) {
  // No state is removed before its time is up.
  claim before Archive.remove_states(_, _, overdue) {
    last Archive.keep returned keep and last Clock.now returned now and every label in overdue {
      label.exchange is not :begun(_) and now - label.replaced > keep
    }
  }

  (keep, keys) = (@keep(), @names_if_any(earlier)) catch e { return warn("can't tidy", e) }

  // A shelf that's damaged is in the way of its own case alone.
  for key in keys {
    @tidy_shelf(key, keep) catch e { warn("can't tidy", e) }
  }
}

fn Archive.tidy_shelf(self, key: Str, keep: Duration) {
  var labels = @labels(key)
  if labels.any(label => label.is_unfinished()) {
    // This may need the room that's about to be made. If so, the case's next copy tries again.
    @recover(key) catch e { warn("can't tidy", e) }
    labels = @labels(key)
  }

  now = Clock.now()
  overdue = labels.filter(label => label.is_overdue(keep, now))
  if not overdue.is_empty() { @remove_states(key, overdue) }
  if overdue.size == labels.size { @remove_empty_shelf(key) }
}

// Removing a name of a shared file moves its change time, which would make the current copy look
// edited. So a receipt that held before is renewed.
fn Archive.remove_states(self, key: Str, overdue: [Label]) {
  claim before Archive.throw_away(_, shelf, label) { shelf == key and overdue.has(label) }
  claim before Archive.renew_receipt(_, was) { Archive.vouched_copy(_, key) returned some(was) }

  vouched = @vouched_copy(key)
  for label in overdue {
    @throw_away(key, label) catch e { warn("can't remove", e) }
  }

  if vouched is some(was) { @renew_receipt(was) }
}

fn Archive.remove_empty_shelf(self, key: Str) {
  claim before io.Folder.rename_new(_, from, _, _, _) {
    last io.Folder.list_names(_, from) returned names and every name in names { name == "name" }
  }

  if @folder.list_names(shelf_of(key)).any(name => name != name_file) { return }
  bin = bin_path(key, "shelf")
  @folder.rename_new(shelf_of(key), bin, durable: false)
  @folder.remove_tree(bin, durable: false)
}
