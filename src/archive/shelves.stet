// Each case's shelf, which has the copies that were replaced or cleared.
//
// A new copy is first moved to the name that the old one is to be kept under, and then the two are
// exchanged. So the step that replaces a copy is the step that keeps it.
part of archive

const earlier = "{own_folder}/earlier"
const name_file = "name"

fn shelf_of(key: Str) -> Text { "{earlier}/{key}" }

fn state_path(key: Str, label: Label) -> Text {
  claim result.starts_with(".evening-copy/earlier/")

  "{earlier}/{key}/{label.name()}"
}

// Where something from a case's shelf is put to be removed.
fn bin_path(key: Str, name: Str) -> Text {
  claim result.starts_with(".evening-copy/staging/")

  "{staging}/{key}_{name}"
}

fn name_path(key: Str) -> Text { "{earlier}/{key}/{name_file}" }

// The labels on a case's shelf, oldest first.
fn Archive.labels(self, key: Str) -> List<Label> {
  @names_if_any(shelf_of(key))
    .filter_map(name => states.parse_label(name))
    .sorted_by(label => label.number)
}

// The states of a case, oldest first. A run that broke off needn't have been cleared up.
pub fn Archive.states(self, name: Str) -> List<State> {
  key = key_of(name)
  var found = List<State>(), unsaved_date: Moment? = none
  for label in @labels(key) {
    occupant = @occupant(key, label)
    if occupant is :new_copy { continue }
    found.push(State {
      path: state_path(key, label),
      placed: label.placed,
      replaced: label.replaced,
      is_uncertain: occupant is :unknown,
    })

    if label.is_unfinished() { unsaved_date = label.replaced }
  }

  if @current_copy(name) is some(path) {
    found.push(State { path, placed: unsaved_date else @date_of_copy(name), replaced: none })
  }

  found
}

// Where the case's copy is. There's none for a folder above the cases, or for a path inside one.
pub fn Archive.current_copy(self, name: Str) -> Text? {
  if name == "." or layout.level_of(name, @depth) is :inside_case { return none }

  // A link may have been copied in place of a folder above it.
  found = try (@folder.stat(place_of(name)) catch io.Error { reason: :link, .. } { none })
  if layout.is_branch(name, @depth, found.kind is :folder) { none } else { place_of(name) }
}

// The cases at or below `top` that have a state, and the folders that may hide more of them.
pub fn Archive.cases_under(self, top: Str) -> Listing {
  if top != "." and layout.level_of(top, @depth) is not :above_cases {
    has_state = @current_copy(top) is not none or not @states(top).is_empty()
    return Listing { cases: if has_state { [top] } else { [] } }
  }

  var found = @list()
  with_copies = Set.of(found.cases.map(name => key_of(name)))
  keys = @names_if_any(earlier) catch e {
    found.unreadable[top] = e
    []
  }

  for key in keys {
    if with_copies.has(key) { continue }
    {
      if @labels(key).any(label => @occupant(key, label) is not :new_copy) {
        found.cases.push(@name_on_shelf(key))
      }
    } catch e {
      found.unreadable[top] = e
    }
  }

  found.cases.retain(name => layout.is_within(name, top))
  found.unreadable.retain((name, _) => layout.is_within(name, top) or layout.is_within(top, name))
  found
}

fn Archive.name_on_shelf(self, key: Str) -> Text {
  name = @folder.read_text(name_path(key))
  if key_of(name) != key { fail @folder.error(name_path(key), :changed) }
  name
}

// Makes the folder for a case's earlier states. It has the case's name in it, so that they can be
// found even if someone takes the current copy away.
fn Archive.make_shelf(self, name: Str) {
  key = key_of(name)
  if not @folder.exists(name_path(key)) {
    @folder.make_folders(shelf_of(key), mode: 0o700)
    @folder.save(name_path(key), name)
  }

  // An estimate goes by change times, which move once the copy's files are shared.
  if not @folder.exists(date_path(key)) { @save_date(key, @estimate_date(name)) }
}

// The label for the case's current copy, if it leaves its place now.
fn Archive.label_for_copy(self, name: Str) -> Label {
  // So its --keep runs from now, however old the copy is.
  claim if succeeds {
    last Clock.now returned result.replaced and result.exchange is :over
  }

  Label {
    number: (@labels(key_of(name)).last()?.number else 0) + 1,
    placed: @date_of_copy(name),
    replaced: Clock.now(),
  }
}

// It leaves the shelf first, so that what's left of it after a crash isn't taken for a state.
fn Archive.throw_away(self, key: Str, label: Label) {
  claim before io.Folder.rename_new(_, from, _, durable, _) {
    from == state_path(key, label) and durable
  }

  claim before io.Folder.remove_tree(_, path, _) { io.Folder.rename_new(_, _, path) returned _ }

  bin = bin_path(key, label.name())
  @folder.rename_new(state_path(key, label), bin)
  @folder.remove_tree(bin, durable: false)
}

fn Archive.remove_empty_shelf(self, key: Str) {
  claim before io.Folder.rename_new(_, from, _, _, _) {
    last io.Folder.list_names(_, from) returned names and every name in names { name == "name" }
  }

  if @folder.list_names(shelf_of(key)).any(name => name != name_file) { return }
  bin = bin_path(key, "shelf")
  @folder.rename_new(shelf_of(key), bin, durable: false)
  @folder.remove_tree(bin, durable: false)
}
