// The command that lists a case's states, and how each differs from the one before.
import file_details
import io
import printf
import system
import zone { Zone }
import ./archive { Archive }
import ./states { State }
import ./survey { Entry }
import ./transfer
import ./when

type Change = added | changed | removed

// A file or a link of one state, and where it is in COPY.
data Document { entry: Entry, path: Text }

pub fn print(from: Path, name: Str) -> u8 {
  local = zone.local(system.time_zone())

  // COPY is let go first, so that a pager that's left open can't keep the evening's run out.
  history = text(archive.open_to_read(from), archive.name_from(name), local)
  io.write_stdout(history)
  0
}

fn text(store: Archive, name: Str, local: Zone) -> Text {
  claim never uses files except [files.read]

  found = store.states(name)
  if found.is_empty() { fail archive.Refusal.no_state }
  var history = ""
  for at, state in reverse found {
    history += "{when.text(state.placed, local)}\t{standing(state)}\n"
    if at == 0 { break }
    for (suffix, change) in changes(store, found[at - 1].path, state.path) {
      history += "\t{change.name}\t{printf.replace_control_chars("{name}{suffix}")}\n"
    }
  }

  history
}

fn standing(state: State) -> Str {
  if state.is_uncertain {
    "uncertain"
  } else if state.replaced is none {
    "current"
  } else {
    "earlier"
  }
}

// How the state at `newer` differs from the one at `older`, sorted by path.
fn changes(store: Archive, older: Str, newer: Str) -> List<(Text, Change)> {
  (were, are) = (documents(store, older), documents(store, newer))
  var found = List<(Text, Change)>()
  for suffix, _ in were {
    if not are.has(suffix) { found.push((suffix, :removed)) }
  }

  for suffix, document in are {
    if were.get(suffix) is some(previous) {
      if not is_same(store.folder, previous, document) { found.push((suffix, :changed)) }
    } else {
      found.push((suffix, :added))
    }
  }

  found.sorted_by(((suffix, _)) => suffix[..])
}

// The files and links of a state, by their suffixes.
fn documents(store: Archive, top: Str) -> Map<Text, Document> {
  Map.of(
    store.survey(top).entries.filter(entry => entry.kind is not :folder),
    entry => (entry.suffix, Document { entry, path: "{top}{entry.suffix}" }),
  )
}

fn is_same(folder: io.Folder, older: Document, newer: Document) -> Bool {
  if older.entry.inode == newer.entry.inode { return true }
  if Entry { ..older.entry, inode: newer.entry.inode, changed: newer.entry.changed }
      != newer.entry {
    return false
  }

  if newer.entry.kind is :link {
    file_details.link_target_in(folder, older.path)
      == file_details.link_target_in(folder, newer.path)
  } else {
    transfer.have_same_contents(folder.open(older.path), folder.open(newer.path), newer.entry.size)
  }
}
