// One try at one case: check it, copy it, check it again, and accept it if the checks agree.
import io
import ./archive { Archive }
import ./layout
import ./pacing { Activity, Retry, Sighting }
import ./survey { Fingerprint, Survey }

// Why a case can't be accepted yet.
pub type Unrest = changing | open_for_writing(path: Text) | no_room

// A name is found to be a `branch` if it has become a folder since it was listed.
pub type Finding =
  | copied
  | unchanged
  | absent
  | emptied(Fingerprint)
  | branch
  | unsettled(Unrest, Retry)

pub fn visit(source: io.Folder, store: Archive, name: Str, edit activity: Activity) -> Finding {
  // What's copied is what the check before the copy found.
  claim before Archive.stage(_, from, staged, listed) {
    from == source
      and staged == name
      and last survey.of(source, name) returned found
      and found == listed
  }

  // It's copied only in a state that it has rested in, and with no file open for writing.
  claim before Archive.stage(_, _, _, listed) {
    not listed.entries.is_empty()
      and last sighting(listed) returned seen
      and (old activity).has_rested(seen)
      and last find_open_file(source, name, listed) returned none
  }

  // A folder of cases is never copied as one, which would erase the old cases that it keeps.
  claim before Archive.stage(_, _, _, listed) {
    listed.entries.first()?.kind != :folder or name.count("/") + 1 >= store.depth
  }

  // Its rest is judged only from what checks of it have found.
  claim before Activity.see(_, seen) {
    last survey.of(source, name) returned some(found) and last sighting(found) returned seen
  }

  // A case is accepted only once it's been copied, and a check that began after that has agreed.
  claim before Archive.install(_, installed) {
    installed == name
      and last Archive.stage returned _
      and after Archive.stage(_, _, _, listed) returned _ {
        last survey.of(source, name) returned found and found == listed
      }
  }

  // A copy that holds documents is never replaced by one that holds none.
  claim before Archive.install(_, _) {
    (last Archive.stage(_, _, _, listed) returned _ and not survey.is_bare(listed))
      or last Archive.has_documents(_, name) returned false
  }

  // The old copy is replaced if the case is said to be copied, and otherwise that isn't even tried.
  claim if succeeds {
    if result is :copied { Archive.install returned _ } else { Archive.install never called }
  }

  // After an install that failed, what's staged may be the only whole copy.
  claim before Archive.discard(_, discarded) { discarded == name and Archive.install never failed }

  // A case is called unchanged only if a receipt vouches for the state that it's been found in.
  claim if succeeds { (result is :unchanged) == Archive.is_current returned true }
  claim before Archive.is_current(_, asked, state) {
    asked == name
      and last survey.of(source, name) returned some(found)
      and state == found.fingerprint()
  }

  // A receipt is written only once the new copy is in place, and for the state that was copied.
  claim before Archive.write_receipt(_, vouched_for, state) {
    vouched_for == name
      and last Archive.install returned _
      and every Archive.stage(_, _, _, listed) returned _ { state == listed.fingerprint() }
  }

  // A case is called absent only once it has stayed away for as long as it would have had to rest.
  claim if succeeds and result is :absent {
    last survey.of(source, name) returned some(found)
      and found.entries.is_empty()
      and last sighting(found) returned seen
      and (old activity).has_rested(seen)
  }

  // It's called emptied only once it has rested without a document, and only if its copy has one.
  claim if succeeds and result is :emptied(state) {
    last survey.of(source, name) returned some(found)
      and survey.is_bare(found)
      and state == found.fingerprint()
      and last sighting(found) returned seen
      and (old activity).has_rested(seen)
      and Archive.has_documents(_, name) returned true
  }

  // Nothing that's a case is passed over as a branch.
  claim if succeeds and result is :branch {
    name.count("/") + 1 < store.depth
      and last survey.of(source, name) returned some(found)
      and found.entries.first()?.kind == :folder
  }

  // A case isn't failed the first time that it finds the disk full, since another may have filled
  // it.
  claim if fails and survey.of never failed and Archive.discard never failed {
    (old activity).has_lacked_room or every Archive.stage failed e { e.reason is not :full }
  }

  // Each try that has to be repeated uses up some of the case's patience.
  claim if succeeds and result is :unsettled(_, retry) {
    pacing.is_charged(retry, old activity, activity)
  }

  first = survey.of(source, name) else return :unsettled(:changing, activity.found_in_use())
  if layout.is_branch(name, store.depth, first.is_folder()) { return :branch }
  seen = sighting(first)
  if store.is_current(name, seen.state) { return :unchanged }
  if activity.see(seen) is some(retry) { return :unsettled(:changing, retry) }
  if first.is_absent() { return :absent }
  if is_emptied(store, name, first) { return :emptied(seen.state) }
  open_file = find_open_file(source, name, first) catch e {
    if survey.of(source, name) == first { fail e }
    return :unsettled(:changing, activity.found_in_use())
  }

  if open_file is some(path) {
    return :unsettled(:open_for_writing(path), activity.found_in_use())
  }

  checks_agree = copy_and_check(source, store, name, first) catch e {
    store.discard(name)
    if e.reason is not :full or activity.has_lacked_room { fail e }
    return :unsettled(:no_room, activity.lacked_room())
  }

  if not checks_agree {
    store.discard(name)
    return :unsettled(:changing, activity.spoiled_copy())
  }

  store.install(name)
  store.write_receipt(name, seen.state)
  :copied
}

pub fn is_emptied(store: Archive, name: Str, found: Survey) -> Bool {
  not found.has_documents() and store.has_documents(name)
}

fn sighting(found: Survey) -> Sighting {
  claim result.state == found.fingerprint() and last Clock.monotonic returned result.at

  // It's said to be no older than anything in it.
  claim if found.entries.is_empty() {
    result.age == 0s
  } else {
    last Clock.now returned now
      and every entry in found.entries { result.age <= now - entry.changed.moment() }
  }

  // A case that's absent has no timestamps, and may have been renamed only for a moment.
  age = if found.last_change() is some(changed) { Clock.now() - changed } else { 0s }
  Sighting { state: found.fingerprint(), at: Clock.monotonic(), age }
}

// Timestamps don't show a save that has stalled halfway, or one that goes through a memory map.
// Where Linux won't say who has a file open, they're all that there is to go by.
fn find_open_file(source: io.Folder, name: Str, listed: Survey) -> Text? {
  claim if succeeds and result is none {
    every entry in listed.entries {
      entry.kind is not :file or any io.Folder.is_open_for_writing(tree, path) returned is_open {
        tree == source and path == "{name}{entry.suffix}" and is_open != true
      }
    }
  }

  for entry in listed.entries {
    path = "{name}{entry.suffix}"
    if entry.kind is :file and source.is_open_for_writing(path) == true { return path }
  }

  none
}

// Stages a copy, and returns whether the case is still as it was `first` found.
fn copy_and_check(source: io.Folder, store: Archive, name: Str, first: Survey) -> Bool {
  store.stage(source, name, first) catch e {
    // A file that vanishes or shrinks is a typist at work. It's a fault only if nothing has
    // changed.
    if survey.of(source, name) == first { fail e }
    return false
  }

  survey.of(source, name) == first
}
