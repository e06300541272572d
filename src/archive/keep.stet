// How long earlier states are kept, and removing those whose time is up.
part of archive

const keep_file = "{own_folder}/keep"
const first_keep = 90 * 24h

// Saves the --keep that this run was given, for later ones.
pub fn Archive.remember_keep(self) {
  keep = @given_keep else return
  text = "{time.format_duration(keep)}\n"
  if (@folder.read(keep_file) catch _ { [] }) == text.bytes { return }

  // A shorter one may have been given because the disk is full.
  @folder.save(keep_file, text) catch _ {
    @make_room()
    @folder.save(keep_file, text)
  }
}

// How long a state is kept once it has been replaced.
fn Archive.keep(self) -> Duration {
  // It's 90 days only if none was ever given.
  claim if succeeds {
    if @given_keep is some(given) {
      result == given
    } else {
      (last io.Folder.read_text(@folder, ".evening-copy/keep") returned saved
          and time.parse_duration(saved.trim()) == result)
        or (result == 2160h and any io.Folder.read_text failed e { e.reason is :missing })
    }
  }

  if @given_keep is some(keep) { return keep }
  saved = @folder.read_text(keep_file) catch io.Error { reason: :missing, .. } { return first_keep }
  time.parse_duration(saved.trim()) else fail @folder.error(keep_file, :invalid)
}

// Clears up after exchanges that broke off, and removes the states whose time is up.
fn Archive.tidy_shelves(self) {
  // No state is removed before its time is up.
  claim before Archive.remove_states(_, _, overdue) {
    last Archive.keep returned keep and last Clock.now returned now and every label in overdue {
      label.exchange is not :begun(_) and now - label.replaced > keep
    }
  }

  (keep, keys) = (@keep(), @names_if_any(earlier)) catch e { return warn("can't tidy", e) }

  // A shelf that's damaged is in the way of its own case alone.
  for key in keys {
    @tidy_shelf(key, keep) catch e { warn("can't tidy", e) }
  }
}

fn Archive.tidy_shelf(self, key: Str, keep: Duration) {
  var labels = @labels(key)
  if labels.any(label => label.is_unfinished()) {
    // This may need the room that's about to be made. If so, the case's next copy tries again.
    @recover(key) catch e { warn("can't tidy", e) }
    labels = @labels(key)
  }

  now = Clock.now()
  overdue = labels.filter(label => label.is_overdue(keep, now))
  if not overdue.is_empty() { @remove_states(key, overdue) }
  if overdue.size == labels.size { @remove_empty_shelf(key) }
}

// Removing a name of a shared file moves its change time, which would make the current copy look
// edited. So a receipt that held before is renewed.
fn Archive.remove_states(self, key: Str, overdue: [Label]) {
  claim before Archive.throw_away(_, shelf, label) { shelf == key and overdue.has(label) }
  claim before Archive.renew_receipt(_, was) { Archive.vouched_copy(_, key) returned some(was) }

  vouched = @vouched_copy(key)
  for label in overdue {
    @throw_away(key, label) catch e { warn("can't remove", e) }
  }

  if vouched is some(was) { @renew_receipt(was) }
}
