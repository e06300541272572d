// Taking one case's copy out of COPY/cases. The module clearing decides which.
part of archive

// Moves a case's copy to its shelf, durably, as if it had been replaced by nothing. Returns false
// if it has no copy, as a folder above the cases hasn't.
pub fn Archive.clear(self, name: Str) -> Bool {
  // It takes only this case out of COPY/cases, in one durable step that leaves it on its shelf.
  claim before io.Folder.rename_new(_, from, to, durable, _) {
    durable
      and (from.starts_with(".evening-copy/earlier/")
        or (from == "cases/{name}"
          and last Archive.label_for_copy(_, name) returned label
          and to == state_path(key_of(name), label)))
  }

  // The folders above the cases stay.
  claim before io.Folder.rename_new(_, from, _, _, _) {
    from.starts_with(".evening-copy/earlier/")
      or (name != "."
        and (name.count("/") + 1 == @depth or any io.Folder.stat(_, path) returned some(found) {
          path == from and found.kind is not :folder
        }))
  }

  // No state is thrown away here, but only a new copy that an earlier run left on the shelf.
  claim before Archive.throw_away(_, shelf, label) {
    last Archive.occupant(_, shelf, label) returned :new_copy
  }

  claim if succeeds { result == io.Folder.rename_new(_, "cases/{name}") returned _ }

  place = @current_copy(name) else return false
  key = key_of(name)
  @recover(key)
  @make_shelf(name)
  label = @label_for_copy(name)

  // This is saved first, since it means nothing while the copy is in place.
  @save_date(key, label.placed, is_cleared: true)
  @folder.rename_new(place, state_path(key, label))
  true
}

// Whether a case that has no copy was cleared, and didn't lose it some other way.
pub fn Archive.was_cleared(self, name: Str) -> Bool { @saved_date(name).is_cleared }
