// Exchanges that break off. Each is labeled before it begins, so that it can be told afterward
// whether it happened, even if COPY has been moved and so everything in it has another inode.
part of archive

// What's under a label: a copy that was once in place, or a new one that never got there.
type Occupant = old_copy | new_copy | unknown

// The label for the case's current copy, if the staged one is to replace it now.
fn Archive.next_label(self, name: Str) -> Label {
  newcomer = @newcomer(name)
  Label { ..@label_for_copy(name), exchange: :begun(newcomer) }
}

// What the case's staged copy can be known by, before it's exchanged with the current one.
fn Archive.newcomer(self, name: Str) -> Newcomer {
  inode = @metadata(staged_path(name)).inode
  if inode == @metadata(place_of(name)).inode { return :same_file }

  // No damage to the old copy gets in the way of a new one.
  (mark, _) = @marks(staged_path(name), place_of(name)) catch _ { return :separate(inode, none) }
  :separate(inode, mark)
}

// Records an exchange that has happened and has been synced, or that may have. Either way, the copy
// that's in place has been there since.
fn Archive.finish_exchange(self, key: Str, label: Label, ending: Exchange) {
  claim before io.Folder.rename_new(_, from, to, _, _) {
    from == state_path(key, label)
      and to == state_path(key, Label { ..label, exchange: ending })
      and Archive.save_date(_, key, label.replaced) returned _
  }

  claim before io.Folder.rename_new(folder, from, to, _, into) {
    folder == @folder
      and into is none
      and from.starts_with(".evening-copy/earlier/")
      and to.starts_with(".evening-copy/earlier/")
  }

  // Until the label is changed, it's what dates the new copy.
  @save_date(key, label.replaced)
  @folder.rename_new(state_path(key, label), state_path(key, Label { ..label, exchange: ending }))
}

// Finishes or undoes an exchange that broke off.
fn Archive.recover(self, key: Str) {
  // It throws away only a new copy that never took its place.
  claim before Archive.throw_away(_, shelf, label) {
    shelf == key and last Archive.occupant(_, key, label) returned :new_copy
  }

  // It never settles a doubt by guessing.
  claim before Archive.finish_exchange(_, _, label, ending) {
    ending is :uncertain or last Archive.occupant(_, key, label) returned :old_copy
  }

  for label in @labels(key) {
    if not label.is_unfinished() { continue }

    // A power cut mustn't undo what's found here, after it has been acted on.
    @folder.sync_tree()
    match @occupant(key, label) {
      :old_copy => @finish_exchange(key, label, :over)
      :new_copy => @throw_away(key, label)
      :unknown => {
        warn_of_doubt(@name_on_shelf(key))
        @finish_exchange(key, label, :uncertain)
      }
    }
  }
}

fn warn_of_doubt(name: Str) {
  Log.line("evening-copy: a run broke off, and has left a state of {name} uncertain")
}

fn Archive.occupant(self, key: Str, label: Label) -> Occupant {
  // It's taken for the new copy only if it has that copy's mark or inode.
  claim if succeeds and result is :new_copy {
    label.exchange is :begun(:separate(new_inode, new_mark))
      and ((any Archive.marks(_, path, _) returned marks {
        path == state_path(key, label) and new_mark == marks.0 and marks.0 != marks.1
      })
        or (last file_details.metadata_in(@folder, state_path(key, label)) returned some(found)
          and new_inode == found.inode))
  }

  (inode, mark) = match label.exchange {
    :over | :begun(:same_file) => return :old_copy
    :uncertain => return :unknown
    :begun(:separate(its_inode, its_mark)) => (its_inode, its_mark)
  }

  name = @name_on_shelf(key)
  (shelved, in_place) = @marks(state_path(key, label), place_of(name)) catch e {
    return @occupant_by_inode(key, name, label, inode) else fail e
  }

  if shelved != in_place and mark == shelved { return :new_copy }
  if shelved != in_place and mark == in_place { return :old_copy }

  // Of two copies that are just alike, either will do as the old one.
  @occupant_by_inode(key, name, label, inode)
    else if shelved == in_place { :old_copy } else { :unknown }
}

// This serves where marks can't: the label has none, or a copy has been damaged or taken away.
fn Archive.occupant_by_inode(self, key: Str, name: Str, label: Label, inode: Int) -> Occupant? {
  // The shelf was given its name before this label, so a later change time is that of a move.
  if @metadata(name_path(key)).changed.moment() > label.replaced { return none }

  // A fast clock can hide a move from that test, so the rest of what's found has to agree.
  if @metadata(state_path(key, label)).inode == inode {
    if @saved_date(name) == (SavedDate { placed: label.replaced }) { none } else { :new_copy }
  } else {
    if @current_copy(name) is some(place) and @metadata(place).inode != inode {
      none
    } else {
      :old_copy
    }
  }
}

// Hashes of what a move keeps of two copies. They're the same only if the copies are alike.
fn Archive.marks(self, first: Str, second: Str) -> (u64, u64) {
  (ours, theirs) = (@survey(first).entries, @survey(second).entries)
  var one = @outline(first, ours), other = @outline(second, theirs)

  // Contents take long to read, so that's done only if nothing else differs.
  if one.digest() == other.digest() {
    for at, entry in ours {
      if entry.kind is not :file or entry.inode == theirs[at].inode { continue }
      @folder.open("{first}{entry.suffix}").read_with(chunk => one.add(chunk))
      @folder.open("{second}{entry.suffix}").read_with(chunk => other.add(chunk))
    }
  }

  (mark_of(one), mark_of(other))
}

fn Archive.outline(self, top: Str, entries: [survey.Entry]) -> sha256.Sha256 {
  var hash = sha256.Sha256.new()
  for entry in entries {
    hash.add("{entry.suffix}\0{entry.kind.name} {entry.mode} {entry.user} {entry.group}\0")

    // A folder's size depends on its disk, and on some disks a rename moves its time.
    if entry.kind is not :folder { hash.add("{entry.size} {entry.modified.seconds}\0") }
    if entry.kind is :link {
      hash.add(file_details.link_target_in(@folder, "{top}{entry.suffix}"))
    }
  }

  hash
}

fn mark_of(hash: sha256.Sha256) -> u64 { hash.digest().be64(0) else panic("a digest has 32 bytes") }
