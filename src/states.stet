// When each of a case's copies was in place.

// A copy that is in place, or once was. Its path is inside COPY.
pub data State {
  path: Text,
  placed: Moment,
  replaced: Moment?,
  // What's at that path may be a newer copy, which never took its place.
  is_uncertain: Bool = false,
}

pub spec fn was_in_place(state: State, time: Moment) -> Bool {
  state.placed <= time and if state.replaced is some(end) { time < end }
}

// The state that was in place then. If the clock has been set back there may be several, and it's
// the one that's latest in the list.
pub fn at(states: [State], time: Moment) -> State? {
  claim match result {
    some(found) => states.has(found) and was_in_place(found, time)
    none => every state in states { not was_in_place(state, time) }
  }

  states.last_where(
    state => state.placed <= time and (state.replaced is not some(end) or time < end)
  )
}

// What an earlier state is named by. Its dates are in its name, so that they arrive with it in one
// step, and can be read without opening it.
pub data Label {
  number: Int,  // This orders a case's states, even if the clock has been set back.
  placed: Moment,
  replaced: Moment,
  exchange: Exchange = :over,
}

// Until the old copy's exchange with a new one is known to be over, the label may lead to the new
// one. It's `uncertain` once a run has found that it can't be told which.
pub type Exchange = over | begun(Newcomer) | uncertain

// What a new copy is known by.
pub type Newcomer =
  // A loose file that hasn't changed is one file with its old copy, so the exchange changes
  // nothing.
  | same_file
  // It has no mark if the old copy couldn't be read, or if an older version of the program made it.
  | separate(inode: Inode, mark: u64?)

// Linux gives no file the number 0, so a label's name has that for `same_file`.
pub type Inode = Int where it != 0

pub fn Label.is_unfinished(self) -> Bool { @exchange is :begun(_) }

pub fn Label.is_overdue(self, keep: Duration, now: Moment) -> Bool {
  not @is_unfinished() and now - @replaced > keep
}

pub fn Label.name(self) -> Text {
  dated = "{@number}_{@placed.micros()}_{@replaced.micros()}"
  match @exchange {
    :over => dated
    :begun(:same_file) => "{dated}_0"
    :begun(:separate(inode, none)) => "{dated}_{inode}"
    :begun(:separate(inode, some(mark))) => "{dated}_{inode}_{mark}"
    :uncertain => "{dated}_uncertain"
  }
}

// Returns none for a name that isn't a state's.
pub fn parse_label(name: Str) -> Label? {
  parts = name.split('_').list()
  [number, placed, replaced, ..] = parts else return none
  label = Label {
    number: try number.to_int(),
    placed: try parse_date(placed),
    replaced: try parse_date(replaced),
    exchange: match parts[3..] {
      [] => :over
      ["uncertain"] => :uncertain
      ["0"] => :begun(:same_file)
      [inode, ..] => :begun(:separate(try Inode.of(try inode.to_int()), parts.get(4)?.to_u64()))
    },
  }

  if label.name() == name { label } else { none }
}

pub fn parse_date(micros: [u8]) -> Moment? { Moment.checked_from_micros(try micros.to_int()) }
