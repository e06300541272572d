// When each of a case's copies was in place.

// A copy that is in place, or once was. Its path is inside COPY.
pub data State { path: Text, placed: Moment, replaced: Moment? }

pub spec fn was_in_place(state: State, time: Moment) -> Bool {
  state.placed <= time and if state.replaced is some(end) { time < end }
}

// The state that was in place then. If the clock has been set back there may be several, and it's
// the one that's latest in the list.
pub fn at(states: [State], time: Moment) -> State? {
  claim match result {
    some(found) => states.has(found) and was_in_place(found, time)
    none => every state in states { not was_in_place(state, time) }
  }

  states.last_where(
    state => state.placed <= time and (state.replaced is not some(end) or time < end)
  )
}

// What an earlier state is named by. Its dates are in its name, so that they arrive with it in one
// step, and can be read without opening it.
pub data Label {
  number: Int,  // This orders a case's states, even if the clock has been set back.
  placed: Moment,
  replaced: Moment,

  // The new copy's inode, until its exchange with the old one is known to be over. While the name
  // leads to that inode, the exchange hasn't happened, and there's no state under it.
  newcomer: Int? = none,
}

pub fn Label.is_overdue(self, keep: Duration, now: Moment) -> Bool {
  @newcomer is none and now - @replaced > keep
}

pub fn Label.name(self) -> Text {
  dated = "{@number}_{@placed.micros()}_{@replaced.micros()}"
  if @newcomer is some(inode) { "{dated}_{inode}" } else { dated }
}

// Returns none for a name that isn't a state's.
pub fn parse_label(name: Str) -> Label? {
  parts = name.split('_').list()
  [number, placed, replaced, ..] = parts else return none
  label = Label {
    number: try number.to_int(),
    placed: try parse_date(placed),
    replaced: try parse_date(replaced),
    newcomer: parts.get(3)?.to_int(),
  }

  if label.name() == name { label } else { none }
}

pub fn parse_date(micros: [u8]) -> Moment? { Moment.checked_from_micros(try micros.to_int()) }
