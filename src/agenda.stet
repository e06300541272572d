// The cases that are waiting for their next visit. One that isn't due takes up no worker.
import ./pacing { Activity }

// A case's turn is a series of tries at copying it. A look only finds how it stands.
pub type Errand = turn(Activity) | look

pub data Appointment { due: MonotonicTime, name: Text, errand: Errand }

pub type Agenda { waiting: Heap<Appointment> }
  claim is_heap(@waiting.items(), is_sooner)

fn is_sooner(a: Appointment, b: Appointment) -> Bool { a.due < b.due }

pub spec fn Agenda.appointments(self) -> [Appointment] { @waiting.items() }

pub spec fn Agenda.count(self, name: Str) -> Int {
  @appointments().count(appointment => appointment.name == name)
}

pub fn Agenda.new() -> Agenda { Agenda { waiting: Heap() } }

pub fn Agenda.add(edit self, take appointment: Appointment) {
  claim is_permutation(@waiting.items(), (old @waiting).items() + [appointment])

  @waiting.push(appointment, is_sooner)
}

// When the first appointment is due, or none if no case is waiting.
pub fn Agenda.next_due(self) -> MonotonicTime? {
  claim (result is none) == @waiting.is_empty()
  claim if result is some(due) {
    every other in @waiting.items() { due <= other.due }
  }

  @waiting.peek()?.due
}

pub fn Agenda.take_due(edit self, now: MonotonicTime) -> Appointment? {
  // A case that's due never waits for one that isn't, or for one that came due after it.
  claim match result {
    none => every other in (old @waiting).items() { other.due > now }
    some(next) => next.due <= now
      and every other in (old @waiting).items() { next.due <= other.due }
  }

  // No case drops out.
  claim match result {
    none => @waiting.items() == (old @waiting).items()
    some(next) => is_permutation(@waiting.items() + [next], (old @waiting).items())
  }

  if (try @next_due()) > now { return none }
  @waiting.pop(is_sooner)
}
