// Where each of the evening's cases stands: waiting, with a worker, or decided.
import ./agenda { Agenda, Appointment }
import ./listing { Listing, Role }
import ./pacing { Activity, Pace }
import ./report { Outcome, is_behind }

pub const workers = 16

// To spare the disks, only a few tries run at once. But one that has lasted this long no longer
// counts among them, since it may have stalled. A look counts as a try.
const max_fresh_tries = 4
const fresh_for = 3s

// What a worker says of the case that it was handed.
pub type Reply =
  | again(Appointment)
  | decided(name: Text, outcome: Outcome)
  | looked(name: Text, standing: Outcome)

pub fn Reply.case_name(self) -> Str {
  match self {
    :again(appointment) => appointment.name
    :decided(name, _) | :looked(name, _) => name
  }
}

// A case that a look finds changed gets a further turn. Once there have been such turns, the next
// look is the last, and only lists it.
type Stage = first_turns | further_turns | last_look

pub type Ledger {
  pace: Pace,

  // A case that's found after this is only listed, or new ones could keep the run going forever.
  pub readonly last_admission: MonotonicTime,
  pub readonly agenda: Agenda = Agenda(),
  pub readonly with_workers: Map<Text, MonotonicTime> = Map(),  // When each was handed out.

  // A case is entered as unfinished when it's found, so that it's reported however the run ends.
  pub readonly outcomes: Map<Text, Outcome> = Map(),
  pub readonly ever_copied: Set<Text> = Set(),
  unopened: Set<Text> = Set(),  // The names that any listing has failed to open.
  stage: Stage = :first_turns,

  // Whether a turn has ended since the cases were last sent for a look, or they never have been.
  pub readonly is_look_owed: Bool = true,
  pub readonly awaiting_look: Set<Text> = Set(),
}
  claim every method {
    @pace == old @pace and @last_admission == old @last_admission
  }
  claim @with_workers.size <= 16

  // A case is in one place at a time. So it takes up one worker at most, however large or stalled
  // it is, and no two visits share its staged copy.
  claim every name: Text {
    @agenda.count(name) <= if @with_workers.has(name) { 0 } else { 1 }
  }

  // If the run ended now, each case whose turn isn't over would be listed as left behind.
  claim every name: Text {
    if @agenda.count(name) > 0 or @with_workers.has(name) {
      @awaiting_look.has(name) or @outcomes.get(name) is some(:unfinished(_) | :failed(_))
    }
  }

  // No look is lost.
  claim every name in @awaiting_look { @agenda.count(name) > 0 or @with_workers.has(name) }

pub fn Ledger.new(pace: Pace, now: MonotonicTime) -> Ledger {
  claim result.pace == pace
    and result.outcomes.is_empty()
    and result.is_look_owed
    and result.last_admission == now + pace.patience

  Ledger { pace, last_admission: now + pace.patience }
}

// No case has dropped out, and none has been passed as needing no more work.
pub spec fn only_adds_work(was: Map<Text, Outcome>, now: Map<Text, Outcome>) -> Bool {
  every name: Text {
    now.get(name) == was.get(name) or now.get(name) is some(:unfinished(_) | :failed(_))
  }
}

// No look has been called for or called off, and no copy has been recorded.
pub spec fn keeps_looks(was: Ledger, now: Ledger) -> Bool {
  now.is_look_owed == was.is_look_owed
    and identical(now.awaiting_look, was.awaiting_look)
    and identical(now.ever_copied, was.ever_copied)
}

// All that's in the listing is in the ledger.
pub spec fn has_all(outcomes: Map<Text, Outcome>, found: Listing) -> Bool {
  (every name in found.cases { outcomes.has(name) })
    and every name, _ in found.unreadable { outcomes.has(name) }
}

pub fn Ledger.admit(edit self, found: Listing, now: MonotonicTime) {
  claim has_all(@outcomes, found) and only_adds_work(old @outcomes, @outcomes)
  claim every name in found.cases { @outcomes.get(name) != :gone(:removed) }
  claim keeps_looks(old self, self)

  @unopened.extend(found.unreadable.keys())
  for name, e in found.unreadable { @record_failure(name, e.unquoted()) }
  for name in found.cases { @admit_case(name, now) }
}

pub fn Ledger.role_of(self, name: Str, latest: Listing) -> Role {
  if latest.branches.has(name) { :branch } else if @unopened.has(name) { :unknown } else { :case }
}

fn Ledger.admit_case(edit self, name: Str, now: MonotonicTime) {
  spec is_new = (old @outcomes).get(name) is none | some(:gone(:removed))
  claim every other: Text {
    @outcomes.get(other)
      == if other == name and is_new { :unfinished(:run_ended) } else { (old @outcomes).get(other) }
  }

  claim keeps_looks(old self, self)

  // A new case is due at once, unless it has come too late. One that comes back while it awaits a
  // look is dealt with when that's heard.
  claim if is_new and now <= @last_admission and not @awaiting_look.has(name) {
    any next in @agenda.appointments() { next.name == name and next.due == now }
  } else {
    identical(@agenda, old @agenda)
  }

  if @outcomes.get(name) is some(outcome) and outcome is not :gone(:removed) { return }
  @outcomes[name] = :unfinished(:run_ended)
  if now <= @last_admission and not @awaiting_look.has(name) { @begin_turn(name, now) }
}

fn Ledger.begin_turn(edit self, name: Str, now: MonotonicTime) {
  proved require @agenda.count(name) == 0 and not @with_workers.has(name)
  proved require @outcomes.get(name) is some(:unfinished(_))
  claim before Activity.new(pace) { pace == old @pace }

  @agenda.add(Appointment { due: now, name, errand: :turn(Activity(@pace)) })
}

// Sends each case that isn't left behind for a look.
pub fn Ledger.look_again(edit self, now: MonotonicTime) {
  // So each look begins after every new copy so far was put in place.
  proved require @is_idle()

  claim identical(@outcomes, old @outcomes) and identical(@ever_copied, old @ever_copied)
  claim not @is_look_owed
  claim every name, outcome in @outcomes { is_behind(outcome) or @awaiting_look.has(name) }

  for name, outcome in @outcomes {
    if is_behind(outcome) { continue }
    @awaiting_look.add(name)
    @agenda.add(Appointment { due: now, name, errand: :look })
  }

  @is_look_owed = false
  if @stage is :further_turns { @stage = :last_look }
}

pub fn Ledger.not_behind(self) -> List<Text> {
  @outcomes.filter_map((name, outcome) => if is_behind(outcome) { none } else { name })
}

pub fn Ledger.has_finished_looking(self) -> Bool { @is_idle() and not @is_look_owed }

// A run that ends before it has finished looking mustn't pass as complete.
pub fn Ledger.close(edit self) {
  claim only_adds_work(old @outcomes, @outcomes)
  claim ((old self).has_finished_looking() and identical(@outcomes, old @outcomes))
    or any _, outcome in @outcomes { is_behind(outcome) }

  if @has_finished_looking() or @outcomes.any((_, outcome) => is_behind(outcome)) { return }
  @outcomes["."] = :unfinished(:run_ended)
}

// Lists something that isn't visited, such as a folder above the cases.
pub fn Ledger.record_failure(edit self, name: Str, reason: Str) {
  claim @outcomes.get(name) is some(:failed(_)) and only_adds_work(old @outcomes, @outcomes)
  claim keeps_looks(old self, self)

  @outcomes[name] = :failed(reason)
}

// Four tries are running that haven't yet lasted 3s.
pub spec fn Ledger.is_crowded(self, now: MonotonicTime) -> Bool {
  @with_workers.values().count(began => began + 3s > now) >= 4
}

// Until `time` no case can be handed out, if no reply comes first.
pub spec fn Ledger.may_wait_until(self, time: MonotonicTime, now: MonotonicTime) -> Bool {
  @with_workers.size == 16
    or (every waiting in @agenda.appointments() { time <= waiting.due })
    or (@is_crowded(now)
      and every began in @with_workers.values() { began + 3s <= now or time <= began + 3s })
}

// When there may next be room for a try, if no reply comes first. It's `now` if there already is.
fn Ledger.next_room(self, now: MonotonicTime) -> MonotonicTime? {
  if @with_workers.size == workers { return none }
  fresh = @with_workers.values().filter(began => began + fresh_for > now)
  if fresh.size < max_fresh_tries { now } else { (try fresh.min()) + fresh_for }
}

// When a case can next be handed out, if no reply comes first.
pub fn Ledger.next_start(self, now: MonotonicTime) -> MonotonicTime? {
  claim match result {
    none => @with_workers.size == 16 or @agenda.appointments().is_empty()
    some(start) => start <= now or @may_wait_until(start, now)
  }

  max(try @agenda.next_due(), try @next_room(now))
}

pub fn Ledger.hand_out(edit self, now: MonotonicTime) -> Appointment? {
  claim identical(@outcomes, old @outcomes) and keeps_looks(old self, self)

  // A case that's due waits only while sixteen tries are running, or four that are fresh.
  claim (result is none)
    == ((old @with_workers).size == 16
      or (old self).is_crowded(now)
      or every waiting in (old @agenda).appointments() { waiting.due > now })

  // No case is tried early, or ahead of one that has been due for longer.
  claim if result is some(next) {
    next.due <= now and every waiting in (old @agenda).appointments() { next.due <= waiting.due }
  }

  // No case drops out.
  claim match result {
    none => @agenda.appointments() == (old @agenda).appointments()
    some(next) => @with_workers.get(next.name) == now
      and is_permutation(@agenda.appointments() + [next], (old @agenda).appointments())
  }

  if @next_room(now) != now { return none }
  next = try @agenda.take_due(now)
  @with_workers[next.name] = now
  next
}

pub fn Ledger.hear(edit self, take reply: Reply, now: MonotonicTime) {
  require @with_workers.has(reply.case_name())
  require (reply is :looked(_, _)) == @awaiting_look.has(reply.case_name())

  // The worker is free again, even if its case has to be tried again.
  claim @with_workers.size == (old @with_workers).size - 1
  claim if old reply is :again(next) {
    is_permutation(@agenda.appointments(), (old @agenda).appointments() + [next])
  }

  // A reply decides no case but its own.
  claim every name: Text {
    match old reply {
      :decided(decided, outcome) if decided == name => @outcomes.get(name)
        == if outcome is :unchanged and (old @ever_copied).has(name) { :copied } else { outcome }

      // A look can only leave its case behind, and does unless it found it as its turn had left it.
      :looked(looked_at, standing) if looked_at == name => @outcomes.get(name) is some(outcome)
        and (outcome is :unfinished(_) | :failed(_)
          or (outcome == (old @outcomes).get(name) and is_borne_out(outcome, standing)))
      else => @outcomes.get(name) == (old @outcomes).get(name)
    }
  }

  claim every name in @ever_copied {
    (old @ever_copied).has(name) or old reply == :decided(name, :copied)
  }

  // The end of any turn calls for a look at every case, and only its own reply settles a look.
  claim @is_look_owed == (old @is_look_owed or old reply is :decided(_, _))
  claim every name in old @awaiting_look {
    @awaiting_look.has(name) or name == (old reply).case_name()
  }

  // After the last look has begun, no case that's looked at gets another turn.
  claim if old reply is :looked(_, _) and old @stage is :last_look {
    identical(@agenda, old @agenda)
  }

  _ = @with_workers.swap_remove(reply.case_name())
  _ = @awaiting_look.swap_remove(reply.case_name())
  match take reply {
    :again(appointment) => @agenda.add(appointment)
    :decided(name, outcome) => @end_turn(name, outcome)
    :looked(name, standing) => @end_look(name, standing, now)
  }
}

fn Ledger.end_turn(edit self, name: Str, take outcome: Outcome) {
  proved require @agenda.count(name) == 0 and not @with_workers.has(name)

  if outcome is :copied { @ever_copied.add(name) }
  @outcomes[name] = if outcome is :unchanged and @ever_copied.has(name) { :copied } else { outcome }
  @is_look_owed = true
}

fn Ledger.end_look(edit self, name: Str, take standing: Outcome, now: MonotonicTime) {
  proved require @agenda.count(name) == 0 and not @with_workers.has(name)

  outcome = @outcomes.get(name) else panic("only a case in the ledger is looked at")
  if outcome is :failed(_) or is_borne_out(outcome, standing) { return }
  if standing is :failed(_) {
    @outcomes[name] = standing
  } else if @stage is :last_look {
    @outcomes[name] = :unfinished(:changed_later)
  } else {
    @stage = :further_turns
    @outcomes[name] = :unfinished(:run_ended)
    @begin_turn(name, now)
  }
}

// Whether a look found the case as its turn had left it.
fn is_borne_out(outcome: Outcome, standing: Outcome) -> Bool {
  standing == if outcome is :copied { :unchanged } else { outcome }
}

pub fn Ledger.is_idle(self) -> Bool {
  claim result == (@with_workers.is_empty() and @agenda.appointments().is_empty())

  @with_workers.is_empty() and @agenda.next_due() is none
}

pub fn Ledger.removed_names(self) -> Set<Text> {
  Set.of(@outcomes.keys().filter(name => @outcomes.get(name) == :gone(:removed)))
}
