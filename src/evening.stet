// One evening's run. One task keeps the agenda, and hands each case to a worker when it's due.
import cores
import io
import queue
import tasks
import ./agenda { Appointment }
import ./archive { Archive }
import ./clearing
import ./layout { Depth }
import ./ledger { Ledger, Reply, workers }
import ./listing { Listing }
import ./look
import ./pacing { Activity, Pace }
import ./report { Case, Outcome, is_behind }
import ./survey
import ./visit

const listing_interval = 1m

// After a signal, the report waits no longer than this for each step on a tree whose disk may have
// hung.
const time_for_last_step = 10s

locked port Jobs = queue.Queue<Appointment> { handle }
locked port Replies = queue.Queue<Reply> { handle }

fn jobs(take request: queue.Request<Appointment>) -> queue.Response<Appointment> {
  Jobs.handle(request)
}

fn replies(take request: queue.Request<Reply>) -> queue.Response<Reply> { Replies.handle(request) }

fn send_job(take appointment: Appointment) {
  if not queue.try_put(jobs, appointment) { panic("the queue has room for each worker's job") }
}

fn wait_for_job() -> Appointment? {
  if queue.pop(jobs) is :ok(job) { job } else { none }
}

fn send_reply(take reply: Reply) {
  if not queue.try_put(replies, reply) { panic("the queue has room for each worker's reply") }
}

fn wait_for_reply(time: Duration) -> Reply? {
  if tasks.limit_waits(time, () => queue.pop(replies)) is :ok(reply) { reply } else { none }
}

type Evening {
  ledger: Ledger,
  next_listing: MonotonicTime,
  latest: Listing,  // The latest listing of the tree.
}

// Visits the cases until each is decided and looked at again, or this task is canceled. Then it
// clears the gone ones at or below `to_clear`, and passes them all to `conclude`, which returns the
// program's exit code.
pub fn run(
  source: io.Folder,
  store: Archive,
  pace: Pace,
  to_clear: Text?,
  conclude: concurrent fn([Case]) -> u8,
) -> u8 {
  claim before settle(from, _, _, present, _, _) {
    from == source
      and (present.unreadable.has(".") or any listing.of(tree, levels) returned found {
        tree == source and levels == store.depth and identical(found, present)
      })
  }

  claim before Archive.clear(_, name) {
    to_clear is some(top) and clearing.is_at_or_below(name, top)
  }

  present = despite_signal(() => listing.of(source, store.depth)) catch failure {
    cause = match failure {
      io.Error(e) => e
      cores.Interrupted(_) => source.error("", :canceled)
    }

    Listing { unreadable: Map.of_pairs([(".", cause)]) }
  }

  archived = tasks.uncanceled(forever, () => store.list())

  with Jobs = queue.Queue<Appointment>.new(workers), Replies = queue.Queue<Reply>.new(workers) {
    (_, exit_code) = tasks.all(
      // Calls on files block their thread, so each worker has its own. The agenda has the first.
      () => cores.each(workers + 1, core => if core > 0 { work(source, store) }),
      () => {
        (cases, are_workers_free) = settle(source, store, pace, present, archived, to_clear)
        code = tasks.uncanceled(forever, () => conclude(cases))

        // After a signal, the workers aren't waited for. One may be on a disk that has hung, and a
        // visit is safe to cut off at any point.
        if not are_workers_free { tasks.quit(code) }
        code
      },
    )

    exit_code
  }
}

// Runs a step on the typists' tree that the report needs. A signal starts it over with a time
// limit, and it fails as interrupted if that runs out.
fn despite_signal<R: Owned>(step: concurrent fn() -> R fails io.Error) -> R {
  cores.without_blocking(step) catch cores.Interrupted(_) {
    tasks.uncanceled(time_for_last_step, () => cores.without_blocking(step))
  }
}

// Returns what became of each case, and whether every visit has ended.
fn settle(
  source: io.Folder,
  store: Archive,
  pace: Pace,
  present: Listing,
  archived: Listing,
  to_clear: Text?,
) -> (List<Case>, Bool) {
  // Whatever a listing found is returned, unless a worker found it gone, and it has no copy or has
  // become a branch.
  claim Ledger.admit(_, present) called
  claim every name: Text { not was_found(name) or is_accounted_for(result.0, name) }

  // A case counts as left behind unless a worker has said otherwise.
  claim every case in result.0 { is_attested(case.name, case.outcome) }

  // If none is left behind, each was looked at after the last turn had ended, and was found to be
  // as its copy is, or gone.
  claim if every case in result.0 { not is_behind(case.outcome) } {
    has_looked_since_turns()
      and every name: Text { not was_found(name) or is_confirmed(name, as_removed: false) }
  }

  // A case is cleared only if it was asked for, and a look since the last turn found it had left.
  claim before Archive.clear(_, name) {
    to_clear is some(top) and clearing.is_at_or_below(name, top)
  }

  claim before Archive.clear(_, name) {
    has_looked_since_turns() and is_confirmed(name, as_removed: true)
  }

  var evening = Evening(pace, present, archived, Clock.monotonic())
  evening.conduct(source, store.depth)
  evening.copy_branches(source, store)
  if evening.latest.is_empty { evening.ledger.record_failure(".", listing.empty_source) }
  evening.ledger.close()
  var cases = tasks.uncanceled(forever, () => evening.cases(store))

  // This carries the ledger's facts over to the report's cases. Without it, proving the last claim
  // on clearing takes four times as long.
  prove if every case in cases { not is_behind(case.outcome) } {
    every _, outcome in evening.ledger.outcomes { not is_behind(outcome) }
  }

  if to_clear is some(top) {
    cases = clearing.run(store, top, cases, evening.latest.empty_branches)
  }

  (cases, evening.ledger.with_workers.is_empty())
}

spec fn was_found(name: Text) -> Bool {
  any Ledger.admit(_, found, _) returned _ { found.cases.has(name) or found.unreadable.has(name) }
}

spec fn was_branch(name: Text) -> Bool {
  any Ledger.admit(_, found, _) returned _ { found.branches.has(name) }
}

spec fn is_attested(name: Text, outcome: Outcome) -> Bool {
  outcome is :unfinished(_) | :failed(_)
    or any Ledger.hear(_, reply, _) returned _ {
      reply is :decided(decided, said) and decided == name and said == outcome
    }
}

spec fn is_attested_gone(name: Text) -> Bool {
  any Ledger.hear(_, reply, _) returned _ {
    reply is :decided(decided, :gone(_)) and decided == name
  }
}

spec fn is_accounted_for(cases: [Case], name: Text) -> Bool {
  (any case in cases { case.name == name })
    or (is_attested_gone(name) and (Archive.kept(_, name) returned :nothing or was_branch(name)))
}

// The cases have been sent for a look, and no turn has ended since.
spec fn has_looked_since_turns() -> Bool {
  Ledger.look_again called
    and after Ledger.hear(_, reply, _) returned _ {
      reply is not :decided(_, _) or Ledger.look_again called
    }
}

// Since they were last sent, a worker has found this one as its copy is, or gone. With
// `as_removed`, only finding that it has left the tree will do.
spec fn is_confirmed(name: Text, as_removed: Bool) -> Bool {
  after Ledger.look_again returned _ {
    any Ledger.hear(_, reply, _) returned _ {
      reply is :looked(looked_at, standing)
        and looked_at == name
        and (standing is :gone(:removed) or (not as_removed and standing is :unchanged | :gone(_)))
    }
  }
}

spec fn is_looking_after(now: Ledger) -> Bool {
  now.is_look_owed
    or (has_looked_since_turns() and every name, outcome in now.outcomes {
      is_behind(outcome)
        or now.awaiting_look.has(name)
        or is_confirmed(name, outcome is :gone(:removed))
    })
}

// Between these two states, the ledger has lost nothing, has gained all that was admitted, and has
// passed no case without a worker's word.
spec fn is_kept_up(was: Ledger, now: Ledger) -> Bool {
  (every name, _ in was.outcomes { now.outcomes.has(name) })
    and (every name: Text { not was_found(name) or now.outcomes.has(name) })
    and every name, outcome in now.outcomes {
      was.outcomes.get(name) == outcome or is_attested(name, outcome)
    }
    and every name in now.ever_copied { was.ever_copied.has(name) or is_attested(name, :copied) }
}

spec fn are_from_listings(was: [Text], now: [Text]) -> Bool {
  every branch in now { was.has(branch) or was_branch(branch) }
}

fn Evening.new(
  pace: Pace,
  present: Listing,
  take archived: Listing,
  now: MonotonicTime,
) -> Evening {
  var entered = Ledger(pace, now)
  entered.admit(present, now)
  fail_hung_cases(edit entered, present, archived.cases)

  // The archive's other cases are visited too, to find those that have left the tree.
  branches = Set.of(present.branches)
  archived.cases.retain(name => not branches.has(name))
  entered.admit(archived, now)
  Evening { ledger: entered, next_listing: now + listing_interval, latest: present }
}

// A visit to a case in a branch that has hung would take up a worker for good.
fn fail_hung_cases(edit entered: Ledger, present: Listing, names: [Text]) {
  claim ledger.only_adds_work((old entered).outcomes, entered.outcomes)
  claim identical(entered.agenda, (old entered).agenda)
    and identical(entered.with_workers, (old entered).with_workers)
  claim ledger.keeps_looks(old entered, entered)

  for branch, e in present.unreadable {
    if e.reason is not :busy { continue }
    for name in names {
      if layout.is_below(name, branch) { entered.record_failure(name, e.unquoted()) }
    }
  }
}

fn Evening.conduct(edit self, source: io.Folder, depth: Depth) {
  proved require @ledger.is_look_owed and @ledger.ever_copied.is_empty()

  // It waits only once every case that can go to a worker has gone, and only until the next is due.
  claim never uses Timer.sleep
  claim never uses tasks.Tasks.sleep except [wait_for_reply]
  claim before wait_for_reply(time) {
    last Evening.hand_out_due_cases returned _
      and last Evening.time_to_spare returned time
      and after Ledger.hear returned _ { Evening.hand_out_due_cases called }
      and after Ledger.admit returned _ { Evening.hand_out_due_cases called }
      and after Ledger.look_again returned _ { Evening.hand_out_due_cases called }
  }

  claim is_kept_up(old @ledger, @ledger)
  claim is_looking_after(@ledger)
  claim are_from_listings(old @latest.branches, @latest.branches)

  while not @ledger.has_finished_looking() and not tasks.is_canceled() {
    invariant is_kept_up(old @ledger, @ledger)
    invariant is_looking_after(@ledger)
    invariant are_from_listings(old @latest.branches, @latest.branches)

    if @ledger.is_idle() {
      fail_hung_cases(edit @ledger, @latest, @ledger.not_behind())
      @ledger.look_again(Clock.monotonic())
      continue
    }

    @hand_out_due_cases()
    if wait_for_reply(@time_to_spare()) is some(reply) { @ledger.hear(reply, Clock.monotonic()) }
    if @ledger.is_idle() or Clock.monotonic() >= @next_listing {
      @look_for_arrivals(source, depth) catch cores.Interrupted(_) {}
    }
  }

  queue.close(jobs)
  for reply in queue.drain(replies) {
    invariant is_kept_up(old @ledger, @ledger)
    invariant is_looking_after(@ledger)

    @ledger.hear(reply, Clock.monotonic())
  }

  if tasks.is_canceled() { @list_after_signal(source, depth) }
}

// Finds the cases that were filed between the latest listing and a signal.
fn Evening.list_after_signal(edit self, source: io.Folder, depth: Depth) {
  tasks.uncanceled(time_for_last_step, () => @look_for_arrivals(source, depth)) catch _ {
    @ledger.record_failure(".", "the typists' tree couldn't be listed in time")
    @latest = Listing {}
  }
}

// Fails only if it's interrupted, which it can be even if the tree's disk has hung.
fn Evening.look_for_arrivals(edit self, source: io.Folder, depth: Depth) {
  claim is_kept_up(old @ledger, @ledger)
  claim are_from_listings(old @latest.branches, @latest.branches)
  claim ledger.only_adds_work(old @ledger.outcomes, @ledger.outcomes)
  claim ledger.keeps_looks(old @ledger, @ledger)
  claim if succeeds {
    (last list_again(source, depth) returned found and Ledger.admit(_, found) called)
      or @ledger.outcomes.get(".") is some(:failed(_))
  }

  gone = @ledger.removed_names()
  {
    present = cores.without_blocking(() => list_again(source, depth, gone))
    @ledger.admit(present, Clock.monotonic())
    @latest = present
  } catch io.Error(e) {
    @ledger.record_failure(".", e.unquoted())
    @latest = Listing { branches: @latest.branches, unreadable: Map.of_pairs([(".", e)]) }
  }

  next = Clock.monotonic() + listing_interval
  @next_listing = if next < @ledger.last_admission { next } else { MonotonicTime.distant_future() }
}

// A pipe or a socket is listed like a case, and is then found to be gone. So one of those that are
// `gone` is looked up before it's taken to have come back.
fn list_again(source: io.Folder, depth: Depth, gone: Set<Text>) -> Listing {
  claim if succeeds {
    last listing.of(source, depth) returned found
      and identical(result.unreadable, found.unreadable)
      and every name in found.cases {
        result.cases.has(name)
          or (gone.has(name) and survey.may_be_there(source, name) returned false)
      }
  }

  present = listing.of(source, depth)
  var cases = List<Text>()
  for at, name in present.cases {
    invariant every done in present.cases[..at] {
      cases.has(done) or (gone.has(done) and survey.may_be_there(source, done) returned false)
    }

    if not gone.has(name) or survey.may_be_there(source, name) { cases.push(name) }
  }

  Listing { ..present, cases }
}

fn Evening.hand_out_due_cases(edit self) {
  claim identical(@ledger.outcomes, old @ledger.outcomes)
  claim ledger.keeps_looks(old @ledger, @ledger)
  claim last Clock.monotonic returned now and last Ledger.hand_out(_, now) returned none
  claim after Ledger.hand_out returned some(next) { send_job(next) called }
  claim before send_job(job) { last Ledger.hand_out returned some(job) }

  while @ledger.hand_out(Clock.monotonic()) is some(appointment) { send_job(appointment) }
}

// How long it is until there's something to do, if no reply comes first.
fn Evening.time_to_spare(self) -> Duration {
  claim last Clock.monotonic returned now
    and (result <= 0s or @ledger.may_wait_until(now + result, now))

  now = Clock.monotonic()
  min(@ledger.next_start(now) else @next_listing, @next_listing) - now
}

fn Evening.copy_branches(edit self, source: io.Folder, store: Archive) {
  claim ledger.only_adds_work(old @ledger.outcomes, @ledger.outcomes)
  claim ledger.keeps_looks(old @ledger, @ledger)

  branches = @latest.branches
  failures = despite_signal(() => add_branches(source, store, branches)) catch _ {
    @ledger.record_failure(".", "the folders above the cases couldn't be copied in time")
    return
  }

  for name, e in failures { @ledger.record_failure(name, e.unquoted()) }
}

// Returns those that failed.
fn add_branches(source: io.Folder, store: Archive, branches: [Text]) -> Map<Text, io.Error> {
  var failures = Map<Text, io.Error>()
  for name in branches {
    store.add_branch(source, name) catch e { failures[name] = e }
  }

  failures
}

// Leaves out what came and went without being copied, as a lock file does, and a loose file
// that has become a branch.
fn Evening.cases(self, store: Archive) -> List<Case> {
  claim every case in result { @ledger.outcomes.get(case.name) == case.outcome }
  claim every name, outcome in @ledger.outcomes {
    (any case in result { case.name == name })
      or (outcome is :gone(_)
        and (Archive.kept(_, name) returned :nothing or @latest.branches.has(name)))
  }

  var cases = List<Case>()
  for name, outcome in @ledger.outcomes {
    (role, kept) = (@ledger.role_of(name, @latest), store.kept(name))
    if outcome is :gone(_) and (kept is :nothing or role is :branch) { continue }
    cases.push(Case { name, outcome, kept, role })
  }

  cases
}

fn work(source: io.Folder, store: Archive) {
  // A case rests in the agenda, and not with a worker.
  claim never uses Timer.sleep
  claim never uses tasks.Tasks.sleep except [wait_for_job]

  claim before attend(from, _, appointment) {
    from == source and last wait_for_job returned some(appointment)
  }

  claim before send_reply(reply) { last attend returned reply }

  while wait_for_job() is some(appointment) {
    // A signal would make the visit fail. It's left as unfinished, and ends with the program.
    reply = tasks.uncanceled(forever, () => attend(source, store, appointment))
    send_reply(reply)
  }
}

fn attend(source: io.Folder, store: Archive, appointment: Appointment) -> Reply {
  // A worker runs the one errand that it was given, and its reply says what that found.
  claim try_case.calls.size + look.at.calls.size == 1
  claim match appointment.errand {
    :turn(activity) => try_case(source, _, appointment.name, activity) returned result
    :look => last look.at(source, _, appointment.name) returned standing
      and result == :looked(appointment.name, standing)
  }

  name = appointment.name
  match appointment.errand {
    :turn(activity) => try_case(source, store, name, activity)
    :look => :looked(name, look.at(source, store, name))
  }
}

fn try_case(source: io.Folder, store: Archive, name: Str, so_far: Activity) -> Reply {
  // A worker makes one try, with one copy at most, and comes back.
  claim visit.visit.calls.size == 1 and Archive.stage.calls.size <= 1
  claim before visit.visit(from, _, visited, activity) {
    from == source and visited == name and activity == so_far
  }

  // Its reply says what the visit found.
  claim result.case_name() == name
  claim match result {
    :decided(_, :copied) => visit.visit returned :copied
    :decided(_, :unchanged) => visit.visit returned :unchanged
    :decided(_, :gone(:removed)) => visit.visit returned :absent or visit.visit returned :branch
    :decided(_, :gone(:emptied(state))) => visit.visit returned :emptied(state)
    :decided(_, :postponed(unrest)) => visit.visit returned :unsettled(unrest, :give_up)
    :decided(_, :failed(_)) => visit.visit failed _
    :decided(_, :unfinished(_)) | :looked(_, _) => false
    :again(next) => last visit.visit returned :unsettled(_, :after(pause))
      and next.errand is :turn(activity)
      and pacing.is_charged(:after(pause), so_far, activity)
      and last Clock.monotonic returned now
      and next.due == now + pause
  }

  var activity = so_far
  finding = visit.visit(source, store, name, edit activity) catch failure {
    return match failure {
      io.Error(e) => :decided(name, :failed(e.unquoted()))
      archive.Obstacle(obstacle) => :decided(name, :failed(obstacle.message))
    }
  }

  match finding {
    :copied => :decided(name, :copied)
    :unchanged => :decided(name, :unchanged)
    :absent => :decided(name, :gone(:removed))
    :emptied(state) => :decided(name, :gone(:emptied(state)))
    :branch => :decided(name, :gone(:removed))  // The next listing finds the cases in it.
    :unsettled(unrest, :give_up) => :decided(name, :postponed(unrest))
    :unsettled(_, :after(pause)) =>
      :again(Appointment { due: Clock.monotonic() + pause, name, errand: :turn(activity) })
  }
}
