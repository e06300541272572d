import ./survey

const start = MonotonicTime.distant_past()

fn ledger_with(cases: List<Text>) -> Ledger {
  var ledger = Ledger(Pace { quiet: 30s, patience: 10m }, start)
  ledger.admit(Listing { cases }, start)
  ledger
}

fn Ledger.next_case(edit self) -> Appointment { @hand_out(start) else panic("a case is due") }

test "a busy case gives its worker back, and a quiet one takes it" {
  var ledger = ledger_with(["a", "b", "c", "d", "e"])
  busy = ledger.next_case()
  for _ in 1..4 { _ = ledger.next_case() }
  expect ledger.hand_out(start) is none and ledger.next_start(start) == start + 3s

  ledger.hear(:again(Appointment { ..busy, due: start + 30s }), start)
  expect ledger.next_start(start) == start
  expect ledger.next_case().name != busy.name
}

test "four tries begin every 3s while none ends, up to sixteen" {
  var ledger = ledger_with(List.filled_by(20, number => "OS-{number}"))
  for time in [0s, 3s, 6s, 9s] {
    if time > 0s { expect ledger.hand_out(start + time - 1ms) is none }
    expect ledger.next_start(start + max(time - 1s, 0s)) == start + time
    for _ in 0..4 { expect ledger.hand_out(start + time) is not none }
    expect ledger.hand_out(start + time) is none
  }

  later = start + 1h
  expect ledger.hand_out(later) is none and ledger.next_start(later) is none
  ledger.hear(:decided(ledger.with_workers.keys()[0], :copied), later)
  expect ledger.hand_out(later) is not none and ledger.hand_out(later) is none
}

test "a case that's listed again is taken up again only if it had left the tree" {
  var ledger = ledger_with(["a"])
  emptied = Outcome.gone(:emptied(survey.Fingerprint { hex: "00" }))
  outcome = each(
    Outcome.copied,
    :unchanged,
    :postponed(:changing),
    :failed("why"),
    :gone(:removed),
    emptied,
  )
  had_left = outcome is :gone(:removed)
  ledger.hear(:decided(ledger.next_case().name, outcome), start)
  expect ledger.is_idle() and ledger.removed_names().has("a") == had_left

  ledger.admit(Listing { cases: ["a"] }, start)
  expect ledger.is_idle() == not had_left
  expect ledger.outcomes.get("a") == if had_left { :unfinished(:run_ended) } else { outcome }
}

test "a case that's found too late is only listed" {
  var ledger = ledger_with([])
  ledger.admit(Listing { cases: ["late"] }, start + 10m + 1ms)
  expect ledger.is_idle() and ledger.outcomes.get("late") == :unfinished(:run_ended)
  ledger.admit(Listing { cases: ["in time"] }, start + 10m)
  expect not ledger.is_idle()
}

// Hands out the only case that's due, and hears that its turn has ended so.
fn Ledger.decide(edit self, take outcome: Outcome) {
  next = @next_case()
  expect next.errand is :turn(_)
  @hear(:decided(next.name, outcome), start)
}

fn Ledger.look_and_find(edit self, take standing: Outcome) {
  expect @is_idle() and not @has_finished_looking()
  @look_again(start)
  @hear(:looked(@next_case().name, standing), start)
}

test "a case that's filed after a look calls for another" {
  var ledger = ledger_with(["a"])
  ledger.decide(:unchanged)
  ledger.look_and_find(:unchanged)
  expect ledger.has_finished_looking()

  ledger.admit(Listing { cases: ["new"] }, start)
  ledger.decide(:failed("its new copy is in place, but has no receipt"))
  ledger.look_and_find(:unfinished(:changed_later))
  ledger.decide(:copied)
  ledger.look_and_find(:unfinished(:changed_later))
  expect ledger.has_finished_looking() and ledger.outcomes.get("a") == :unfinished(:changed_later)
}

test "a case that comes back while it's being looked at gets one turn" {
  var ledger = ledger_with(["a"])
  ledger.decide(:gone(:removed))
  ledger.look_again(start)
  _ = ledger.next_case()
  ledger.admit(Listing { cases: ["a"] }, start)
  expect ledger.hand_out(start) is none

  ledger.hear(
    :looked("a", each(Outcome.gone(:removed), :unchanged, :unfinished(:changed_later))),
    start,
  )
  ledger.decide(:copied)
  expect ledger.is_idle()
}
