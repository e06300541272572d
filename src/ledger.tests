const start = MonotonicTime.distant_past()

fn ledger_with(cases: List<Text>) -> Ledger {
  var ledger = Ledger(Pace { quiet: 30s, patience: 10m }, start)
  ledger.admit(Listing { cases }, start)
  ledger
}

fn Ledger.next_case(edit self) -> Appointment { @hand_out(start) else panic("a case is due") }

test "a busy case gives its worker back, and a quiet one takes it" {
  var ledger = ledger_with(["a", "b", "c", "d", "e"])
  busy = ledger.next_case()
  for _ in 1..workers { _ = ledger.next_case() }
  expect ledger.hand_out(start) is none and ledger.next_start() is none

  ledger.hear(:again(Appointment { ..busy, due: start + 30s }))
  expect ledger.next_start() == start
  expect ledger.next_case().name != busy.name
}

test "a case that's listed again is taken up again only if it was gone" {
  var ledger = ledger_with(["a"])
  outcome = each(Outcome.copied, :unchanged, :postponed(:changing), :failed("why"), :gone)
  ledger.hear(:decided(ledger.next_case().name, outcome))
  expect ledger.is_idle() and ledger.gone_names().has("a") == (outcome is :gone)

  ledger.admit(Listing { cases: ["a"] }, start)
  expect ledger.is_idle() == (outcome is not :gone)
  expect ledger.outcomes.get("a") == if outcome is :gone { :unfinished } else { outcome }
}

test "a case that's found too late is only listed" {
  var ledger = ledger_with([])
  ledger.admit(Listing { cases: ["late"] }, start + 10m + 1ms)
  expect ledger.is_idle() and ledger.outcomes.get("late") == :unfinished
  ledger.admit(Listing { cases: ["in time"] }, start + 10m)
  expect not ledger.is_idle()
}
