fn at(time: Duration) -> MonotonicTime { MonotonicTime.distant_past() + time }

test "quiet cases go ahead of a busy one that was added first" {
  var agenda = Agenda()
  errand = Errand.turn(Activity(pacing.Pace { quiet: 30s, patience: 10m }))
  agenda.add(Appointment { due: at(30s), name: "busy", errand })
  agenda.add(Appointment { due: at(3s), name: "second", errand })
  agenda.add(Appointment { due: at(2s), name: "first", errand })

  expect agenda.take_due(at(1s)) is none
  expect agenda.take_due(at(5s))?.name == "first"
  expect agenda.take_due(at(5s))?.name == "second"
  expect agenda.take_due(at(5s)) is none
  expect agenda.next_due() == at(30s)
  expect agenda.take_due(at(30s))?.name == "busy"
  expect agenda.next_due() is none
}
