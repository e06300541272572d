const usual = Pace { quiet: 30s, patience: 2m }

fn sighting(state: Str, at: Duration, age: Duration) -> Sighting {
  Sighting { state: Fingerprint { hex: state }, at: MonotonicTime.distant_past() + at, age }
}

test "a case that's long been quiet is only watched for a tick" {
  var activity = Activity(usual)
  expect activity.see(sighting("a", 0s, 24h)) == :after(2s)
  expect activity.see(sighting("a", 2s, 24h)) is none
}

test "a case is retried when its last save will be old enough" {
  var activity = Activity(usual)
  expect activity.see(sighting("a", 0s, 20s)) == :after(10s)
  expect activity.see(sighting("b", 10s, 3s)) == :after(27s)
  expect activity.see(sighting("b", 37s, 30s)) is none
}

test "a timestamp far in the future doesn't postpone a quiet case" {
  var activity = Activity(usual)
  expect activity.see(sighting("a", 0s, -9000h)) == :after(30s)
  expect activity.see(sighting("a", 30s, -9000h)) is none
}

test "a spoiled copy doubles the rest" {
  var activity = Activity(usual)
  expect activity.spoiled_copy() == :after(30s)
  expect activity.see(sighting("a", 30s, 31s)) == :after(29s)
  expect activity.see(sighting("a", 59s, 60s)) is none
}

test "at its last chance a case needs only the usual rest" {
  var activity = Activity(usual)
  for _ in 0..3 { _ = activity.spoiled_copy() }
  expect activity.see(sighting("a", 90s, 0s)) == :after(30s)
  expect activity.see(sighting("a", 120s, 30s)) is none
  expect activity.spoiled_copy() == :give_up
}

test "hours spent in line cost a case none of its patience" {
  var activity = Activity(usual)
  _ = activity.see(sighting("a", 0s, 24h))
  expect activity.see(sighting("b", 5h, 4h)) == :after(2s)
}

test "a case that never rests is given up after exactly its patience" (ages: List<i16>) {
  var activity = Activity(usual), now = 0s, looks = 0
  while activity.see(sighting("{now}", now, 1s * (ages.get(looks) else 0))) is some(:after(pause)) {
    now += pause
    looks += 1
  }

  expect now == usual.patience
  expect activity.found_in_use() == :give_up
}
