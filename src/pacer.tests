test "a slow service gets only so many calls at once" {
  now = Clock.monotonic()
  var pacer = Pacer.new(100, 2, now)
  for _ in 0..2 { pacer.start_call(now) }
  expect pacer.room(now + 1h) == 0 and pacer.time_until_room(now) == forever
  pacer.end_call(0s, now)
  expect pacer.room(now) == 1 and pacer.time_until_room(now) == 0s
}

test "a pause isn't cut short by a later answer" {
  now = Clock.monotonic()
  var pacer = Pacer.new(100, 2, now)
  for _ in 0..2 { pacer.start_call(now) }
  pacer.end_call(30s, now)
  pacer.end_call(0s, now + 1s)
  expect pacer.room(now + 29s) == 0 and pacer.time_until_room(now + 29s) == 1s
  expect pacer.room(now + 30s) == 2
}

test "a fast service gets the rate, and no more in any second" {
  rate = each(1, 5, 200)
  start = Clock.monotonic()
  var pacer = Pacer.new(rate, 4, start), now = start, sent = List<MonotonicTime>()
  while sent.size < rate * 10 {
    now += pacer.time_until_room(now) + 1ms
    expect pacer.room(now) > 0
    pacer.start_call(now)
    pacer.end_call(0s, now)
    sent.push(now)
  }

  for at in rate..sent.size { expect sent[at] - sent[at - rate] >= 1s }
  expect now - start < 10s
}
