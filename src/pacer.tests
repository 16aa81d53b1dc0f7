// Starts and sends calls of this priority until there's no room, and returns how many it made.
fn Pacer.fill(edit self, priority: Priority, now: MonotonicTime) -> Int {
  var count = 0
  while @has_room(priority, now) {
    @start_call("{priority}{count}", priority, now)
    count += 1
  }

  for _ in 0..count { @send_call(now) }
  count
}

test "a slow service gets only so many calls at once" {
  now = Clock.monotonic()
  var pacer = Pacer.new(100, 2, now)
  expect pacer.fill(:renewal, now) == 2
  expect not pacer.has_room(:signup, now + 1h) and pacer.time_until_room(:signup, now) == forever
  pacer.end_call("renewal0", 0s, now)
  expect pacer.time_until_room(:signup, now) == 0s and pacer.fill(:signup, now) == 1
}

test "a pause isn't cut short by a later answer" {
  now = Clock.monotonic()
  var pacer = Pacer.new(100, 2, now)
  _ = pacer.fill(:signup, now)
  pacer.end_call("signup0", 30s, now)
  pacer.end_call("signup1", 0s, now + 1s)
  expect not pacer.has_room(:signup, now + 29s)
  expect pacer.time_until_room(:signup, now + 29s) == 1s
  expect pacer.fill(:signup, now + 30s) == 2
}

test "a fast service gets the rate, and no more in any second" {
  rate = each(1, 5, 200)
  start = Clock.monotonic()
  var pacer = Pacer.new(rate, 4, start), now = start, sent = List<MonotonicTime>()
  while sent.size < rate * 10 {
    now += pacer.time_until_room(:renewal, now) + 1ms
    expect pacer.has_room(:renewal, now)
    pacer.start_call("ann", :renewal, now)
    pacer.send_call(now)
    pacer.end_call("ann", 0s, now)
    sent.push(now)
  }

  for at in rate..sent.size { expect sent[at] - sent[at - rate] >= 1s }
  expect now - start < 10s
}

test "debts that hang leave the last call in flight for a signup" {
  now = Clock.monotonic()
  var pacer = Pacer.new(100, 4, now)
  expect pacer.fill(:debt, now) == 3
  expect pacer.time_until_room(each(:plan_change, :renewal, :debt), now + 5s) == forever
  expect pacer.fill(:signup, now + 5s) == 1
}

test "debts leave the last call of a second for a signup, and only in that second" {
  now = Clock.monotonic()
  var pacer = Pacer.new(4, 100, now)
  expect pacer.fill(:debt, now) == 3
  expect pacer.time_until_room(each(:plan_change, :renewal, :debt), now + 400ms) == 600ms
  expect pacer.fill(:signup, now) == 1
  expect pacer.fill(:renewal, now + 1s) == 4
}

test "a limit of one still lets debts be collected" {
  now = Clock.monotonic()
  var pacer = Pacer.new(each(1, 25), 1, now)
  expect pacer.fill(:debt, now) == 1
}
