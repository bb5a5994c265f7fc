const accepted: Reply? = Reply.registered(60s, [])

fn at(now: MonotonicTime) -> Times { Times { started: now, arrived: now, ended: now } }

test "the nearest nodes are registered at, and renewed halfway through the lifetime" {
  now = Clock.monotonic()
  var schedule = Schedule.new(node_count: 5, copies: 2, now)
  expect schedule.due(now) == [0, 1]
  for node in 0..2 { schedule.record(node, accepted, at(now)) }
  expect schedule.due(now + 29s).is_empty() and schedule.next_due() == now + 30s
  expect schedule.due(now + 30s) == [0, 1]
}

test "the next node stands in for an unavailable one, until that accepts" {
  now = Clock.monotonic()
  var schedule = Schedule.new(node_count: 5, copies: 1, now)
  schedule.record(0, each(Reply.ticket(5s), none), at(now))
  expect schedule.due(now) == [1]
  schedule.record(1, accepted, at(now))
  expect schedule.next_due() == now + 5s
  schedule.record(0, accepted, at(now + 5s))
  expect schedule.due(now + 1h) == [0]
}

test "a ticket is always waited out, and never for no time at all" (wait: wire.Period) {
  now = Clock.monotonic()
  var schedule = Schedule.new(node_count: 1, copies: 8, now)
  schedule.record(0, Reply.ticket(wait), at(now))
  expect schedule.due(now + 99ms).is_empty()
  expect schedule.due(now + wait - 1us).is_empty()
  expect schedule.due(now + wait + 100ms) == [0]
}

test "nodes that accepted in one round are renewed in one round" {
  now = Clock.monotonic()
  var schedule = Schedule.new(node_count: 2, copies: 2, now)
  for node in 0..2 {
    schedule.record(node, accepted, Times { ..at(now), arrived: now + node * 1s, ended: now + 2s })
  }

  expect schedule.next_due() == now + 30s and schedule.due(now + 30s) == [0, 1]
}
