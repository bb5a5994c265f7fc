import random

type Source = u32 where it <= 3
type Pause = Int where 0 <= it <= 11
data Attempt { after_seconds: Pause, source: Source }

const limit = WindowLimit { n: 2, per: 10s }

test "a ticket lasts until the oldest registration leaves the window" {
  var windows = Windows.new(limit, max_sources: 2)
  start = Clock.monotonic()
  expect windows.admit(:v4(1), start) == :allowed
  expect windows.admit(:v4(1), start + 3s) == :allowed
  expect windows.admit(:v4(1), start + 4s) == :wait(6s)
  expect windows.admit(:v4(2), start + 4s) == :allowed
  expect windows.admit(:v4(1), start + 10s - 1us) == :wait(1us)
  expect windows.admit(:v4(1), start + 10s) == :allowed
  expect windows.admit(:v4(1), start + 10s) == :wait(3s)
}

test "a crowd of sources can't push out a window that's in use" {
  var windows = Windows.new(limit, max_sources: 2)
  start = Clock.monotonic()
  for source in [u32(1), 1, 2] { expect windows.admit(:v4(source), start) == :allowed }
  for source in 3..100 {
    expect windows.admit(:v4(u32(source)), start + 1s) == :wait(10s)
  }

  expect windows.admit(:v4(1), start + 2s) == :wait(8s)
  expect windows.admit(:v4(3), start + 11s) == :allowed
  expect windows.by_source.size == 2
}

test "a busy window doesn't keep newcomers from an idle one behind it" {
  var windows = Windows.new(limit, max_sources: 2)
  start = Clock.monotonic()
  for source in [u32(1), 1] { expect windows.admit(:v4(source), start) == :allowed }
  expect windows.admit(:v4(2), start + 5s) == :allowed
  expect windows.admit(:v4(1), start + 9s) == :wait(1s)

  // The first source has asked more recently than the second, but its window is idle first.
  expect windows.admit(:v4(3), start + 10s) == :allowed
  expect windows.admit(:v4(4), start + 15s - 1us) == :wait(10s)
  expect windows.admit(:v4(4), start + 15s) == :allowed
}

test "a newcomer's ticket holds no place against a busy source, but is good once that rests" {
  var windows = Windows.new(limit, max_sources: 1), now = Clock.monotonic()
  for _ in 0..20 {
    expect windows.admit(:v4(1), now) == :allowed
    expect windows.admit(:v4(2), now + 1s) == :wait(10s)
    now += 10s
  }

  for other in 3..100 {
    expect windows.admit(:v4(u32(other)), now - 1s) == :wait(10s)
  }

  expect windows.admit(:v4(2), now + 1s) == :allowed
}

// The model keeps no table. A source has a place unless `max_sources` others have a registration
// that counts. Each attempt is the time since the one before, and its source.
fn expect_plain_history(attempts: [(Duration, u32)], max_sources: Int) {
  var windows = Windows.new(limit, max_sources), now = Clock.monotonic()
  var recent = List<(u32, MonotonicTime)>()
  for (pause, source) in attempts {
    now += pause
    recent.retain(((_, time)) => now - time < 10s)
    own = recent.filter(((other, _)) => other == source)
    busy = Set.of(recent.map(((other, _)) => other))

    decision = windows.admit(:v4(source), now)
    if own.size == 2 {
      expect decision == :wait(own[0].1 + 10s - now)
    } else if own.size == 1 or busy.size < max_sources {
      expect decision == :allowed
    } else {
      expect decision == :wait(10s)
    }

    if decision is :allowed { recent.push((source, now)) }
    expect windows.by_source.size <= max_sources
  }
}

test "windows agree with a plain history" (attempts: List<Attempt>) {
  timed = attempts.map(attempt => (attempt.after_seconds * 1s, u32(attempt.source)))
  expect_plain_history(timed, max_sources: each(1, 2, 3, 4))
}

test "a large table that's often full agrees with a plain history" {
  var rng = random.new(1)
  attempts = List.filled_by(5000, _ => (rng.below(4) * 100ms, u32(rng.below(60))))
  expect_plain_history(attempts, max_sources: each(10, 25, 40))
}

test "a window of over 64 keeps its place until its latest registration has left it" {
  var windows = Windows.new(WindowLimit { n: 100, per: 64s }, max_sources: 1)
  start = Clock.monotonic()
  for i in 0..100 { expect windows.admit(:v4(1), start + i * 100ms) == :allowed }

  expect windows.admit(:v4(2), start + 9900ms + 64s - 1us) == :wait(64s)
  expect windows.admit(:v4(2), start + 9900ms + 65001ms) == :allowed
}

test "a window of over 64 counts a registration for at most a 64th longer, plus 1 ms" {
  var windows = Windows.new(WindowLimit { n: 100, per: 64s }, max_sources: 1)
  start = Clock.monotonic()
  for i in 0..100 { expect windows.admit(:v4(1), start + i * 100ms) == :allowed }

  :wait(wait) = windows.admit(:v4(1), start + 10s) else panic("the window is full")
  expect 54s <= wait <= 55001ms
  expect windows.admit(:v4(1), start + 10s + wait - 1us) == :wait(1us)
  expect windows.admit(:v4(1), start + 10s + wait) == :allowed
}
