// A registration window for each recent source address, within a fixed number of windows.
import addr { Addr }
import rate_limit { Decision, Window, WindowLimit, micros_of }

pub data Admission { source: Addr, time: MonotonicTime }

// `admitted` is the time of the source's latest registration, so the window is idle a period later.
data Place { window: Window, admitted: MonotonicTime }

type Places = Map<Addr, Place>

// `queue` has one registration of each source that has a place, though not always its latest.
// `latest` is the time of the latest call, and `history` has every registration ever admitted.
pub type Windows {
  pub readonly limit: WindowLimit,
  pub readonly max_sources: Int,
  by_source: Places = Map(),
  queue: Heap<Admission> = Heap(),
  latest: MonotonicTime = MonotonicTime.distant_past(),
  pub readonly history: ProofOnly<List<Admission>> = proof_only([]),
}
  claim @limit.n >= 1 and @max_sources >= 1 and @by_source.size <= @max_sources
  claim has_sound_places(@by_source, @limit, @latest)
  claim is_queue_of(@queue.items(), @by_source)

  // No registration is forgotten while it still counts.
  claim every source: Addr, t: Int {
    if t >= micros_of(@latest) {
      recent(@history, source, @limit.per, t) <= used(@by_source, source, @limit, t)
    }
  }

  // None is counted twice, or for longer than it should be.
  claim every source: Addr, t: Int {
    if t >= micros_of(@latest) {
      started(@by_source, source, @limit, t) <= counted(@history, source, @limit, t)
    }
  }

  // Only a source that has been admitted takes up a place.
  claim every source: Addr {
    if @by_source.has(source) { @history.any(each => each.source == source) }
  }

// How many of a source's registrations are less than `per` old at `t`, in microseconds.
pub spec fn recent(history: [Admission], source: Addr, per: Duration, t: Int) -> Int {
  history.count(each => each.source == source and t - micros_of(each.time) < per.micros())
}

// The same, with those that may still count because a window of over 64 keeps them in groups.
pub spec fn counted(history: [Admission], source: Addr, limit: WindowLimit, t: Int) -> Int {
  history.count(each => each.source == source and t - micros_of(each.time) < span(limit))
}

// The longest that a registration counts for, in microseconds.
spec fn span(limit: WindowLimit) -> Int {
  claim if limit.n <= limit.exact { result == limit.per.micros() }
  claim result <= limit.per.micros() + limit.per.micros() / limit.exact + 1000

  limit.per.micros() + rate_limit.merge_interval(limit)
}

// Whether a source's window would accept a registration at `t`, if it makes none before then.
pub spec fn Windows.is_open_at(self, source: Addr, t: Int) -> Bool {
  used(@by_source, source, @limit, t) < @limit.n
}

pub spec fn Windows.has_room_for(self, source: Addr) -> Bool {
  @by_source.has(source) or @by_source.size < @max_sources
}

// Whether a source is sure to be admitted at `t`, if nobody else is before then. An open window
// isn't enough, since a source that has none also needs a free place, or an idle window to replace.
pub spec fn Windows.would_admit(self, source: Addr, t: Int) -> Bool {
  @is_open_at(source, t) and (@has_room_for(source) or has_idle_window(@by_source, @limit, t))
}

// This holds of each new reading of the monotonic clock.
pub spec fn Windows.is_current(self, now: MonotonicTime) -> Bool {
  @latest <= now and is_in_clock_range(now)
}

pub spec fn is_in_clock_range(now: MonotonicTime) -> Bool { 0 <= micros_of(now) <= 1 << 53 }

// How many registrations a source's window counts at `t`.
spec fn used(places: Places, source: Addr, limit: WindowLimit, t: Int) -> Int {
  if places.get(source) is some(place) { place.window.used_at(limit, t) } else { 0 }
}

// How many of them are in groups that started within `span` of `t`, which is at least as many.
spec fn started(places: Places, source: Addr, limit: WindowLimit, t: Int) -> Int {
  if places.get(source) is some(place) {
    place.window.taken_in_recent_groups(span(limit), t)
  } else {
    0
  }
}

spec fn has_idle_window(places: Places, limit: WindowLimit, t: Int) -> Bool {
  any source: Addr { places.has(source) and used(places, source, limit, t) == 0 }
}

spec fn is_sound(window: Window, limit: WindowLimit, now: MonotonicTime) -> Bool {
  window.is_well_formed(limit)
    and window.has_short_groups(limit)
    and window.last_seen_micros() <= micros_of(now)
}

// From `now` on, a window counts something just until its latest registration is a period old.
spec fn Place.is_sound(self, limit: WindowLimit, now: MonotonicTime) -> Bool {
  is_sound(@window, limit, now) and @admitted <= now and every t: Int {
    if t >= micros_of(now) {
      if t - micros_of(@admitted) < limit.per.micros() {
        @window.used_at(limit, t) > 0
      } else {
        @window.used_at(limit, t) == 0
      }
    }
  }
}

spec fn has_sound_places(places: Places, limit: WindowLimit, now: MonotonicTime) -> Bool {
  every source: Addr {
    if places.get(source) is some(place) { place.is_sound(limit, now) }
  }
}

fn is_earlier(a: Admission, b: Admission) -> Bool { a.time < b.time }

spec fn entries_of(queue: [Admission], source: Addr) -> Int {
  queue.count(each => each.source == source)
}

spec fn is_queue_of(queue: [Admission], places: Places) -> Bool {
  is_heap(queue, is_earlier)
    and queue.size == places.size
    and (every each in queue {
      places.get(each.source) is some(place) and each.time <= place.admitted
    })
    and every source: Addr { entries_of(queue, source) == Int(places.has(source)) }
}

pub fn Windows.new(limit: WindowLimit, max_sources: Int) -> Windows {
  require limit.n >= 1 and max_sources >= 1
  claim result.limit == limit and result.history.is_empty() and result.max_sources == max_sources

  Windows { limit, max_sources }
}

// After a whole period every window is idle, so any source would be admitted.
pub proof fn opens_after_period(windows: Windows, now: MonotonicTime) {
  claim every source: Addr, t: Int {
    if windows.is_current(now) and t >= micros_of(now) + windows.limit.per.micros() {
      windows.would_admit(source, t)
    }
  }

  prove if windows.by_source.size > 0 { windows.by_source.has(windows.by_source.key_at(0)) }
}

// A source that keeps to its allowance finds its window open.
pub proof fn is_open_within_allowance(windows: Windows, source: Addr, now: MonotonicTime) {
  require windows.is_current(now)
  require counted(windows.history, source, windows.limit, micros_of(now)) < windows.limit.n
  claim windows.is_open_at(source, micros_of(now))

  if windows.by_source.get(source) is some(place) {
    rate_limit.used_within_recent_groups(place.window, windows.limit, micros_of(now))
  }
}

// A source keeps its place for as long as one of its registrations is in its window.
pub proof fn has_room_while_active(windows: Windows, source: Addr, now: MonotonicTime) {
  require windows.is_current(now)
  require recent(windows.history, source, windows.limit.per, micros_of(now)) > 0
  claim windows.has_room_for(source)
}

// In a network of no more than `max_sources` addresses, each of them always has a place.
pub proof fn has_room_in_small_network(windows: Windows, network: [Addr], source: Addr) {
  require network.size <= windows.max_sources and network.has(source)
  require every each in windows.history { network.has(each.source) }
  claim windows.has_room_for(source)

  pigeonhole(windows.by_source.keys(), key => key, network)
}

// However many addresses there have been, a source with an open window is admitted if fewer than
// `max_sources` have a registration that may still count.
pub proof fn admits_unless_crowded(
  windows: Windows,
  busy: [Addr],
  source: Addr,
  now: MonotonicTime,
) {
  require windows.is_current(now) and windows.is_open_at(source, micros_of(now))
  require busy.size < windows.max_sources
  require every other: Addr {
    if counted(windows.history, other, windows.limit, micros_of(now)) > 0 { busy.has(other) }
  }

  claim windows.would_admit(source, micros_of(now))

  if not has_idle_window(windows.by_source, windows.limit, micros_of(now)) {
    prove every other, place in windows.by_source { busy.has(other) } by {
      rate_limit.used_within_recent_groups(place.window, windows.limit, micros_of(now))
    }

    pigeonhole(windows.by_source.keys(), key => key, busy)
  }
}

// Frees the place of an idle window, or returns false if there's none. A window that still counts a
// registration is never evicted, since its source would then start again with a whole allowance.
fn evict_idle(
  edit places: Places,
  edit queue: Heap<Admission>,
  limit: WindowLimit,
  now: MonotonicTime,
) -> Bool {
  proved require has_sound_places(places, limit, now) and is_queue_of(queue.items(), places)
  claim has_sound_places(places, limit, now) and is_queue_of(queue.items(), places)
  claim result == has_idle_window(old places, limit, micros_of(now))
  claim if result { places.size == old places.size - 1 } else { identical(places, old places) }
  claim every source: Addr {
    if places.has(source) { identical(places.get(source), (old places).get(source)) }
  }

  claim every source: Addr, t: Int {
    if t >= micros_of(now) {
      used(places, source, limit, t) == used(old places, source, limit, t)
    }
  }

  while queue.peek() is some(oldest) and now - oldest.time >= limit.per {
    invariant identical(places, old places) and is_queue_of(queue.items(), places)

    source = oldest.source
    admitted = places.get(source)?.admitted else panic("a source in the queue has a place")
    spec before = queue.items()
    spec popped = oldest
    queue.pop(is_earlier)
    prove every other: Addr {
      entries_of(queue.items(), other) == entries_of(before, other) - Int(other == source)
    } by {
      count_join(queue.items(), [popped], each => each.source == other)
    }

    prove every each in queue.items() { each.source != source }
    if now - admitted >= limit.per {
      places.swap_remove(source)
      return true
    }

    // It has registered since, so it's not tried again until that registration is a period old.
    spec rest = queue.items()
    queue.push(Admission { source, time: admitted }, is_earlier)
    prove every other: Addr {
      entries_of(queue.items(), other) == entries_of(rest, other) + Int(other == source)
    }
  }

  proof heap_root_is_minimum(queue.items(), is_earlier)
  false
}

// Says what a window's `try_take` does in terms of how much it counts from `now` on.
spec fn is_take(
  before: Window,
  after: Window,
  limit: WindowLimit,
  now: MonotonicTime,
  decision: Decision,
) -> Bool {
  opaque
  is_sound(after, limit, now)
    and (decision is :allowed) == (before.used_at(limit, micros_of(now)) < limit.n)
    and every t: Int {
      if t >= micros_of(now) {
        after.used_at(limit, t)
            >= before.used_at(limit, t)
              + if decision is :allowed and t - micros_of(now) < limit.per.micros() { 1 } else { 0 }
          and after.taken_in_recent_groups(span(limit), t)
            <= before.taken_in_recent_groups(span(limit), t)
              + if decision is :allowed and t - micros_of(now) < span(limit) { 1 } else { 0 }
      }
    }
    and (decision is :allowed or every t: Int {
      if t >= micros_of(now) { after.used_at(limit, t) == before.used_at(limit, t) }
    })
    and if decision is :wait(wait) and limit.n >= 1 and is_in_clock_range(now) {
      0s < wait <= limit.per and every t: Int {
        if t >= micros_of(now) {
          (after.used_at(limit, t) < limit.n) == (t >= micros_of(now) + wait.micros())
        }
      }
    }
}

fn take_from(edit window: Window, limit: WindowLimit, now: MonotonicTime) -> Decision {
  proved require is_sound(window, limit, now)
  claim is_take(old window, window, limit, now, result)

  decision = window.try_take(limit, now)
  proof rate_limit.take_keeps_well_formed(old window, window, limit, now, 1)
  prove every t: Int {
    window.has_counted_take(
      old window,
      limit,
      micros_of(now),
      if decision is :allowed { 1 } else { 0 },
      t,
    )
  } by {
    rate_limit.take_counts_once(old window, window, limit, now, 1, t)
  }

  prove every t: Int {
    window.has_short_groups(limit)
      and window.taken_in_recent_groups(span(limit), t)
        <= (old window).taken_in_recent_groups(span(limit), t)
          + if decision is :allowed and t - micros_of(now) < span(limit) { 1 } else { 0 }
  } by {
    rate_limit.take_merges_only_nearby(old window, window, limit, now, 1, span(limit), t)
  }

  prove every t: Int {
    if decision is :wait(wait) and limit.n >= 1 and is_in_clock_range(now) {
      0s < wait <= limit.per
        and if t >= micros_of(now) {
          ((old window).used_at(limit, t) < limit.n) == (t >= micros_of(now) + wait.micros())
        }
    }
  } by {
    rate_limit.wait_is_shortest(old window, limit, now, 1, t)
  }

  decision
}

fn Place.try_take(edit self, limit: WindowLimit, now: MonotonicTime) -> Decision {
  proved require @is_sound(limit, now) or @window.is_new()
  proved require limit.n >= 1
  claim @is_sound(limit, now) and is_take(old @window, @window, limit, now, result)
  claim @admitted == if result is :allowed { now } else { old @admitted }

  decision = take_from(edit @window, limit, now)
  if decision is :allowed { @admitted = now }
  prove every t: Int {
    if t >= micros_of(now) + limit.per.micros() { @window.used_at(limit, t) == 0 }
  } by {
    rate_limit.idle_stays_idle(@window, limit, t, t)
  }

  decision
}

// Counts a registration from this source, or else counts nothing and says how long to wait.
pub fn Windows.admit(edit self, source: Addr, now: MonotonicTime) -> Decision {
  claim @limit == old @limit and @max_sources == old @max_sources and @latest == now
  claim @history
    == if result is :allowed {
      old @history + [Admission { source, time: now }]
    } else {
      old @history
    }

  claim if result is :allowed {
    recent(old @history, source, @limit.per, micros_of(now)) < @limit.n
  }

  // A source that keeps to its window is only turned away for lack of room.
  claim if (old self).has_room_for(source) {
    (result is :allowed) == (old self).is_open_at(source, micros_of(now))
  }

  claim if (old self).would_admit(source, micros_of(now)) { result is :allowed }

  // From the end of a wait on, the source would be admitted. If its own window is what's full, that
  // doesn't open any sooner.
  claim if result is :wait(wait) and (old self).is_current(now) {
    0s < wait <= @limit.per and every t: Int {
      if t >= micros_of(now) + wait.micros() { @would_admit(source, t) }
    }
  }

  claim if result is :wait(wait)
      and (old self).is_current(now)
      and (old self).has_room_for(source) {
    every t: Int {
      if micros_of(now) <= t < micros_of(now) + wait.micros() { not @is_open_at(source, t) }
    }
  }

  // A refusal takes nothing from anybody, and that includes the source itself.
  claim if result is :wait(_) {
    every anybody: Addr, t: Int {
      if t >= micros_of(now) {
        @would_admit(anybody, t) == (old self).would_admit(anybody, t)
      }
    }
  }

  // No source can close another's window.
  claim every other: Addr, t: Int {
    if other != source and t >= micros_of(now) {
      @is_open_at(other, t) == (old self).is_open_at(other, t)
    }
  }

  if now < @latest { panic("the monotonic clock never goes back") }
  @latest = now
  is_new = not @by_source.has(source)
  if is_new
      and @by_source.size >= @max_sources
      and not evict_idle(edit @by_source, edit @queue, @limit, now) {
    proof opens_after_period(self, now)
    return :wait(@limit.per)
  }

  edit place = @by_source.get_or_insert(source, Place { window: Window.new(), admitted: now })
  prove every t: Int {
    if t >= micros_of(now) {
      place.window.taken_in_recent_groups(span(@limit), t)
        == started(old @by_source, source, @limit, t)
    }
  }

  decision = place.try_take(@limit, now)
  prove every other: Addr, t: Int {
    if other != source and t >= micros_of(now) {
      started(@by_source, other, @limit, t) <= counted(@history, other, @limit, t)
    }
  }

  if is_new { @queue.push(Admission { source, time: now }, is_earlier) }
  if decision is :allowed {
    @history = proof_only(@history + [Admission { source, time: now }])
  }

  decision
}
