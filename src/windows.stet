// A registration window for each recent source address, within a fixed number of windows.
import addr { Addr }
import lru { Lru, value_of }
import rate_limit { Decision, Window, WindowLimit, micros_of }

type Cache = Lru<Addr, Window>

pub data Admission { source: Addr, time: MonotonicTime }

// `latest` is the time of the latest call, and `history` has every registration ever admitted.
pub type Windows {
  pub readonly limit: WindowLimit,
  by_source: Cache,
  latest: MonotonicTime = MonotonicTime.distant_past(),
  pub readonly history: ProofOnly<List<Admission>> = proof_only([]),
}
  claim @limit.n >= 1
  claim is_intact(@by_source) and has_sound_windows(@by_source, @limit, @latest)

  // No registration is forgotten while it still counts.
  claim every source: Addr, t: Int {
    if t >= micros_of(@latest) {
      recent(@history, source, @limit.per, t) <= used(@by_source, source, @limit, t)
    }
  }

  // None is counted twice, or for longer than it should be.
  claim every source: Addr, t: Int {
    if t >= micros_of(@latest) {
      started(@by_source, source, @limit, t) <= counted(@history, source, @limit, t)
    }
  }

  // Only a source that has been admitted takes up a place.
  claim every source: Addr {
    if value_of(@by_source, source) is not none { @history.any(each => each.source == source) }
  }

// How many of a source's registrations are less than `per` old at `t`, in microseconds.
pub spec fn recent(history: [Admission], source: Addr, per: Duration, t: Int) -> Int {
  history.count(each => each.source == source and t - micros_of(each.time) < per.micros())
}

// The same, with those that may still count because a window of over 64 keeps them in groups.
pub spec fn counted(history: [Admission], source: Addr, limit: WindowLimit, t: Int) -> Int {
  history.count(each => each.source == source and t - micros_of(each.time) < span(limit))
}

// The longest that a registration counts for, in microseconds.
spec fn span(limit: WindowLimit) -> Int {
  claim if limit.n <= limit.exact { result == limit.per.micros() }
  claim result <= limit.per.micros() + limit.per.micros() / limit.exact + 1000

  limit.per.micros() + rate_limit.merge_interval(limit)
}

// Whether a source's window would accept a registration at `t`, if it makes none before then.
pub spec fn Windows.is_open_at(self, source: Addr, t: Int) -> Bool {
  used(@by_source, source, @limit, t) < @limit.n
}

pub spec fn Windows.max_sources(self) -> Int { @by_source.max_entries }

pub spec fn Windows.has_room_for(self, source: Addr) -> Bool {
  value_of(@by_source, source) is not none or @by_source.entries.size < @max_sources()
}

// Whether a source is sure to be admitted at `t`, if nobody else is before then. An open window
// isn't enough, since a source that has none also needs a free place, or an idle window to replace.
pub spec fn Windows.would_admit(self, source: Addr, t: Int) -> Bool {
  @is_open_at(source, t) and (@has_room_for(source) or has_idle_window(@by_source, @limit, t))
}

// This holds of each new reading of the monotonic clock.
pub spec fn Windows.is_current(self, now: MonotonicTime) -> Bool {
  @latest <= now and is_in_clock_range(now)
}

pub spec fn is_in_clock_range(now: MonotonicTime) -> Bool { 0 <= micros_of(now) <= 1 << 53 }

// How many registrations a source's window counts at `t`.
spec fn used(cache: Cache, source: Addr, limit: WindowLimit, t: Int) -> Int {
  if value_of(cache, source) is some(window) { window.used_at(limit, t) } else { 0 }
}

// How many of them are in groups that started within `span` of `t`, which is at least as many.
spec fn started(cache: Cache, source: Addr, limit: WindowLimit, t: Int) -> Int {
  if value_of(cache, source) is some(window) {
    window.taken_in_recent_groups(span(limit), t)
  } else {
    0
  }
}

spec fn has_idle_window(cache: Cache, limit: WindowLimit, t: Int) -> Bool {
  any entry in cache.entries { used(cache, entry.key, limit, t) == 0 }
}

spec fn is_intact(cache: Cache) -> Bool {
  lru.is_well_formed(cache)
    and lru.is_within_limits(cache)
    and Int(cache.max_weight) == 0
    and every entry in cache.entries { lru.never_expires(entry) }
}

spec fn is_sound(window: Window, limit: WindowLimit, now: MonotonicTime) -> Bool {
  window.is_well_formed(limit)
    and window.has_short_groups(limit)
    and window.last_seen_micros() <= micros_of(now)
}

spec fn has_sound_windows(cache: Cache, limit: WindowLimit, now: MonotonicTime) -> Bool {
  every source: Addr {
    if value_of(cache, source) is some(window) { is_sound(window, limit, now) }
  }
}

spec fn has_same_others(cache: Cache, before: Cache, source: Addr) -> Bool {
  every other: Addr {
    other == source or identical(value_of(cache, other), value_of(before, other))
  }
}

pub fn Windows.new(limit: WindowLimit, max_sources: Int) -> Windows {
  require limit.n >= 1
  claim result.limit == limit and result.history.is_empty()
  claim result.max_sources() == max(max_sources, 1)

  Windows { limit, by_source: Lru.new(max_entries: max_sources, max_weight: 0) }
}

// After a whole period every window is idle, so any source would be admitted.
pub proof fn opens_after_period(windows: Windows, now: MonotonicTime) {
  claim every source: Addr, t: Int {
    if windows.is_current(now) and t >= micros_of(now) + windows.limit.per.micros() {
      windows.would_admit(source, t)
    }
  }

  prove every source: Addr, t: Int {
    if windows.is_current(now) and t >= micros_of(now) + windows.limit.per.micros() {
      used(windows.by_source, source, windows.limit, t) == 0
    }
  } by {
    if value_of(windows.by_source, source) is some(window) {
      rate_limit.idle_stays_idle(window, windows.limit, t, t)
    }
  }
}

// A source that keeps to its allowance finds its window open.
pub proof fn is_open_within_allowance(windows: Windows, source: Addr, now: MonotonicTime) {
  require windows.is_current(now)
  require counted(windows.history, source, windows.limit, micros_of(now)) < windows.limit.n
  claim windows.is_open_at(source, micros_of(now))

  if value_of(windows.by_source, source) is some(window) {
    rate_limit.used_within_recent_groups(window, windows.limit, micros_of(now))
  }
}

// A source keeps its place for as long as one of its registrations is in its window.
pub proof fn has_room_while_active(windows: Windows, source: Addr, now: MonotonicTime) {
  require windows.is_current(now)
  require recent(windows.history, source, windows.limit.per, micros_of(now)) > 0
  claim windows.has_room_for(source)
}

// In a network of no more than `max_sources` addresses, each of them always has a place.
pub proof fn has_room_in_small_network(windows: Windows, network: [Addr], source: Addr) {
  require network.size <= windows.max_sources() and network.has(source)
  require every each in windows.history { network.has(each.source) }
  claim windows.has_room_for(source)

  pigeonhole(windows.by_source.entries, entry => entry.key, network)
}

// Adds a window without evicting another.
fn insert(edit cache: Cache, source: Addr, window: Window) {
  proved require is_intact(cache)
  proved require value_of(cache, source) is none and cache.entries.size < cache.max_entries
  claim is_intact(cache) and has_same_others(cache, old cache, source)
  claim identical(value_of(cache, source), some(window))
  claim cache.max_entries == old cache.max_entries
    and cache.entries.size == old cache.entries.size + 1

  _ = cache.put(source, window, weight: 0)
}

fn remove_oldest(edit cache: Cache) -> (Addr, Window) {
  proved require is_intact(cache)
  claim is_intact(cache) and has_same_others(cache, old cache, result.0)
  claim identical(value_of(old cache, result.0), some(result.1))
    and value_of(cache, result.0) is none
  claim cache.max_entries == old cache.max_entries
    and cache.entries.size == old cache.entries.size - 1

  cache.pop_oldest() else panic("a full cache has an entry")
}

// Gives a new source a window, or returns false if there's no room. A window that still counts a
// registration is never evicted, since its source would then start again with a whole allowance.
fn open_window(edit cache: Cache, newcomer: Addr, limit: WindowLimit, now: MonotonicTime) -> Bool {
  proved require is_intact(cache) and has_sound_windows(cache, limit, now)
  proved require value_of(cache, newcomer) is none
  claim is_intact(cache) and has_sound_windows(cache, limit, now)
  claim result == (value_of(cache, newcomer) is not none)
  claim if old cache.entries.size < old cache.max_entries
      or has_idle_window(old cache, limit, micros_of(now)) {
    result
  }

  claim if not result {
    cache.entries.size == old cache.entries.size and has_same_others(cache, old cache, newcomer)
  }

  claim every source: Addr, t: Int {
    if t >= micros_of(now) {
      used(cache, source, limit, t) == used(old cache, source, limit, t)
    }
  }

  claim cache.max_entries == old cache.max_entries
  claim every source: Addr {
    if value_of(cache, source) is some(window) {
      if source == newcomer {
        window.is_new()
      } else {
        identical(value_of(old cache, source), some(window))
      }
    }
  }

  if cache.size() >= cache.max_entries {
    (oldest, window) = remove_oldest(edit cache)
    if not window.is_idle(limit, now) {
      insert(edit cache, oldest, window)
      return false
    }

    prove every t: Int {
      if t >= micros_of(now) { window.used_at(limit, t) == 0 }
    } by {
      rate_limit.idle_stays_idle(window, limit, micros_of(now), t)
    }
  }

  fresh = Window.new()
  prove every t: Int { fresh.is_well_formed(limit) and fresh.used_at(limit, t) == 0 }

  insert(edit cache, newcomer, fresh)
  true
}

// Says what a window's `try_take` does in terms of how much it counts from `now` on.
spec fn is_take(
  before: Window,
  after: Window,
  limit: WindowLimit,
  now: MonotonicTime,
  decision: Decision,
) -> Bool {
  opaque
  is_sound(after, limit, now)
    and (decision is :allowed) == (before.used_at(limit, micros_of(now)) < limit.n)
    and every t: Int {
      if t >= micros_of(now) {
        after.used_at(limit, t)
            >= before.used_at(limit, t)
              + if decision is :allowed and t - micros_of(now) < limit.per.micros() { 1 } else { 0 }
          and after.taken_in_recent_groups(span(limit), t)
            <= before.taken_in_recent_groups(span(limit), t)
              + if decision is :allowed and t - micros_of(now) < span(limit) { 1 } else { 0 }
      }
    }
    and (decision is :allowed or every t: Int {
      if t >= micros_of(now) { after.used_at(limit, t) == before.used_at(limit, t) }
    })
    and if decision is :wait(wait) and limit.n >= 1 and is_in_clock_range(now) {
      0s < wait <= limit.per and every t: Int {
        if t >= micros_of(now) {
          (after.used_at(limit, t) < limit.n) == (t >= micros_of(now) + wait.micros())
        }
      }
    }
}

fn take_from(edit window: Window, limit: WindowLimit, now: MonotonicTime) -> Decision {
  proved require is_sound(window, limit, now)
  claim is_take(old window, window, limit, now, result)

  decision = window.try_take(limit, now)
  proof rate_limit.take_keeps_well_formed(old window, window, limit, now, 1)
  prove every t: Int {
    window.has_counted_take(
      old window,
      limit,
      micros_of(now),
      if decision is :allowed { 1 } else { 0 },
      t,
    )
  } by {
    rate_limit.take_counts_once(old window, window, limit, now, 1, t)
  }

  prove every t: Int {
    window.has_short_groups(limit)
      and window.taken_in_recent_groups(span(limit), t)
        <= (old window).taken_in_recent_groups(span(limit), t)
          + if decision is :allowed and t - micros_of(now) < span(limit) { 1 } else { 0 }
  } by {
    rate_limit.take_merges_only_nearby(old window, window, limit, now, 1, span(limit), t)
  }

  prove every t: Int {
    if decision is :wait(wait) and limit.n >= 1 and is_in_clock_range(now) {
      0s < wait <= limit.per
        and if t >= micros_of(now) {
          ((old window).used_at(limit, t) < limit.n) == (t >= micros_of(now) + wait.micros())
        }
    }
  } by {
    rate_limit.wait_is_shortest(old window, limit, now, 1, t)
  }

  decision
}

fn take_in_place(
  edit cache: Cache,
  source: Addr,
  limit: WindowLimit,
  now: MonotonicTime,
) -> Decision {
  proved require is_intact(cache) and has_sound_windows(cache, limit, now)
  claim is_intact(cache) and has_same_others(cache, old cache, source)
  claim cache.max_entries == old cache.max_entries and cache.entries.size == old cache.entries.size
  claim value_of(old cache, source) is some(before)
    and value_of(cache, source) is some(after)
    and is_take(before, after, limit, now, result)

  index = cache.find_index(source) else panic("the source has a window")
  spec found = cache
  decision = take_from(edit cache.value(index), limit, now)
  proof lru.value_of_after_update(cache, found, index, source)

  decision
}

// Counts a registration from this source, or else counts nothing and says how long to wait.
pub fn Windows.admit(edit self, source: Addr, now: MonotonicTime) -> Decision {
  claim @limit == old @limit and @max_sources() == (old self).max_sources() and @latest == now
  claim @history
    == if result is :allowed {
      old @history + [Admission { source, time: now }]
    } else {
      old @history
    }

  claim if result is :allowed {
    recent(old @history, source, @limit.per, micros_of(now)) < @limit.n
  }

  // A source that keeps to its window is only turned away for lack of room.
  claim if (old self).has_room_for(source) {
    (result is :allowed) == (old self).is_open_at(source, micros_of(now))
  }

  claim if (old self).would_admit(source, micros_of(now)) { result is :allowed }

  // From the end of a wait on, the source would be admitted. If its own window is what's full, that
  // doesn't open any sooner.
  claim if result is :wait(wait) and (old self).is_current(now) {
    0s < wait <= @limit.per and every t: Int {
      if t >= micros_of(now) + wait.micros() { @would_admit(source, t) }
    }
  }

  claim if result is :wait(wait)
      and (old self).is_current(now)
      and (old self).has_room_for(source) {
    every t: Int {
      if micros_of(now) <= t < micros_of(now) + wait.micros() { not @is_open_at(source, t) }
    }
  }

  // A refusal takes nothing from anybody, and that includes the source itself.
  claim if result is :wait(_) {
    every anybody: Addr, t: Int {
      if t >= micros_of(now) {
        @would_admit(anybody, t) == (old self).would_admit(anybody, t)
      }
    }
  }

  // No source can close another's window.
  claim every other: Addr, t: Int {
    if other != source and t >= micros_of(now) {
      @is_open_at(other, t) == (old self).is_open_at(other, t)
    }
  }

  if now < @latest { panic("the monotonic clock never goes back") }
  @latest = now
  if @by_source.peek_index(source) is none
      and not open_window(edit @by_source, source, @limit, now) {
    proof opens_after_period(self, now)
    return :wait(@limit.per)
  }

  decision = take_in_place(edit @by_source, source, @limit, now)
  if decision is :allowed {
    @history = proof_only(@history + [Admission { source, time: now }])
  }

  decision
}
