// Decides the reply to each request.
import addr { Addr, Endpoint }
import random { Rng }
import rate_limit { micros_of }
import sorted
import ./ads { Ads, Registration }
import ./windows { Admission, Windows }
import ./wire { Period, Reply, Request }

pub type Registrar { pub readonly ads: Ads, pub readonly windows: Windows, rng: Rng }

pub fn Registrar.new(take stored: Ads, take by_source: Windows, seed: Int) -> Registrar {
  Registrar { ads: stored, windows: by_source, rng: random.new(seed) }
}

// This holds of each new reading of the monotonic clock.
spec fn Registrar.is_current(self, now: MonotonicTime) -> Bool {
  @windows.is_current(now) and @ads.latest <= now
}

// Whether a registration from this source is sure to be accepted at `t`, in microseconds, if no
// other is before then.
spec fn Registrar.would_accept(self, source: Addr, t: Int) -> Bool {
  @ads.has_room_at(t) and @windows.would_admit(source, t)
}

// The proof of `answers_any_request` needs this to be inline.
pub inline fn Registrar.answer(
  edit self,
  request: Request,
  sender: Endpoint,
  now: MonotonicTime,
) -> Reply {
  spec source = sender.address.unmapped()
  spec asker = Endpoint { address: source, port: sender.port }

  // A clock that was sound for this request is sound for the next.
  claim every later: MonotonicTime {
    if (old self).is_current(now) and windows.is_in_clock_range(later) and now <= later {
      @is_current(later)
    }
  }

  // No source registers more often than its window allows.
  claim @windows.limit == old @windows.limit and @windows.max_sources == old @windows.max_sources
  claim if result is :registered(_, _) {
    windows.recent(old @windows.history, source, @windows.limit.per, micros_of(now))
        < @windows.limit.n
      and @windows.history == old @windows.history + [Admission { source, time: now }]
  } else {
    @windows.history == old @windows.history and Ads.add never called
  }

  // A source that keeps to its allowance is accepted, if there's room for it and its advertisement.
  claim if request is :register(_)
      and (old @windows).is_current(now)
      and windows.counted(old @windows.history, source, @windows.limit, micros_of(now))
        < @windows.limit.n
      and (old @windows).has_room_for(source)
      and ads.held(old @ads.history, micros_of(now)) < @ads.capacity {
    result is :registered(_, _)
  } by {
    windows.is_open_within_allowance(old @windows, source, now)
  }

  // A ticket never tells a source to return before it would be accepted.
  claim if result is :ticket(wait) and (old @windows).is_current(now) {
    every t: Int {
      if t >= micros_of(now) + wait.micros() { @would_accept(source, t) }
    }
  }

  claim if request is :register(_) and (old self).would_accept(source, micros_of(now)) {
    result is :registered(_, _)
  }

  // Only an accepted registration can spoil a ticket.
  claim if result is not :registered(_, _) {
    every anybody: Addr, t: Int {
      if t >= micros_of(now) {
        @would_accept(anybody, t) == (old self).would_accept(anybody, t)
      }
    }
  }

  // Even that doesn't close another source's window.
  claim every other: Addr, t: Int {
    if other != source and t >= micros_of(now) {
      @windows.is_open_at(other, t) == (old @windows).is_open_at(other, t)
    }
  }

  // A ticket lasts no longer than a window or a lifetime. If there's room for the source and its
  // advertisement, it ends just as the source's window opens.
  claim if result is :ticket(wait) and (old @windows).is_current(now) {
    wait <= max(@windows.limit.per, @ads.lifetime)
      and if (old @windows).has_room_for(source) and @ads.has_room_at(micros_of(now)) {
        not @windows.is_open_at(source, micros_of(now) + wait.micros() - 1)
      }
  }

  // An advertisement is stored when it's accepted, for the lifetime that the reply gives.
  claim @ads.lifetime == old @ads.lifetime and @ads.capacity == old @ads.capacity
  claim if result is :registered(lifetime, _) {
    lifetime == @ads.lifetime
      and @ads.history
        == old @ads.history
          + [Registration { topic: request.topic(), advertiser: asker, expires: now + lifetime }]
  } else {
    @ads.history == old @ads.history
  }

  // It's listed until that lifetime ends, and not after. A lookup or a page is never throttled.
  claim (result is :listed(_)) == (request is :lookup(_) | :page(_, _))
  claim if request is not :page(_, _) and result is :listed(listed) | :registered(_, listed) {
    ads.is_listing(listed, @ads.history, request.topic(), asker, now)
  }

  claim if request is :page(topic, start) and result is :listed(listed) {
    ads.is_page(listed, @ads.history, topic, start, asker, now)
  }

  // Both forms of an IPv4 address have one position, so they have to be one advertiser.
  node = Endpoint { address: sender.address.unmapped(), port: sender.port }
  match request {
    :lookup(topic) => :listed(@ads.sample(topic, node, now, edit @rng))
    :page(topic, start) => :listed(@ads.page(topic, start, node, now))
    :register(topic) => {
      if @ads.time_until_room(now) is some(until_room) {
        proof windows.opens_after_period(@windows, now)
        return :ticket(max(until_room, @windows.limit.per))
      }

      if @windows.admit(node.address, now) is :wait(wait) {
        return :ticket(Period.of(wait) else panic("a window's wait is within its period"))
      }

      @ads.add(topic, node, now)
      :registered(@ads.lifetime, @ads.sample(topic, node, now, edit @rng))
    }
  }
}

// No request can make a registrar panic. This is only here to be proved, since the claim can't have
// a condition, and nothing proves that the clock is sound.
pub fn answers_any_request(
  edit registrar: Registrar,
  request: Request,
  sender: Endpoint,
  now: MonotonicTime,
) {
  proved require registrar.is_current(now)

  // A SortedMap panics at 2^48 entries, which no proof outside it can rule out. But Ads claims that
  // its own has no more than `capacity`, and main that this is 100,000.
  claim never panics except [sorted.SortedMap.count_one_more]

  _ = registrar.answer(request, sender, now)
}
