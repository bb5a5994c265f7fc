// The advertisements that other nodes have registered here.
import addr { Endpoint }
import random { Rng }
import rate_limit { micros_of }
import sorted { SortedMap }
import ./id { Id }
import ./position { Position }
import ./wire { Advertisers, Period }

pub data Registration { topic: Id, advertiser: Endpoint, expires: MonotonicTime }

type Expiries = Map<Id, Map<Endpoint, MonotonicTime>>

// A lookup starts at a random advertiser, which takes a Map, and a page starts at a position. All
// topics share this, so that one with few advertisers holds no block of its own.
type Order = SortedMap<(Id, Position), ()>

// A renewal leaves the earlier registration in `registrations`, so both count toward `capacity`.
// `latest` is the time of the latest call, and `history` has every registration ever added.
pub type Ads {
  pub readonly lifetime: Period,
  pub readonly capacity: Size,
  expiries_by_topic: Expiries = Map(),
  order: Order = SortedMap.new(),
  registrations: Deque<Registration> = Deque(),
  expired_since_shrink: Size = 0,
  pub readonly latest: MonotonicTime = MonotonicTime.distant_past(),
  pub readonly history: ProofOnly<List<Registration>> = proof_only([]),
}
  claim @capacity >= 1 and @registrations.size <= @capacity

  // All have the same lifetime, so they expire in the order that they came.
  claim is_in_order(@history) and every each in @history { each.expires <= @latest + @lifetime }
  claim is_queue_of(@registrations.items(), @history, @latest)
  claim is_index_of(@expiries_by_topic, @registrations.items(), @latest)
  claim has_no_empty_topic(@expiries_by_topic)
  claim is_order_of(@order, @expiries_by_topic) and @order.size <= @capacity
  claim every each in @history { position.is_unmapped(each.advertiser) }

// Whether an advertiser has a registration for a topic whose lifetime hasn't ended by `now`.
pub spec fn is_live(
  history: [Registration],
  topic: Id,
  advertiser: Endpoint,
  now: MonotonicTime,
) -> Bool {
  any each in history {
    each.topic == topic and each.advertiser == advertiser and now < each.expires
  }
}

// Whether a reply lists a topic's live advertisers other than the asker, each once, and nobody
// else. It may only leave some out if it has the 16 that fit.
pub spec fn is_listing(
  listed: [Endpoint],
  history: [Registration],
  topic: Id,
  asker: Endpoint,
  now: MonotonicTime,
) -> Bool {
  are_all_live = every advertiser in listed { is_live(history, topic, advertiser, now) }
  is_complete = every each in history {
    if each.topic == topic and each.advertiser != asker and now < each.expires {
      listed.has(each.advertiser)
    }
  }

  are_all_live
    and (is_complete or listed.size == 16)
    and has_no_repeats(listed)
    and not listed.has(asker)
}

// Whether a reply lists a topic's first 16 live advertisers after `start`, ascending, or all of
// them if there are fewer. The asker is left out.
pub spec fn is_page(
  listed: [Endpoint],
  history: [Registration],
  topic: Id,
  start: Position,
  asker: Endpoint,
  now: MonotonicTime,
) -> Bool {
  are_all_live = every advertiser in listed { is_live(history, topic, advertiser, now) }
  is_complete = every each in history {
    at = Position.of(each.advertiser)
    if each.topic == topic and each.advertiser != asker and now < each.expires and start < at {
      listed.has(each.advertiser) or (listed.size == 16 and Position.of(listed[15]) < at)
    }
  }

  are_all_live and is_complete and start.precedes(listed) and not listed.has(asker)
}

// How many registrations haven't expired at `t`, in microseconds.
pub spec fn held(history: [Registration], t: Int) -> Int {
  history.count(each => t < micros_of(each.expires))
}

pub spec fn Ads.has_room_at(self, t: Int) -> Bool { held(@history, t) < @capacity }

// Whether this is `before` at a later time, with nothing added.
pub spec fn Ads.is_later(self, before: Ads, now: MonotonicTime) -> Bool {
  before.latest <= now
    and @latest == now
    and @history == before.history
    and @lifetime == before.lifetime
    and @capacity == before.capacity
}

pub fn Ads.new(lifetime: Period, capacity: Size) -> Ads {
  require capacity >= 1
  claim result.lifetime == lifetime and result.capacity == capacity and result.history.is_empty()

  Ads { lifetime, capacity }
}

// Removes a registration's advertiser, unless it has renewed since.
fn forget(edit index: Expiries, edit order: Order, expired: Registration) {
  proved require position.is_unmapped(expired.advertiser) and is_order_of(order, index)
  claim is_order_of(order, index) and order.size <= old order.size
  claim if has_no_empty_topic(old index) { has_no_empty_topic(index) }
  claim every topic: Id, advertiser: Endpoint {
    before = expiry_of(old index, topic, advertiser)
    is_expired = before is some(expires) and Registration { topic, advertiser, expires } == expired
    expiry_of(index, topic, advertiser) == if is_expired { none } else { before }
  }

  // Of two registrations that expire together, the first has already removed the advertiser.
  edit expiries = index.get(expired.topic) else return
  if expiries.get(expired.advertiser) == expired.expires {
    expiries.swap_remove(expired.advertiser)
    _ = order.remove((expired.topic, Position.of(expired.advertiser)))
  }

  if expiries.is_empty() { index.swap_remove(expired.topic) }
}

// A Map keeps its room when entries leave, so each topic would stay as large as it ever was.
fn shrink(edit index: Expiries) {
  claim if has_no_empty_topic(old index) { has_no_empty_topic(index) }
  claim every topic: Id, advertiser: Endpoint {
    expiry_of(index, topic, advertiser) == expiry_of(old index, topic, advertiser)
  }

  for _, edit expiries in index { expiries.shrink_to_fit() }
  index.shrink_to_fit()
}

fn Ads.remove_expired(edit self, now: MonotonicTime) {
  claim @is_later(old self, now)
  claim every each in @registrations.items() { now < each.expires }
  claim @registrations.size == held(@history, micros_of(now))

  if now < @latest { panic("the monotonic clock never goes back") }
  @latest = now
  held_before = @registrations.size
  while @registrations.first() is some(oldest) and oldest.expires <= now {
    invariant @registrations.size <= @capacity and has_no_empty_topic(@expiries_by_topic)
    invariant is_queue_of(@registrations.items(), @history, now)
    invariant is_index_of(@expiries_by_topic, @registrations.items(), now)
    invariant is_order_of(@order, @expiries_by_topic) and @order.size <= @capacity

    @registrations.pop_front()
    forget(edit @expiries_by_topic, edit @order, oldest)
  }

  // Waiting for this many spreads the cost, and keeps memory in proportion to what's held.
  expired = @expired_since_shrink + held_before - @registrations.size
  if expired > @registrations.size {
    shrink(edit @expiries_by_topic)
    @registrations.shrink_to_fit()
    @expired_since_shrink = 0
  } else {
    @expired_since_shrink = expired
  }
}

// Returns none if there's room for a registration now. Nothing is evicted to make room.
pub fn Ads.time_until_room(edit self, now: MonotonicTime) -> Period? {
  claim @is_later(old self, now)
  claim (result is none) == @has_room_at(micros_of(now))
  claim if result is some(wait) {
    wait <= @lifetime and every t: Int {
      if t >= micros_of(now) { @has_room_at(t) == (t >= micros_of(now) + wait.micros()) }
    }
  }

  @remove_expired(now)
  if @registrations.size < @capacity { return none }
  wait = (try @registrations.first()).expires - now
  Period.of(wait) else panic("expired registrations were just removed")
}

// Adds or renews an advertisement. Ask `time_until_room` first.
pub fn Ads.add(edit self, topic: Id, advertiser: Endpoint, now: MonotonicTime) {
  proved require @has_room_at(micros_of(now)) and position.is_unmapped(advertiser)
  claim @history == old @history + [Registration { topic, advertiser, expires: now + @lifetime }]
  claim @latest == now and @lifetime == old @lifetime and @capacity == old @capacity

  @remove_expired(now)
  proof order_is_no_larger(@order, @expiries_by_topic, @registrations.items(), now)
  added = Registration { topic, advertiser, expires: now + @lifetime }
  @expiries_by_topic.get_or_insert(topic, Map()).put(advertiser, added.expires)
  _ = @order.put((topic, Position.of(advertiser)), ())
  @registrations.push_back(added)
  @history = proof_only(@history + [added])
}

// Lists a topic's advertisers, apart from the node that's asking. The list starts at a random one,
// so that all get found when they don't fit in one reply.
pub fn Ads.sample(
  edit self,
  topic: Id,
  asker: Endpoint,
  now: MonotonicTime,
  edit rng: Rng,
) -> Advertisers {
  claim @is_later(old self, now)
  claim is_listing(result, @history, topic, asker, now)

  @remove_expired(now)
  expiries = @expiries_by_topic.get(topic) else return []
  if expiries.is_empty() { panic("a topic is removed with its last advertiser") }
  others_from(expiries, rng.below(expiries.size), asker)
}

// Lists a topic's first advertisers after `start`, in order, apart from the node that's asking.
pub fn Ads.page(
  edit self,
  topic: Id,
  start: Position,
  asker: Endpoint,
  now: MonotonicTime,
) -> Advertisers {
  claim @is_later(old self, now)
  claim is_page(result, @history, topic, start, asker, now)

  @remove_expired(now)
  others_after(@order, topic, start, asker)
}

fn others_after(order: Order, topic: Id, start: Position, asker: Endpoint) -> Advertisers {
  proved require order.is_valid()
  claim start.precedes(result)
  claim every advertiser in result {
    advertiser != asker
      and position.is_unmapped(advertiser)
      and order.has((topic, Position.of(advertiser)))
  }

  claim every at: Position {
    if order.has((topic, at)) and start < at and at.endpoint() != asker {
      result.has(at.endpoint()) or (result.size == 16 and Position.of(result[15]) < at)
    }
  }

  var advertisers = List<Endpoint>()
  later = order.iter().greater_than((topic, start))
  spec entries = later.entries()
  proof later.is_ascending_when_valid()
  prove every j in 0..entries.size {
    every i in 0..j { entries[i].key < entries[j].key }
  } by {
    unfold sorted.is_ascending(entries)
  }

  prove every at: Position {
    if order.has((topic, at)) and start < at {
      any entry in entries { entry.key == (topic, at) }
    }
  }

  for done, entry in later {
    invariant done <= entries.size and identical(_rest.remaining(), entries[done..])
    invariant start.precedes(advertisers) and advertisers.size <= 16
    invariant every advertiser in advertisers {
      advertiser != asker
        and position.is_unmapped(advertiser)
        and order.has((topic, Position.of(advertiser)))
    }

    invariant every advertiser in advertisers {
      done > 0 and (topic, Position.of(advertiser)) <= entries[done - 1].key
    }

    invariant every i in 0..done {
      entries[i].key.1.endpoint() == asker or advertisers.has(entries[i].key.1.endpoint())
    }

    prove entry.key == entries[done].key and (topic, start) < entry.key and order.has(entry.key)
    prove done == 0 or entries[done - 1].key < entry.key
    if entry.key.0 != topic or advertisers.size == wire.max_advertisers { break }
    advertiser = entry.key.1.endpoint()
    proof position.an_endpoint_keeps_its_position(entry.key.1)
    prove start.precedes(advertisers + [advertiser])
    if advertiser != asker { advertisers.push(advertiser) }
  }

  advertisers
}

// Lists the keys other than `asker`, going round from position `start`, until a reply is full.
fn others_from(expiries: Map<Endpoint, MonotonicTime>, start: Int, asker: Endpoint) -> Advertisers {
  require 0 <= start < expiries.size
  claim every advertiser in result { advertiser != asker and expiries.has(advertiser) }
  claim has_no_repeats(result)
  claim result.size == 16
    or every advertiser, _ in expiries { advertiser == asker or result.has(advertiser) }

  var advertisers = List<Endpoint>()
  for offset in 0..expiries.size {
    invariant every at in 0..expiries.size {
      is_passed = start <= at < start + offset or at + expiries.size < start + offset
      advertisers.has(expiries.key_at(at)) == (is_passed and expiries.key_at(at) != asker)
    }

    if advertisers.size == wire.max_advertisers { break }
    advertiser = expiries.key_at((start + offset) % expiries.size)
    if advertiser != asker { advertisers.push(advertiser) }
  }

  advertisers
}

spec fn has_no_repeats(listed: [Endpoint]) -> Bool {
  every j in 0..listed.size {
    every i in 0..j { listed[i] != listed[j] }
  }
}

spec fn is_in_order(history: [Registration]) -> Bool {
  every j in 0..history.size {
    every i in 0..j { history[i].expires <= history[j].expires }
  }
}

// The queue is the history, without some at its start that have expired.
spec fn is_queue_of(queue: [Registration], history: [Registration], now: MonotonicTime) -> Bool {
  dropped = history.size - queue.size
  dropped >= 0
    and queue == history[dropped..]
    and every i in 0..dropped { history[i].expires <= now }
}

spec fn expiry_of(index: Expiries, topic: Id, advertiser: Endpoint) -> MonotonicTime? {
  if index.get(topic) is some(expiries) { expiries.get(advertiser) } else { none }
}

spec fn has_no_empty_topic(index: Expiries) -> Bool {
  every topic: Id {
    if index.get(topic) is some(expiries) { not expiries.is_empty() }
  }
}

// The index has only expiries that are in the queue, and none earlier than an unexpired one there.
spec fn is_index_of(index: Expiries, queue: [Registration], now: MonotonicTime) -> Bool {
  (every topic: Id, advertiser: Endpoint {
    if expiry_of(index, topic, advertiser) is some(expires) {
      queue.has(Registration { topic, advertiser, expires })
    }
  })
    and every each in queue {
      each.expires <= now
        or (expiry_of(index, each.topic, each.advertiser) is some(expires)
          and expires >= each.expires)
    }
}

// The order has just the advertisers that the index has.
spec fn is_order_of(order: Order, index: Expiries) -> Bool {
  order.is_valid() and every topic: Id, at: Position {
    order.has((topic, at)) == (expiry_of(index, topic, at.endpoint()) is not none)
  }
}

proof fn order_is_no_larger(
  order: Order,
  index: Expiries,
  queue: [Registration],
  now: MonotonicTime,
) {
  require is_order_of(order, index), is_index_of(index, queue, now)
  claim order.size <= queue.size

  keys = queue.map(each => (each.topic, Position.of(each.advertiser)))

  // Each entry's key is that of some registration in the queue.
  prove every entry in order.entries() { keys.has(entry.key) } by {
    position.an_endpoint_keeps_its_position(entry.key.1)
  }

  pigeonhole(order.entries(), entry => entry.key, keys)
}
