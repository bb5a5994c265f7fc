// The advertisements that other nodes have registered here.
import addr { Endpoint }
import random { Rng }
import ./id { Id }
import ./wire { Advertisers, Period }

data Registration { topic: Id, advertiser: Endpoint, expires: MonotonicTime }

// `registrations` is in order of expiry, since all have the same lifetime and `now` never goes
// back. A renewal leaves the earlier registration there, so both count toward `capacity`.
pub type Ads {
  pub readonly lifetime: Period,
  capacity: Size,
  expiries_by_topic: Map<Id, Map<Endpoint, MonotonicTime>> = Map(),
  registrations: Deque<Registration> = Deque(),
}

pub fn Ads.new(lifetime: Period, capacity: Size) -> Ads { Ads { lifetime, capacity } }

fn Ads.remove_expired(edit self, now: MonotonicTime) {
  while @registrations.first() is some(oldest) and oldest.expires <= now {
    @registrations.pop_front()

    // Of two registrations that expire together, the first has already removed the advertiser.
    edit expiries = @expiries_by_topic.get(oldest.topic) else continue
    if expiries.get(oldest.advertiser) == oldest.expires { expiries.swap_remove(oldest.advertiser) }
    if expiries.is_empty() { @expiries_by_topic.swap_remove(oldest.topic) }
  }
}

// Returns none if there's room for a registration now. Nothing is evicted to make room.
pub fn Ads.time_until_room(edit self, now: MonotonicTime) -> Period? {
  @remove_expired(now)
  if @registrations.size < @capacity { return none }
  wait = (try @registrations.first()).expires - now
  Period.of(wait) else panic("expired registrations were just removed")
}

// Adds or renews an advertisement. Ask `time_until_room` first.
pub fn Ads.add(edit self, topic: Id, advertiser: Endpoint, now: MonotonicTime) {
  expires = now + @lifetime
  @expiries_by_topic.get_or_insert(topic, Map()).put(advertiser, expires)
  @registrations.push_back(Registration { topic, advertiser, expires })
}

// Lists a topic's advertisers, apart from the node that's asking. The list starts at a random one,
// so that all get found when they don't fit in one reply.
pub fn Ads.sample(
  edit self,
  topic: Id,
  asker: Endpoint,
  now: MonotonicTime,
  edit rng: Rng,
) -> Advertisers {
  @remove_expired(now)
  expiries = @expiries_by_topic.get(topic) else return []
  if expiries.is_empty() { panic("a topic is removed with its last advertiser") }
  start = rng.below(expiries.size)
  var advertisers = List<Endpoint>()
  for offset in 0..expiries.size {
    if advertisers.size == wire.max_advertisers { break }
    advertiser = expiries.key_at((start + offset) % expiries.size)
    if advertiser != asker { advertisers.push(advertiser) }
  }

  advertisers
}
