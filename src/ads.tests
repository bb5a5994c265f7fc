import sim

type Topic = chat | mail
type Port = u16 where it <= 3
type Pause = Int where 0 <= it <= 11
type Step = register(Topic, Port) | wait(seconds: Pause)

fn node(port: u16) -> Endpoint { Endpoint { address: :v4(1), port } }

test "advertisements agree with a plain list of registrations" (steps: List<Step>) {
  var ads = Ads.new(10s, capacity: 4), rng = random.new(1), now = Clock.monotonic()
  var model = List<(Topic, u16, MonotonicTime)>()
  for step in steps {
    match step {
      :wait(seconds) => {
        now += seconds * 1s
        model.retain(((_, _, registered)) => now - registered < 10s)
      }
      :register(topic, port) => if model.size < 4 {
        expect ads.time_until_room(now) is none
        ads.add(Id.of(topic.name), node(port), now)
        model.push((topic, port, now))
      } else {
        expect ads.time_until_room(now) == model[0].2 + 10s - now
      }
    }

    for topic in Topic.all {
      listed = ads.sample(Id.of(topic.name), node(0), now, edit rng)
      others = [u16(1), 2, 3].filter(port => model.any(ad => ad.0 == topic and ad.1 == port))
      expect listed.map(advertiser => advertiser.port).sorted() == others
      expect ads.page(Id.of(topic.name), position.zeros, node(0), now) == others.map(node)
    }

    if model.is_empty() {
      expect ads.expiries_by_topic.is_empty() and ads.order.is_empty()
    }
  }
}

test "every advertiser of a crowded topic gets listed" {
  var ads = Ads.new(10s, capacity: 100), rng = random.new(1), seen = Set<Endpoint>()
  now = Clock.monotonic()
  for port in 0..=40 { ads.add(Id.of("chat"), node(u16(port)), now) }
  for _ in 0..30 {
    listed = ads.sample(Id.of("chat"), node(0), now, edit rng)
    expect Set.of(listed).size == 16
    seen.extend(listed)
  }

  expect seen.size == 40 and not seen.has(node(0))
}

test "pages go by an advertiser's bytes, so IPv4 comes between some IPv6 addresses" {
  ascending = [
    "[::1]:9", "9.0.0.1:255", "9.0.0.1:256", "10.0.0.0:1", "[::1:0:0:0]:1", "[1::]:0",
  ].map(text => addr.parse_endpoint(text) else panic("not an endpoint"))

  var ads = Ads.new(10s, capacity: 9)
  now = Clock.monotonic()
  for advertiser in reverse ascending { ads.add(Id.of("chat"), advertiser, now) }
  expect ads.page(Id.of("chat"), position.zeros, node(0), now) == ascending
  for i, start in ascending {
    expect ads.page(Id.of("chat"), Position.of(start), node(0), now) == ascending[i + 1..]
  }
}

// Some neighbouring ports register for a topic, and then time passes.
type Span = Int where 0 <= it <= 50
data Burst { topic: Topic, first: Span, count: Span, seconds: Port }
type Bursts = List<Burst> where it.size <= 4
type Meanwhile = List<Bursts> where it.size <= 7

test "a reading lists once each advertiser that stays live, whoever comes and goes" (
  at_first: Bursts,
  meanwhile: Meanwhile,
  asker: Span,
) {
  var ads = Ads.new(10s, capacity: 2000), now = Clock.monotonic()
  var expiries = Map<Int, MonotonicTime>(), stayed = List.filled_by(100, port => port)
  var listed = List<Int>(), start = position.zeros
  for turn in 0..8 {
    for burst in if turn == 0 { at_first[..] } else { meanwhile.get(turn - 1) else [] } {
      for port in reverse burst.first..burst.first + burst.count {
        ads.add(Id.of(burst.topic.name), node(u16(port)), now)
        if burst.topic is :chat { expiries[port] = now + 10s }
      }

      now += Int(burst.seconds) * 1s
    }

    live = expiries.keys().filter(port => port != asker and now < expiries[port]).sorted()
    stayed.retain(port => live.has(port))
    page = ads.page(Id.of("chat"), start, node(u16(asker)), now)
    ports = page.map(advertiser => Int(advertiser.port))
    expect ports == live.filter(port => port > (listed.last() else -1)).first_items(16)

    listed.append(ports)
    if page.size < 16 {
      expect stayed.all(port => listed.count(each => each == port) == 1)
      return
    }

    start = Position.of(page[15])
  }

  panic("100 advertisers fit in 7 pages")
}

// A copy of a Map has as large a table, so this counts the room that expired entries left too.
fn memory_of(ads: Ads) -> Int {
  var copies = List<Ads>()
  sim.bytes_allocated(() => copies.push(copy ads))
}

// Registers this many advertisers for a topic, and waits until they've expired. One advertiser
// of each topic from 0 to `topic` renews meanwhile.
fn come_and_go(edit ads: Ads, topic: Int, crowd: Int, edit now: MonotonicTime) {
  for port in 1..=crowd { ads.add(Id.of("{topic}"), node(u16(port)), now) }
  for _ in 0..2 {
    for kept in 0..=topic { ads.add(Id.of("{kept}"), node(0), now) }
    now += ads.lifetime / 2
  }

  expect ads.time_until_room(now) is none
}

test "a topic that was crowded gives its memory back, though one advertiser stays" {
  var ads = Ads.new(10s, capacity: 1100), now = Clock.monotonic()
  come_and_go(edit ads, topic: 0, crowd: 1000, edit now)
  before = memory_of(ads)
  for topic in 1..=20 { come_and_go(edit ads, topic, crowd: 1000, edit now) }
  expect memory_of(ads) - before < 20 * 1000
}

type Crowd = Int where 0 <= it <= 400
type Crowds = List<Crowd> where it.size <= 30

test "memory goes by the registrations that are held, whatever came before" (crowds: Crowds) {
  var ads = Ads.new(10s, capacity: 500), now = Clock.monotonic()
  for topic, crowd in crowds {
    come_and_go(edit ads, topic, crowd, edit now)
    expect memory_of(ads) <= 1000 * (ads.registrations.size + 1)
  }
}
