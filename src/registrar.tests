import rate_limit { WindowLimit }
import ./id { Id }
import ./position

const chat = Id.of("chat")

fn node(address: u32, port: u16 = 1) -> Endpoint { Endpoint { address: :v4(address), port } }

// Each source may register once in 10 s, and an advertisement lasts 60 s.
fn new_registrar(capacity: Size) -> Registrar {
  windows = Windows.new(WindowLimit { n: 1, per: 10s }, max_sources: 9)
  Registrar.new(Ads.new(60s, capacity), windows, seed: 1)
}

test "an address has one window, whatever the port or the topic" {
  var registrar = new_registrar(capacity: 9)
  now = Clock.monotonic()
  expect registrar.answer(:register(chat), node(1), now) == :registered(60s, [])
  expect registrar.answer(:register(chat), node(1, port: 2), now) == :ticket(10s)
  expect registrar.answer(:register(Id.of("mail")), node(1), now) == :ticket(10s)

  mapped = Endpoint { address: :v6(0, 0xffff_0000_0001), port: 1 }
  expect registrar.answer(:register(chat), mapped, now) == :ticket(10s)
  expect registrar.answer(:register(chat), node(2), now) == :registered(60s, [node(1)])
}

test "a source that was given a ticket isn't advertised, and can still look up" {
  var registrar = new_registrar(capacity: 9)
  now = Clock.monotonic()
  _ = registrar.answer(:register(Id.of("mail")), node(1), now)
  expect registrar.answer(:register(chat), node(1), now) is :ticket(_)
  expect registrar.answer(:lookup(chat), node(2), now) == :listed([])
  expect registrar.answer(:lookup(Id.of("mail")), node(1, port: 2), now) == :listed([node(1)])
}

test "a full node's ticket waits for both room and the source's window" {
  var registrar = new_registrar(capacity: 2)
  start = Clock.monotonic()
  _ = registrar.answer(:register(chat), node(1), start)
  _ = registrar.answer(:register(chat), node(2), start + 20s)
  expect registrar.answer(:register(chat), node(3), start + 20s) == :ticket(40s)
  expect registrar.answer(:register(chat), node(3), start + 79s) is :registered(_, _)

  // There's room in 1 s, but node 3's window is closed for another 10 s.
  expect registrar.answer(:register(chat), node(3), start + 79s) == :ticket(10s)
  expect registrar.answer(:register(chat), node(3), start + 89s) is :registered(_, _)
}

test "an advertisement is found to the last microsecond of its latest renewal" {
  var registrar = new_registrar(capacity: 9)
  start = Clock.monotonic()
  for time in [start, start + 30s] { _ = registrar.answer(:register(chat), node(1), time) }

  // This one gets a ticket, so it renews nothing.
  expect registrar.answer(:register(chat), node(1), start + 31s) is :ticket(_)
  expect registrar.answer(:lookup(chat), node(2), start + 90s - 1us) == :listed([node(1)])
  expect registrar.answer(:lookup(chat), node(2), start + 90s) == :listed([])
}

test "a page is never throttled, and uses no window" {
  var registrar = new_registrar(capacity: 2)
  now = Clock.monotonic()
  page = Request.page(chat, position.zeros)
  expect registrar.answer(page, node(1), now) == :listed([])
  for address in [u32(1), 2] {
    expect registrar.answer(:register(chat), node(address), now) is :registered(_, _)
  }

  // This source's window is closed, and the node is full.
  expect registrar.answer(page, node(1), now) == :listed([node(2)])
}

test "an IPv4-mapped sender is the same advertiser and the same asker" {
  var registrar = new_registrar(capacity: 9)
  start = Clock.monotonic()
  page = Request.page(chat, position.zeros)
  mapped = Endpoint { address: :v6(0, 0xffff_0000_0001), port: 1 }
  _ = registrar.answer(:register(chat), node(1), start)
  expect registrar.answer(:register(chat), mapped, start + 30s) == :registered(60s, [])
  expect registrar.answer(page, mapped, start + 60s) == :listed([])
  expect registrar.answer(page, node(2), start + 60s) == :listed([node(1)])
}
