import codec
import ./scripted { endpoint, with_micros }

fn Reply.advertisers(self) -> List<Endpoint> {
  match self {
    :listed(advertisers) | :registered(_, advertisers) => advertisers
    :ticket(_) => []
  }
}

test "a request reads back" (request: Request, serial: u64) {
  expect decode(request.encode(serial)) == Message { serial, body: :request(request) }
}

test "a reply reads back, and is no larger than a request" (reply: Reply, serial: u64) {
  datagram = reply.encode(serial)
  expect datagram.size <= request_size

  // ::ffff:1.2.3.4 is another way to write 1.2.3.4, and reads back as that.
  if reply.advertisers().all(each => each.address == each.address.unmapped()) {
    expect decode(datagram) == Message { serial, body: :reply(reply) }
  }
}

test "messages have the layout that README.md gives" {
  expect codec.hex(Request.lookup(Id { words: [1, 2, 3, 4] }).encode(7))
    == "54415231010000000000000007"
      + "0000000000000001000000000000000200000000000000030000000000000004"
      + "00".repeat(275)
  start = Position.of(endpoint("10.0.0.1:9000"))
  expect codec.hex(Request.page(Id { words: [1, 2, 3, 4] }, start).encode(7))
    == "54415231060000000000000007"
      + "0000000000000001000000000000000200000000000000030000000000000004"
      + "00000000000000000000ffff0a0000012328"
      + "00".repeat(257)
  expect codec.hex(Reply.listed([endpoint("10.0.0.1:9000")]).encode(7))
    == "54415231020000000000000007" + "01" + "00000000000000000000ffff0a0000012328"
  expect codec.hex(Request.register(Id.of("chat")).encode(7)).starts_with("5441523103")
  expect codec.hex(Reply.registered(1ms, []).encode(7))
    == "54415231040000000000000007" + "00000000000003e8" + "00"
  expect codec.hex(Reply.ticket(1ms).encode(7)) == "54415231050000000000000007" + "00000000000003e8"
}

test "a message that's cut short or has bytes left over is refused" {
  reply = Reply.registered(1s, [endpoint("10.0.0.1:9000"), endpoint("[2001:db8::1]:1")])
  page = Request.page(Id.of("chat"), position.zeros)
  for datagram in [Request.lookup(Id.of("chat")).encode(1), page.encode(1), reply.encode(1)] {
    for size in 0..datagram.size { expect decode(datagram[..size]) is none }
    expect decode(datagram + [0]) is none
  }
}

test "a datagram of another protocol, or of an unknown kind, is refused" {
  var datagram = Request.lookup(Id.of("chat")).encode(1)
  (at, byte) = each((0, u8('t')), (3, u8('2')), (4, u8(0)), (4, u8(7)))
  datagram[at] = byte
  expect decode(datagram) is none
}

test "a list of too many advertisers is refused" {
  var datagram = header(:listed, 1)
  datagram.push(max_advertisers + 1)
  datagram.grow_by(18 * (max_advertisers + 1), 0)
  expect decode(datagram) is none
}

test "a reply's time is read as it was sent up to the limit, and over that the reply is refused" (
  reply: Reply,
  drawn: u64,
) {
  limit: u64 = 1_000_000_000_000_000
  micros = each(drawn, drawn % (2 * limit), limit, limit + 1)
  if reply is :listed(_) { return }
  match decode(with_micros(reply.encode(7), micros))?.body {
    some(:reply(:ticket(time) | :registered(time, _))) =>
      expect micros <= limit and time.micros() == micros
    else => expect micros > limit
  }
}

test "a wait that's too long to represent is refused" {
  expect decode(header(:ticket, 1) + each(u64(1) << 62, u64.max_value()).be_bytes()) is none
}
