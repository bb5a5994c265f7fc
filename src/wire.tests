import codec

fn endpoint(text: Str) -> Endpoint { addr.parse_endpoint(text) else panic("not an endpoint") }

fn Reply.advertisers(self) -> List<Endpoint> {
  :listed(advertisers) = self
  advertisers
}

test "a request reads back" (request: Request, serial: u64) {
  expect decode(request.encode(serial)) == Message { serial, body: :request(request) }
}

test "a reply reads back, and is no larger than a request" (reply: Reply, serial: u64) {
  datagram = reply.encode(serial)
  expect datagram.size <= request_size

  // ::ffff:1.2.3.4 is another way to write 1.2.3.4, and reads back as that.
  if reply.advertisers().all(each => each.address == each.address.unmapped()) {
    expect decode(datagram) == Message { serial, body: :reply(reply) }
  }
}

test "messages have the layout that README.md gives" {
  expect codec.hex(Request.lookup(Id { words: [1, 2, 3, 4] }).encode(7))
    == "54415231010000000000000007"
      + "0000000000000001000000000000000200000000000000030000000000000004"
      + "00".repeat(275)
  expect codec.hex(Reply.listed([endpoint("10.0.0.1:9000")]).encode(7))
    == "54415231020000000000000007" + "01" + "00000000000000000000ffff0a0000012328"
}

test "a message that's cut short or has bytes left over is refused" {
  reply = Reply.listed([endpoint("10.0.0.1:9000"), endpoint("[2001:db8::1]:1")])
  for datagram in [Request.lookup(Id.of("chat")).encode(1), reply.encode(1)] {
    for size in 0..datagram.size { expect decode(datagram[..size]) is none }
    expect decode(datagram + [0]) is none
  }
}

test "a list of too many advertisers is refused" {
  var datagram = header(:listed, 1)
  datagram.push(max_advertisers + 1)
  datagram.grow_by(18 * (max_advertisers + 1), 0)
  expect decode(datagram) is none
}
