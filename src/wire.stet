// The datagrams that nodes exchange. README.md gives their layout.
import addr { Endpoint }
import cursor { Cursor }
import ./id { Id }
import ./position { Position }

const magic: [u8] = "TAR1"

// A sender's address can be forged, so every request is padded to the size of the largest reply.
// Nobody can then use a node to send a victim more bytes than they sent themselves.
pub const request_size = 320
pub const max_advertisers = 16
pub const max_period = 1_000_000_000s

pub type Advertisers = List<Endpoint> where it.size <= max_advertisers
pub type Period = Duration where 0s <= it <= max_period
pub type Request = lookup(topic: Id) | register(topic: Id) | page(topic: Id, start: Position)

pub spec fn Request.topic(self) -> Id {
  match self {
    :lookup(topic) | :register(topic) | :page(topic, _) => topic
  }
}

// A ticket has no list of advertisers, so it can't be mistaken for an empty one.
pub type Reply =
  | listed(Advertisers)
  | registered(lifetime: Period, others: Advertisers)
  | ticket(wait: Period)

pub type Body = request(Request) | reply(Reply)

// A reply has the same serial number as its request.
pub data Message { serial: u64, body: Body }

table Kind   | code: u8 {
  lookup     | 1
  listed     | 2
  register   | 3
  registered | 4
  ticket     | 5
  page       | 6
}

pub data Malformed {}

fn header(kind: Kind, serial: u64) -> List<u8> {
  claim result == header_bytes(kind, serial)

  var output = copy magic
  output.push(kind.code)
  output.put_be64(serial)
  output
}

pub fn Request.encode(self, serial: u64) -> List<u8> {
  claim result.size == request_size and result.starts_with(@bytes(serial))

  (kind, topic) = match self {
    :lookup(id) => (Kind.lookup, id)
    :register(id) => (Kind.register, id)
    :page(id, _) => (Kind.page, id)
  }

  var output = header(kind, serial)
  topic.write(edit output)
  if self is :page(_, start) { start.write(edit output) }
  output.grow_to(request_size, 0)
  output
}

pub fn Reply.encode(self, serial: u64) -> List<u8> {
  claim result.size <= request_size
  claim result == @bytes(serial)

  match self {
    :listed(advertisers) => header(:listed, serial) + encode_advertisers(advertisers)
    :registered(lifetime, others) =>
      header(:registered, serial) + encode_duration(lifetime) + encode_advertisers(others)
    :ticket(wait) => header(:ticket, serial) + encode_duration(wait)
  }
}

// It's in microseconds, as a Duration is, so a ticket's wait is never rounded down.
fn encode_duration(duration: Period) -> List<u8> {
  claim result == duration_bytes(duration)

  copy u64(duration.micros()).be_bytes()[..]
}

fn read_duration(edit input: Cursor) -> Period {
  claim every duration: Period {
    if (old input.rest).starts_with(duration_bytes(duration)) {
      succeeds and result == duration and old input.rest == duration_bytes(duration) + input.rest
    }
  }

  micros = Int.of(input.be64()) else fail Malformed {}
  duration = Duration.checked_from_micros(micros) else fail Malformed {}
  Period.of(duration) else fail Malformed {}
}

fn write_endpoint(edit output: List<u8>, endpoint: Endpoint) {
  claim output == old output + endpoint_bytes(endpoint)

  Position.of(endpoint).write(edit output)
}

fn read_endpoint(edit input: Cursor) -> Endpoint {
  claim every endpoint: Endpoint {
    if (old input.rest).starts_with(endpoint_bytes(endpoint))
        and endpoint.address == endpoint.address.unmapped() {
      succeeds and result == endpoint and old input.rest == endpoint_bytes(endpoint) + input.rest
    }
  }

  Position.read(edit input).endpoint()
}

fn encode_advertisers(advertisers: Advertisers) -> List<u8> {
  claim result == advertisers_bytes(advertisers) and result.size == 1 + 18 * advertisers.size

  var output: List<u8> = [u8(advertisers.size)]
  for i, advertiser in advertisers {
    invariant output == [u8(advertisers.size)] + advertisers[..i].flat_map(endpoint_bytes)

    write_endpoint(edit output, advertiser)
  }

  output
}

fn read_advertisers(edit input: Cursor) -> Advertisers {
  claim every sent: Advertisers {
    if (old input.rest).starts_with(advertisers_bytes(sent)) and are_unmapped(sent) {
      succeeds and result == sent and old input.rest == advertisers_bytes(sent) + input.rest
    }
  }

  count = input.u8()
  var advertisers = List<Endpoint>()
  for i in 0..Int(count) {
    invariant every sent: Advertisers {
      if (old input.rest).starts_with(advertisers_bytes(sent)) and are_unmapped(sent) {
        count == sent.size
          and advertisers == sent[..i]
          and old input.rest == [count] + sent[..i].flat_map(endpoint_bytes) + input.rest
      }
    }

    advertisers.push(read_endpoint(edit input))
  }

  Advertisers.of(advertisers) else fail Malformed {}
}

fn read_header(edit input: Cursor) -> (Kind, u64) {
  claim every kind: Kind, serial: u64 {
    if (old input.rest).starts_with(header_bytes(kind, serial)) {
      succeeds
        and result == (kind, serial)
        and old input.rest == header_bytes(kind, serial) + input.rest
    }
  }

  if input.bytes(magic.size) != magic { fail Malformed {} }
  code = input.u8()
  found = Kind.all.first_where(each => each.code == code) else fail Malformed {}
  (found, input.be64())
}

fn read_message(edit input: Cursor) -> Message {
  claim every request: Request, sent: u64 {
    if (old input.rest).starts_with(request.bytes(sent)) {
      succeeds and result == Message { serial: sent, body: :request(request) }
    }
  }

  claim every reply: Reply, sent: u64 {
    if old input.rest == reply.bytes(sent) and reply.is_unmapped() {
      succeeds and result == Message { serial: sent, body: :reply(reply) } and input.rest.is_empty()
    }
  }

  (kind, serial) = read_header(edit input)
  body: Body = match kind {
    :lookup => :request(:lookup(Id.read(edit input)))
    :register => :request(:register(Id.read(edit input)))
    :page => :request(:page(Id.read(edit input), Position.read(edit input)))
    :listed => :reply(:listed(read_advertisers(edit input)))
    :registered => :reply(:registered(read_duration(edit input), read_advertisers(edit input)))
    :ticket => :reply(:ticket(read_duration(edit input)))
  }

  Message { serial, body }
}

// Returns none for anything that isn't a whole message.
pub fn decode(datagram: [u8]) -> Message? {
  claim never panics
  claim if result is some(message) and message.body is :request(_) { datagram.size == request_size }

  // A reply only gets through with the time that it was sent with, and within the protocol's limit.
  claim if result?.body is some(:reply(:ticket(time) | :registered(time, _))) {
    datagram.be64(13) is some(sent) and sent == time.micros() and sent <= 1_000_000_000_000_000
  }

  var input = cursor.new(datagram)
  message = read_message(edit input) catch _ { return none }
  is_whole = match message.body {
    :request(_) => datagram.size == request_size
    :reply(_) => input.is_at_end()
  }

  if is_whole { message } else { none }
}

pub proof fn a_request_reads_back(request: Request, serial: u64) {
  claim decode(request.encode(serial)) == Message { serial, body: :request(request) }
}

// This covers every ticket, so its wait is never shortened on the way.
pub proof fn a_reply_reads_back(reply: Reply, serial: u64) {
  require reply.is_unmapped()
  claim decode(reply.encode(serial)) == Message { serial, body: :reply(reply) }
}

// ::ffff:1.2.3.4 is another way to write 1.2.3.4, and reads back as that.
pub spec fn Reply.is_unmapped(self) -> Bool {
  match self {
    :listed(advertisers) | :registered(_, advertisers) => are_unmapped(advertisers)
    :ticket(_) => true
  }
}

spec fn are_unmapped(advertisers: [Endpoint]) -> Bool {
  every each in advertisers { each.address == each.address.unmapped() }
}

// The bytes of each part of a message. A part's writer claims to write those, and its reader claims
// that if they come next, it returns the same value and moves past them.
spec fn header_bytes(kind: Kind, serial: u64) -> List<u8> {
  magic + [kind.code] + big_endian_bytes(Int(serial), 8)
}

spec fn duration_bytes(duration: Period) -> List<u8> { big_endian_bytes(duration.micros(), 8) }

spec fn endpoint_bytes(endpoint: Endpoint) -> List<u8> {
  address = match endpoint.address {
    :v4(number) => big_endian_bytes(0, 8) + big_endian_bytes(0xffff_0000_0000 + Int(number), 8)
    :v6(high, low) => big_endian_bytes(Int(high), 8) + big_endian_bytes(Int(low), 8)
  }

  address + big_endian_bytes(Int(endpoint.port), 2)
}

spec fn advertisers_bytes(advertisers: Advertisers) -> List<u8> {
  [u8(advertisers.size)] + advertisers.flat_map(endpoint_bytes)
}

// This leaves out the padding.
spec fn Request.bytes(self, serial: u64) -> List<u8> {
  match self {
    :lookup(topic) => header_bytes(:lookup, serial) + topic.bytes()
    :register(topic) => header_bytes(:register, serial) + topic.bytes()
    :page(topic, start) => header_bytes(:page, serial) + topic.bytes() + start.bytes()
  }
}

spec fn Reply.bytes(self, serial: u64) -> List<u8> {
  match self {
    :listed(advertisers) => header_bytes(:listed, serial) + advertisers_bytes(advertisers)
    :registered(lifetime, others) =>
      header_bytes(:registered, serial) + duration_bytes(lifetime) + advertisers_bytes(others)
    :ticket(wait) => header_bytes(:ticket, serial) + duration_bytes(wait)
  }
}
