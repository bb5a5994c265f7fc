// The datagrams that nodes exchange. README.md gives their layout.
import addr { Endpoint }
import cursor { Cursor }
import ./id { Id }

const magic: [u8] = "TAR1"

// A sender's address can be forged, so every request is padded to the size of the largest reply.
// Nobody can then use a node to send a victim more bytes than they sent themselves.
pub const request_size = 320
pub const max_advertisers = 16

pub type Advertisers = List<Endpoint> where it.size <= max_advertisers
pub type Period = Duration where it >= 0s
pub type Request = lookup(topic: Id) | register(topic: Id)

// A ticket has no list of advertisers, so it can't be mistaken for an empty one.
pub type Reply =
  | listed(Advertisers)
  | registered(lifetime: Period, others: Advertisers)
  | ticket(wait: Period)

pub type Body = request(Request) | reply(Reply)

// A reply has the same serial number as its request.
pub data Message { serial: u64, body: Body }

table Kind   | code: u8 {
  lookup     | 1
  listed     | 2
  register   | 3
  registered | 4
  ticket     | 5
}

pub data Malformed {}

fn header(kind: Kind, serial: u64) -> List<u8> {
  var output = copy magic
  output.push(kind.code)
  output.put_be64(serial)
  output
}

pub fn Request.encode(self, serial: u64) -> List<u8> {
  (kind, topic) = match self {
    :lookup(id) => (Kind.lookup, id)
    :register(id) => (Kind.register, id)
  }

  var output = header(kind, serial)
  topic.write(edit output)
  output.grow_to(request_size, 0)
  output
}

pub fn Reply.encode(self, serial: u64) -> List<u8> {
  claim result.size <= request_size

  match self {
    :listed(advertisers) => header(:listed, serial) + encode_advertisers(advertisers)
    :registered(lifetime, others) =>
      header(:registered, serial) + encode_duration(lifetime) + encode_advertisers(others)
    :ticket(wait) => header(:ticket, serial) + encode_duration(wait)
  }
}

// It's in microseconds, as a Duration is, so a ticket's wait is never rounded down.
fn encode_duration(duration: Period) -> List<u8> { copy u64(duration.micros()).be_bytes()[..] }

fn read_duration(edit input: Cursor) -> Period {
  micros = Int.of(input.be64()) else fail Malformed {}
  Duration.checked_from_micros(micros) else fail Malformed {}
}

fn encode_advertisers(advertisers: Advertisers) -> List<u8> {
  var output: List<u8> = [u8(advertisers.size)]
  for advertiser in advertisers {
    (high, low) = match advertiser.address {
      :v4(number) => (u64(0), 0xffff_0000_0000 | u64(number))
      :v6(first, last) => (first, last)
    }

    output.put_be64(high)
    output.put_be64(low)
    output.put_be16(advertiser.port)
  }

  output
}

fn read_advertisers(edit input: Cursor) -> Advertisers {
  var advertisers = List<Endpoint>()
  for _ in 0..input.u8() {
    address = addr.Addr.v6(input.be64(), input.be64()).unmapped()
    advertisers.push(Endpoint { address, port: input.be16() })
  }

  Advertisers.of(advertisers) else fail Malformed {}
}

fn read_message(edit input: Cursor) -> Message {
  if input.bytes(magic.size) != magic { fail Malformed {} }
  code = input.u8()
  kind = Kind.all.first_where(kind => kind.code == code) else fail Malformed {}
  serial = input.be64()
  body: Body = match kind {
    :lookup => :request(:lookup(Id.read(edit input)))
    :register => :request(:register(Id.read(edit input)))
    :listed => :reply(:listed(read_advertisers(edit input)))
    :registered => :reply(:registered(read_duration(edit input), read_advertisers(edit input)))
    :ticket => :reply(:ticket(read_duration(edit input)))
  }

  Message { serial, body }
}

// Returns none for anything that isn't a whole message.
pub fn decode(datagram: [u8]) -> Message? {
  claim if result is some(message) and message.body is :request(_) { datagram.size == request_size }

  var input = cursor.new(datagram)
  message = read_message(edit input) catch _ { return none }
  is_whole = match message.body {
    :request(_) => datagram.size == request_size
    :reply(_) => input.is_at_end()
  }

  if is_whole { message } else { none }
}
