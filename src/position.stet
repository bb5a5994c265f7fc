// The order in which pages list advertisers.
import addr { Addr, Endpoint }
import cursor { Cursor }

// The 18 bytes that an advertiser is written as, though they needn't be any advertiser's.
pub data Position { high: u64, low: u64, port: u16 }
pub Position is Ordered

pub const zeros = Position { high: 0, low: 0, port: 0 }

// ::ffff:1.2.3.4 is another way to write 1.2.3.4, and has the same position.
pub spec fn is_unmapped(endpoint: Endpoint) -> Bool {
  endpoint.address == endpoint.address.unmapped()
}

pub fn Position.of(endpoint: Endpoint) -> Position {
  claim if is_unmapped(endpoint) { result.endpoint() == endpoint }

  (high, low) = match endpoint.address {
    :v4(number) => (u64(0), 0xffff_0000_0000 | u64(number))
    :v6(first, last) => (first, last)
  }

  Position { high, low, port: endpoint.port }
}

pub fn Position.endpoint(self) -> Endpoint {
  Endpoint { address: Addr.v6(@high, @low).unmapped(), port: @port }
}

// Whether these are strictly ascending, and all come after this position.
pub spec fn Position.precedes(self, listed: [Endpoint]) -> Bool {
  every j in 0..listed.size {
    self < Position.of(listed[j])
      and every i in 0..j { Position.of(listed[i]) < Position.of(listed[j]) }
  }
}

pub fn Position.can_start(self, page: [Endpoint]) -> Bool {
  claim result == @precedes(page)

  var previous = self
  for advertiser in page {
    next = Position.of(advertiser)
    if next <= previous { return false }
    previous = next
  }

  true
}

pub spec fn Position.bytes(self) -> List<u8> {
  big_endian_bytes(Int(@high), 8) + big_endian_bytes(Int(@low), 8) + big_endian_bytes(Int(@port), 2)
}

pub fn Position.read(edit input: Cursor) -> Position {
  claim every position: Position {
    if (old input.rest).starts_with(position.bytes()) {
      succeeds and result == position and old input.rest == position.bytes() + input.rest
    }
  }

  Position { high: input.be64(), low: input.be64(), port: input.be16() }
}

pub fn Position.write(self, edit output: List<u8>) {
  claim output == old output + @bytes()

  output.put_be64(@high)
  output.put_be64(@low)
  output.put_be16(@port)
}

pub proof fn an_endpoint_keeps_its_position(position: Position) {
  claim Position.of(position.endpoint()) == position and is_unmapped(position.endpoint())
}
