// The 256-bit ids of nodes and topics.
import cursor { Cursor }
import sha256

// The most significant word comes first.
pub data Id { words: [u64; 4] }
pub Id is Ordered

pub spec fn Id.bytes(self) -> List<u8> {
  big_endian_bytes(Int(@words[0]), 8)
    + big_endian_bytes(Int(@words[1]), 8)
    + big_endian_bytes(Int(@words[2]), 8)
    + big_endian_bytes(Int(@words[3]), 8)
}

pub fn Id.read(edit input: Cursor) -> Id {
  claim every id: Id {
    if (old input.rest).starts_with(id.bytes()) {
      succeeds and result == id and old input.rest == id.bytes() + input.rest
    }
  }

  Id { words: [input.be64(), input.be64(), input.be64(), input.be64()] }
}

pub fn Id.write(self, edit output: List<u8>) {
  claim output == old output + @bytes()

  for word in @words { output.put_be64(word) }
}

// The SHA-256 hash of a name.
pub fn Id.of(name: Str) -> Id {
  hash = sha256.sha256(name)
  var input = cursor.new(hash)
  Id.read(edit input) catch _ { panic("a hash has 32 bytes") }
}

// As a sort key, this puts ids in order of their distance from `other`.
pub fn Id.xor(self, other: Id) -> [u64; 4] {
  [
    @words[0] ^ other.words[0],
    @words[1] ^ other.words[1],
    @words[2] ^ other.words[2],
    @words[3] ^ other.words[3],
  ]
}

pub proof fn xor_is_one_to_one(a: Id, b: Id, other: Id) {
  claim if a.xor(other) == b.xor(other) { a == b }
}

// Positions count from 1 at the lowest bit, which leaves 0 for equal ids.
pub type Distance = Int where 0 <= it <= 256

spec fn Id.bit(self, position: Int) -> u64 {
  if not (1 <= position <= 256) { return 0 }
  (@words[3 - (position - 1) / 64] >> ((position - 1) % 64)) & 1
}

// The position of the highest bit in which two ids differ.
pub fn log_distance(a: Id, b: Id) -> Distance {
  claim (result == 0) == (a == b)
  claim result == 0 or a.bit(result) != b.bit(result)
  claim every position in result + 1..=256 { a.bit(position) == b.bit(position) }

  for i in 0..4 {
    invariant every j in 0..i { a.words[j] == b.words[j] }

    difference = a.words[i] ^ b.words[i]
    if difference != 0 {
      prove every shift in difference.bit_width()..64 {
        ((a.words[i] >> shift) & 1) == ((b.words[i] >> shift) & 1)
      }

      return 64 * (3 - i) + difference.bit_width()
    }
  }

  0
}

pub proof fn log_distance_is_symmetric(a: Id, b: Id) {
  claim log_distance(a, b) == log_distance(b, a)
}
