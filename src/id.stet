// The 256-bit ids of nodes and topics.
import cursor { Cursor }
import sha256

// The most significant word comes first.
pub data Id { words: [u64; 4] }

pub fn Id.read(edit input: Cursor) -> Id {
  Id { words: [input.be64(), input.be64(), input.be64(), input.be64()] }
}

pub fn Id.write(self, edit output: List<u8>) {
  for word in @words { output.put_be64(word) }
}

// The SHA-256 hash of a name.
pub fn Id.of(name: Str) -> Id {
  hash = sha256.sha256(name)
  var input = cursor.new(hash)
  Id.read(edit input) catch _ { panic("a hash has 32 bytes") }
}
