import codec

test "an id is the SHA-256 hash of its name" {
  var bytes = List<u8>()
  Id.of("abc").write(edit bytes)
  expect codec.hex(bytes) == "ba7816bf8f01cfea414140de5dae2223b00361a396177a9cb410ff61f20015ad"
}

test "flipping one bit gives its position, whatever the bits below it" (start: Id, noise: Id) {
  for position in 1..=256 {
    word = 3 - (position - 1) / 64
    bit = u64(1) << ((position - 1) % 64)
    var other = start
    other.words[word] ^= bit | (noise.words[word] & (bit - 1))
    for lower in word + 1..4 { other.words[lower] = noise.words[lower] }
    expect log_distance(start, other) == position
  }
}

test log_distance {
  Id { words: [1, 2, 3, 4] }, Id { words: [1, 2, 3, 4] }                     => 0
  Id { words: [0, 0, 0, 0] }, Id { words: [0, 0, 0, 1] }                     => 1
  Id { words: [0, 0, 0, 9] }, Id { words: [0, 0, 1, 0] }                     => 65
  Id { words: [0, 0, 0, 0] }, Id { words: [0x8000_0000_0000_0000, 0, 0, 0] } => 256
}
