import codec

test "an id is the SHA-256 hash of its name" {
  var bytes = List<u8>()
  Id.of("abc").write(edit bytes)
  expect codec.hex(bytes) == "ba7816bf8f01cfea414140de5dae2223b00361a396177a9cb410ff61f20015ad"
}
