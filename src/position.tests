fn written(position: Position) -> List<u8> {
  var output = List<u8>()
  position.write(edit output)
  output
}

test "positions sort as their bytes do" (a: Position, b: Position) {
  for other in [b, Position { ..b, high: a.high }, Position { ..a, port: b.port }] {
    expect (a < other) == (written(a) < written(other))
  }
}
