test "the time runs from the first request, and later ones don't extend it" {
  var timer = ReadTimer.new(1s)
  first = Clock.monotonic() + 1h
  expect timer.admit(first) and timer.admit(first + 999_999us)
  expect not timer.admit(first + 1s) and not timer.admit(first + 1500ms)
}

test "with no length, every request is admitted" {
  var timer = ReadTimer.new(none)
  first = Clock.monotonic()
  expect timer.admit(first) and timer.admit(first + 1000h)
}
