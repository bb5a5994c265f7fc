test "the time runs from the first request, and later ones don't extend it" {
  var allowance = Allowance.new(1s)
  first = Clock.monotonic() + 1h
  expect allowance.admit(first) and allowance.admit(first + 999_999us)
  expect not allowance.admit(first + 1s) and not allowance.admit(first + 1500ms)
}

test "with no length, every request is admitted" {
  var allowance = Allowance.new(none)
  first = Clock.monotonic()
  expect allowance.admit(first) and allowance.admit(first + 1000h)
}
