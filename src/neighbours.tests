const asked = Endpoint { address: :v4(1), port: 1 }
const chat = Id.of("chat")

test "only the first fitting reply from the node that was asked counts" {
  var calls = OpenCalls.new()
  calls.open(7, asked, :register(chat))
  calls.deliver(8, asked, :ticket(1s))
  calls.deliver(7, Endpoint { ..asked, port: 2 }, :ticket(2s))
  calls.deliver(7, Endpoint { ..asked, address: :v4(2) }, :ticket(3s))
  calls.deliver(7, asked, :listed([]))
  expect not calls.is_answered(7)

  calls.deliver(7, asked, :ticket(4s))
  calls.deliver(7, asked, :registered(60s, []))
  expect calls.is_answered(7)
  expect calls.close(7) == :ticket(4s)
}

test "a lookup isn't answered by a registration's reply" {
  var calls = OpenCalls.new()
  calls.open(7, asked, :lookup(chat))
  calls.deliver(7, asked, :registered(60s, []))
  expect calls.close(7) is none
}

test "a late reply leaves nothing behind" {
  var calls = OpenCalls.new()
  calls.open(7, asked, :lookup(chat))
  expect calls.close(7) is none
  calls.deliver(7, asked, :listed([]))
  expect calls.by_serial.is_empty()
}
