import ./position { Position }
import ./scripted { chat }

const asked = Endpoint { address: :v4(1), port: 1 }

test "only the first fitting reply from the node that was asked counts" {
  var calls = OpenCalls.new()
  calls.open(7, asked, :register(chat))
  calls.deliver(8, asked, :ticket(1s))
  calls.deliver(7, Endpoint { ..asked, port: 2 }, :ticket(2s))
  calls.deliver(7, Endpoint { ..asked, address: :v4(2) }, :ticket(3s))
  calls.deliver(7, asked, :listed([]))
  expect not calls.is_answered(7)

  calls.deliver(7, asked, :ticket(4s))
  calls.deliver(7, asked, :registered(60s, []))
  expect calls.is_answered(7)
  expect calls.close(7) == :ticket(4s)
}

test "a lookup isn't answered by a registration's reply" {
  var calls = OpenCalls.new()
  calls.open(7, asked, :lookup(chat))
  calls.deliver(7, asked, :registered(60s, []))
  expect calls.close(7) is none
}

test "a late reply leaves nothing behind" {
  var calls = OpenCalls.new()
  calls.open(7, asked, :lookup(chat))
  expect calls.close(7) is none
  calls.deliver(7, asked, :listed([]))
  expect calls.by_serial.is_empty()
}

fn at(port: u16) -> Endpoint { Endpoint { ..asked, port } }

test "a page that isn't strictly ascending from its position is ignored, and a later one counts" {
  var calls = OpenCalls.new()
  calls.open(7, asked, :page(chat, Position.of(at(5))))
  for page in [[at(5)][..], [at(4), at(6)], [at(6), at(6)], [at(6), at(8), at(7)], [at(6), at(4)]] {
    calls.deliver(7, asked, :listed(page))
  }

  calls.deliver(7, asked, :registered(60s, [at(6)]))
  expect not calls.is_answered(7)

  reply = each(Reply.listed([]), Reply.listed([at(6), at(8)]), Reply.ticket(1s))
  calls.deliver(7, asked, reply)
  expect calls.close(7) == reply
}
