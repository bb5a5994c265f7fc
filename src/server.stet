// Reads the node's socket, answers each request, and delivers each reply.
import addr { Endpoint }
import error
import net
import tasks
import ./calls { Calls }
import ./registrar { Registrar }
import ./sweeps { Sweeps }
import ./wire

// Whether this is what the latest datagram said, and who sent it.
spec fn is_latest(body: wire.Body, sender: Endpoint) -> Bool {
  last receive(_, received) returned some(from)
    and wire.decode(received) is some(message)
    and message.body == body
    and from.endpoint() is some(endpoint)
    and sender == Endpoint { address: endpoint.address.unmapped(), port: endpoint.port }
}

// Reads a datagram, and returns its sender. It waits for one unless a sweep is wanted, so it
// returns none if a sweep finds the socket empty, or interrupts the wait. It fails if the socket
// does.
fn receive(socket: net.Socket, edit datagram: List<u8>) -> net.Peer? {
  // It reads the socket once, and passes on what that gave.
  claim Udp.receive.calls.size + Udp.receive_now.calls.size == 1
  claim before Udp.receive(_, buffer, _) { buffer == old datagram }
  claim before Udp.receive_now(_, buffer, _) { buffer == old datagram }
  claim every Udp.receive(_, received, _) returned outcome {
    datagram == received and match outcome {
      :ok(_, from) => succeeds and result == from
      :refused | :timed_out | :canceled => succeeds and result is none
      :closed | :malformed => fails
    }
  }

  claim every Udp.receive_now(_, received, _) returned outcome {
    datagram == received and match outcome {
      :ok(_, from) => succeeds and result == from
      :empty | :refused => succeeds and result is none
      :closed => fails
    }
  }

  // A sweep only ends early if the socket is empty.
  claim before Sweeps.find_empty() { Udp.receive_now returned :empty }

  if not Sweeps.is_wanted() {
    outcome = tasks.cancel_on_wake(sweeps.wanted, () => {
      Udp.receive(socket, edit datagram, wire.request_size)
    })

    return match outcome {
      :ok(_, from) => from
      :refused | :timed_out | :canceled => none
      :closed | :malformed => fail error.other("the socket failed")
    }
  }

  match Udp.receive_now(socket, edit datagram, wire.request_size) {
    :ok(_, from) => {
      Sweeps.count_datagram()
      from
    }
    :empty => {
      Sweeps.find_empty()
      none
    }
    :refused => none
    :closed => fail error.other("the socket failed")
  }
}

// A sweep never waits, so without this a flood could keep searches and advertisers from running. It
// returns false if the task is canceled. It's a wrapper because a claim can't name `yield_now`.
fn let_others_run() -> Bool { tasks.yield_now() }

// Runs until the task is canceled, and fails if the socket does.
pub fn serve(socket: net.Socket, edit registrar: Registrar) {
  claim never uses Udp.receive except [receive]

  // The registrar is given the request that came, its sender and a reading of the clock.
  claim before Registrar.answer(_, request, sender, now) {
    is_latest(:request(request), sender) and last Clock.monotonic returned time and time == now
  }

  // A reply is delivered as it came, with its real sender and serial number.
  claim before Calls.deliver(serial, sender, reply) {
    is_latest(:reply(reply), sender)
      and last wire.decode returned some(message)
      and message.serial == serial
  }

  // The sender gets the registrar's answer, in no more bytes than it sent.
  claim before Udp.reply(_, to, bytes) {
    last receive(_, received) returned some(from)
      and to == from
      and bytes.size <= received.size
      and wire.decode(received) is some(message)
      and last Registrar.answer returned reply
      and bytes == reply.encode(message.serial)
  }

  // A ticket's datagram says the whole wait.
  claim before Udp.reply(_, _, bytes) {
    if last Registrar.answer returned :ticket(wait) {
      wire.decode(bytes) is some(message) and message.body == :reply(:ticket(wait))
    }
  }

  // Each request is answered before the next datagram is read.
  claim before receive(_, _) {
    after receive(_, received) returned some(from) {
      if wire.decode(received)?.body is some(:request(_)) and from.endpoint() is not none {
        Registrar.answer called and Udp.reply called
      }
    }
  }

  // No datagram is counted twice, gets two replies or is mixed with an earlier one.
  claim before Registrar.answer(_, _, _, _) {
    after Registrar.answer returned _ { receive called }
  }

  claim before Udp.reply(_, _, _) {
    after Udp.reply returned _ { receive called }
  }

  claim before receive(_, buffer) { buffer.is_empty() }

  // Nothing that a datagram says ends the loop, and nor does a reply that can't be sent.
  claim if succeeds { last let_others_run returned false }
  claim if fails { receive failed _ }

  var datagram = List<u8>()
  while let_others_run() {
    datagram.clear()
    peer = receive(socket, edit datagram) else continue
    message = wire.decode(datagram) else continue

    // A forged sender can be all zeros, which is no address.
    Endpoint { address, port } = peer.endpoint() else continue
    sender = Endpoint { address: address.unmapped(), port }
    match message.body {
      :reply(reply) => Calls.deliver(message.serial, sender, reply)
      :request(request) => {
        reply = registrar.answer(request, sender, Clock.monotonic())

        // A reply that can't be sent is like one that's lost on the way.
        _ = Udp.reply(socket, peer, reply.encode(message.serial))
      }
    }
  }
}
