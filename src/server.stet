// Reads the node's socket, answers each request, and delivers each reply.
import addr { Endpoint }
import error
import net
import tasks
import ./neighbours { Calls }
import ./registrar { Registrar }
import ./wire

// Whether this is what the latest datagram said, and who sent it.
spec fn is_latest(body: wire.Body, sender: Endpoint) -> Bool {
  last Udp.receive(_, received, _) returned :ok(_, from)
    and wire.decode(received) is some(message)
    and message.body == body
    and from.endpoint() is some(endpoint)
    and sender == Endpoint { address: endpoint.address.unmapped(), port: endpoint.port }
}

// Returns false if the task is canceled.
fn let_others_run() -> Bool { tasks.yield_now() }

// Runs until the task is canceled, and fails if the socket does.
pub fn serve(socket: net.Socket, edit registrar: Registrar) {
  // The registrar is given the request that came, its sender and a reading of the clock.
  claim before Registrar.answer(_, request, sender, now) {
    is_latest(:request(request), sender) and last Clock.monotonic returned time and time == now
  }

  // A reply is delivered as it came, with its real sender and serial number.
  claim before Calls.deliver(serial, sender, reply) {
    is_latest(:reply(reply), sender)
      and last wire.decode returned some(message)
      and message.serial == serial
  }

  // The sender gets the registrar's answer, in no more bytes than it sent.
  claim before Udp.reply(_, to, bytes) {
    last Udp.receive(_, received, _) returned :ok(_, from)
      and to == from
      and bytes.size <= received.size
      and wire.decode(received) is some(message)
      and last Registrar.answer returned reply
      and bytes == reply.encode(message.serial)
  }

  // A ticket's datagram says the whole wait.
  claim before Udp.reply(_, _, bytes) {
    if last Registrar.answer returned :ticket(wait) {
      wire.decode(bytes) is some(message) and message.body == :reply(:ticket(wait))
    }
  }

  // Each request is answered before the next datagram is read.
  claim before Udp.receive(_, _, _) {
    after Udp.receive(_, received, _) returned :ok(_, from) {
      if wire.decode(received)?.body is some(:request(_)) and from.endpoint() is not none {
        Registrar.answer called and Udp.reply called
      }
    }
  }

  // No datagram is counted twice, gets two replies or is mixed with an earlier one.
  claim before Registrar.answer(_, _, _, _) {
    after Registrar.answer returned _ { Udp.receive called }
  }

  claim before Udp.reply(_, _, _) {
    after Udp.reply returned _ { Udp.receive called }
  }

  claim before Udp.receive(_, buffer, _) { buffer.is_empty() }

  // Nothing that a datagram says ends the loop, and nor does a reply that can't be sent.
  claim if succeeds {
    last let_others_run returned false or last Udp.receive returned :canceled
  }

  claim if fails {
    last Udp.receive returned :closed or last Udp.receive returned :malformed
  }

  var datagram = List<u8>()
  while let_others_run() {
    datagram.clear()
    peer = match Udp.receive(socket, edit datagram, wire.request_size) {
      :ok(_, from) => from
      :refused | :timed_out => continue
      :canceled => return
      :closed | :malformed => fail error.other("the socket failed")
    }

    message = wire.decode(datagram) else continue

    // A forged sender can be all zeros, which is no address.
    Endpoint { address, port } = peer.endpoint() else continue
    sender = Endpoint { address: address.unmapped(), port }
    match message.body {
      :reply(reply) => Calls.deliver(message.serial, sender, reply)
      :request(request) => {
        reply = registrar.answer(request, sender, Clock.monotonic())

        // A reply that can't be sent is like one that's lost on the way.
        _ = Udp.reply(socket, peer, reply.encode(message.serial))
      }
    }
  }
}
