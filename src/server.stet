// Reads the node's socket, answers each request, and delivers each reply.
import addr { Endpoint }
import error
import net
import tasks
import ./neighbours { Calls }
import ./registrar { Registrar }
import ./wire

// Runs until the task is canceled, and fails if the socket does.
pub fn serve(socket: net.Socket, edit registrar: Registrar) {
  var datagram = List<u8>()
  while tasks.yield_now() {
    datagram.clear()
    peer = match Udp.receive(socket, edit datagram, wire.request_size) {
      :ok(_, from) => from
      :refused | :timed_out => continue
      :canceled => return
      :closed | :malformed => fail error.other("the socket failed")
    }

    message = wire.decode(datagram) else continue

    // A forged sender can be all zeros, which is no address.
    Endpoint { address, port } = peer.endpoint() else continue
    sender = Endpoint { address: address.unmapped(), port }
    match message.body {
      :reply(reply) => Calls.deliver(message.serial, sender, reply)
      :request(request) => {
        reply = registrar.answer(request, sender, Clock.monotonic())

        // A reply that can't be sent is like one that's lost on the way.
        _ = Udp.reply(socket, peer, reply.encode(message.serial))
      }
    }
  }
}
