// Reads the node's socket, and answers each request.
import net
import tasks
import ./registrar { Registrar }
import ./wire

// Runs until the task is canceled or the socket fails.
pub fn serve(socket: net.Socket, edit registrar: Registrar) {
  var datagram = List<u8>()
  while tasks.yield_now() {
    datagram.clear()
    peer = match Udp.receive(socket, edit datagram, wire.request_size) {
      :ok(_, from) => from
      :refused | :timed_out => continue
      :closed | :canceled | :malformed => return
    }

    message = wire.decode(datagram) else continue
    sender = peer.endpoint() else panic("a UDP sender has an address")
    if message.body is :request(request) {
      reply = registrar.answer(request, sender, Clock.monotonic())

      // A reply that can't be sent is like one that's lost on the way.
      _ = Udp.reply(socket, peer, reply.encode(message.serial))
    }
  }
}
