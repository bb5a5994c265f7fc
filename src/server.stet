// Reads the node's socket, and answers each request.
import net
import tasks
import ./wire { Reply }

// Runs until the task is canceled or the socket fails.
pub fn serve(socket: net.Socket) {
  var datagram = List<u8>()
  while tasks.yield_now() {
    datagram.clear()
    sender = match Udp.receive(socket, edit datagram, wire.request_size) {
      :ok(_, peer) => peer
      :refused | :timed_out => continue
      :closed | :canceled | :malformed => return
    }

    message = wire.decode(datagram) else continue
    if message.body is :request(_) {
      // A reply that can't be sent is like one that's lost on the way.
      _ = Udp.reply(socket, sender, Reply.listed([]).encode(message.serial))
    }
  }
}
