// The nodes that the operator has listed, and how to send one of them a request.
import addr { Endpoint }
import clock { random_id }
import net
import settings
import ./calls { Calls }
import ./id { Id }
import ./turns
import ./wire { Reply, Request }

// A node's id is the hash of its address, so every node works out the same one.
pub type Neighbour { peer: settings.Peer, pub readonly endpoint: Endpoint, pub readonly id: Id }

// Returns none unless the peer's host is an IP address, which a reply's sender can be matched to.
pub fn Neighbour.of(peer: settings.Peer) -> Neighbour? {
  address = try addr.parse(peer.host)
  endpoint = Endpoint { address: address.unmapped(), port: u16(Int(peer.port)) }
  Neighbour { peer, endpoint, id: Id.of("{endpoint}") }
}

// A request whose call is still open. It has no deadline if it couldn't be sent.
pub type Pending { pub readonly serial: u64, deadline: MonotonicTime? }

// Call it in a turn, which it uses up. The request goes from the node's own socket, since a
// registrar advertises the address that it came from.
pub fn Neighbour.send(self, socket: net.Socket, request: Request, timeout: Duration) -> Pending {
  // The request goes out with the serial number that its reply is awaited under.
  claim before Udp.send(_, _, _, bytes) {
    last Calls.open(opened, to, sent) returned _
      and to == @endpoint
      and sent == request
      and bytes == request.encode(opened)
  }

  claim Udp.send.calls.size == 1
  claim Calls.open.calls.size == 1 and Calls.open(result.serial) called

  serial = u64(random_id(Int.max_value()))
  Calls.open(serial, @endpoint, request)
  match Udp.send(socket, @peer.host, @peer.port, request.encode(serial)) {
    :sent => {
      deadline = Clock.monotonic() + timeout
      calls.wait_for_reply(serial, min(timeout, turns.max_length))
      return Pending { serial, deadline }
    }
    :canceled => {}
    :refused | :closed | :timed_out | :malformed => Log.line("couldn't send to {@endpoint}")
  }

  Pending { serial, deadline: none }
}

// Waits out the rest of the timeout, and closes the call. Returns none if the node stayed silent.
pub fn Pending.finish(self) -> Reply? {
  claim Calls.close(@serial) returned result

  if @deadline is some(time) { calls.wait_for_reply(@serial, time - Clock.monotonic()) }
  Calls.close(@serial)
}
