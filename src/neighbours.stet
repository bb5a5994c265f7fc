// The nodes that the operator has listed, and how to ask one of them something.
import addr { Endpoint }
import clock { random_id }
import net
import settings
import tasks
import ./allowance { Allowance }
import ./calls { Calls }
import ./id { Id }
import ./turns
import ./wire { Reply, Request }

// A node's id is the hash of its address, so every node works out the same one.
pub type Neighbour { peer: settings.Peer, pub readonly endpoint: Endpoint, pub readonly id: Id }

// Returns none unless the peer's host is an IP address, which a reply's sender can be matched to.
pub fn Neighbour.of(peer: settings.Peer) -> Neighbour? {
  address = try addr.parse(peer.host)
  endpoint = Endpoint { address: address.unmapped(), port: u16(Int(peer.port)) }
  Neighbour { peer, endpoint, id: Id.of("{endpoint}") }
}

// Uses one turn. Returns the deadline for the reply, or none if the request couldn't be sent.
fn Neighbour.send(
  self,
  socket: net.Socket,
  request: Request,
  serial: u64,
  timeout: Duration,
) -> MonotonicTime? {
  match Udp.send(socket, @peer.host, @peer.port, request.encode(serial)) {
    :sent => {
      deadline = Clock.monotonic() + timeout
      calls.wait_for_reply(serial, min(timeout, turns.max_length))
      deadline
    }
    :canceled => none
    :refused | :closed | :timed_out | :malformed => {
      Log.line("couldn't send to {@endpoint}")
      none
    }
  }
}

// A request that's made has none if no reply comes in time.
pub type Attempt = made(Reply?) | too_late

// Sends one request, unless the allowance has run out when its turn comes. It goes from the node's
// own socket, since a registrar advertises the address that the request came from.
pub fn Neighbour.ask(
  self,
  socket: net.Socket,
  request: Request,
  timeout: Duration,
  edit allowance: Allowance,
) -> Attempt {
  // The result is whatever was delivered for the serial number that the request went out with.
  claim before Udp.send(_, _, _, bytes) {
    last Calls.open(opened, to, sent) returned _
      and to == @endpoint
      and sent == request
      and bytes == request.encode(opened)
  }

  // It's held back just if the time has passed.
  claim before Udp.send(_, _, _, _) {
    last Clock.monotonic returned now
      and not (old allowance).has_passed(now)
      and Allowance.admit(_, now) returned true
  }

  claim if result is :too_late {
    Udp.send never called and last Clock.monotonic returned now and (old allowance).has_passed(now)
  }

  // The first request starts the time, and no other changes it.
  claim allowance.length == old allowance.length
  claim if old allowance.started is not none { allowance.started == old allowance.started }
  claim every Allowance.admit(_, now) returned _ {
    allowance.started == ((old allowance.started) else now)
  }

  // It goes out unless it's too late, or the task is canceled before its turn.
  claim if result is :made(_) { Udp.send called or turns.with_turn failed _ }
  claim Calls.open.calls.size == 1
  claim last Calls.open(opened, _, _) returned _
    and any Calls.close(closed) returned reply {
      closed == opened and (result is :too_late or result == :made(reply))
    }

  serial = u64(random_id(Int.max_value()))
  Calls.open(serial, @endpoint, request)
  var is_too_late = false
  deadline = turns.with_turn(() => {
    is_too_late = not allowance.admit(Clock.monotonic())
    if is_too_late { none } else { @send(socket, request, serial, timeout) }
  }) catch tasks.CancelReason(_) {
    none
  }

  if deadline is some(time) { calls.wait_for_reply(serial, time - Clock.monotonic()) }
  reply = Calls.close(serial)
  if is_too_late { :too_late } else { :made(reply) }
}
