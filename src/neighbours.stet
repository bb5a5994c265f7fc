// The nodes that the operator has listed, and how to ask one of them something.
import addr { Endpoint }
import clock { random_id }
import net
import semaphore { Semaphore }
import settings
import tasks
import ./allowance { Allowance }
import ./id { Id }
import ./sweeps
import ./wire { Reply, Request }

// A node's id is the hash of its address, so every node works out the same one.
pub type Neighbour { peer: settings.Peer, pub readonly endpoint: Endpoint, pub readonly id: Id }

// Returns none unless the peer's host is an IP address, which a reply's sender can be matched to.
pub fn Neighbour.of(peer: settings.Peer) -> Neighbour? {
  address = try addr.parse(peer.host)
  endpoint = Endpoint { address: address.unmapped(), port: u16(Int(peer.port)) }
  Neighbour { peer, endpoint, id: Id.of("{endpoint}") }
}

// The requests that have been sent, and are waiting for the server's loop to deliver their replies.
pub shared port Calls = OpenCalls { open, deliver, is_answered, close }

data Call { to: Endpoint, request: Request, reply: Reply? = none }

pub type OpenCalls { by_serial: Map<u64, Call> = Map() }

const answered = tasks.Notify.new()

spec fn OpenCalls.has_same_others(self, before: OpenCalls, serial: u64) -> Bool {
  every other: u64 {
    other == serial or @by_serial.get(other) == before.by_serial.get(other)
  }
}

pub fn OpenCalls.new() -> OpenCalls { OpenCalls {} }

fn OpenCalls.open(edit self, serial: u64, to: Endpoint, request: Request) {
  claim @by_serial.get(serial) == Call { to, request } and @has_same_others(old self, serial)

  @by_serial[serial] = Call { to, request }
}

table can_answer(request: Request, reply: Reply) -> Bool {
  _               | :ticket(_)        => true
  :lookup(_)      | :listed(_)        => true
  :page(_, start) | :listed(page)     => start.can_start(page)
  :register(_)    | :registered(_, _) => true
  _               | _                 => false
}

// Ignores a reply that's late, repeated, of the wrong kind or not from the node that was asked, and
// a page that's out of order.
pub fn OpenCalls.deliver(edit self, serial: u64, sender: Endpoint, reply: Reply) {
  claim @has_same_others(old self, serial)
  claim @by_serial.has(serial) == (old @by_serial).has(serial)
  claim if (old @by_serial).get(serial) is some(call) {
    is_right_kind =
      reply is :ticket(_) or (reply is :listed(_)) == (call.request is not :register(_))
    is_in_order = if call.request is :page(_, start) and reply is :listed(page) {
      start.precedes(page)
    }

    counts = call.reply is none and sender == call.to and is_right_kind and is_in_order
    @by_serial.get(serial) == if counts { Call { ..call, reply } } else { call }
  }

  edit call = @by_serial.get(serial) else return
  if call.to != sender or call.reply is not none or not can_answer(call.request, reply) { return }
  call.reply = reply
  answered.derive(Int.wrap(serial)).wake_all()
}

fn OpenCalls.is_answered(self, serial: u64) -> Bool { @by_serial.get(serial)?.reply is not none }

fn OpenCalls.close(edit self, serial: u64) -> Reply? {
  claim result == (old @by_serial).get(serial)?.reply
  claim not @by_serial.has(serial) and @has_same_others(old self, serial)

  @by_serial.swap_remove(serial)?.reply
}

// Requests take turns to go out, or the replies to a large burst would overflow the socket before
// any was read. A turn ends with the reply, or after `max_turn` so that silent nodes delay little.
pub shared port Turns = Semaphore

pub const turns_at_once = 64
const max_turn = 2ms

// It never gives up on a reply that's in the socket, so neither a turn nor a request ends just
// because this node is busy.
fn wait_for_reply(serial: u64, timeout: Duration) {
  if not answered.derive(Int.wrap(serial)).wait_until(timeout, () => Calls.is_answered(serial)) {
    sweeps.wait_for_sweep()
  }
}

// Uses one turn. Returns the deadline for the reply, or none if the request couldn't be sent.
fn Neighbour.send(
  self,
  socket: net.Socket,
  request: Request,
  serial: u64,
  timeout: Duration,
) -> MonotonicTime? {
  match Udp.send(socket, @peer.host, @peer.port, request.encode(serial)) {
    :sent => {
      deadline = Clock.monotonic() + timeout
      wait_for_reply(serial, min(timeout, max_turn))
      deadline
    }
    :canceled => none
    :refused | :closed | :timed_out | :malformed => {
      Log.line("couldn't send to {@endpoint}")
      none
    }
  }
}

// A request that's made has none if no reply comes in time.
pub type Attempt = made(Reply?) | too_late

// Sends one request, unless the allowance has run out when its turn comes. It goes from the node's
// own socket, since a registrar advertises the address that the request came from.
pub fn Neighbour.ask(
  self,
  socket: net.Socket,
  request: Request,
  timeout: Duration,
  edit allowance: Allowance,
) -> Attempt {
  // The result is whatever was delivered for the serial number that the request went out with.
  claim before Udp.send(_, _, _, bytes) {
    last Calls.open(opened, to, sent) returned _
      and to == @endpoint
      and sent == request
      and bytes == request.encode(opened)
  }

  // It's held back just if the time has passed.
  claim before Udp.send(_, _, _, _) {
    last Clock.monotonic returned now
      and not (old allowance).has_passed(now)
      and Allowance.admit(_, now) returned true
  }

  claim if result is :too_late {
    Udp.send never called and last Clock.monotonic returned now and (old allowance).has_passed(now)
  }

  // The first request starts the time, and no other changes it.
  claim allowance.length == old allowance.length
  claim if old allowance.started is not none { allowance.started == old allowance.started }
  claim every Allowance.admit(_, now) returned _ {
    allowance.started == ((old allowance.started) else now)
  }

  // It goes out unless it's too late, or the task is canceled before its turn.
  claim if result is :made(_) { Udp.send called or semaphore.with_permit failed _ }
  claim Calls.open.calls.size == 1
  claim last Calls.open(opened, _, _) returned _
    and any Calls.close(closed) returned reply {
      closed == opened and (result is :too_late or result == :made(reply))
    }

  serial = u64(random_id(Int.max_value()))
  Calls.open(serial, @endpoint, request)
  var is_too_late = false
  deadline = semaphore.with_permit(Turns, () => {
    is_too_late = not allowance.admit(Clock.monotonic())
    if is_too_late { none } else { @send(socket, request, serial, timeout) }
  }) catch tasks.CancelReason(_) {
    none
  }

  if deadline is some(time) { wait_for_reply(serial, time - Clock.monotonic()) }
  reply = Calls.close(serial)
  if is_too_late { :too_late } else { :made(reply) }
}
