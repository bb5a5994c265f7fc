// The requests that have been sent, and are waiting for the server's loop to deliver their replies.
import addr { Endpoint }
import tasks
import ./sweeps
import ./wire { Reply, Request }

pub shared port Calls = OpenCalls { open, deliver, is_answered, close }

data Call { to: Endpoint, request: Request, reply: Reply? = none }

pub type OpenCalls { by_serial: Map<u64, Call> = Map() }

const answered = tasks.Notify.new()

spec fn OpenCalls.has_same_others(self, before: OpenCalls, serial: u64) -> Bool {
  every other: u64 {
    other == serial or @by_serial.get(other) == before.by_serial.get(other)
  }
}

pub fn OpenCalls.new() -> OpenCalls { OpenCalls {} }

pub fn OpenCalls.open(edit self, serial: u64, to: Endpoint, request: Request) {
  claim @by_serial.get(serial) == Call { to, request } and @has_same_others(old self, serial)

  @by_serial[serial] = Call { to, request }
}

table can_answer(request: Request, reply: Reply) -> Bool {
  _               | :ticket(_)        => true
  :lookup(_)      | :listed(_)        => true
  :page(_, start) | :listed(page)     => start.can_start(page)
  :register(_)    | :registered(_, _) => true
  _               | _                 => false
}

// Ignores a reply that's late, repeated, of the wrong kind or not from the node that was asked, and
// a page that's out of order.
pub fn OpenCalls.deliver(edit self, serial: u64, sender: Endpoint, reply: Reply) {
  claim @has_same_others(old self, serial)
  claim @by_serial.has(serial) == (old @by_serial).has(serial)
  claim if (old @by_serial).get(serial) is some(call) {
    is_right_kind =
      reply is :ticket(_) or (reply is :listed(_)) == (call.request is not :register(_))
    is_in_order = if call.request is :page(_, start) and reply is :listed(page) {
      start.precedes(page)
    }

    counts = call.reply is none and sender == call.to and is_right_kind and is_in_order
    @by_serial.get(serial) == if counts { Call { ..call, reply } } else { call }
  }

  edit call = @by_serial.get(serial) else return
  if call.to != sender or call.reply is not none or not can_answer(call.request, reply) { return }
  call.reply = reply
  answered.derive(Int.wrap(serial)).wake_all()
}

fn OpenCalls.is_answered(self, serial: u64) -> Bool { @by_serial.get(serial)?.reply is not none }

pub fn OpenCalls.close(edit self, serial: u64) -> Reply? {
  claim result == (old @by_serial).get(serial)?.reply
  claim not @by_serial.has(serial) and @has_same_others(old self, serial)

  @by_serial.swap_remove(serial)?.reply
}

// It never gives up on a reply that's in the socket, so neither a turn nor a request ends just
// because this node is busy.
pub fn wait_for_reply(serial: u64, timeout: Duration) {
  if not answered.derive(Int.wrap(serial)).wait_until(timeout, () => Calls.is_answered(serial)) {
    sweeps.wait_for_sweep()
  }
}
