// Decides where and when to register one topic. Nodes are numbered from the nearest to its hash.
import ./wire { Reply }

const retry_after_silence = 5s

// However short a wait or a lifetime a node names, it can't keep this one busy.
const min_pause = 100ms

// A ticket runs until this node may return, which is never before its shortest pause is over.
pub fn ticket_end(wait: Duration, arrived: MonotonicTime) -> MonotonicTime {
  arrived + max(wait, min_pause)
}

// `is_unavailable` means that the node's latest answer was a ticket or silence.
data Visit { due: MonotonicTime, is_unavailable: Bool = false }

pub type Schedule { visits: List<Visit>, copies: Int }

pub fn Schedule.new(node_count: Size, copies: Int, now: MonotonicTime) -> Schedule {
  Schedule { visits: List.filled(node_count, Visit { due: now }), copies }
}

// The nearest nodes, out as far as it takes to include `copies` that aren't unavailable.
fn Schedule.wanted(self) -> [Visit] {
  var available = 0
  for node, visit in @visits {
    if not visit.is_unavailable { available += 1 }
    if available >= @copies { return @visits[..node + 1] }
  }

  @visits
}

// The nodes to register at now.
pub fn Schedule.due(self, now: MonotonicTime) -> List<Int> {
  var nodes = List<Int>()
  for node, visit in @wanted() {
    if visit.due <= now { nodes.push(node) }
  }

  nodes
}

pub fn Schedule.next_due(self) -> MonotonicTime? { @wanted().map(visit => visit.due).min() }

// When a round started and ended, and when one node's reply arrived in it.
pub data Times { started: MonotonicTime, arrived: MonotonicTime, ended: MonotonicTime }

// An advertisement is renewed halfway through its lifetime, which leaves time to try again. That
// goes by the round's start, so nodes that accepted together are renewed together.
pub fn Schedule.record(edit self, node: Int, reply: Reply?, times: Times) {
  due = match reply {
    some(:registered(lifetime, _)) => max(times.started + lifetime / 2, times.arrived + min_pause)
    some(:ticket(wait)) => ticket_end(wait, times.arrived)
    some(:listed(_)) => panic("a registration is never answered by a list")
    none => times.ended + retry_after_silence
  }

  edit visit = @visits.get(node) else panic("the node came from `due`")
  visit = Visit { due, is_unavailable: reply is not some(:registered(_, _)) }
}
