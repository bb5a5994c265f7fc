// Decides where and when to register one topic. Nodes are numbered from the nearest to its hash.
import ./wire { Reply }

const retry_after_silence = 5s

// However short a wait or a lifetime a node names, it can't keep this one busy.
const min_pause = 100ms

// `is_unavailable` means that the node's latest answer was a ticket or silence.
data Visit { due: MonotonicTime, is_unavailable: Bool = false }

pub type Schedule { visits: List<Visit>, copies: Int }

pub fn Schedule.new(node_count: Size, copies: Int, now: MonotonicTime) -> Schedule {
  Schedule { visits: List.filled(node_count, Visit { due: now }), copies }
}

// The nearest nodes, out as far as it takes to include `copies` that aren't unavailable.
fn Schedule.wanted(self) -> [Visit] {
  var available = 0
  for node, visit in @visits {
    if not visit.is_unavailable { available += 1 }
    if available >= @copies { return @visits[..node + 1] }
  }

  @visits
}

// The nodes to register at now.
pub fn Schedule.due(self, now: MonotonicTime) -> List<Int> {
  var nodes = List<Int>()
  for node, visit in @wanted() {
    if visit.due <= now { nodes.push(node) }
  }

  nodes
}

pub fn Schedule.next_due(self) -> MonotonicTime? { @wanted().map(visit => visit.due).min() }

// An advertisement is renewed halfway through its lifetime, which leaves time to try again.
pub fn Schedule.record(edit self, node: Int, reply: Reply?, now: MonotonicTime) {
  pause = match reply {
    some(:registered(lifetime, _)) => lifetime / 2
    some(:ticket(wait)) => wait
    some(:listed(_)) => panic("a registration is never answered by a list")
    none => retry_after_silence
  }

  edit visit = @visits.get(node) else panic("the node came from `due`")
  visit = Visit {
    due: now + max(pause, min_pause),
    is_unavailable: reply is not some(:registered(_, _)),
  }
}
