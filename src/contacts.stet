// A neighbour as one topic sees it, and what comes of asking it something.
import addr { Endpoint }
import net
import ./id { Distance }
import ./neighbours { Neighbour, Pending }
import ./radius { Outcome }
import ./turns
import ./wire { Reply, Request }

// `distance` is from the topic.
pub data Contact { node: Neighbour, distance: Distance }

// A round lasts until its slowest reply, so each outcome has its own time of arrival.
pub data Answer { outcome: Outcome, arrived: MonotonicTime }

// Returns the last advertiser of a list that's full, which the node may have more than.
pub fn Answer.last_if_full(self) -> Endpoint? {
  some(:listed(list)) = @outcome.reply else return none
  if list.size == wire.max_advertisers { list.last() } else { none }
}

// The node's answer, which has only just come.
pub fn Contact.answer(self, reply: Reply?) -> Answer {
  Answer { outcome: Outcome { distance: @distance, reply }, arrived: Clock.monotonic() }
}

// Whether the node was sent just this request, and this answer is what came of it. If the task was
// canceled before its turn, the answer is silence.
pub spec fn Contact.has_answered(self, request: Request, answer: Answer) -> Bool {
  was_sent = last Neighbour.send(node, _, sent, _) returned pending
    and node == @node
    and sent == request
    and Neighbour.send.calls.size == 1
    and Pending.finish(pending) returned answer.outcome.reply
  was_canceled =
    turns.with_turn failed _ and Neighbour.send never called and answer.outcome.reply is none

  answer.outcome.distance == @distance and (was_sent or was_canceled)
}

// Sends one request when its turn comes, and waits for the reply.
pub fn Contact.ask(self, socket: net.Socket, request: Request, timeout: Duration) -> Answer {
  claim @has_answered(request, result)
  claim after Pending.finish returned _ { Clock.monotonic returned result.arrived }

  sent = turns.with_turn(() => @node.send(socket, request, timeout)) catch _ {
    return @answer(none)
  }

  @answer(sent.finish())
}
