// A neighbour as one topic sees it, and what comes of asking it something.
import addr { Endpoint }
import net
import ./allowance { Allowance }
import ./id { Distance }
import ./neighbours { Neighbour }
import ./radius { Outcome }
import ./wire { Request }

// `distance` is from the topic.
pub data Contact { node: Neighbour, distance: Distance }

// A round lasts until its slowest reply, so each outcome has its own time of arrival.
pub data Answer { outcome: Outcome, arrived: MonotonicTime }

// Returns the last advertiser of a list that's full, which the node may have more than.
pub fn Answer.last_if_full(self) -> Endpoint? {
  some(:listed(list)) = @outcome.reply else return none
  if list.size == wire.max_advertisers { list.last() } else { none }
}

// Returns none if the allowance ran out before the request could go.
pub fn Contact.ask_within(
  self,
  socket: net.Socket,
  request: Request,
  timeout: Duration,
  edit allowance: Allowance,
) -> Answer? {
  claim if result is some(answer) {
    answer.outcome.distance == @distance
      and Neighbour.ask(@node, _, request, _, _) returned :made(answer.outcome.reply)
  } else {
    Neighbour.ask(@node, _, request, _, _) returned :too_late
  }

  :made(reply) = @node.ask(socket, request, timeout, edit allowance) else return none
  Answer { outcome: Outcome { distance: @distance, reply }, arrived: Clock.monotonic() }
}

pub fn Contact.ask(self, socket: net.Socket, request: Request, timeout: Duration) -> Answer {
  claim result.outcome.distance == @distance
    and Neighbour.ask(@node, _, request, _, _) returned :made(result.outcome.reply)

  claim after Neighbour.ask returned _ { Clock.monotonic returned result.arrived }

  var unlimited = Allowance.new(none)
  @ask_within(socket, request, timeout, edit unlimited) else panic("it has no limit to run out")
}
