// A topic's search radius, and how replies move it.
import ./id { Distance }
import ./wire { Reply }

pub data Bounds { low: Distance, high: Distance } where low <= high

// What a node at this distance from the topic said to a lookup or a registration. `reply` is none
// if it stayed silent.
pub data Outcome { distance: Distance, reply: Reply? }

pub type Finding = advertisers | nobody | throttled | silent

pub fn Outcome.finding(self) -> Finding {
  claim (result is :throttled) == (@reply is some(:ticket(_)))
  claim (result is :silent) == (@reply is none)
  claim (result is :nobody) == (@reply is some(:listed([]) | :registered(_, [])))

  match @reply {
    some(:listed(list) | :registered(_, list)) => if list.is_empty() {
      :nobody
    } else {
      :advertisers
    }
    some(:ticket(_)) => :throttled
    none => :silent
  }
}

// `nearest` is the distance from the topic to the nearest node.
pub type Radius {
  pub readonly value: Distance,
  pub readonly bounds: Bounds,
  pub readonly nearest: Distance,
}
  claim @bounds.low <= @value <= @bounds.high

pub fn Radius.new(value: Distance, bounds: Bounds, nearest: Distance) -> Radius {
  require bounds.low <= value <= bounds.high
  claim result.value == value and result.bounds == bounds and result.nearest == nearest

  Radius { value, bounds, nearest }
}

// Nodes up to this distance are nearby. The nearest ones always are, or a radius with no node
// inside it could never widen again.
pub fn Radius.reach(self) -> Distance { max(@value, @nearest) }

// Only nearby nodes count. Those further out are asked when the nearby ones are throttled or
// silent, so their empty replies would widen the radius on a throttled node's behalf.
fn Radius.has_nearby(self, outcomes: [Outcome], finding: Finding) -> Bool {
  outcomes.any(outcome => outcome.distance <= @reach() and outcome.finding() == finding)
}

pub spec fn Radius.is_nearby(self, distance: Distance) -> Bool {
  distance <= @value or distance <= @nearest
}

// README.md's table, in terms of the replies. `is_held` is its row for a ticket that was running.
pub spec fn Radius.value_after(self, round: [Outcome], is_held: Bool) -> Int {
  has_advertisers = any each in round {
    @is_nearby(each.distance) and each.reply is some(:listed([_, ..]) | :registered(_, [_, ..]))
  }

  has_ticket = any each in round { @is_nearby(each.distance) and each.reply is some(:ticket(_)) }
  has_empty = any each in round {
    @is_nearby(each.distance) and each.reply is some(:listed([]) | :registered(_, []))
  }

  if has_advertisers { return max(@value - 1, @bounds.low) }
  if has_ticket or is_held { return @value }
  if has_empty { min(@value + 1, @bounds.high) } else { @value }
}

// Returns the radius after one round of requests, which moves it by at most one step.
pub fn Radius.after(self, round: [Outcome]) -> Radius {
  claim result.bounds == @bounds and result.nearest == @nearest

  // It shrinks when nearby nodes return advertisers, and widens when they return none.
  claim result.value == @value_after(round, is_held: false)

  // Tickets and silence alone move nothing.
  claim if round.all(outcome => outcome.reply is some(:ticket(_)) | none) { result == self }

  // A throttled node may hold the advertisers that the others lack.
  claim if round.any(outcome => outcome.distance <= @value and outcome.reply is some(:ticket(_))) {
    result.value <= @value
  }

  if @has_nearby(round, :advertisers) {
    Radius { ..self, value: max(@value - 1, @bounds.low) }
  } else if @has_nearby(round, :nobody) and not @has_nearby(round, :throttled) {
    Radius { ..self, value: min(@value + 1, @bounds.high) }
  } else {
    self
  }
}

// Whatever else is in a round, one more ticket causes no move that wouldn't have happened anyway.
pub proof fn a_ticket_causes_no_move(radius: Radius, round: [Outcome], ticket: Outcome) {
  require ticket.reply is some(:ticket(_)) and round.size < Size.max_items()
  claim radius.after(round + [ticket]) == radius
    or radius.after(round + [ticket]) == radius.after(round)
}
