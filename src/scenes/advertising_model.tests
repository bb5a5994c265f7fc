// An advertiser among generated neighbours, checked against README.md's and NOTES.md's rules.
import server/scenarios
import ../scripted { Heard, Near, Recording, Script, Traffic, ann }
import ../wire { Reply }
import ./harness { run_among }
import ./output { Line }

with scenarios, Traffic = Recording {}

// Times are in steps of 50 ms, so that a round often starts just as a ticket ends.
type Steps = Int where 0 <= it <= 40
type Move = give_ticket(wait: Steps) | list_nobody | list_someone | stay_silent
type Moves = List<Move> where 1 <= it.size <= 4
data Drawn { distance: Near, moves: Moves, is_slow: Bool }
type Neighbourhood = List<Drawn> where 2 <= it.size <= 5
type Copies = Int where 1 <= it <= 4

table reply_for(move: Move) -> Reply? {
  :give_ticket(wait) => Reply.ticket(50ms * wait)
  :list_nobody       => Reply.registered(400ms, [])
  :list_someone      => Reply.registered(400ms, [ann])
  :stay_silent       => none
}

fn scripts_for(neighbours: Neighbourhood) -> List<Script> {
  neighbours.map(drawn => Script {
    distance: drawn.distance,
    replies: drawn.moves.map(move => reply_for(move)),
    delay: if drawn.is_slow { 300ms } else { 0s },
  })
}

fn is_running_ticket(heard: Heard, scripts: [Script], now: MonotonicTime) -> Bool {
  arrived = heard.time + scripts[heard.neighbour].delay
  heard.reply is some(:ticket(wait)) and (now < arrived + wait or now < arrived + 100ms)
}

fn are_nearby(scripts: [Script], radius: Int) -> List<Bool> {
  scripts.map(script => {
    script.distance <= radius or scripts.all(other => other.distance >= script.distance)
  })
}

fn asked_in(round: Line) -> Int {
  (round.accepted else panic("it's not a round of registrations")) + round.throttled + round.silent
}

// A plain model of the rule in README.md, which works from what the neighbours heard and said.
fn radius_after(radius: Int, scripts: [Script], earlier: [Heard], round: [Heard]) -> Int {
  is_nearby = are_nearby(scripts, radius)
  replies = round.filter(heard => is_nearby[heard.neighbour]).filter_map(heard => heard.reply)
  is_held = earlier.any(heard => {
    is_nearby[heard.neighbour] and is_running_ticket(heard, scripts, round[0].time)
  })

  if replies.any(reply => reply is :registered(_, [_, ..])) { return max(radius - 1, 248) }
  if is_held or replies.any(reply => reply is :ticket(_)) { return radius }
  if replies.is_empty() { radius } else { min(radius + 1, 256) }
}

test "every round of registrations moves the radius as a plain model does" (
  neighbours: Neighbourhood,
  copies: Copies,
) {
  scripts = scripts_for(neighbours)
  lines = run_among(scripts, "--advertise chat --copies {copies}", 7s)
  heard = Traffic.all()
  expect not lines.is_empty()
  var radius = 252, done = 0
  for line in lines {
    asked = asked_in(line)
    round = heard[done..done + asked]
    waited_out = heard[..done].filter(each => is_running_ticket(each, scripts, round[0].time))
    expect not round.any(next => waited_out.any(each => each.neighbour == next.neighbour))

    radius = radius_after(radius, scripts, heard[..done], round)
    expect line.radius == radius
    expect line.throttled == round.count(each => each.reply is some(:ticket(_)))
    done += asked
  }
}

// A neighbour that gives some tickets, and then accepts and lists nobody. The times are near to the
// advertiser's shortest pause, so that one node's rounds fall between another's.
type Tickets = Int where 0 <= it <= 12
type WaitMs = Int where 0 <= it <= 150
type LifetimeMs = Int where 201 <= it <= 400
type Edge = Int where 251 <= it <= 253
data Brief { distance: Edge, tickets: Tickets, wait: WaitMs, lifetime: LifetimeMs }
type Briefs = List<Brief> where 2 <= it.size <= 4

fn Brief.script(self) -> Script {
  tickets = List.filled(@tickets, some(Reply.ticket(@wait * 1ms)))
  Script { distance: @distance, replies: tickets + [Reply.registered(@lifetime * 1ms, [])] }
}

// This doesn't say how long a ticket runs. It goes by when the advertiser really does return.
test "no round widens the radius between a nearby node's ticket and the return to that node" (
  neighbours: Briefs,
  copies: Copies,
) {
  scripts = neighbours.map(each => each.script())
  lines = run_among(scripts, "--advertise chat --copies {copies}", 3s)
  heard = Traffic.all()
  var radius = 252, done = 0
  for line in lines {
    done += asked_in(line)
    is_nearby = are_nearby(scripts, radius)
    for node in 0..scripts.size {
      latest = heard[..done].last_where(each => each.neighbour == node)
      will_return = heard[done..].any(each => each.neighbour == node)
      if is_nearby[node] and latest?.reply is some(:ticket(_)) and will_return {
        expect line.radius == radius
      }
    }

    radius = line.radius
  }

  // Every ticket has run out by now, so the empty lists count.
  expect radius > 252
}

test "whatever the other nodes do, an advertiser returns within a timeout of when it should" (
  neighbours: Neighbourhood,
) {
  scripts = scripts_for(neighbours)
  _ = run_among(scripts, "--advertise chat --timeout 1s", 12s)
  heard = Traffic.all()
  for neighbour, script in scripts {
    visits = heard.filter(each => each.neighbour == neighbour)
    expect not visits.is_empty()
    for i, visit in visits {
      pause = match visit.reply {
        some(:registered(lifetime, _)) => lifetime / 2
        some(:ticket(wait)) => script.delay + wait
        else => 1s + 5s
      }

      due = visit.time + max(pause, script.delay + 100ms)
      if visits.get(i + 1) is some(next) {
        expect due <= next.time <= due + 1s
      } else {
        expect heard[0].time + 12s <= due + 1s
      }
    }
  }
}
