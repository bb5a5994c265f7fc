// Searches among generated neighbours, checked against plain models of README.md's rules.
import addr { Endpoint }
import server/scenarios
import ../id { Id }
import ../position { Position }
import ../scripted {
  Near, Recording, Script, Traffic, accepted_alone, ann, chat, empty, first_page, found, listing,
  page_after, pages_heard, requests, span, ticket,
}
import ../wire { Reply, Request }
import ./faults
import ./harness { run_among, searches_among }
import ./holders { failing_after, holder }
import ./read_time

with scenarios, Traffic = Recording {}

// A reply of the wrong kind doesn't count, so it's the same as none.
table LookupMove | reply: Reply? {
  lists_nobody   | empty
  lists_someone  | found
  gives_ticket   | ticket
  stays_silent   | none
  answers_amiss  | accepted_alone
}

type LookupMoves = List<LookupMove> where 1 <= it.size <= 4
data Searched { distance: Near, moves: LookupMoves }
type Surroundings = List<Searched> where 1 <= it.size <= 6

// A plain model of README.md's searches. `said` has what each node did with its lookups so far.
data SearchModel { nodes: Surroundings, max_radius: Int, radius: Int, said: List<List<LookupMove>> }

fn SearchModel.is_quiet(self, node: Int) -> Bool {
  @said[node].last() is some(:stays_silent | :answers_amiss)
}

fn SearchModel.next_round(self, unasked: [Int]) -> List<Int> {
  for reach in @radius..@max_radius {
    round = unasked.filter(node => @nodes[node].distance <= reach)
    if round.any(node => not @is_quiet(node)) { return round }
  }

  copy unasked
}

fn SearchModel.play(edit self, round: [Int]) -> List<LookupMove> {
  var all = List<LookupMove>(), nearby = List<LookupMove>()
  for node in round {
    Searched { distance, moves } = @nodes[node]
    move = moves[min(@said[node].size, moves.size - 1)]
    @said[node].push(move)
    all.push(move)
    if distance <= @radius or @nodes.all(other => other.distance >= distance) { nearby.push(move) }
  }

  if nearby.has(:lists_someone) {
    @radius = max(@radius - 1, 248)
  } else if nearby.has(:lists_nobody) and not nearby.has(:gives_ticket) {
    @radius = min(@radius + 1, @max_radius)
  }

  all
}

// Returns the nodes of each round, and all that they did.
fn SearchModel.search(edit self) -> (List<List<Int>>, List<LookupMove>) {
  var unasked = List.filled_by(@nodes.size, node => node)
  unasked.retain(node => @nodes[node].distance <= @max_radius)
  var rounds = List<List<Int>>(), moves = List<LookupMove>()
  while not unasked.is_empty() and not moves.has(:lists_someone) {
    round = @next_round(unasked)
    moves.append(@play(round))
    unasked.retain(node => not round.has(node))
    rounds.push(round)
  }

  (rounds, moves)
}

test "every search asks nodes together, and moves the radius, as a plain model does" (
  nodes: Surroundings,
  widest: Near,
) {
  max_radius = max(widest, nodes.map(node => Int(node.distance)).min() else panic("there's a node"))
  radius = each(248, min(252, max_radius))

  // Since each reply takes time, the lookups that are heard at one time are one round.
  scripts = nodes.map(node => {
    Script { distance: node.distance, replies: node.moves.map(move => move.reply), delay: 10ms }
  })

  flags = "--search chat --search-pause 100ms --timeout 50ms"
  lines = run_among(scripts, "{flags} --start-radius {radius} --max-radius {max_radius}", 3s)
  expect lines.size >= 7

  var model = SearchModel { nodes, max_radius, radius, said: List.filled(nodes.size, []) }
  var expected = List<List<Int>>()
  for line in lines {
    (rounds, moves) = model.search()
    expect line.rounds == rounds.size and line.asked == moves.size
    expect line.throttled == moves.count(move => move is :gives_ticket)
    expect line.silent == moves.count(move => move is :stays_silent | :answers_amiss)
    expect line.radius == model.radius
    expect line.found().has(ann) == moves.has(:lists_someone)
    expected.append(rounds)
  }

  traffic = Traffic.all()
  heard =
    traffic.chunks_by(each => each.time).map(round => round.map(each => each.neighbour).sorted())
  expect heard[..expected.size] == expected
}

// A node holds `count` advertisers from `first` on, and gives `answered` replies before its fault.
type Held = Int where 0 <= it <= 50
type Answered = Int where 0 <= it <= 7
type Fault = gives_ticket | stays_silent | repeats_itself
data Holding { distance: Near, first: Held, count: Held, answered: Answered, fault: Fault }
type Holdings = List<Holding> where 1 <= it.size <= 5
type Wanted = Int where 1 <= it <= 110

// Each reply takes 1 ms, and a reading has at most four pages.
type ReadTimeMs = Int where 1 <= it <= 4

fn Holding.held(self) -> List<Endpoint> { span(@first + 1, @first + @count) }

fn Holding.script(self) -> Script {
  fault: Reply? = match @fault {
    :gives_ticket => ticket
    :repeats_itself if @answered >= 2 => listing(@held().first_items(16))
    else => none
  }

  Script { ..failing_after(holder(@distance, @held()), @answered - 1, fault), delay: 1ms }
}

fn Holding.move(self) -> LookupMove {
  if @answered == 0 {
    return if @fault is :gives_ticket { :gives_ticket } else { :stays_silent }
  }

  if @count == 0 { :lists_nobody } else { :lists_someone }
}

// A plain model of a search with --want. `finished` counts the nodes that have nobody left to list.
data WantModel {
  want: Int,
  read_time: Duration?,
  seen: Set<Endpoint> = Set(),
  lookups: Int = 0,
  pages: List<(Int, Request)> = [],
  faults: List<Fault> = [],
  finished: Int = 0,
}

fn WantModel.look_up(edit self, holding: Holding) {
  @lookups += 1
  if holding.answered == 0 { return @faults.push(holding.fault) }
  @seen.extend(holding.held().last_items(16))
  if holding.count < 16 { @finished += 1 }
}

fn WantModel.read(edit self, node: Int, holding: Holding) {
  if holding.answered == 0 or holding.count < 16 { return }
  for page in 0..=holding.count / 16 {
    if @seen.size >= @want or (@read_time is some(time) and page * 1ms >= time) { return }
    @pages.push((node, if page == 0 { first_page } else { page_after(holding.first + 16 * page) }))
    if holding.answered == 1 + page { return @faults.push(holding.fault) }
    @seen.extend(holding.held()[16 * page..].first_items(16))
  }

  @finished += 1
}

test "every search with --want asks, finds and ends as a plain model does" (
  holdings: Holdings,
  want: Wanted,
  start: Near,
  read_time_ms: ReadTimeMs,
) {
  read_time = each(none, some(read_time_ms * 1ms))
  flags = read_time.map(time => "--read-time {time}") else ""
  scripts = holdings.map(holding => holding.script())
  lines = searches_among(scripts, "--want {want} --start-radius {start} --timeout 200ms {flags}")
  ids = scripted.ports(scripts).map(port => Id.of("127.0.0.1:{Int(port)}"))
  nodes: Surroundings =
    holdings.map(each => Searched { distance: each.distance, moves: [each.move()] })
  var rings = SearchModel {
    nodes,
    max_radius: 256,
    radius: start,
    said: List.filled(nodes.size, []),
  }

  var pages = List<(Int, Request)>()
  expect lines.size >= 2
  for line in lines {
    var model = WantModel { want, read_time }, rounds = 0
    var unasked = List.filled_by(nodes.size, node => node).sorted_by(node => ids[node].xor(chat))
    while not unasked.is_empty() and model.seen.size < want {
      round = rings.next_round(unasked)
      _ = rings.play(round)
      for node in round { model.look_up(holdings[node]) }
      for node in round { model.read(node, holdings[node]) }
      unasked.retain(node => not round.has(node))
      rounds += 1
    }

    expect line.found() == model.seen.keys().sorted_by(Position.of) and line.radius == rings.radius
    expect line.counts() == (rounds, model.lookups, model.pages.size)
    expect line.throttled == model.faults.count(fault => fault is :gives_ticket)
    expect line.silent == model.faults.size - line.throttled
    is_enough = model.seen.size >= want
    expect (line.enough_us is not none) == is_enough
    expect line.ended
      == if is_enough { "enough" } else if model.finished == nodes.size { "all" } else { "partial" }
    pages.append(model.pages)
  }

  heard = pages_heard()
  expect requests(heard[..pages.size]) == pages
  for i in 1..heard.size { expect heard[i].time - heard[i - 1].time >= 1ms }
}
