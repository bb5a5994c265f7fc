// These tests run the real main on a simulated network and clock.
import addr { Endpoint }
import fake_net { Network }
import server/scenarios { checkpoint, run_command, send_sigterm, wait }
import ./id { Id }
import ./position { Position }
import ./scenes/client { ask }
import ./scenes/harness { numbered_topics, run_among, searches_among, with_node }
import ./scenes/holders { failing_after, holder }
import ./scenes/output { Line, lines_of }
import ./scripted {
  Heard, Recording, Script, Traffic, accepted_alone, ann, chat, empty, endpoint, first_page, found,
  listing, page_after, pages_heard, requests, span, ticket, times_asked,
}
import ./wire { Reply, Request }

with scenarios, Traffic = Recording {}

test "SIGTERM stops a node at once" {
  with_node(() => {
    since = checkpoint()
    send_sigterm()
    expect since.exit_codes() == [0] and checkpoint().at - since.at < 1000
  })
}

// Times are in steps of 50 ms, so that a round often starts just as a ticket ends.
type Steps = Int where 0 <= it <= 40
type Move = give_ticket(wait: Steps) | list_nobody | list_someone | stay_silent
type Moves = List<Move> where 1 <= it.size <= 4
type Near = Int where 250 <= it <= 256
data Drawn { distance: Near, moves: Moves, is_slow: Bool }
type Neighbourhood = List<Drawn> where 2 <= it.size <= 5
type Copies = Int where 1 <= it <= 4

table reply_for(move: Move) -> Reply? {
  :give_ticket(wait) => Reply.ticket(50ms * wait)
  :list_nobody       => Reply.registered(400ms, [])
  :list_someone      => Reply.registered(400ms, [ann])
  :stay_silent       => none
}

fn scripts_for(neighbours: Neighbourhood) -> List<Script> {
  neighbours.map(drawn => Script {
    distance: drawn.distance,
    replies: drawn.moves.map(move => reply_for(move)),
    delay: if drawn.is_slow { 300ms } else { 0s },
  })
}

fn is_running_ticket(heard: Heard, scripts: [Script], now: MonotonicTime) -> Bool {
  arrived = heard.time + scripts[heard.neighbour].delay
  heard.reply is some(:ticket(wait)) and (now < arrived + wait or now < arrived + 100ms)
}

fn are_nearby(scripts: [Script], radius: Int) -> List<Bool> {
  scripts.map(script => {
    script.distance <= radius or scripts.all(other => other.distance >= script.distance)
  })
}

fn asked_in(round: Line) -> Int {
  (round.accepted else panic("it's not a round of registrations")) + round.throttled + round.silent
}

// A plain model of the rule in README.md, which works from what the neighbours heard and said.
fn radius_after(radius: Int, scripts: [Script], earlier: [Heard], round: [Heard]) -> Int {
  is_nearby = are_nearby(scripts, radius)
  replies = round.filter(heard => is_nearby[heard.neighbour]).filter_map(heard => heard.reply)
  is_held = earlier.any(heard => {
    is_nearby[heard.neighbour] and is_running_ticket(heard, scripts, round[0].time)
  })

  if replies.any(reply => reply is :registered(_, [_, ..])) { return max(radius - 1, 248) }
  if is_held or replies.any(reply => reply is :ticket(_)) { return radius }
  if replies.is_empty() { radius } else { min(radius + 1, 256) }
}

test "every round of registrations moves the radius as a plain model does" (
  neighbours: Neighbourhood,
  copies: Copies,
) {
  scripts = scripts_for(neighbours)
  lines = run_among(scripts, "--advertise chat --copies {copies}", 7s)
  heard = Traffic.all()
  expect not lines.is_empty()
  var radius = 252, done = 0
  for line in lines {
    asked = asked_in(line)
    round = heard[done..done + asked]
    waited_out = heard[..done].filter(each => is_running_ticket(each, scripts, round[0].time))
    expect not round.any(next => waited_out.any(each => each.neighbour == next.neighbour))

    radius = radius_after(radius, scripts, heard[..done], round)
    expect line.radius == radius
    expect line.throttled == round.count(each => each.reply is some(:ticket(_)))
    done += asked
  }
}

// A neighbour that gives some tickets, and then accepts and lists nobody. The times are near to the
// advertiser's shortest pause, so that one node's rounds fall between another's.
type Tickets = Int where 0 <= it <= 12
type WaitMs = Int where 0 <= it <= 150
type LifetimeMs = Int where 201 <= it <= 400
type Edge = Int where 251 <= it <= 253
data Brief { distance: Edge, tickets: Tickets, wait: WaitMs, lifetime: LifetimeMs }
type Briefs = List<Brief> where 2 <= it.size <= 4

fn Brief.script(self) -> Script {
  tickets = List.filled(@tickets, some(Reply.ticket(@wait * 1ms)))
  Script { distance: @distance, replies: tickets + [Reply.registered(@lifetime * 1ms, [])] }
}

// This doesn't say how long a ticket runs. It goes by when the advertiser really does return.
test "no round widens the radius between a nearby node's ticket and the return to that node" (
  neighbours: Briefs,
  copies: Copies,
) {
  scripts = neighbours.map(each => each.script())
  lines = run_among(scripts, "--advertise chat --copies {copies}", 3s)
  heard = Traffic.all()
  var radius = 252, done = 0
  for line in lines {
    done += asked_in(line)
    is_nearby = are_nearby(scripts, radius)
    for node in 0..scripts.size {
      latest = heard[..done].last_where(each => each.neighbour == node)
      will_return = heard[done..].any(each => each.neighbour == node)
      if is_nearby[node] and latest?.reply is some(:ticket(_)) and will_return {
        expect line.radius == radius
      }
    }

    radius = line.radius
  }

  // Every ticket has run out by now, so the empty lists count.
  expect radius > 252
}

test "whatever the other nodes do, an advertiser returns within a timeout of when it should" (
  neighbours: Neighbourhood,
) {
  scripts = scripts_for(neighbours)
  _ = run_among(scripts, "--advertise chat --timeout 1s", 12s)
  heard = Traffic.all()
  for neighbour, script in scripts {
    visits = heard.filter(each => each.neighbour == neighbour)
    expect not visits.is_empty()
    for i, visit in visits {
      pause = match visit.reply {
        some(:registered(lifetime, _)) => lifetime / 2
        some(:ticket(wait)) => script.delay + wait
        else => 1s + 5s
      }

      due = visit.time + max(pause, script.delay + 100ms)
      if visits.get(i + 1) is some(next) {
        expect due <= next.time <= due + 1s
      } else {
        expect heard[0].time + 12s <= due + 1s
      }
    }
  }
}

// A reply of the wrong kind doesn't count, so it's the same as none.
table LookupMove | reply: Reply? {
  lists_nobody   | empty
  lists_someone  | found
  gives_ticket   | ticket
  stays_silent   | none
  answers_amiss  | accepted_alone
}

type LookupMoves = List<LookupMove> where 1 <= it.size <= 4
data Searched { distance: Near, moves: LookupMoves }
type Surroundings = List<Searched> where 1 <= it.size <= 6

// A plain model of README.md's searches. `said` has what each node did with its lookups so far.
data SearchModel { nodes: Surroundings, max_radius: Int, radius: Int, said: List<List<LookupMove>> }

fn SearchModel.is_quiet(self, node: Int) -> Bool {
  @said[node].last() is some(:stays_silent | :answers_amiss)
}

fn SearchModel.next_round(self, unasked: [Int]) -> List<Int> {
  for reach in @radius..@max_radius {
    round = unasked.filter(node => @nodes[node].distance <= reach)
    if round.any(node => not @is_quiet(node)) { return round }
  }

  copy unasked
}

fn SearchModel.play(edit self, round: [Int]) -> List<LookupMove> {
  var all = List<LookupMove>(), nearby = List<LookupMove>()
  for node in round {
    Searched { distance, moves } = @nodes[node]
    move = moves[min(@said[node].size, moves.size - 1)]
    @said[node].push(move)
    all.push(move)
    if distance <= @radius or @nodes.all(other => other.distance >= distance) { nearby.push(move) }
  }

  if nearby.has(:lists_someone) {
    @radius = max(@radius - 1, 248)
  } else if nearby.has(:lists_nobody) and not nearby.has(:gives_ticket) {
    @radius = min(@radius + 1, @max_radius)
  }

  all
}

// Returns the nodes of each round, and all that they did.
fn SearchModel.search(edit self) -> (List<List<Int>>, List<LookupMove>) {
  var unasked = List.filled_by(@nodes.size, node => node)
  unasked.retain(node => @nodes[node].distance <= @max_radius)
  var rounds = List<List<Int>>(), moves = List<LookupMove>()
  while not unasked.is_empty() and not moves.has(:lists_someone) {
    round = @next_round(unasked)
    moves.append(@play(round))
    unasked.retain(node => not round.has(node))
    rounds.push(round)
  }

  (rounds, moves)
}

test "every search asks nodes together, and moves the radius, as a plain model does" (
  nodes: Surroundings,
  widest: Near,
) {
  max_radius = max(widest, nodes.map(node => Int(node.distance)).min() else panic("there's a node"))
  radius = each(248, min(252, max_radius))

  // Since each reply takes time, the lookups that are heard at one time are one round.
  scripts = nodes.map(node => {
    Script { distance: node.distance, replies: node.moves.map(move => move.reply), delay: 10ms }
  })

  flags = "--search chat --search-pause 100ms --timeout 50ms"
  lines = run_among(scripts, "{flags} --start-radius {radius} --max-radius {max_radius}", 3s)
  expect lines.size >= 7

  var model = SearchModel { nodes, max_radius, radius, said: List.filled(nodes.size, []) }
  var expected = List<List<Int>>()
  for line in lines {
    (rounds, moves) = model.search()
    expect line.rounds == rounds.size and line.asked == moves.size
    expect line.throttled == moves.count(move => move is :gives_ticket)
    expect line.silent == moves.count(move => move is :stays_silent | :answers_amiss)
    expect line.radius == model.radius
    expect line.found().has(ann) == moves.has(:lists_someone)
    expected.append(rounds)
  }

  traffic = Traffic.all()
  heard =
    traffic.chunks_by(each => each.time).map(round => round.map(each => each.neighbour).sorted())
  expect heard[..expected.size] == expected
}

// A node holds `count` advertisers from `first` on, and gives `answered` replies before its fault.
type Held = Int where 0 <= it <= 50
type Answered = Int where 0 <= it <= 7
type Fault = gives_ticket | stays_silent | repeats_itself
data Holding { distance: Near, first: Held, count: Held, answered: Answered, fault: Fault }
type Holdings = List<Holding> where 1 <= it.size <= 5
type Wanted = Int where 1 <= it <= 110

// Each reply takes 1 ms, and a reading has at most four pages.
type ReadTimeMs = Int where 1 <= it <= 4

fn Holding.held(self) -> List<Endpoint> { span(@first + 1, @first + @count) }

fn Holding.script(self) -> Script {
  fault: Reply? = match @fault {
    :gives_ticket => ticket
    :repeats_itself if @answered >= 2 => listing(@held().first_items(16))
    else => none
  }

  Script { ..failing_after(holder(@distance, @held()), @answered - 1, fault), delay: 1ms }
}

fn Holding.move(self) -> LookupMove {
  if @answered == 0 {
    return if @fault is :gives_ticket { :gives_ticket } else { :stays_silent }
  }

  if @count == 0 { :lists_nobody } else { :lists_someone }
}

// A plain model of a search with --want. `finished` counts the nodes that have nobody left to list.
data WantModel {
  want: Int,
  read_time: Duration?,
  seen: Set<Endpoint> = Set(),
  lookups: Int = 0,
  pages: List<(Int, Request)> = [],
  faults: List<Fault> = [],
  finished: Int = 0,
}

fn WantModel.look_up(edit self, holding: Holding) {
  @lookups += 1
  if holding.answered == 0 { return @faults.push(holding.fault) }
  @seen.extend(holding.held().last_items(16))
  if holding.count < 16 { @finished += 1 }
}

fn WantModel.read(edit self, node: Int, holding: Holding) {
  if holding.answered == 0 or holding.count < 16 { return }
  for page in 0..=holding.count / 16 {
    if @seen.size >= @want or (@read_time is some(time) and page * 1ms >= time) { return }
    @pages.push((node, if page == 0 { first_page } else { page_after(holding.first + 16 * page) }))
    if holding.answered == 1 + page { return @faults.push(holding.fault) }
    @seen.extend(holding.held()[16 * page..].first_items(16))
  }

  @finished += 1
}

test "every search with --want asks, finds and ends as a plain model does" (
  holdings: Holdings,
  want: Wanted,
  start: Near,
  read_time_ms: ReadTimeMs,
) {
  read_time = each(none, some(read_time_ms * 1ms))
  flags = read_time.map(time => "--read-time {time}") else ""
  scripts = holdings.map(holding => holding.script())
  lines = searches_among(scripts, "--want {want} --start-radius {start} --timeout 200ms {flags}")
  ids = scripted.ports(scripts).map(port => Id.of("127.0.0.1:{Int(port)}"))
  nodes: Surroundings =
    holdings.map(each => Searched { distance: each.distance, moves: [each.move()] })
  var rings = SearchModel {
    nodes,
    max_radius: 256,
    radius: start,
    said: List.filled(nodes.size, []),
  }

  var pages = List<(Int, Request)>()
  expect lines.size >= 2
  for line in lines {
    var model = WantModel { want, read_time }, rounds = 0
    var unasked = List.filled_by(nodes.size, node => node).sorted_by(node => ids[node].xor(chat))
    while not unasked.is_empty() and model.seen.size < want {
      round = rings.next_round(unasked)
      _ = rings.play(round)
      for node in round { model.look_up(holdings[node]) }
      for node in round { model.read(node, holdings[node]) }
      unasked.retain(node => not round.has(node))
      rounds += 1
    }

    expect line.found() == model.seen.keys().sorted_by(Position.of) and line.radius == rings.radius
    expect line.counts() == (rounds, model.lookups, model.pages.size)
    expect line.throttled == model.faults.count(fault => fault is :gives_ticket)
    expect line.silent == model.faults.size - line.throttled
    is_enough = model.seen.size >= want
    expect (line.enough_us is not none) == is_enough
    expect line.ended
      == if is_enough { "enough" } else if model.finished == nodes.size { "all" } else { "partial" }
    pages.append(model.pages)
  }

  heard = pages_heard()
  expect requests(heard[..pages.size]) == pages
  for i in 1..heard.size { expect heard[i].time - heard[i - 1].time >= 1ms }
}

type TopicCount = Int where 1 <= it <= 60
type PeerCount = Int where 1 <= it <= 30

test "however many requests are due at once, each is sent and each reply is counted" (
  topic_count: TopicCount,
  peer_count: PeerCount,
  is_searching: Bool,
  has_silent_peer: Bool,
) {
  (role, reply) = if is_searching { ("search", ticket) } else { ("advertise", accepted_alone) }
  dead = if has_silent_peer { 1 } else { 0 }
  scripts = List.filled(dead, Script { distance: 256, replies: [none] })
    + List.filled(peer_count, Script { distance: 256, replies: [reply] })

  topics = numbered_topics(role, topic_count)
  lines = run_among(scripts, "{topics} --min-radius 256 --copies 99 --search-pause 2s", 3s)
  expect lines.map(line => line.silent) == List.filled(topic_count, dead)
  expect lines.all(
    line => (if is_searching { some(line.throttled) } else { line.accepted }) == peer_count
  )
  expect Traffic.all().size == topic_count * scripts.size
}

type StallMs = Int where 1 <= it <= 2000

test "a reply that came in time counts, however long the node is too busy to read it" (
  topic_count: TopicCount,
  is_searching: Bool,
  stall: StallMs,
) {
  role = if is_searching { "search" } else { "advertise" }
  topics = numbered_topics(role, topic_count)
  scenarios.run(main, autostart: false, () => {
    (near, far) = (scenarios.host("near"), scenarios.host("far"))
    peer = "{far.address()}:9000"
    _peer = far.start_command("--listen {peer} --per-window 100")
    wait(100ms)

    // The first requests are on their way when the node stalls.
    Network.set_faults(fake_net.Faults { min_datagram_delay_ms: 20, max_datagram_delay_ms: 20 })
    flags = "--peer {peer} --timeout 50ms --search-pause 1ms {topics}"
    node = near.start_command("--listen {near.address()}:9000 {flags}")
    wait(10ms)
    near.pause(stall * 1ms)
    wait(stall * 1ms + 50ms)
    lines = lines_of(node.stdout())
    expect lines.size >= topic_count and lines.all(line => line.silent == 0)
  })
}

test "requests to silent nodes go out 64 at a time, and each gets its whole timeout" {
  topics = numbered_topics("advertise", 100)
  scripts = List.filled(3, Script { distance: 256, replies: [none] })
  lines = run_among(scripts, topics, 507ms)
  heard = Traffic.all()
  expect heard.map(each => each.time - heard[0].time) == List.filled_by(300, i => i / 64 * 2ms)

  // The last 44 requests went out after 8 ms, so their topics are still waiting.
  expect lines.size == 256 / 3
}

test "the order of the peers, and one that's listed twice, make no difference" {
  script = Script { distance: 252, replies: [accepted_alone] }
  addresses = scripted.ports([script, script]).map(port => "127.0.0.1:{Int(port)}")
  first = addresses[each(0, 1)]
  copies = each(1, 8)
  _ = run_among([script, script], "--advertise chat --copies {copies} --peer {first}", 1s)

  nearer = addresses.find_min_by(address => Id.of(address).words[0] ^ chat.words[0])
  for i in 0..2 {
    expect times_asked(i) == if copies == 8 or nearer == i { 1 } else { 0 }
  }
}

test "a peer that's given in its IPv4-mapped form is the same node" {
  script = Script { distance: 252, replies: [accepted_alone] }
  mapped = "[::ffff:127.0.0.1]:{Int(scripted.ports([script])[0])}"
  lines = run_among([script], "--advertise chat --peer {mapped}", 1s)
  expect lines.map(line => line.accepted) == [1] and lines.map(line => line.silent) == [0]
}

const held_node = "--listen 127.0.0.1:8090 --peer 127.0.0.1:8090 --search chat --hold-searches"

test "with --hold-searches, a node answers and advertises, but only searches once its input ends" {
  scenarios.run(main, autostart: false, () => {
    node = scenarios.start_command("{held_node} --advertise chat")
    node.type_text("go\n")
    wait(20s)
    expect ask(:lookup(chat)) == :listed([endpoint("127.0.0.1:8090")])

    node.close_input()
    wait(4900ms)
    expect node.stdout().count("advertise\"") == 1 and node.stdout().count("search") == 0
    wait(200ms)
    expect node.stdout().count("search") == 1
  })
}

test "SIGTERM stops a node whose searches are held" {
  scenarios.run(main, autostart: false, () => {
    node = scenarios.start_command(held_node)
    wait(1s)
    node.signal(:term)
    expect node.wait_for_exit(100ms) == 0 and node.stdout().is_empty()
  })
}

test "options that can't work are refused" {
  (flags, message) = each(
    ("--min-radius 250 --max-radius 249", "--min-radius is above --max-radius"),
    ("--start-radius 247", "--start-radius is outside the bounds"),
    ("--max-radius 257", "--max-radius"),
    ("--per-window 0", "--per-window"),
    ("--window 0s", "--window"),
    ("--want 0", "--want"),
    ("--want 100001", "--want"),
    ("--want many", "--want"),
    ("--read-time 0s", "--read-time"),
    ("--read-time 999us", "--read-time"),
    ("--read-time 25h", "--read-time"),
    ("--read-time soon", "--read-time"),
    ("--peer localhost:9000", "--peer needs an IP address"),
    ("--search chat", "no --peer is within --max-radius"),
  )

  scenarios.run(main, autostart: false, () => {
    result = run_command("--listen 127.0.0.1:8090 {flags}")
    expect result.exit_code == 2 and result.stderr.contains(message)
  })
}
