// Scripted neighbours on the simulated network, which advertise, throttle or stay silent.
import addr { Endpoint }
import net
import tasks
import ./id { Id, log_distance }
import ./position { Position }
import ./wire { Reply, Request }

pub const chat = Id.of("chat")

pub fn endpoint(text: Str) -> Endpoint { addr.parse_endpoint(text) else panic("not an endpoint") }

// Advertisers are numbered from 1, in the order that pages list them.
pub fn advertiser(n: Int) -> Endpoint { endpoint("127.7.0.{n}:9000") }

pub fn span(first: Int, last: Int) -> List<Endpoint> {
  List.filled_by(last - first + 1, i => advertiser(first + i))
}

pub const first_page = Request.page(chat, position.zeros)

pub fn page_after(n: Int) -> Request { :page(chat, Position.of(advertiser(n))) }

pub const ann = endpoint("10.0.0.1:1")
pub const found: Reply? = Reply.listed([ann])
pub const empty: Reply? = Reply.listed([])
pub const ticket: Reply? = Reply.ticket(30s)

pub const accepted_alone: Reply? = Reply.registered(60s, [])
pub const accepted_with_others: Reply? = Reply.registered(60s, [ann])

pub fn listing(advertisers: [Endpoint]) -> Reply { :listed(copy advertisers) }

// The distances that generated neighbours are at.
pub type Near = Int where 250 <= it <= 256

// A neighbour at this distance from `chat`. It gives each reply in turn, and the last one from then
// on. For a none, it stays silent. A request in `fixed` always gets the reply there, and takes no
// turn. `delay` is how long it takes to reply, and a page takes `page_delay` more. `micros` is
// written over the wait or the lifetime in each of its replies.
pub data Script {
  distance: Int,
  replies: List<Reply?>,
  fixed: List<(Request, Reply)> = [],
  delay: Duration = 0s,
  page_delay: Duration = 0s,
  micros: u64? = none,
}

pub fn Script.with_lookups(self, reply: Reply) -> Script {
  Script { ..self, fixed: [(:lookup(chat), reply)] }
}

// `neighbour` is a position in the list of scripts.
pub data Heard { neighbour: Int, request: Request, time: MonotonicTime, reply: Reply? }

pub shared port Traffic = Recording { add, all }

pub data Recording { requests: List<Heard> = [] }

pub fn Recording.add(edit self, heard: Heard) { @requests.push(heard) }
pub fn Recording.all(self) -> List<Heard> { @requests }

pub fn times_asked(neighbour: Int) -> Int { times_heard(neighbour).size }

pub fn times_heard(neighbour: Int) -> List<MonotonicTime> {
  Traffic.all().filter(heard => heard.neighbour == neighbour).map(heard => heard.time)
}

pub fn pages_heard() -> List<Heard> { Traffic.all().filter(each => each.request is :page(_, _)) }

// Which neighbour was asked for what.
pub fn requests(heard: [Heard]) -> List<(Int, Request)> {
  heard.map(each => (each.neighbour, each.request))
}

// A node's id comes from its address, so this looks for ports that give the right distances.
pub fn ports(scripts: [Script]) -> List<net.Port> {
  var chosen = List<net.Port>()
  for script in scripts {
    var number = 9000
    while chosen.any(port => Int(port) == number)
        or log_distance(Id.of("127.0.0.1:{number}"), chat) != script.distance {
      number += 1
    }

    chosen.push(net.Port.of(number) else panic("no port is that near"))
  }

  chosen
}

// A reply's time comes just after its header.
pub fn with_micros(datagram: [u8], micros: u64?) -> List<u8> {
  time = micros else return copy datagram
  datagram[..13] + time.be_bytes() + datagram[21..]
}

fn play(neighbour: Int, script: Script, port: net.Port) {
  :ok(socket) = Udp.listen("127.0.0.1", port) else panic("the port is taken")
  var count = 0
  loop {
    var datagram = List<u8>()
    :ok(_, sender) = Udp.receive(socket, edit datagram, 2000) else return
    message = wire.decode(datagram) else panic("a node sent a malformed message")
    :request(request) = message.body else panic("a node replied to a reply")
    fixed = script.fixed.first_where(pair => pair.0 == request)?.1
    reply = fixed else script.replies[min(count, script.replies.size - 1)]
    Traffic.add(Heard { neighbour, request, time: Clock.monotonic(), reply })
    delay = script.delay + if request is :page(_, _) { script.page_delay } else { 0s }
    if reply is some(sent) and tasks.sleep(delay) is :woke {
      _ = Udp.reply(socket, sender, with_micros(sent.encode(message.serial), script.micros))
    }

    if fixed is none { count += 1 }
  }
}

pub fn play_all(scripts: [Script]) {
  chosen = ports(scripts)
  tasks.each_index(scripts.size, i => play(i, scripts[i], chosen[i]))
}
