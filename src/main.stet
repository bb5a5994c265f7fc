// Starts a node, and runs it until SIGTERM.
must only panic explicitly

import cli
import io
import net
import rate_limit { WindowLimit }
import semaphore { Semaphore }
import serving
import settings
import tasks
import ./ads { Ads }
import ./advertise
import ./calls { Calls, OpenCalls }
import ./contacts { Contact }
import ./id { Distance }
import ./neighbours { Neighbour }
import ./radius { Bounds }
import ./reading
import ./registrar { Registrar }
import ./search
import ./search_settings { SearchSettings, Want }
import ./server
import ./sweeps { SweepState, Sweeps }
import ./topics { Estimates, Radii, Topic }
import ./turns { Turns }
import ./windows { Windows }

// These functions' claims cover all that the node receives and sends.
claim never uses Udp.receive except [server.serve]
claim never uses Udp.reply except [server.serve]
claim never uses Udp.send except [Neighbour.send]

// These are the functions that wait for a turn, and then for the reply.
claim never uses Neighbour.send except [Contact.ask, reading.ask_for_page]

// These functions' claims cover every move of a radius.
claim never uses Radii.adapt except [search.search, advertise.keep_advertising]

const program: Literal = "radius-node"
const max_registrations = 100_000

type Count = Int where 1 <= it <= 1_000_000
type Interval = Duration where 1ms <= it <= 24h, "has to be from 1ms to 24h"

// A peer discovery node, which stores advertisements and answers lookups over UDP.
data Options is cli.Cli {
  listen: net.Address,          // this node's address
  peer: List<settings.Peer>,    // a node of the network, which may be this one
  advertise: List<Text>,        // a topic that this node serves
  copies: Count = 8,            // how many nodes to keep each advertisement at
  search: List<Text>,           // a topic to search for, again and again
  search_pause: Interval = 5s,  // how long to wait before each search
  hold_searches: Bool = false,  // don't start searching until standard input ends
  want: Want?,                  // how many advertisers each search goes on for
  read_time: Interval?,         // how long a search goes on asking any one node for pages
  timeout: Interval = 500ms,    // how long to wait for a reply
  min_radius: Distance = 248,   // the least that a topic's radius can be
  max_radius: Distance = 256,   // the most that it can be
  start_radius: Distance?,      // what it is at first, if not halfway between those
  ad_lifetime: Interval = 60s,  // how long an advertisement is kept
  window: Interval = 10s,       // the period over which a source's registrations are counted
  per_window: Count = 10,       // how many registrations a source may make in that period
  max_sources: Count = 10_000,  // how many sources' windows are kept
}
  where min_radius <= max_radius, "--min-radius is above --max-radius",
    min_radius <= (start_radius else min_radius) <= max_radius,
    "--start-radius is outside the bounds"

fn read_topics(names: [Text], options: Options) -> List<Topic> fails cli.Error {
  nodes = options.peer.map(peer => {
    Neighbour.of(peer) else fail cli.invalid(program, "--peer needs an IP address, not a name")
  })

  Set.of(names).keys().map(name => {
    Topic.of(name, nodes, options.max_radius)
      else fail cli.invalid(program, "no --peer is within --max-radius of the topic {name}")
  })
}

fn new_registrar(options: Options) -> Registrar {
  claim result.windows.limit
    == WindowLimit { n: options.per_window, per: options.window, exact: 64 }
  claim result.windows.max_sources == options.max_sources
  claim result.ads.lifetime == options.ad_lifetime and result.ads.capacity == 100_000

  limit = WindowLimit { n: options.per_window, per: options.window }
  Registrar.new(
    Ads.new(options.ad_lifetime, max_registrations),
    Windows.new(limit, options.max_sources),
    seed: Random.below(Int.max_value()),
  )
}

fn new_estimates(topics: [Topic], options: Options) -> Estimates {
  claim every _, radius in result.by_topic {
    radius.bounds.low == options.min_radius and radius.bounds.high == options.max_radius
  }

  bounds = Bounds { low: options.min_radius, high: options.max_radius }
  Estimates.new(topics, options.start_radius else (bounds.low + bounds.high) / 2, bounds)
}

// Returns early if the task is canceled.
fn wait_for_end_of_input() {
  loop {
    chunk = io.read_stdin_chunk() catch io.Error { reason: :canceled, .. } { none }
    if chunk is none { return }
  }
}

fn run(socket: net.Socket, searched: [Topic], advertised: [Topic], options: Options) {
  var registrar = new_registrar(options)
  searching = SearchSettings {
    want: options.want,
    read_time: options.read_time,
    timeout: options.timeout,
    pause: options.search_pause,
  }

  with Calls = OpenCalls.new(),
      Turns = Semaphore.new(turns.at_once),
      Sweeps = SweepState.new(),
      Radii = new_estimates(searched + advertised, options) {
    _ = tasks.all(
      () => server.serve(socket, edit registrar),
      () => {
        if options.hold_searches { wait_for_end_of_input() }
        tasks.each_index(searched.size, i => search.keep_searching(socket, searched[i], searching))
      },
      () => tasks.each_index(advertised.size, i => {
        advertise.keep_advertising(socket, advertised[i], options.timeout, options.copies)
      }),
    )
  }
}

// The exit code is 2 for a bad option, and 1 for any other failure.
fn main() {
  options = cli.read<Options>(program)
  searched = read_topics(options.search, options)
  advertised = read_topics(options.advertise, options)
  _serving = serving.begin()
  socket = net.listen_udp(options.listen.host, options.listen.port)
  port = LocalPort.of_socket(socket) else panic("an open UDP socket has a port")
  Log.line("listening on {options.listen.line_with_port(port)}")
  tasks.cancel_when(
    () => run(socket, searched, advertised, options),
    () => { _ = Signal.wait_for_term() },
  )
}
