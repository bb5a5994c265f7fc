// Starts a node, and runs it until SIGTERM.
must only panic explicitly

import cli
import io
import net
import rate_limit { WindowLimit }
import serving
import tasks
import ./ads { Ads }
import ./registrar { Registrar }
import ./server
import ./windows { Windows }

const max_registrations = 100_000

type Count = Int where 1 <= it <= 1_000_000
type Interval = Duration where 1ms <= it <= 24h, "has to be from 1ms to 24h"

// A peer discovery node, which stores advertisements and answers lookups over UDP.
data Options is cli.Cli {
  listen: net.Address,          // this node's address
  ad_lifetime: Interval = 60s,  // how long an advertisement is kept
  window: Interval = 10s,       // the period over which a source's registrations are counted
  per_window: Count = 10,       // how many registrations a source may make in that period
  max_sources: Count = 10_000,  // how many sources' windows are kept
}

fn main() -> u8 {
  options = cli.read<Options>("radius-node") catch e { return cli.report(e) }
  _serving = serving.begin()
  socket = net.listen_udp(options.listen.host, options.listen.port)
  port = LocalPort.of_socket(socket) else panic("an open UDP socket has a port")
  Log.line("listening on {options.listen.line_with_port(port)}")
  ads = Ads.new(options.ad_lifetime, max_registrations)
  limit = WindowLimit { n: options.per_window, per: options.window }
  var registrar =
    Registrar.new(ads, Windows.new(limit, options.max_sources), seed: Random.below(Int.max_value()))
  was_told_to_stop = tasks.cancel_when(
    () => {
      server.serve(socket, edit registrar)
      tasks.is_canceled()
    },
    () => { _ = Signal.wait_for_term() },
  )

  if was_told_to_stop { 0 } else { io.report(1, "radius-node: the socket failed") }
}
