// Starts a node, and runs it until SIGTERM.
must only panic explicitly

import cli
import io
import net
import serving
import tasks
import ./server

// A peer discovery node, which stores advertisements and answers lookups over UDP.
data Options is cli.Cli {
  listen: net.Address,  // this node's address
}

fn main() -> u8 {
  options = cli.read<Options>("radius-node") catch e { return cli.report(e) }
  _serving = serving.begin()
  socket = net.listen_udp(options.listen.host, options.listen.port)
  port = LocalPort.of_socket(socket) else panic("an open UDP socket has a port")
  Log.line("listening on {options.listen.line_with_port(port)}")
  was_told_to_stop = tasks.cancel_when(
    () => {
      server.serve(socket)
      tasks.is_canceled()
    },
    () => { _ = Signal.wait_for_term() },
  )

  if was_told_to_stop { 0 } else { io.report(1, "radius-node: the socket failed") }
}
