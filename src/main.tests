// These tests run the real main on a simulated network and clock.
import server/scenarios { checkpoint, send_sigterm, udp_connect_to, write_bytes }
import ./id { Id }
import ./wire { Reply, Request }

with scenarios

const chat = Id.of("chat")

fn with_node(scene: fn()) {
  scenarios.run(main, settings: ["--listen", "127.0.0.1:8090"], scene)
}

fn exchange(client: Str, datagram: [u8]) -> List<u8> {
  udp_connect_to(client, 8090)
  write_bytes(client, datagram, 100ms).bytes()
}

test "a lookup of an unknown topic lists nobody" {
  with_node(() => {
    expect exchange("ann", Request.lookup(chat).encode(7)) == Reply.listed([]).encode(7)
  })
}

test "only a whole request gets a reply" {
  with_node(() => {
    lookup = Request.lookup(chat).encode(7)
    expect exchange("ann", lookup[..45]).is_empty()
    expect exchange("ann", lookup + [0]).is_empty()
    expect exchange("ann", "GET / HTTP/1.1\r\n\r\n").is_empty()
    expect exchange("ann", Reply.listed([]).encode(7)).is_empty()
    expect not exchange("ann", lookup).is_empty()
  })
}

test "SIGTERM stops a node at once" {
  with_node(() => {
    since = checkpoint()
    send_sigterm()
    expect since.exit_codes() == [0] and checkpoint().at - since.at < 1000
  })
}
