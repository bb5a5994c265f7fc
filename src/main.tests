// These tests run the real main on a simulated network and clock.
import addr { Endpoint }
import tasks
import server/scenarios {
  checkpoint, send_sigterm, udp_connect_to, udp_listen_at, wait, write_bytes,
}
import ./id { Id }
import ./wire { Reply, Request }

with scenarios

const chat = Id.of("chat")

fn with_node(scene: fn()) {
  scenarios.run(main, settings: ["--listen", "127.0.0.1:8090"], scene)
}

fn exchange(client: Str, datagram: [u8]) -> List<u8> {
  udp_connect_to(client, 8090)
  write_bytes(client, datagram, 1s).bytes()
}

fn ask(client: Str, request: Request) -> Reply? {
  message = try wire.decode(exchange(client, request.encode(7)))
  expect message.serial == 7
  if message.body is :reply(reply) { reply } else { none }
}

fn endpoint(text: Str) -> Endpoint { addr.parse_endpoint(text) else panic("not an endpoint") }

test "an advertiser is listed to others until its lifetime ends" {
  with_node(() => {
    udp_listen_at("ann", 7001)
    ann = endpoint("127.0.0.1:7001")
    expect ask("ann", :register(chat)) == :registered(60s, [])
    expect ask("ann", :lookup(chat)) == :listed([])
    expect ask("bo", :lookup(Id.of("mail"))) == :listed([])

    wait(59s)
    expect ask("bo", :register(chat)) == :registered(60s, [ann])
    expect ask("bo", :lookup(chat)) == :listed([ann])

    wait(1s)
    expect ask("bo", :lookup(chat)) == :listed([])
  })
}

test "of sources that register at once, only a window's worth get in until their tickets end" {
  with_node(() => {
    replies = simulate(only: [], () => tasks.map_index(12, i => ask("port-{i}", :register(chat))))
    expect replies.count(reply => reply is some(:registered(_, _))) == 10
    expect replies.count(reply => reply is some(:ticket(_))) == 2

    some(:ticket(time)) = ask("late", :register(chat)) else panic("the window is full")
    wait(time)
    expect ask("late", :register(chat)) is some(:registered(_, _))
  })
}

test "a lookup of an unknown topic lists nobody" {
  with_node(() => {
    expect exchange("ann", Request.lookup(chat).encode(7)) == Reply.listed([]).encode(7)
  })
}

test "only a whole request gets a reply" {
  with_node(() => {
    lookup = Request.lookup(chat).encode(7)
    expect exchange("ann", lookup[..45]).is_empty()
    expect exchange("ann", lookup + [0]).is_empty()
    expect exchange("ann", "GET / HTTP/1.1\r\n\r\n").is_empty()
    expect exchange("ann", Reply.listed([]).encode(7)).is_empty()
    expect not exchange("ann", lookup).is_empty()
  })
}

test "SIGTERM stops a node at once" {
  with_node(() => {
    since = checkpoint()
    send_sigterm()
    expect since.exit_codes() == [0] and checkpoint().at - since.at < 1000
  })
}
