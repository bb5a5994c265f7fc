// Replies that break the protocol or stretch it, and a network that misbehaves.
import fake_net { Network }
import server/scenarios { wait }
import ../main
import ../scripted { Recording, Script, Traffic, accepted_alone, ticket, times_asked, times_heard }
import ../wire { Reply }
import ./harness { printed_among, run_among }

with scenarios, Traffic = Recording {}

const longest_micros: u64 = 1_000_000_000_000_000

// A nearby neighbour that always gives this reply, with `micros` as its wait or lifetime.
fn sending_time(reply: Reply?, micros: u64) -> Script {
  Script { distance: 251, replies: [reply], micros }
}

test "a registration's reply with a time over the protocol's limit is as if it never came" {
  script = sending_time(each(ticket, accepted_alone), longest_micros + 1)
  line = `{"advertise":"chat","accepted":0,"throttled":0,"silent":1,"radius":252}`
  expect printed_among([script], "--advertise chat", 7s).lines() == [line, line]
  expect times_heard(0)[1] - times_heard(0)[0] == 5500ms
}

test "a time just at the protocol's limit is obeyed" {
  (reply, line) = each(
    (ticket, `{"advertise":"chat","accepted":0,"throttled":1,"silent":0,"radius":252}`),
    (accepted_alone, `{"advertise":"chat","accepted":1,"throttled":0,"silent":0,"radius":253}`),
  )

  script = sending_time(reply, longest_micros)
  expect printed_among([script], "--advertise chat", 1h).lines() == [line]
  expect times_asked(0) == 1
}

test "a lookup's ticket with a time over the protocol's limit is as if it never came" {
  lines = run_among([sending_time(ticket, longest_micros + 1)], "--search chat", 7s)
  expect lines.map(line => line.throttled) == [0] and lines.map(line => line.silent) == [1]
}

type AnyReplies = List<Reply?> where 1 <= it.size <= 4

test "no reply stops a node that's searching and advertising, or takes it outside its bounds" (
  first: AnyReplies,
  second: AnyReplies,
) {
  scripts = [Script { distance: 251, replies: first }, Script { distance: 253, replies: second }]
  flags = "--advertise chat --search chat --search-pause 300ms --min-radius 251 --max-radius 253"
  lines = run_among(scripts, "{flags} --timeout 100ms", 2s)
  expect lines.count(line => line.search is not none) >= 3
  expect lines.all(line => 251 <= line.radius <= 253)

  // However short a wait or a lifetime, a node is registered at no more than once in 100 ms.
  for neighbour in 0..2 {
    heard =
      Traffic.all().filter(each => each.neighbour == neighbour and each.request is :register(_))
    expect not heard.is_empty()
    for i in 1..heard.size { expect heard[i].time - heard[i - 1].time >= 100ms }
  }
}

test "nodes find every advertiser, though datagrams are lost, repeated and reordered" {
  addresses = [9001, 9002, 9003, 9004, 9005].map(port => "127.0.0.1:{port}")
  peers = addresses.map(address => "--peer {address}").join(" ")

  // They all have one IP address, so the two advertisers compete for each window.
  flags = "{peers} --search chat --search-pause 2s --per-window 1 --window 3s"
  scenarios.run(main.main, autostart: false, () => {
    Network.set_faults(fake_net.Faults {
      losses_per_1000: 200,
      duplicates_per_1000: 200,
      max_datagram_delay_ms: 200,
    })

    nodes = List.filled_by(5, i => {
      role = if i < 2 { " --advertise chat" } else { "" }
      scenarios.start_command("--listen {addresses[i]} {flags}{role}")
    })

    wait(60s)
    for i, node in nodes {
      expect node.exit_code() is none
      for j, address in addresses { expect node.stdout().contains(address) == (j < 2 and j != i) }
    }
  })
}
