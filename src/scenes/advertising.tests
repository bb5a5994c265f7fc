// Where and when a node registers its advertisements, and what it prints.
import server/scenarios { wait }
import ../id { Id }
import ../scripted {
  Recording, Script, Traffic, accepted_alone, accepted_with_others, chat, endpoint, ticket,
  times_heard,
}
import ../wire { Reply }
import ./client { ask }
import ./harness { printed_among, run_among, with_node }
import ./output { lines_of, radii }

with scenarios, Traffic = Recording {}

test "registration outcomes move the radius, but a ticket or silence doesn't" {
  replies = [accepted_with_others, ticket, none, accepted_alone]
  expect printed_among([Script { distance: 250, replies }], "--advertise chat", 70s).lines() == [
    `{"advertise":"chat","accepted":1,"throttled":0,"silent":0,"radius":251}`,
    `{"advertise":"chat","accepted":0,"throttled":1,"silent":0,"radius":251}`,
    `{"advertise":"chat","accepted":0,"throttled":0,"silent":1,"radius":251}`,
    `{"advertise":"chat","accepted":1,"throttled":0,"silent":0,"radius":252}`,
  ]
  expect Traffic.all().all(heard => heard.request == :register(chat))
}

test "an advertiser waits out a ticket, and registers at the next nearest node meanwhile" {
  scripts = [
    Script { distance: 256, replies: [accepted_alone] },
    Script { distance: 254, replies: [accepted_alone] },
    Script { distance: 250, replies: [Reply.ticket(7s), accepted_with_others] },
  ]

  lines = run_among(scripts, "--advertise chat --copies 1", 40s)
  heard = Traffic.all()
  expect heard.map(each => each.neighbour) == [2, 1, 2, 2]
  expect 7s <= heard[2].time - heard[0].time < 7100ms

  // The stand-in is outside the radius, so its empty list says nothing.
  expect radii(lines) == [252, 252, 251, 250]
}

test "an advertiser gets past dead peers --copies at a time" {
  scripts = [
    Script { distance: 251, replies: [none] },
    Script { distance: 252, replies: [none] },
    Script { distance: 254, replies: [accepted_alone] },
  ]

  started = Clock.monotonic() + 1ms  // A scene takes that long to start the node.
  expect printed_among(scripts, "--advertise chat --copies 1", 3s).lines() == [
    `{"advertise":"chat","accepted":0,"throttled":0,"silent":1,"radius":252}`,
    `{"advertise":"chat","accepted":0,"throttled":0,"silent":1,"radius":252}`,
    `{"advertise":"chat","accepted":1,"throttled":0,"silent":0,"radius":252}`,
  ]
  expect Traffic.all().map(each => (each.neighbour, each.time - started))
    == [(0, 0s), (1, 500ms), (2, 1s)]
}

// A round that asks one of these lasts for the whole of --timeout.
const dead_peers = [251, 252, 253].map(distance => Script { distance, replies: [none] })

test "dead peers don't keep an advertisement from being renewed before it expires" {
  scripts = [Script { distance: 250, replies: [Reply.registered(6s, [])] }] + dead_peers
  _ = run_among(scripts, "--advertise chat --copies 2 --timeout 2s", 30s)
  times = times_heard(0)
  for i in 1..times.size { expect times[i] - times[i - 1] < 6s }
  expect times.size >= 5
}

test "dead peers delay the return after a ticket by no more than one timeout" {
  scripts = [Script { distance: 250, replies: [Reply.ticket(150ms)] }] + dead_peers
  _ = run_among(scripts, "--advertise chat --copies 2", 2s)
  times = times_heard(0)
  expect 150ms <= times[1] - times[0] <= 650ms
}

test "a topic's name is printed as JSON, and its id is the hash of its UTF-8 bytes" {
  name = "é \"x\"\ny"
  with_node(() => {
    flags = "--listen 127.0.0.2:9000 --peer 127.0.0.1:8090 --advertise '{name}'"
    node = scenarios.start_command(flags)
    wait(1s)
    expect lines_of(node.stdout()).map(line => line.advertise) == [name]

    // This hash was worked out by another program.
    id = Id {
      words: [0xd220a353f62739c3, 0x1741708024d5a425, 0xcb1ffcbfb6afdbe6, 0x0e47e68fcca8b1e6],
    }

    expect ask(:lookup(id)) == :listed([endpoint("127.0.0.2:9000")])
  })
}
