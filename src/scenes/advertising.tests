// Where and when a node registers its advertisements, and what it prints.
import server/scenarios
import ../scripted {
  Recording, Script, Traffic, accepted_alone, accepted_with_others, chat, ticket, times_heard,
}
import ../wire { Reply }
import ./harness { printed_among, run_among }
import ./output { radii }

with scenarios, Traffic = Recording {}

// A round that asks one of these lasts for the whole of --timeout.
const dead_peers = [251, 252, 253].map(distance => Script { distance, replies: [none] })

test "registration outcomes move the radius, but a ticket or silence doesn't" {
  replies = [accepted_with_others, ticket, none, accepted_alone]
  expect printed_among([Script { distance: 250, replies }], "--advertise chat", 70s).lines() == [
    `{"advertise":"chat","accepted":1,"throttled":0,"silent":0,"radius":251}`,
    `{"advertise":"chat","accepted":0,"throttled":1,"silent":0,"radius":251}`,
    `{"advertise":"chat","accepted":0,"throttled":0,"silent":1,"radius":251}`,
    `{"advertise":"chat","accepted":1,"throttled":0,"silent":0,"radius":252}`,
  ]
  expect Traffic.all().all(heard => heard.request == :register(chat))
}

test "an advertiser waits out a ticket, and registers at the next nearest node meanwhile" {
  scripts = [
    Script { distance: 256, replies: [accepted_alone] },
    Script { distance: 254, replies: [accepted_alone] },
    Script { distance: 250, replies: [Reply.ticket(7s), accepted_with_others] },
  ]

  lines = run_among(scripts, "--advertise chat --copies 1", 40s)
  heard = Traffic.all()
  expect heard.map(each => each.neighbour) == [2, 1, 2, 2]
  expect 7s <= heard[2].time - heard[0].time < 7100ms

  // The stand-in is outside the radius, so its empty list says nothing.
  expect radii(lines) == [252, 252, 251, 250]
}

test "dead peers don't keep an advertisement from being renewed before it expires" {
  scripts = [Script { distance: 250, replies: [Reply.registered(6s, [])] }] + dead_peers
  _ = run_among(scripts, "--advertise chat --copies 2 --timeout 2s", 30s)
  times = times_heard(0)
  for i in 1..times.size { expect times[i] - times[i - 1] < 6s }
  expect times.size >= 5
}

test "dead peers delay the return after a ticket by no more than one timeout" {
  scripts = [Script { distance: 250, replies: [Reply.ticket(150ms)] }] + dead_peers
  _ = run_among(scripts, "--advertise chat --copies 2", 2s)
  times = times_heard(0)
  expect 150ms <= times[1] - times[0] <= 650ms
}
