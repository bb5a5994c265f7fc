// How a registration's ticket holds the radius while it runs.
import server/scenarios
import ../id { Id }
import ../scripted {
  Recording, Script, Traffic, accepted_alone, ann, ticket, times_asked, times_heard,
}
import ../wire { Reply, Request }
import ./harness { run_among }
import ./output { radii }

with scenarios, Traffic = Recording {}

const accepted_briefly: Reply? = Reply.registered(1s, [])

// With the default radius of 252, both are nearby.
const busy = Script { distance: 251, replies: [ticket] }
const stand_in = Script { distance: 252, replies: [accepted_briefly] }

test "the radius doesn't widen while a nearby node's ticket is running" {
  copies = each(1, 2)
  lines = run_among([busy, stand_in], "--advertise chat --copies {copies}", 29s)
  expect lines.size > 50 and lines.all(line => line.radius == 252)
  expect lines[0].throttled == 1 and lines[1..].all(line => line.throttled == 0)
  expect lines[0].accepted == copies - 1 and lines[1..].all(line => line.accepted == 1)
}

test "the longest ticket holds the radius too" {
  scripts = [Script { ..busy, replies: [Reply.ticket(wire.max_period)] }, stand_in]
  lines = run_among(scripts, "--advertise chat --copies 1", 750ms)
  expect radii(lines) == [252, 252, 252] and lines.map(line => line.throttled) == [1, 0, 0]
}

const hasty_stand_in = Script { ..stand_in, replies: [Reply.registered(250ms, [])] }

test "a short ticket holds the radius until the advertiser returns" {
  scripts = [Script { ..busy, replies: [Reply.ticket(each(30ms, 0s))] }, hasty_stand_in]
  lines = run_among(scripts, "--advertise chat --copies 1", 4050ms)
  expect lines.size > 60 and lines.all(line => line.radius == 252)
  times = times_heard(0)
  expect times == List.filled_by(41, i => times[0] + i * 100ms)
}

test "the radius widens when a node that gave short tickets accepts" {
  replies = List.filled(10, some(Reply.ticket(30ms))) + [accepted_alone]
  lines = run_among([Script { ..busy, replies }, hasty_stand_in], "--advertise chat --copies 1", 4s)
  expect times_asked(0) == 11
  expect radii(lines) == List.filled(lines.size - 1, 252) + [253]
}

test "a short ticket runs out, though its node isn't asked again" {
  scripts = [
    Script { ..busy, replies: [Reply.ticket(350ms), accepted_briefly] },
    Script { ..stand_in, replies: [Reply.ticket(30ms)] },
  ]

  // The stand-in's last ticket comes at 300 ms, so it's running when the nearest node accepts.
  lines = run_among(scripts, "--advertise chat --copies 1", 2500ms)
  expect lines.map(line => line.accepted) == [0, 0, 0, 0, 0, 1, 1, 1, 1, 1] and times_asked(1) == 4
  expect radii(lines) == [252, 252, 252, 252, 252, 252, 253, 254, 255, 256]
}

test "advertisers shrink the radius while a ticket is running" {
  scripts = [busy, Script { ..stand_in, replies: [Reply.registered(1s, [ann])] }]
  lines = run_among(scripts, "--advertise chat --copies 1", 1250ms)
  expect radii(lines) == [252, 251, 251, 251]
}

test "an empty reply widens the radius once the ticket has ended" {
  scripts = [Script { ..busy, replies: [Reply.ticket(2250ms), accepted_alone] }, stand_in]
  lines = run_among(scripts, "--advertise chat --copies 1", 10s)
  expect radii(lines) == [252, 252, 252, 252, 252, 252, 253]
}

test "a running ticket holds the radius from when its node becomes nearby" {
  scripts = [Script { ..stand_in, distance: 251 }, Script { ..busy, distance: 254 }]
  lines = run_among(scripts, "--advertise chat --copies 2", 1750ms)
  expect radii(lines) == [253, 254, 254, 254]
}

test "a silent node doesn't hold the radius" {
  scripts = [Script { distance: 251, replies: [none] }, stand_in]
  lines = run_among(scripts, "--advertise chat --copies 1", 2250ms)
  expect radii(lines) == [252, 253, 254, 255, 256]
}

test "a ticket holds the radius of its own topic alone" {
  fixed = [(Request.register(Id.of("mail")), Reply.registered(1s, []))][..]
  scripts = [Script { ..busy, fixed }, Script { ..stand_in, fixed }]
  lines = run_among(scripts, "--advertise chat --advertise mail --copies 1", 1750ms)
  expect radii(lines.filter(line => line.advertise == "mail")) == [253, 254, 255, 256]
  expect radii(lines.filter(line => line.advertise == "chat")) == List.filled(5, 252)
}

test "a search asks a node whose ticket is running, and widens the radius" {
  scripts = [busy.with_lookups(:listed([])), stand_in.with_lookups(:listed([]))]
  lines = run_among(scripts, "--advertise chat --search chat --copies 1", 9750ms)
  at = lines.find_where(line => line.search is not none) else panic("a search is due at 5 s")
  expect lines[at].asked == 2 and 0 < at < lines.size - 1
  expect radii(lines) == List.filled(at, 252) + List.filled(lines.size - at, 253)
}

test "a ticket runs from its arrival, and holds any round that starts before it ends" {
  // The ticket arrives at 100 ms. The silent node makes the second round start at 500 ms.
  (time, expected) =
    each((399ms, [252, 253][..]), (400ms, [252, 253][..]), (401ms, [252, 252, 253][..]))

  scripts = [
    Script { ..busy, replies: [Reply.ticket(time), accepted_alone], delay: 100ms },
    stand_in,
    Script { distance: 253, replies: [none] },
  ]

  expect radii(run_among(scripts, "--advertise chat", 750ms)) == expected
}

test "a ticket's node is nearby or not by the radius that a search left during the round" {
  (start, listed, expected) =
    each((252, Reply.listed([]), [253, 254, 254]), (254, Reply.listed([ann]), [254, 253, 254]))

  // The silent node makes the second round last from 7 to 9 s.
  scripts = [
    Script { distance: 251, replies: [Reply.registered(14s, [])] }.with_lookups(listed),
    Script { distance: 252, replies: [none] }.with_lookups(listed),
    Script { ..busy, distance: 254 },
  ]

  flags = "--advertise chat --search chat --search-pause 8s --timeout 2s --start-radius {start}"
  expect radii(run_among(scripts, flags, 10s)) == expected
}

test "a ticket in reply to a lookup doesn't hold later registrations" {
  scripts = [Script { distance: 251, replies: [accepted_alone] }.with_lookups(:ticket(1h))]
  lines = run_among(scripts, "--advertise chat --search chat --search-pause 20s", 31s)
  expect radii(lines) == [253, 253, 254]
}
