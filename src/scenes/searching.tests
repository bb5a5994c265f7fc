// Whom a search asks, what it prints, and how it moves the radius.
import server/scenarios
import ../scripted {
  Recording, Script, Traffic, accepted_with_others, ann, chat, empty, found, ticket, times_asked,
}
import ./harness { printed_among, run_among }
import ./output { is_fast, lines_of, radii }

with scenarios, Traffic = Recording {}

test "searches that find advertisers shrink the radius to its bound, and ask fewer nodes" {
  scripts = [250, 251, 252, 253].map(distance => Script { distance, replies: [found] })
  printed = printed_among(scripts, "--search chat --min-radius 250 --start-radius 253", 22s)
  lines = lines_of(printed)
  expect radii(lines) == [252, 251, 250, 250]
  expect lines.map(line => line.asked) == [4, 3, 2, 1]
  expect printed.starts_with(`{"search":"chat","advertisers":["10.0.0.1:1"],"first_found_us":`)
  expect Traffic.all().all(heard => heard.request == :lookup(chat))
}

test "a search that finds nobody widens the radius to its bound, and asks nobody beyond it" {
  scripts = [252, 253, 254, 255].map(distance => Script { distance, replies: [empty] })
  expect printed_among(scripts, "--search chat --start-radius 252 --max-radius 254", 12s).lines()
    == [
      `{"search":"chat","advertisers":[],"rounds":3,"asked":3,"throttled":0,"silent":0,"radius":254}`,
      `{"search":"chat","advertisers":[],"rounds":1,"asked":3,"throttled":0,"silent":0,"radius":254}`,
    ]
  expect times_asked(3) == 0
}

test "a search goes past throttled or silent nodes, and the radius stays where it was" {
  unhelpful = each(ticket, none)
  scripts = [
    Script { distance: 252, replies: [unhelpful] },
    Script { distance: 253, replies: [empty] },
    Script { distance: 255, replies: [found] },
    Script { distance: 256, replies: [found] },
  ]

  lines = run_among(scripts, "--search chat", 13s)
  expect radii(lines) == [252, 252]
  expect lines.map(line => if unhelpful is none { line.silent } else { line.throttled }) == [1, 1]
  expect lines.all(line => line.advertisers == [ann]) and times_asked(3) == 0
}

test "an empty reply doesn't widen the radius while another nearby node is throttled" {
  scripts = [
    Script { distance: 251, replies: [ticket, found, empty] },
    Script { distance: 251, replies: [empty] },
  ]

  expect radii(run_among(scripts, "--search chat", 17s)) == [252, 251, 252]
}

test "a silent node doesn't add to the time until the first advertiser is found" {
  scripts = [Script { distance: 251, replies: [none] }, Script { distance: 252, replies: [found] }]
  lines = run_among(scripts, "--search chat", 7s)
  expect lines.map(line => line.silent) == [1] and is_fast(lines[0].first_found_us)
}

test "the time until the first advertiser is found is that of the quickest list" {
  scripts = [300ms, 100ms].map(delay => Script { distance: 252, replies: [found], delay })
  line = run_among(scripts, "--search chat", 7s)[0]
  expect line.first_found_us is some(time) and 100_000 <= time < 200_000
}

test "a peer that can't be sent to counts as silent, and doesn't widen the radius" {
  // The node's socket is IPv4.
  lines = run_among([], "--search chat --advertise chat --peer [2001:db8::1]:9000", 7s)
  expect lines.map(line => line.silent) == [1, 1, 1] and radii(lines) == [252, 252, 252]
}

test "a search that's stopped prints nothing" {
  scripts = [Script { distance: 252, replies: [none] }]
  expect run_among(scripts, "--search chat --timeout 1m", 7s).is_empty() and times_asked(0) == 1
}

test "a topic's registrations and searches share one radius" {
  scripts = [Script { distance: 250, replies: [accepted_with_others, found] }]
  lines = run_among(scripts, "--advertise chat --search chat --search chat", 7s)
  expect radii(lines) == [251, 250]
}
