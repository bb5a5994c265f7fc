// Searches with --want, and how they read the nodes whose lists were full.
import fake_net { Network }
import server/scenarios { wait }
import ../main
import ../scripted {
  Recording, Script, Traffic, chat, first_page, listing, page_after, requests, span, ticket,
  times_asked,
}
import ../wire { Request }
import ./client { register_advertiser }
import ./harness { four_searches, printed_among, run_among, searches_among }
import ./holders { failing_after, holder, holders }
import ./output { is_fast, lines_of }

with scenarios, Traffic = Recording {}

const chat_lookup = Request.lookup(chat)

test "a search goes on until it has as many different advertisers as it wants" {
  lines = four_searches([listing(span(1, 2))], [none], [listing(span(2, 3))], "--want 3")
  [first, second, ..] = lines else panic("there are four")
  expect first.found() == span(1, 3) and (first.rounds, first.asked, first.silent) == (3, 3, 1)
  expect is_fast(first.first_found_us) and first.enough_us is some(time) and time >= 500_000
  expect first.pages == 0 and first.ended == "enough"
  expect second.rounds == 2 and is_fast(second.enough_us)
}

test "a search that can't find as many as it wants has no time for that" {
  lines = four_searches([listing(span(1, 2))], [none], [listing(span(2, 3))], "--want 4")
  expect lines.map(line => line.asked) == [3, 3, 3, 3]
  expect lines.all(line => line.enough_us is none and line.ended == "partial")
}

test "the time until there are enough goes by when replies came, and counts each advertiser once" {
  scripts = [
    Script { distance: 250, replies: [listing(span(1, 4))], delay: 300ms },
    Script { distance: 251, replies: [listing(span(1, 2))], delay: 200ms },
    Script { distance: 252, replies: [listing(span(1, 1) + span(1, 1))], delay: 100ms },
  ]

  (want, tenths) = each((1, 1), (2, 2), (3, 3), (4, 3))
  line = searches_among(scripts, "--want {want}")[0]
  expect line.advertisers == span(1, 4) and line.first_found_us.map(time => time / 100_000) == 1
  expect line.enough_us.map(time => time / 100_000) == tenths
}

test "a search reads a node whose list was full, until it has enough" {
  line = searches_among(holders(span(1, 40), []), "--start-radius 248 --want 30")[0]
  expect line.found() == span(1, 16) + span(25, 40) and line.counts() == (1, 1, 1)
  expect (line.throttled, line.silent) == (0, 0) and line.ended == "enough"
  expect requests(Traffic.all()[..3]) == [(0, chat_lookup), (0, first_page), (0, chat_lookup)]
}

test "a search that has enough from its lookups reads nobody" {
  line = searches_among(holders(span(1, 40), []), "--start-radius 248 --want 16")[0]
  expect line.found() == span(25, 40) and line.counts() == (1, 1, 0) and line.ended == "enough"
  expect line.enough_us is not none and line.enough_us == line.first_found_us
}

test "without --want, a search reads nobody, and prints no more fields" {
  printed = printed_among(holders(span(1, 40), []), "--search chat --start-radius 248", 6s)
  expect lines_of(printed)[0].advertisers == span(25, 40) and Traffic.all().size == 1
  expect printed.lines()[0]
    .ends_with(`,"rounds":1,"asked":1,"throttled":0,"silent":0,"radius":248}`)
}

test "a node is read to the finish before the next round" {
  line = searches_among(holders(span(1, 32), span(30, 35)), "--start-radius 248 --want 100")[0]
  expect requests(Traffic.all()[..5]) == [
    (0, chat_lookup),
    (0, first_page),
    (0, page_after(16)),
    (0, page_after(32)),
    (1, chat_lookup),
  ]
  expect line.found() == span(1, 35) and line.counts() == (3, 3, 3) and line.enough_us is none
  expect (line.throttled, line.silent, line.radius) == (0, 0, 248) and line.ended == "all"
}

test "a ticket, silence or a repeated page ends a node's reading, and doesn't make it quiet" {
  (reply, throttled) = each((ticket, 1), (none, 0), (some(listing(span(1, 16))), 0))
  var scripts = holders(span(1, 32), span(30, 35))
  scripts[0] = failing_after(scripts[0], 1, reply)
  lines = searches_among(scripts, "--start-radius 248 --want 100")
  for line in lines[..2] {
    expect line.found() == span(1, 35) and line.counts() == (3, 3, 2) and line.ended == "partial"
    expect (line.throttled, line.silent, line.radius) == (throttled, 1 - throttled, 248)
  }
}

test "a round's nodes are read one at a time, nearest first" {
  line = searches_among(holders(span(1, 20), span(11, 40)), "--start-radius 252 --want 38")[0]
  expect requests(Traffic.all()[2..5]) == [(0, first_page), (0, page_after(16)), (1, first_page)]
  expect line.found() == span(1, 40) and line.counts() == (1, 2, 3) and times_asked(2) == 0
  expect (line.throttled, line.silent, line.radius) == (0, 0, 251) and line.ended == "enough"
}

test "a node with more pages than a search wants is left, and so is a search that's stopped" {
  scripts = [Script { ..holder(251, span(1, 250)), delay: 100ms }]
  lines = run_among(scripts, "--search chat --search-pause 1s --want 100", 3050ms)
  expect lines.map(line => line.pages) == [6] and Traffic.all().size == 7 + 4
}

test "searches that read a node at once each find all who stay, though others come and go" {
  flags = "--search chat --search-pause 100ms --want 1000 --peer 127.0.0.1:8090"
  scenarios.run(main.main, autostart: false, () => {
    _node = scenarios.start_command("--listen 127.0.0.1:8090 --ad-lifetime 4s")
    wait(100ms)
    for n in 1..=60 { register_advertiser(2 * n, port: 9001) }
    wait(2s)
    for n in 1..=120 { register_advertiser(n) }
    Network.set_faults(fake_net.Faults { duplicates_per_1000: 200, max_datagram_delay_ms: 20 })
    searchers =
      [9001, 9002, 9003].map(port => scenarios.start_command("--listen 127.0.0.1:{port} {flags}"))

    // The first 60 expire halfway through this.
    for n in 1..=30 {
      register_advertiser(4 * n, port: 9002)
      wait(80ms)
    }

    for searcher in searchers {
      lines = lines_of(searcher.stdout())
      expect lines.size >= 5
      for line in lines {
        expect line.ended == "all"
          and line.found().filter(each => each.port == 9000) == span(1, 120)
      }
    }
  })
}
