// How --read-time moves a search on from a slow node.
import addr { Endpoint }
import server/scenarios
import ../scripted {
  Recording, Script, Traffic, first_page, page_after, pages_heard, requests, span, ticket,
}
import ../wire { Request }
import ./harness { numbered_topics, printed_among, run_among, searches_among }
import ./holders { failing_after, holder, holders }
import ./output { lines_of }

with scenarios, Traffic = Recording {}

fn Script.slow(self) -> Script { Script { ..self, page_delay: 400ms } }

// A, B and C, of which A takes 400 ms for each page.
fn slow_nearest(a: [Endpoint], b: [Endpoint]) -> List<Script> {
  [holder(251, a).slow()] + holders(a, b)[1..]
}

// A reading's first `count` requests to a neighbour that holds the advertisers from 1 on.
fn pages_to(neighbour: Int, count: Int) -> List<(Int, Request)> {
  List.filled_by(
    count,
    page => (neighbour, if page == 0 { first_page } else { page_after(16 * page) }),
  )
}

test "a slow node is read for as long as it takes, by default" {
  scripts = slow_nearest(span(1, 200), span(1, 200))
  line = searches_among(scripts, "--want 200 --start-radius 252", 4950ms)[0]
  expect requests(pages_heard()) == pages_to(0, 12)
  expect line.found() == span(1, 200) and line.counts() == (1, 2, 12) and line.ended == "enough"
  expect (line.throttled, line.silent) == (0, 0)
    and line.enough_us is some(time)
    and time >= 4_800_000
}

test "a search moves on when a node's --read-time has passed, and the next gives it that again" {
  scripts = slow_nearest(span(1, 200), span(1, 200))
  lines = searches_among(scripts, "--want 200 --start-radius 252 --read-time 1s")
  each_search = pages_to(0, 3) + pages_to(1, 12)
  expect requests(pages_heard()[..30]) == each_search + each_search
  expect lines.map(line => (line.counts(), line.radius)) == [((1, 2, 15), 251), ((2, 2, 15), 250)]
  for line in lines {
    expect line.found() == span(1, 200) and line.ended == "enough"
    expect (line.throttled, line.silent) == (0, 0)
    expect line.enough_us is some(time) and 1_200_000 <= time <= 1_500_000
  }
}

test "each node gets the whole of --read-time" {
  scripts = [holder(251, span(1, 100)).slow(), holder(252, span(101, 200)).slow(), holder(254, [])]
  line = searches_among(scripts, "--want 120 --start-radius 252 --read-time 1s", 2550ms)[0]
  expect pages_heard().map(page => page.neighbour) == [0, 0, 0, 1, 1, 1]
  expect line.found() == span(1, 48) + span(85, 148) + span(185, 200)
  expect line.counts() == (1, 2, 6) and line.ended == "enough"
  expect (line.throttled, line.silent) == (0, 0)
}

test "a node gets one page request, however short --read-time is" {
  scripts = slow_nearest(span(1, 40), [])
  line = searches_among(scripts, "--want 30 --start-radius 248 --read-time 1ms")[0]
  expect line.found() == span(1, 16) + span(25, 40) and line.pages == 1 and line.ended == "enough"
  expect (line.throttled, line.silent) == (0, 0)
}

test "without --want, --read-time does nothing" {
  flags = "--search chat --start-radius 248 --read-time 1ms"
  printed = printed_among(slow_nearest(span(1, 40), []), flags, 6s)
  expect lines_of(printed)[0].advertisers == span(25, 40) and Traffic.all().size == 1
  expect printed.lines()[0]
    .ends_with(`,"rounds":1,"asked":1,"throttled":0,"silent":0,"radius":248}`)
}

test "a slow node is read to the finish if its last page is requested in time" {
  // That page is requested after 800 ms, and comes after 1.2 s.
  flags = "--want 100 --start-radius 248 --read-time {each("801ms", "5s", "24h")}"
  line = searches_among(slow_nearest(span(1, 40), []), flags)[0]
  expect line.found() == span(1, 40) and line.counts() == (3, 3, 3) and line.ended == "all"
  expect (line.throttled, line.silent, line.radius) == (0, 0, 248)
}

test "a search that's short, and left a node unread for lack of time, is partial" {
  flags = "--want 100 --start-radius 248 --read-time {each("401ms", "800ms")}"
  for line in searches_among(slow_nearest(span(1, 60), []), flags)[..2] {
    expect line.found() == span(1, 32) + span(45, 60) and line.counts() == (3, 3, 2)
    expect (line.throttled, line.silent, line.radius) == (0, 0, 248) and line.ended == "partial"
  }
}

test "a page's silence or ticket counts, though --read-time passes meanwhile" {
  (reply, throttled) = each((none, 0), (ticket, 1))
  var scripts = slow_nearest(span(1, 200), [])
  scripts[0] = failing_after(scripts[0], 2, reply)
  line = searches_among(scripts, "--want 100 --start-radius 248 --read-time 1s")[0]
  expect line.found() == span(1, 32) + span(185, 200) and line.counts() == (3, 3, 3)
  expect (line.throttled, line.silent) == (throttled, 1 - throttled) and line.ended == "partial"
}

test "--read-time goes by when pages go out, though each waits for its turn" {
  // Searches for 128 other topics keep 256 requests waiting on silent nodes, 2 ms for each 64.
  topics = numbered_topics("search", 128)
  flags = "--search chat {topics} --search-pause 1ms --timeout 2ms --min-radius 256 --want 200"
  (read_time, pages) = each((1ms, 1), (6ms, 1), (7ms, 2), (12ms, 2), (13ms, 3))
  lines = run_among(holders(span(1, 200), [])[..2], "{flags} --read-time {read_time}", 60ms)
  line = lines.filter(line => line.search == "chat")[0]
  heard = pages_heard()
  for page in 0..pages { expect heard[page].time - heard[0].time == page * 6ms }
  expect heard[pages].request == first_page
  expect line.pages == pages and (line.silent, line.throttled) == (0, 0) and line.ended == "partial"
}
