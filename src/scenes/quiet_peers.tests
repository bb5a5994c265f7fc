// How searches get past peers that didn't answer their latest lookup.
import server/scenarios
import ../id { Id }
import ../scripted { Recording, Script, Traffic, chat, empty, found, ticket, times_asked }
import ../wire { Reply, Request }
import ./harness { four_searches, run_among }
import ./output { is_fast, radii }

with scenarios, Traffic = Recording {}

test "only the first search waits for a dead nearest node before it asks the next" {
  lines = four_searches([none], [found], [empty])
  expect lines.map(line => line.rounds) == [2, 1, 1, 1]
  expect lines.map(line => is_fast(line.first_found_us)) == [false, true, true, true]
  expect lines[0].first_found_us is some(time) and time >= 500_000
  expect lines.map(line => line.asked) == [2, 2, 2, 2]
  expect lines.map(line => line.silent) == [1, 1, 1, 1]
  expect radii(lines) == [248, 248, 248, 248] and times_asked(2) == 0
}

test "a round takes in as many rings of quiet nodes as there are" {
  lines = four_searches([none], [none], [found])
  expect lines.map(line => line.rounds) == [3, 1, 1, 1]
  expect lines.map(line => is_fast(line.first_found_us)) == [false, true, true, true]
  expect lines.map(line => line.asked) == [3, 3, 3, 3]
  expect lines.map(line => line.silent) == [2, 2, 2, 2]
  expect radii(lines) == [248, 248, 248, 248]
}

test "a quiet node that answers is asked alone again" {
  lines = four_searches([none, none, found], [found], [empty])
  expect lines.map(line => line.rounds) == [2, 1, 1, 1]
  expect lines.map(line => line.asked) == [2, 2, 2, 1]
  expect lines.map(line => line.silent) == [1, 1, 0, 0]
}

test "a node that gives a ticket is no longer quiet" {
  lines = four_searches([none, ticket], [empty], [found])
  expect lines.map(line => line.rounds) == [3, 2, 3, 3]
  expect lines.map(line => line.asked) == [3, 3, 3, 3]
  expect lines.map(line => line.silent) == [1, 0, 0, 0]
  expect lines.map(line => line.throttled) == [0, 1, 1, 1]
  expect radii(lines) == [248, 248, 248, 248]
}

test "a later round goes past quiet nodes too" {
  lines = four_searches([empty], [none], [found])[..2]
  expect lines.map(line => line.rounds) == [3, 2]
  expect lines.map(line => is_fast(line.first_found_us)) == [false, true]
  expect lines.map(line => line.asked) == [3, 3] and lines.map(line => line.silent) == [1, 1]
  expect radii(lines) == [249, 250]
}

test "a round of quiet nodes stops at --max-radius" {
  lines = four_searches([none], [none], [found], "--max-radius 252")
  expect lines.map(line => line.rounds) == [2, 1, 1, 1]
  expect lines.map(line => line.asked) == [2, 2, 2, 2]
  expect lines.map(line => line.silent) == [2, 2, 2, 2]
  expect lines.all(line => line.found().is_empty())
  expect radii(lines) == [248, 248, 248, 248] and times_asked(2) == 0
}

test "only lookups for a topic decide whether a node is quiet for it" {
  others =
    [(Request.register(chat), Reply.ticket(100ms)), (:lookup(Id.of("mail")), :listed([]))][..]
  (nearest, later_rounds) = each(
    (Script { distance: 251, replies: [none], fixed: others }, 1),
    (Script { distance: 251, replies: [none] }.with_lookups(:ticket(1s)), 2),
  )

  scripts = [nearest, Script { distance: 252, replies: [found], fixed: others }]
  flags = "--search chat --search mail --advertise chat --start-radius 248 --search-pause 100ms"
  lines = run_among(scripts, flags, 3s).filter(line => line.search == "chat")
  expect lines[0].rounds == 2 and lines[1..4].all(line => line.rounds == later_rounds)
}

test "a node whose replies come too late stays quiet" {
  scripts = [
    Script { distance: 251, replies: [found], delay: 550ms },
    Script { distance: 252, replies: [found] },
  ]

  lines = run_among(scripts, "--search chat --start-radius 248 --search-pause 100ms", 2s)
  expect lines.map(line => line.rounds) == [2, 1, 1] and lines.map(line => line.asked) == [2, 2, 2]
}
