// A node's options, and how it starts and stops. The other tests of the real main are in scenes/.
import server/scenarios { checkpoint, run_command, send_sigterm, wait }
import ./id { Id }
import ./scenes/client { ask }
import ./scenes/harness { printed_among, run_among, with_node }
import ./scenes/output { lines_of }
import ./scripted {
  Recording, Script, Traffic, accepted_alone, advertiser, chat, endpoint, times_asked,
}
import ./wire { Reply }

with scenarios, Traffic = Recording {}

test "the radius starts at the midpoint of its bounds, rounded down" {
  scripts = [Script { distance: 251, replies: [Reply.ticket(60s)] }]
  expect printed_among(scripts, "--advertise chat --min-radius 250 --max-radius 253", 1s).lines()
    == [`{"advertise":"chat","accepted":0,"throttled":1,"silent":0,"radius":251}`]
}

test "the order of the peers, and one that's listed twice, make no difference" {
  script = Script { distance: 252, replies: [accepted_alone] }
  addresses = scripted.ports([script, script]).map(port => "127.0.0.1:{Int(port)}")
  first = addresses[each(0, 1)]
  copies = each(1, 8)
  _ = run_among([script, script], "--advertise chat --copies {copies} --peer {first}", 1s)

  nearer = addresses.find_min_by(address => Id.of(address).words[0] ^ chat.words[0])
  for i in 0..2 {
    expect times_asked(i) == if copies == 8 or nearer == i { 1 } else { 0 }
  }
}

test "a peer that's given in its IPv4-mapped form is the same node" {
  script = Script { distance: 252, replies: [accepted_alone] }
  mapped = "[::ffff:127.0.0.1]:{Int(scripted.ports([script])[0])}"
  lines = run_among([script], "--advertise chat --peer {mapped}", 1s)
  expect lines.map(line => line.accepted) == [1] and lines.map(line => line.silent) == [0]
}

test "nodes find each other over IPv6, however a peer's address is spelled" {
  scenarios.run(main, autostart: false, () => {
    _holder = scenarios.start_command("--listen [::1]:9000")
    wait(100ms)
    advertiser = scenarios.start_command("--listen [::1]:9001 --advertise chat --peer [::1]:9000")
    wait(100ms)
    expect lines_of(advertiser.stdout()).map(line => (line.accepted, line.radius)) == [(1, 253)]

    searcher = scenarios.start_command("--listen [::1]:9002 --search chat --peer [0:0::1]:9000")
    wait(6s)
    expect searcher.stdout().contains(`"advertisers":["[::1]:9001"]`)
    line = lines_of(searcher.stdout())[0]
    expect (line.rounds, line.asked, line.silent, line.radius) == (1, 1, 0, 251)
  })
}

test "options that can't work are refused" {
  (flags, message) = each(
    ("--min-radius 250 --max-radius 249", "--min-radius is above --max-radius"),
    ("--start-radius 247", "--start-radius is outside the bounds"),
    ("--max-radius 257", "--max-radius"),
    ("--per-window 0", "--per-window"),
    ("--window 0s", "--window"),
    ("--want 0", "--want"),
    ("--want 100001", "--want"),
    ("--want many", "--want"),
    ("--read-time 0s", "--read-time"),
    ("--read-time 999us", "--read-time"),
    ("--read-time 25h", "--read-time"),
    ("--read-time soon", "--read-time"),
    ("--peer localhost:9000", "--peer needs an IP address"),
    ("--search chat", "no --peer is within --max-radius"),
  )

  scenarios.run(main, autostart: false, () => {
    result = run_command("--listen 127.0.0.1:8090 {flags}")
    expect result.exit_code == 2 and result.stderr.contains(message)
  })
}

test "SIGTERM stops a node at once" {
  with_node(() => {
    since = checkpoint()
    send_sigterm()
    expect since.exit_codes() == [0] and checkpoint().at - since.at < 1000
  })
}

const held_node = "--listen 127.0.0.1:8090 --peer 127.0.0.1:8090 --search chat --hold-searches"

test "with --hold-searches, a node answers and advertises, but only searches once its input ends" {
  scenarios.run(main, autostart: false, () => {
    node = scenarios.start_command("{held_node} --advertise chat")
    node.type_text("go\n")
    wait(20s)
    expect ask(:lookup(chat)) == :listed([endpoint("127.0.0.1:8090")])

    node.close_input()
    wait(4900ms)
    expect node.stdout().count("advertise\"") == 1 and node.stdout().count("search") == 0
    wait(200ms)
    expect node.stdout().count("search") == 1
  })
}

test "SIGTERM stops a node whose searches are held" {
  scenarios.run(main, autostart: false, () => {
    node = scenarios.start_command(held_node)
    wait(1s)
    node.signal(:term)
    expect node.wait_for_exit(100ms) == 0 and node.stdout().is_empty()
  })
}
