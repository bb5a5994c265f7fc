// A node that has many requests to make at once, or is too busy to read the replies.
import fake_net { Network }
import server/scenarios { wait }
import ../main
import ../scripted { Recording, Script, Traffic, accepted_alone, ticket }
import ./harness { numbered_topics, run_among }
import ./output { lines_of }

with scenarios, Traffic = Recording {}

type TopicCount = Int where 1 <= it <= 60
type PeerCount = Int where 1 <= it <= 30

test "however many requests are due at once, each is sent and each reply is counted" (
  topic_count: TopicCount,
  peer_count: PeerCount,
  is_searching: Bool,
  has_silent_peer: Bool,
) {
  (role, reply) = if is_searching { ("search", ticket) } else { ("advertise", accepted_alone) }
  dead = if has_silent_peer { 1 } else { 0 }
  scripts = List.filled(dead, Script { distance: 256, replies: [none] })
    + List.filled(peer_count, Script { distance: 256, replies: [reply] })

  topics = numbered_topics(role, topic_count)
  lines = run_among(scripts, "{topics} --min-radius 256 --copies 99 --search-pause 2s", 3s)
  expect lines.map(line => line.silent) == List.filled(topic_count, dead)
  expect lines.all(
    line => (if is_searching { some(line.throttled) } else { line.accepted }) == peer_count
  )
  expect Traffic.all().size == topic_count * scripts.size
}

type StallMs = Int where 1 <= it <= 2000

test "a reply that came in time counts, however long the node is too busy to read it" (
  topic_count: TopicCount,
  is_searching: Bool,
  stall: StallMs,
) {
  role = if is_searching { "search" } else { "advertise" }
  topics = numbered_topics(role, topic_count)
  scenarios.run(main.main, autostart: false, () => {
    (near, far) = (scenarios.host("near"), scenarios.host("far"))
    peer = "{far.address()}:9000"
    _peer = far.start_command("--listen {peer} --per-window 100")
    wait(100ms)

    // The first requests are on their way when the node stalls.
    Network.set_faults(fake_net.Faults { min_datagram_delay_ms: 20, max_datagram_delay_ms: 20 })
    flags = "--peer {peer} --timeout 50ms --search-pause 1ms {topics}"
    node = near.start_command("--listen {near.address()}:9000 {flags}")
    wait(10ms)
    near.pause(stall * 1ms)
    wait(stall * 1ms + 50ms)
    lines = lines_of(node.stdout())
    expect lines.size >= topic_count and lines.all(line => line.silent == 0)
  })
}

test "requests to silent nodes go out 64 at a time, and each gets its whole timeout" {
  topics = numbered_topics("advertise", 100)
  scripts = List.filled(3, Script { distance: 256, replies: [none] })
  lines = run_among(scripts, topics, 507ms)
  heard = Traffic.all()
  expect heard.map(each => each.time - heard[0].time) == List.filled_by(300, i => i / 64 * 2ms)

  // The last 44 requests went out after 8 ms, so their topics are still waiting.
  expect lines.size == 256 / 3
}
