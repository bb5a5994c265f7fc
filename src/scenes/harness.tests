// Runs the real main on a simulated network and clock, for the tests in this folder and main.tests.
import server/scenarios { wait }
import ../main
import ../scripted { Script }
import ../wire { Reply }
import ./output { Line, lines_of }

pub fn with_node(flags: Str = "", scene: fn()) {
  scenarios.run(main.main, settings: "--listen 127.0.0.1:8090 {flags}".words().list(), scene)
}

// Runs a node among scripted neighbours for a while, and returns what it printed.
pub fn printed_among(scripts: [Script], flags: Str, time: Duration) -> Text {
  var words = "--listen 127.0.0.1:8090 {flags}", printed = ""
  for port in scripted.ports(scripts) { words.add(" --peer 127.0.0.1:{Int(port)}") }
  scenarios.run(main.main, autostart: false, beside: () => scripted.play_all(scripts), () => {
    node = scenarios.start_command(words)
    wait(time)
    node.signal(:term)
    expect node.wait_for_exit(100ms) == 0
    printed = node.stdout()
  })

  printed
}

pub fn run_among(scripts: [Script], flags: Str, time: Duration) -> List<Line> {
  lines_of(printed_among(scripts, flags, time))
}

pub fn searches_among(scripts: [Script], flags: Str, time: Duration = 3s) -> List<Line> {
  run_among(scripts, "--search chat --search-pause 100ms {flags}", time)
}

// Runs a node that searches from radius 248, among A, B and C, which are at distances 251, 252 and
// 254. Returns its first four searches.
pub fn four_searches(a: [Reply?], b: [Reply?], c: [Reply?], flags: Str = "") -> List<Line> {
  scripts =
    [(251, a), (252, b), (254, c)].map(((distance, replies)) => Script { distance, replies })
  searches_among(scripts, "--start-radius 248 {flags}", 5s)[..4]
}

// The options that make a node advertise, or search for, this many topics.
pub fn numbered_topics(role: Str, count: Int) -> Text {
  List.filled_by(count, i => "--{role} {i}").join(" ")
}
