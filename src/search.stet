// Searches for a topic's advertisers, in rings around its hash.
import addr { Endpoint }
import json { Json }
import net
import tasks
import ./id { Id }
import ./neighbours { Neighbour }
import ./radius { Outcome }
import ./topics { Contact, Radii, Topic }

// One line of output. README.md describes the fields.
data Report is Json {
  search: Text,
  advertisers: List<Endpoint> = [],
  first_found_us: Int? = none,
  rounds: Int = 0,
  asked: Int = 0,
  throttled: Int = 0,
  silent: Int = 0,
  radius: Int = 0,
}

data Answer { outcome: Outcome, elapsed: Duration }

fn Report.add_round(edit self, answers: [Answer]) {
  @rounds += 1
  for Answer { outcome, .. } in answers {
    @asked += 1
    if outcome.finding() is :throttled { @throttled += 1 }
    if outcome.finding() is :silent { @silent += 1 }
    if outcome.reply is some(:listed(list)) {
      for advertiser in list { _ = @advertisers.push_unique(advertiser) }
    }
  }

  finds = answers.filter(answer => answer.outcome.finding() is :advertisers)
  @first_found_us = finds.map(answer => answer.elapsed.micros()).min()
}

// Asks each of these nodes at once. `started` is when the search began.
fn run_round(
  socket: net.Socket,
  topic: Id,
  ring: [Contact],
  timeout: Duration,
  started: MonotonicTime,
) -> List<Answer> {
  claim before Contact.ask(contact, _, request, _) {
    ring.has(contact) and request == :lookup(topic)
  }

  // No outcome is lost or made up.
  claim every Contact.ask returned outcome { result.any(answer => answer.outcome == outcome) }
  claim every answer in result { Contact.ask returned answer.outcome }
  claim every contact in ring { Contact.ask(contact) called }

  tasks.map(ring, contact => {
    outcome = contact.ask(socket, :lookup(topic), timeout)
    Answer { outcome, elapsed: Clock.monotonic() - started }
  })
}

// Asks all nodes within the radius at once, and then one ring further out at a time, until some
// node lists an advertiser or the widest radius has been covered.
fn search(socket: net.Socket, topic: Topic, timeout: Duration) -> Report {
  claim never uses Neighbour.ask except [run_round]

  // Each round of lookups adapts the topic's radius once, by all its own outcomes and no others.
  claim before run_round(_, sought, _, _, _) {
    sought == topic.id and Radii.adapt.calls.size == run_round.calls.size
  }

  claim before Radii.adapt(adapted, outcomes) {
    adapted == topic.id
      and Radii.adapt.calls.size + 1 == run_round.calls.size
      and last run_round returned answers
      and outcomes == answers.map(answer => answer.outcome)
  }

  claim if succeeds { Radii.adapt.calls.size == run_round.calls.size }

  started = Clock.monotonic()
  var report = Report { search: topic.name }, unasked = topic.contacts[..]
  while unasked.first() is some(next)
      and report.advertisers.is_empty()
      and not tasks.is_canceled() {
    reach = max(Radii.of(topic.id).value, next.distance)
    ring_size = unasked.partition_point(contact => contact.distance <= reach)
    answers = run_round(socket, topic.id, unasked[..ring_size], timeout, started)
    Radii.adapt(topic.id, answers.map(answer => answer.outcome))
    report.add_round(answers)
    unasked = unasked[ring_size..]
  }

  report.radius = Radii.of(topic.id).value
  report
}

// Prints a line for each search, until the task is canceled.
pub fn keep_searching(socket: net.Socket, topic: Topic, timeout: Duration, pause: Duration) {
  while tasks.sleep(pause) is :woke {
    report = search(socket, topic, timeout)
    if not tasks.is_canceled() { Console.print(json.encode(report)) }
  }
}
