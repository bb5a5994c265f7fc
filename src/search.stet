// Searches for a topic's advertisers, in rings around its hash.
import addr { Endpoint }
import json { Json }
import net
import tasks
import ./radius { Outcome }
import ./topics { Radii, Topic }

// One line of output. README.md describes the fields.
data Report is Json {
  search: Text,
  advertisers: List<Endpoint> = [],
  first_found_us: Int? = none,
  rounds: Int = 0,
  asked: Int = 0,
  throttled: Int = 0,
  silent: Int = 0,
  radius: Int = 0,
}

data Answer { outcome: Outcome, elapsed: Duration }

fn Report.add_round(edit self, answers: [Answer]) {
  @rounds += 1
  for Answer { outcome, .. } in answers {
    @asked += 1
    if outcome.finding() is :throttled { @throttled += 1 }
    if outcome.finding() is :silent { @silent += 1 }
    if outcome.reply is some(:listed(list)) {
      for advertiser in list { _ = @advertisers.push_unique(advertiser) }
    }
  }

  finds = answers.filter(answer => answer.outcome.finding() is :advertisers)
  @first_found_us = finds.map(answer => answer.elapsed.micros()).min()
}

// Asks all nodes within the radius at once, and then one ring further out at a time, until some
// node lists an advertiser or the widest radius has been covered.
fn search(socket: net.Socket, topic: Topic, timeout: Duration) -> Report {
  started = Clock.monotonic()
  var report = Report { search: topic.name }, unasked = topic.contacts[..]
  while unasked.first() is some(next)
      and report.advertisers.is_empty()
      and not tasks.is_canceled() {
    reach = max(Radii.of(topic.id).value, next.distance)
    ring_size = unasked.partition_point(contact => contact.distance <= reach)
    answers = tasks.map(unasked[..ring_size], contact => {
      outcome = contact.ask(socket, :lookup(topic.id), timeout)
      Answer { outcome, elapsed: Clock.monotonic() - started }
    })

    Radii.adapt(topic.id, answers.map(answer => answer.outcome))
    report.add_round(answers)
    unasked = unasked[ring_size..]
  }

  report.radius = Radii.of(topic.id).value
  report
}

// Prints a line for each search, until the task is canceled.
pub fn keep_searching(socket: net.Socket, topic: Topic, timeout: Duration, pause: Duration) {
  while tasks.sleep(pause) is :woke {
    report = search(socket, topic, timeout)
    if not tasks.is_canceled() { Console.print(json.encode(report)) }
  }
}
