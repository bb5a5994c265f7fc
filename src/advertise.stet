// Keeps this node's advertisement for a topic registered at the nodes nearest to its hash.
import json { Json }
import net
import tasks
import ./radius { Outcome }
import ./schedule { Schedule }
import ./topics { Radii, Topic }

// One line of output. README.md describes the fields.
data Report is Json { advertise: Text, accepted: Int, throttled: Int, silent: Int, radius: Int }

fn report(topic: Topic, round: [Outcome]) -> Report {
  Report {
    advertise: topic.name,
    accepted: round.count(outcome => outcome.reply is some(:registered(_, _))),
    throttled: round.count(outcome => outcome.finding() is :throttled),
    silent: round.count(outcome => outcome.finding() is :silent),
    radius: Radii.of(topic.id).value,
  }
}

// A round lasts until its slowest reply, so each has its own time of arrival.
data Answer { outcome: Outcome, arrived: MonotonicTime }

fn Answer.is_running_ticket(self, now: MonotonicTime) -> Bool {
  @outcome.reply is some(:ticket(wait)) and now < @arrived + wait
}

// Prints a line for each round of registrations, until the task is canceled.
pub fn keep_advertising(socket: net.Socket, topic: Topic, timeout: Duration, copies: Int) {
  var schedule = Schedule.new(topic.contacts.size, copies, Clock.monotonic())
  var earlier = List<Answer>()
  while schedule.next_due() is some(due)
      and tasks.sleep(max(due - Clock.monotonic(), 0s)) is :woke {
    started = Clock.monotonic()
    earlier.retain(answer => answer.is_running_ticket(started))
    nodes = schedule.due(started)
    answers = tasks.map(nodes, node => {
      contact = topic.contacts.get(node) else panic("the schedule has a node for each contact")
      outcome = contact.ask(socket, :register(topic.id), timeout)
      Answer { outcome, arrived: Clock.monotonic() }
    })

    if tasks.is_canceled() { return }
    now = Clock.monotonic()
    round = answers.map(answer => answer.outcome)
    for i, node in nodes { schedule.record(node, round[i].reply, now) }

    // A node whose ticket is running isn't asked, but it's as throttled as if it had been.
    Radii.adapt(topic.id, round + earlier.map(answer => answer.outcome))
    Console.print(json.encode(report(topic, round)))
    earlier.append(answers)
  }
}
