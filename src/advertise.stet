// Keeps this node's advertisement for a topic registered at the nodes nearest to its hash.
import json { Json }
import net
import tasks
import ./radius { Outcome }
import ./schedule { Schedule }
import ./topics { Radii, Topic }

// One line of output. README.md describes the fields.
data Report is Json { advertise: Text, accepted: Int, throttled: Int, silent: Int, radius: Int }

fn report(topic: Topic, round: [Outcome]) -> Report {
  Report {
    advertise: topic.name,
    accepted: round.count(outcome => outcome.reply is some(:registered(_, _))),
    throttled: round.count(outcome => outcome.finding() is :throttled),
    silent: round.count(outcome => outcome.finding() is :silent),
    radius: Radii.of(topic.id).value,
  }
}

// Prints a line for each round of registrations, until the task is canceled.
pub fn keep_advertising(socket: net.Socket, topic: Topic, timeout: Duration, copies: Int) {
  var schedule = Schedule.new(topic.contacts.size, copies, Clock.monotonic())
  while schedule.next_due() is some(due)
      and tasks.sleep(max(due - Clock.monotonic(), 0s)) is :woke {
    nodes = schedule.due(Clock.monotonic())
    round = tasks.map(nodes, node => {
      contact = topic.contacts.get(node) else panic("the schedule has a node for each contact")
      contact.ask(socket, :register(topic.id), timeout)
    })

    if tasks.is_canceled() { return }
    now = Clock.monotonic()
    for i, node in nodes { schedule.record(node, round[i].reply, now) }
    Radii.adapt(topic.id, round)
    Console.print(json.encode(report(topic, round)))
  }
}
