// Keeps this node's advertisement for a topic registered at the nodes nearest to its hash.
import json { Json }
import net
import tasks
import ./contacts { Answer, Contact }
import ./neighbours { Neighbour }
import ./radius { Outcome, Radius }
import ./schedule { Schedule, Times, ticket_end }
import ./topics { Radii, Topic }

// One line of output. README.md describes the fields.
data Report is Json { advertise: Text, accepted: Int, throttled: Int, silent: Int, radius: Int }

fn report(topic: Topic, round: [Outcome]) -> Report {
  Report {
    advertise: topic.name,
    accepted: round.count(outcome => outcome.reply is some(:registered(_, _))),
    throttled: round.count(outcome => outcome.finding() is :throttled),
    silent: round.count(outcome => outcome.finding() is :silent),
    radius: Radii.of(topic.id).value,
  }
}

fn is_running_ticket(answer: Answer, now: MonotonicTime) -> Bool {
  answer.outcome.reply is some(:ticket(wait)) and now < ticket_end(wait, answer.arrived)
}

// Returns the time at which the next round starts, or none if the task is canceled first.
fn wait_for_round(schedule: Schedule) -> MonotonicTime? {
  claim if result is some(started) { last Clock.monotonic returned started }

  due = try schedule.next_due()
  if tasks.sleep(max(due - Clock.monotonic(), 0s)) is :woke { Clock.monotonic() } else { none }
}

fn run_round(socket: net.Socket, topic: Topic, nodes: [Int], timeout: Duration) -> List<Answer> {
  claim before Contact.ask(asked, _, request, _) {
    nodes.any(node => topic.contacts.get(node) == asked) and request == :register(topic.id)
  }

  // No answer is lost or made up.
  claim every Contact.ask returned answer { result.has(answer) }
  claim result.size == nodes.size
  claim every i, answer in result {
    any Contact.ask(asked, _, _, _) returned given {
      topic.contacts.get(nodes[i]) == asked and given == answer
    }
  }

  tasks.map(nodes, node => {
    contact = topic.contacts.get(node) else panic("the schedule has a node for each contact")
    contact.ask(socket, :register(topic.id), timeout)
  })
}

// Whether any round so far brought a nearby node's ticket that hadn't ended by `started`.
spec fn is_held(radius: Radius, started: MonotonicTime) -> Bool {
  any run_round returned answers {
    any answer in answers {
      radius.is_nearby(answer.outcome.distance)
        and answer.outcome.reply is some(:ticket(wait))
        and started < answer.arrived + max(wait, 100ms)
    }
  }
}

// Prints a line for each round of registrations, until the task is canceled.
pub fn keep_advertising(socket: net.Socket, topic: Topic, timeout: Duration, copies: Int) {
  claim never uses Neighbour.send except [run_round]

  // A round starts when its wait ends, and adapts the radius once before the next.
  claim before Schedule.due(_, started) {
    last wait_for_round returned some(time) and time == started
  }

  claim before run_round(_, registered, nodes, _) {
    registered.id == topic.id
      and last Schedule.due returned nodes
      and Radii.adapt.calls.size == run_round.calls.size
  }

  claim before Radii.adapt(adapted, _) {
    adapted == topic.id and Radii.adapt.calls.size + 1 == run_round.calls.size
  }

  // Whatever the radius is by then, it moves by README.md's table. So while we're waiting out a
  // nearby node's ticket, however short, no round widens it.
  claim before Radii.adapt(_, outcomes) {
    last Schedule.due(_, started) returned _
      and last run_round returned answers
      and every radius: Radius {
        radius.after(outcomes).value
          == radius.value_after(answers.map(answer => answer.outcome), is_held(radius, started))
      }
  }

  var started = Clock.monotonic()
  var schedule = Schedule.new(topic.contacts.size, copies, started)
  var earlier = List<Answer>()
  while wait_for_round(schedule) is some(woke) {
    invariant every answer in earlier {
      any run_round returned answers { answers.has(answer) }
    }

    invariant every run_round returned answers {
      every answer in answers {
        if is_running_ticket(answer, started) { earlier.has(answer) }
      }
    }

    // A ticket that has ended is dropped, so no later round may start before that end.
    if woke < started { panic("the monotonic clock never goes back") }
    started = woke
    earlier.retain(answer => is_running_ticket(answer, started))
    nodes = schedule.due(started)
    answers = run_round(socket, topic, nodes, timeout)
    if tasks.is_canceled() { return }
    ended = Clock.monotonic()
    round = answers.map(answer => answer.outcome)
    for i, node in nodes {
      schedule.record(node, round[i].reply, Times { started, arrived: answers[i].arrived, ended })
    }

    // A node whose ticket is running isn't asked, but it's as throttled as if it had been.
    Radii.adapt(topic.id, round + earlier.map(answer => answer.outcome))
    Console.print(json.encode(report(topic, round)))
    earlier.append(answers)
  }
}
