// Searches for a topic's advertisers, in rings around its hash.
import json
import net
import tasks
import ./contacts { Answer, Contact }
import ./id { Distance, Id }
import ./neighbours { Neighbour }
import ./reading { has_missed_a_page, is_final, read_node, was_read_to_finish }
import ./search_settings { SearchSettings }
import ./tally { Report, Tally, is_miss }
import ./topics { Radii, Topic }

// Asks each of these nodes at once.
fn run_round(socket: net.Socket, topic: Id, ring: [Contact], timeout: Duration) -> List<Answer> {
  claim before Contact.ask(contact, _, request, _) {
    ring.has(contact) and request == :lookup(topic)
  }

  // No answer is lost or made up.
  claim every Contact.ask returned answer { result.has(answer) }
  claim every answer in result { Contact.ask returned answer }
  claim every contact in ring { Contact.ask(contact) called }
  claim result.size == ring.size
  claim every i, answer in result { Contact.ask(ring[i]) returned answer }

  tasks.map(ring, contact => contact.ask(socket, :lookup(topic), timeout))
}

// How many of the nodes that are left, nearest first, the next round asks. It takes all within the
// radius, and then ring after ring until it has a node that isn't quiet.
fn round_size(unasked: [Contact], radius: Distance, quiet: Set<Id>) -> Int {
  proved require every j in 0..unasked.size {
    every i in 0..j { unasked[i].distance <= unasked[j].distance }
  }

  claim 0 <= result <= unasked.size

  // A round never asks only quiet nodes and leaves another unasked.
  claim result == unasked.size or unasked[..result].any(contact => not quiet.has(contact.node.id))

  // A node is left for later just if it's outside the radius, and further out than one that isn't
  // quiet.
  claim every at, contact in unasked {
    (at >= result)
      == (contact.distance > radius and any nearer in unasked {
        nearer.distance < contact.distance and not quiet.has(nearer.node.id)
      })
  }

  first = unasked.first_where(contact => not quiet.has(contact.node.id)) else return unasked.size
  reach = max(radius, first.distance)
  unasked.partition_point(contact => contact.distance <= reach)
}

// A node is quiet just if its latest lookup got no reply.
fn update_quiet(edit quiet: Set<Id>, ring: [Contact], answers: [Answer]) {
  proved require answers.size == ring.size
  claim every id: Id {
    ring.any(contact => contact.node.id == id) or quiet.has(id) == (old quiet).has(id)
  }

  for i, contact in ring {
    node = contact.node.id
    if answers[i].outcome.reply is none { quiet.add(node) } else { quiet.swap_remove(node) }
  }
}

// Whether this node has nobody left to list, going by its lookup or its pages.
spec fn is_finished(contact: Contact) -> Bool {
  was_read_to_finish(contact)
    or any Contact.ask(asked, _, _, _) returned answer { asked == contact and is_final(answer) }
}

spec fn has_any_miss() -> Bool {
  has_missed_a_page() or any Contact.ask returned answer { is_miss(answer.outcome) }
}

// Asks a round of nodes at a time, going outward, and reads those whose lists were full, until
// there are enough advertisers or the widest radius has been covered. `quiet` has the nodes whose
// latest lookup for this topic got no reply.
fn search(
  socket: net.Socket,
  topic: Topic,
  settings: SearchSettings,
  edit quiet: Set<Id>,
) -> Report {
  claim never uses Neighbour.send except [run_round, read_node]

  claim before read_node(_, _, _, given, _) { given == settings }

  // Each round of lookups adapts the topic's radius once, by all its own outcomes and no others.
  claim before run_round(_, sought, _, _) {
    sought == topic.id and Radii.adapt.calls.size == run_round.calls.size
  }

  claim before Radii.adapt(adapted, outcomes) {
    adapted == topic.id
      and Radii.adapt.calls.size + 1 == run_round.calls.size
      and last run_round returned answers
      and outcomes == answers.map(answer => answer.outcome)
  }

  claim if succeeds { Radii.adapt.calls.size == run_round.calls.size }

  // A round that asks only quiet nodes goes out as far as the furthest.
  claim before run_round(_, _, ring, _) {
    ring.any(contact => not (old quiet).has(contact.node.id))
      or (not ring.is_empty() and ring == topic.contacts.last_items(ring.size))
  }

  // It never says "all" if a node was throttled, silent or left unread.
  claim if result.ended is some(:all) {
    not has_any_miss() and every contact in topic.contacts { is_finished(contact) }
  }

  claim (result.ended is some(:enough))
    == (settings.want is some(n) and result.advertisers.size >= n)

  var found = Tally.new(settings.want, started: Clock.monotonic()), unasked = topic.contacts[..]
  while not unasked.is_empty() and not found.has_enough() and not tasks.is_canceled() {
    invariant unasked == topic.contacts[found.asked..]
    invariant every contact in unasked {
      quiet.has(contact.node.id) == (old quiet).has(contact.node.id)
    }

    invariant found.has_missed() or not has_any_miss()
    invariant found.has_enough()
      or found.has_missed()
      or every at in 0..found.asked { is_finished(topic.contacts[at]) }

    spec done = found.asked
    ring = unasked[..round_size(unasked, Radii.of(topic.id).value, quiet)]
    answers = run_round(socket, topic.id, ring, settings.timeout)
    Radii.adapt(topic.id, answers.map(answer => answer.outcome))
    update_quiet(edit quiet, ring, answers)
    found.add_round(answers)
    for i, answer in answers {
      invariant found.has_missed() or not has_any_miss()
      invariant found.has_enough()
        or found.has_missed()
        or every at in 0..done + i { is_finished(topic.contacts[at]) }

      if answer.last_if_full() is not none {
        read_node(socket, topic.id, ring[i], settings, edit found)
      }
    }

    unasked = unasked[ring.size..]
  }

  found.report(topic, Radii.of(topic.id).value)
}

// Prints a line for each search, until the task is canceled.
pub fn keep_searching(socket: net.Socket, topic: Topic, settings: SearchSettings) {
  var quiet = Set<Id>()
  while tasks.sleep(settings.pause) is :woke {
    report = search(socket, topic, settings, edit quiet)
    if not tasks.is_canceled() { Console.print(json.encode(report)) }
  }
}
