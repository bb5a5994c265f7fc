// Searches for a topic's advertisers, in rings around its hash.
import addr { Endpoint }
import json
import net
import tasks
import ./allowance { Allowance }
import ./contacts { Answer, Contact }
import ./id { Distance, Id }
import ./neighbours { Neighbour }
import ./position { Position }
import ./radius { Outcome }
import ./search_settings { SearchSettings }
import ./tally { Report, Tally, is_miss }
import ./topics { Radii, Topic }

// Asks each of these nodes at once.
fn run_round(socket: net.Socket, topic: Id, ring: [Contact], timeout: Duration) -> List<Answer> {
  claim before Contact.ask(contact, _, request, _) {
    ring.has(contact) and request == :lookup(topic)
  }

  // No answer is lost or made up.
  claim every Contact.ask_within returned made { made is some(answer) and result.has(answer) }
  claim every answer in result { Contact.ask returned answer }
  claim every contact in ring { Contact.ask(contact) called }
  claim result.size == ring.size
  claim every i, answer in result { Contact.ask_within(ring[i]) returned some(answer) }

  tasks.map(ring, contact => contact.ask(socket, :lookup(topic), timeout))
}

spec fn is_full(outcome: Outcome) -> Bool {
  outcome.reply is some(:listed(list)) and list.size == 16
}

// Whether this node has given a reply that isn't a ticket or a full list, and so has nobody left.
spec fn is_finished(contact: Contact) -> Bool {
  any Contact.ask_within(asked, _, _, _, _) returned some(answer) {
    asked == contact and not is_miss(answer.outcome) and not is_full(answer.outcome)
  }
}

// Whether any request got a ticket or silence, or wasn't sent for lack of time.
spec fn has_any_miss() -> Bool {
  any Contact.ask_within returned made {
    if made is some(answer) { is_miss(answer.outcome) } else { true }
  }
}

// `OpenCalls.deliver` claims to let no other page through.
spec fn have_pages_ascended() -> Bool {
  every Contact.ask_within(_, _, request, _, _) returned answer {
    if request is :page(_, start) and answer?.outcome.reply is some(:listed(page)) {
      start.precedes(page)
    }
  }
}

// Asks a node for one page after another, until one isn't full, there are enough advertisers or its
// time has passed. Pages ascend, so a node's are all different, and it can't make this go on
// forever.
fn read_node(
  socket: net.Socket,
  topic: Id,
  contact: Contact,
  settings: SearchSettings,
  edit found: Tally,
) {
  // It starts from all zeros, and only goes on from the end of a full page.
  claim before Contact.ask_within(asked, _, request, _, _) {
    asked == contact
      and if last Contact.ask_within returned previous {
        previous?.outcome.reply is some(:listed(page))
          and page.size == 16
          and request == :page(topic, Position.of(page[15]))
      } else {
        request == :page(topic, position.zeros)
      }
  }

  // No node is asked for more pages than it takes to list all that the search wants.
  claim before Contact.ask_within(_, _, _, _, _) {
    if have_pages_ascended() {
      16 * Contact.ask_within.calls.size < ((old found).want else 1)
    }
  }

  // All its pages are held to one allowance, which is new and lasts for `read_time`.
  claim never uses Neighbour.ask except [Contact.ask_within]
  claim before Neighbour.ask(_, _, _, _, given) {
    given.length == settings.read_time
      and if last Neighbour.ask(_, _, _, _, left) returned _ {
        given.started == left.started
      } else {
        given.started is none
      }
  }

  // Every node gets at least one page request, and without `read_time` none is held back.
  claim if not (old found).has_enough() { Contact.ask_within returned some(_) }
  claim if settings.read_time is none { Contact.ask_within never returned none }

  // It's only left unfinished if there's enough, or for a ticket, silence or lack of time, which is
  // recorded.
  claim found.has_enough() or found.has_missed() or is_finished(contact)
  claim found.has_missed() == ((old found).has_missed() or has_any_miss())
  claim if (old found).has_enough() { found.has_enough() and Contact.ask_within never called }
  claim found.want == old found.want and found.asked == old found.asked

  var start = position.zeros, allowance = Allowance.new(settings.read_time)
  spec var listed = List<Endpoint>()
  while not found.has_enough() {
    invariant if (old found).has_enough() { found.has_enough() and Contact.ask_within never called }

    // Each full page has listed 16 that this node hadn't, and the search has them all.
    invariant listed.size == 16 * Contact.ask_within.calls.size
    invariant every each in listed { found.arrivals.has(each) }
    invariant if have_pages_ascended() {
      listed.all_distinct(each => each) and every each in listed { Position.of(each) <= start }
    }

    prove if have_pages_ascended() { listed.size <= found.arrivals.size } by {
      pigeonhole(listed, each => each, found.arrivals.keys())
    }

    answer = contact.ask_within(socket, :page(topic, start), settings.timeout, edit allowance)
      else return found.leave_unread()
    found.add_page(answer)
    start = Position.of(answer.last_if_full() else return)
    spec listed += if answer.outcome.reply is some(:listed(page)) { page } else { [] }
  }
}

// How many of the nodes that are left, nearest first, the next round asks. It takes all within the
// radius, and then ring after ring until it has a node that isn't quiet.
fn round_size(unasked: [Contact], radius: Distance, quiet: Set<Id>) -> Int {
  proved require every j in 0..unasked.size {
    every i in 0..j { unasked[i].distance <= unasked[j].distance }
  }

  claim 0 <= result <= unasked.size

  // A round never asks only quiet nodes and leaves another unasked.
  claim result == unasked.size or unasked[..result].any(contact => not quiet.has(contact.node.id))

  // A node is left for later just if it's outside the radius, and further out than one that isn't
  // quiet.
  claim every at, contact in unasked {
    (at >= result)
      == (contact.distance > radius and any nearer in unasked {
        nearer.distance < contact.distance and not quiet.has(nearer.node.id)
      })
  }

  first = unasked.first_where(contact => not quiet.has(contact.node.id)) else return unasked.size
  reach = max(radius, first.distance)
  unasked.partition_point(contact => contact.distance <= reach)
}

// A node is quiet just if its latest lookup got no reply.
fn update_quiet(edit quiet: Set<Id>, ring: [Contact], answers: [Answer]) {
  proved require answers.size == ring.size

  for i, contact in ring {
    id = contact.node.id
    if answers[i].outcome.reply is none { quiet.add(id) } else { quiet.swap_remove(id) }
  }
}

// Asks a round of nodes at a time, going outward, and reads those whose lists were full, until
// there are enough advertisers or the widest radius has been covered. `quiet` has the nodes whose
// latest lookup for this topic got no reply.
fn search(
  socket: net.Socket,
  topic: Topic,
  settings: SearchSettings,
  edit quiet: Set<Id>,
) -> Report {
  claim never uses Neighbour.ask except [run_round, read_node]

  claim before read_node(_, _, _, given, _) { given == settings }

  // Each round of lookups adapts the topic's radius once, by all its own outcomes and no others.
  claim before run_round(_, sought, _, _) {
    sought == topic.id and Radii.adapt.calls.size == run_round.calls.size
  }

  claim before Radii.adapt(adapted, outcomes) {
    adapted == topic.id
      and Radii.adapt.calls.size + 1 == run_round.calls.size
      and last run_round returned answers
      and outcomes == answers.map(answer => answer.outcome)
  }

  claim if succeeds { Radii.adapt.calls.size == run_round.calls.size }

  // A round that asks only quiet nodes goes out as far as the furthest.
  claim before run_round(_, _, ring, _) {
    ring.any(contact => not (old quiet).has(contact.node.id))
      or (not ring.is_empty() and ring == topic.contacts.last_items(ring.size))
  }

  // It never says "all" if a node was throttled, silent or left unread.
  claim if result.ended is some(:all) {
    not has_any_miss() and every contact in topic.contacts { is_finished(contact) }
  }

  claim (result.ended is some(:enough))
    == (settings.want is some(n) and result.advertisers.size >= n)

  var found = Tally.new(settings.want, started: Clock.monotonic()), unasked = topic.contacts[..]
  while not unasked.is_empty() and not found.has_enough() and not tasks.is_canceled() {
    invariant unasked == topic.contacts[found.asked..]
    invariant found.has_missed() or not has_any_miss()
    invariant found.has_enough()
      or found.has_missed()
      or every at in 0..found.asked { is_finished(topic.contacts[at]) }

    spec done = found.asked
    ring = unasked[..round_size(unasked, Radii.of(topic.id).value, quiet)]
    answers = run_round(socket, topic.id, ring, settings.timeout)
    Radii.adapt(topic.id, answers.map(answer => answer.outcome))
    update_quiet(edit quiet, ring, answers)
    found.add_round(answers)
    for i, answer in answers {
      invariant found.has_missed() or not has_any_miss()
      invariant found.has_enough()
        or found.has_missed()
        or every at in 0..done + i { is_finished(topic.contacts[at]) }

      if answer.last_if_full() is not none {
        read_node(socket, topic.id, ring[i], settings, edit found)
      }
    }

    unasked = unasked[ring.size..]
  }

  found.report(topic, Radii.of(topic.id).value)
}

// Prints a line for each search, until the task is canceled.
pub fn keep_searching(socket: net.Socket, topic: Topic, settings: SearchSettings) {
  var quiet = Set<Id>()
  while tasks.sleep(settings.pause) is :woke {
    report = search(socket, topic, settings, edit quiet)
    if not tasks.is_canceled() { Console.print(json.encode(report)) }
  }
}
