// Reads a node whose list was full, a page at a time, and proves what those pages add up to.
import addr { Endpoint }
import net
import ./ads { Registration }
import ./allowance { Allowance }
import ./contacts { Contact }
import ./id { Id }
import ./neighbours { Neighbour }
import ./position { Position }
import ./radius { Outcome }
import ./search_settings { SearchSettings }
import ./tally { Tally, is_miss }

spec fn is_full(outcome: Outcome) -> Bool {
  outcome.reply is some(:listed(list)) and list.size == 16
}

// Whether this node has given a reply that isn't a ticket or a full list, and so has nobody left.
pub spec fn is_finished(contact: Contact) -> Bool {
  any Contact.ask_within(asked, _, _, _, _) returned some(answer) {
    asked == contact and not is_miss(answer.outcome) and not is_full(answer.outcome)
  }
}

// Whether any request got a ticket or silence, or wasn't sent for lack of time.
pub spec fn has_any_miss() -> Bool {
  any Contact.ask_within returned made {
    if made is some(answer) { is_miss(answer.outcome) } else { true }
  }
}

// `OpenCalls.deliver` claims to let no other page through.
spec fn have_pages_ascended() -> Bool {
  every Contact.ask_within(_, _, request, _, _) returned answer {
    if request is :page(_, start) and answer?.outcome.reply is some(:listed(page)) {
      start.precedes(page)
    }
  }
}

// Asks a node for one page after another, until one isn't full, there are enough advertisers or its
// time has passed. Pages ascend, so a node's are all different, and it can't make this go on
// forever.
pub fn read_node(
  socket: net.Socket,
  topic: Id,
  contact: Contact,
  settings: SearchSettings,
  edit found: Tally,
) {
  // It starts from all zeros, and only goes on from the end of a full page.
  claim before Contact.ask_within(asked, _, request, _, _) {
    asked == contact
      and if last Contact.ask_within returned previous {
        previous?.outcome.reply is some(:listed(page))
          and page.size == 16
          and request == :page(topic, Position.of(page[15]))
      } else {
        request == :page(topic, position.zeros)
      }
  }

  // No node is asked for more pages than it takes to list all that the search wants.
  claim before Contact.ask_within(_, _, _, _, _) {
    if have_pages_ascended() {
      16 * Contact.ask_within.calls.size < ((old found).want else 1)
    }
  }

  // All its pages are held to one allowance, which is new and lasts for `read_time`.
  claim never uses Neighbour.ask except [Contact.ask_within]
  claim before Neighbour.ask(_, _, _, _, given) {
    given.length == settings.read_time
      and if last Neighbour.ask(_, _, _, _, left) returned _ {
        given.started == left.started
      } else {
        given.started is none
      }
  }

  // Every node gets at least one page request, and without `read_time` none is held back.
  claim if not (old found).has_enough() { Contact.ask_within returned some(_) }
  claim if settings.read_time is none { Contact.ask_within never returned none }

  // It's only left unfinished if there's enough, or for a ticket, silence or lack of time, which is
  // recorded.
  claim found.has_enough() or found.has_missed() or is_finished(contact)
  claim found.has_missed() == ((old found).has_missed() or has_any_miss())
  claim if (old found).has_enough() { found.has_enough() and Contact.ask_within never called }
  claim found.want == old found.want and found.asked == old found.asked

  var start = position.zeros, allowance = Allowance.new(settings.read_time)
  spec var listed = List<Endpoint>()
  while not found.has_enough() {
    invariant if (old found).has_enough() { found.has_enough() and Contact.ask_within never called }

    // Each full page has listed 16 that this node hadn't, and the search has them all.
    invariant listed.size == 16 * Contact.ask_within.calls.size
    invariant every each in listed { found.arrivals.has(each) }
    invariant if have_pages_ascended() {
      listed.all_distinct(each => each) and every each in listed { Position.of(each) <= start }
    }

    prove if have_pages_ascended() { listed.size <= found.arrivals.size } by {
      pigeonhole(listed, each => each, found.arrivals.keys())
    }

    answer = contact.ask_within(socket, :page(topic, start), settings.timeout, edit allowance)
      else return found.leave_unread()
    found.add_page(answer)
    start = Position.of(answer.last_if_full() else return)
    spec listed += if answer.outcome.reply is some(:listed(page)) { page } else { [] }
  }
}

// A page's reply, with the node's history and the time when it answered.
pub spec data Page { listed: List<Endpoint>, history: List<Registration>, now: MonotonicTime }

// Each page but the last is full, and the next starts from its last advertiser. Nothing is assumed
// about how the history changes between them.
pub spec fn is_reading(pages: [Page], topic: Id, start: Position, asker: Endpoint) -> Bool {
  Page { listed, history, now } = pages.first() else return false
  ads.is_page(listed, history, topic, start, asker, now)
    and if listed.size == 16 {
      is_reading(pages[1..], topic, Position.of(listed[15]), asker)
    } else {
      pages.size == 1
    }
}

// From all zeros, that's every advertiser that stays live, since all zeros is no address.
pub proof fn lists_who_stays_once(
  pages: [Page],
  topic: Id,
  start: Position,
  asker: Endpoint,
  advertiser: Endpoint,
) {
  require is_reading(pages, topic, start, asker), advertiser != asker
  require every page in pages { ads.is_live(page.history, topic, advertiser, page.now) }
  claim pages.sum(page => page.listed.count(each => each == advertiser))
    == if start < Position.of(advertiser) { 1 } else { 0 }

  listed = pages[0].listed
  prove listed.count(each => each == advertiser) == if listed.has(advertiser) { 1 } else { 0 }
  if listed.size == 16 {
    lists_who_stays_once(pages[1..], topic, Position.of(listed[15]), asker, advertiser)
  }
}
