// Reads a node whose list was full, a page at a time, and proves what those pages add up to.
import addr { Endpoint }
import net
import ./ads { Registration }
import ./contacts { Answer, Contact }
import ./id { Id }
import ./neighbours { Neighbour }
import ./position { Position }
import ./read_timer { ReadTimer }
import ./search_settings { SearchSettings }
import ./tally { Tally, is_miss }
import ./turns
import ./wire { Request }

pub type PageResult = answered(Answer) | out_of_time

// Like `Contact.ask`, but sends nothing if the time has passed. The wait for a turn can be long, so
// the clock is only read after that.
fn ask_for_page(
  socket: net.Socket,
  contact: Contact,
  page: Request,
  timeout: Duration,
  edit timer: ReadTimer,
) -> PageResult {
  claim if result is :answered(answer) { contact.has_answered(page, answer) }

  // It's held back just if the time has passed.
  claim before Udp.send(_, _, _, _) {
    last Clock.monotonic returned now
      and not (old timer).has_passed(now)
      and ReadTimer.admit(_, now) returned true
  }

  claim if result is :out_of_time {
    Udp.send never called and last Clock.monotonic returned now and (old timer).has_passed(now)
  }

  // The first page starts the time, and no other changes it.
  claim timer.length == old timer.length
  claim if old timer.started is not none { timer.started == old timer.started }
  claim every ReadTimer.admit(_, now) returned _ { timer.started == ((old timer.started) else now) }

  sent = turns.with_turn(() => {
    if timer.admit(Clock.monotonic()) {
      some(contact.node.send(socket, page, timeout))
    } else {
      none
    }
  }) catch _ {
    return :answered(contact.answer(none))
  }

  pending = sent else return :out_of_time
  :answered(contact.answer(pending.finish()))
}

// Whether this reply isn't a ticket or a full list, so that its node has nobody left.
pub spec fn is_final(answer: Answer) -> Bool {
  not is_miss(answer.outcome)
    and not (answer.outcome.reply is some(:listed(list)) and list.size == 16)
}

pub spec fn was_read_to_finish(contact: Contact) -> Bool {
  any ask_for_page(_, asked, _, _, _) returned :answered(answer) {
    asked == contact and is_final(answer)
  }
}

// Whether any page got a ticket or silence, or wasn't sent for lack of time.
pub spec fn has_missed_a_page() -> Bool {
  any ask_for_page returned outcome {
    match outcome {
      :answered(answer) => is_miss(answer.outcome)
      :out_of_time => true
    }
  }
}

// `OpenCalls.deliver` claims to let no other page through.
spec fn have_pages_ascended() -> Bool {
  every ask_for_page(_, _, request, _, _) returned outcome {
    if request is :page(_, start)
        and outcome is :answered(answer)
        and answer.outcome.reply is some(:listed(page)) {
      start.precedes(page)
    }
  }
}

// Asks a node for one page after another, until one isn't full, there are enough advertisers or its
// time has passed. Pages ascend, so a node's are all different, and it can't make this go on
// forever.
pub fn read_node(
  socket: net.Socket,
  topic: Id,
  contact: Contact,
  settings: SearchSettings,
  edit found: Tally,
) {
  // It starts from all zeros, and only goes on from the end of a full page.
  claim before ask_for_page(_, asked, request, _, _) {
    asked == contact
      and if last ask_for_page returned previous {
        previous is :answered(answer)
          and answer.outcome.reply is some(:listed(page))
          and page.size == 16
          and request == :page(topic, Position.of(page[15]))
      } else {
        request == :page(topic, position.zeros)
      }
  }

  // No node is asked for more pages than it takes to list all that the search wants.
  claim before ask_for_page(_, _, _, _, _) {
    if have_pages_ascended() { 16 * ask_for_page.calls.size < ((old found).want else 1) }
  }

  // All its pages are held to one timer, which is new and lasts for `read_time`.
  claim never uses Neighbour.send except [ask_for_page]
  claim before ask_for_page(_, _, _, _, given) {
    given.length == settings.read_time
      and if last ask_for_page(_, _, _, _, left) returned _ {
        given.started == left.started
      } else {
        given.started is none
      }
  }

  // Every node gets at least one page request, and without `read_time` none is held back.
  claim if not (old found).has_enough() { ask_for_page returned :answered(_) }
  claim if settings.read_time is none { ask_for_page never returned :out_of_time }

  // It's only left unfinished if there's enough, or for a ticket, silence or lack of time, which is
  // recorded.
  claim found.has_enough() or found.has_missed() or was_read_to_finish(contact)
  claim found.has_missed() == ((old found).has_missed() or has_missed_a_page())
  claim if (old found).has_enough() { found.has_enough() and ask_for_page never called }
  claim found.want == old found.want and found.asked == old found.asked

  var start = position.zeros, timer = ReadTimer.new(settings.read_time)
  spec var listed = List<Endpoint>()
  while not found.has_enough() {
    invariant if (old found).has_enough() { found.has_enough() and ask_for_page never called }

    // Each full page has listed 16 that this node hadn't, and the search has them all.
    invariant listed.size == 16 * ask_for_page.calls.size
    invariant every each in listed { found.arrivals.has(each) }
    invariant if have_pages_ascended() {
      listed.all_distinct(each => each) and every each in listed { Position.of(each) <= start }
    }

    prove if have_pages_ascended() { listed.size <= found.arrivals.size } by {
      pigeonhole(listed, each => each, found.arrivals.keys())
    }

    request = Request.page(topic, start)
    :answered(answer) = ask_for_page(socket, contact, request, settings.timeout, edit timer)
      else return found.leave_unread()
    found.add_page(answer)
    start = Position.of(answer.last_if_full() else return)
    spec listed += if answer.outcome.reply is some(:listed(page)) { page } else { [] }
  }
}

// A page's reply, with the node's history and the time when it answered.
pub spec data Page { listed: List<Endpoint>, history: List<Registration>, now: MonotonicTime }

// Each page but the last is full, and the next starts from its last advertiser. Nothing is assumed
// about how the history changes between them.
pub spec fn is_reading(pages: [Page], topic: Id, start: Position, asker: Endpoint) -> Bool {
  Page { listed, history, now } = pages.first() else return false
  ads.is_page(listed, history, topic, start, asker, now)
    and if listed.size == 16 {
      is_reading(pages[1..], topic, Position.of(listed[15]), asker)
    } else {
      pages.size == 1
    }
}

// From all zeros, that's every advertiser that stays live, since all zeros is no address.
pub proof fn lists_who_stays_once(
  pages: [Page],
  topic: Id,
  start: Position,
  asker: Endpoint,
  advertiser: Endpoint,
) {
  require is_reading(pages, topic, start, asker), advertiser != asker
  require every page in pages { ads.is_live(page.history, topic, advertiser, page.now) }
  claim pages.sum(page => page.listed.count(each => each == advertiser))
    == if start < Position.of(advertiser) { 1 } else { 0 }

  listed = pages[0].listed
  prove listed.count(each => each == advertiser) == if listed.has(advertiser) { 1 } else { 0 }
  if listed.size == 16 {
    lists_who_stays_once(pages[1..], topic, Position.of(listed[15]), asker, advertiser)
  }
}
