// What a whole reading of a node adds up to, given what's claimed of each page.
import addr { Endpoint }
import ./ads { Registration }
import ./id { Id }
import ./position { Position }

// A page's reply, with the node's history and the time when it answered.
pub spec data Page { listed: List<Endpoint>, history: List<Registration>, now: MonotonicTime }

// Each page but the last is full, and the next starts from its last advertiser. Nothing is assumed
// about how the history changes between them.
pub spec fn is_reading(pages: [Page], topic: Id, start: Position, asker: Endpoint) -> Bool {
  Page { listed, history, now } = pages.first() else return false
  ads.is_page(listed, history, topic, start, asker, now)
    and if listed.size == 16 {
      is_reading(pages[1..], topic, Position.of(listed[15]), asker)
    } else {
      pages.size == 1
    }
}

// From all zeros, that's every advertiser that stays live, since all zeros is no address.
pub proof fn lists_who_stays_once(
  pages: [Page],
  topic: Id,
  start: Position,
  asker: Endpoint,
  advertiser: Endpoint,
) {
  require is_reading(pages, topic, start, asker), advertiser != asker
  require every page in pages { ads.is_live(page.history, topic, advertiser, page.now) }
  claim pages.sum(page => page.listed.count(each => each == advertiser))
    == if start < Position.of(advertiser) { 1 } else { 0 }

  listed = pages[0].listed
  prove listed.count(each => each == advertiser) == if listed.has(advertiser) { 1 } else { 0 }
  if listed.size == 16 {
    lists_who_stays_once(pages[1..], topic, Position.of(listed[15]), asker, advertiser)
  }
}
