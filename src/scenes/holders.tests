// Scripted neighbours that hold advertisers, and give them out a page at a time.
import addr { Endpoint }
import ../position { Position }
import ../scripted { Script, chat, listing }
import ../wire { Reply, Request }

// Each page that a reading of these advertisers asks for, with a real node's reply.
fn pages_of(held: [Endpoint]) -> List<(Request, Reply)> {
  List.filled_by(held.size / 16 + 1, page => {
    start = if page == 0 { position.zeros } else { Position.of(held[16 * page - 1]) }
    (Request.page(chat, start), listing(held[16 * page..].first_items(16)))
  })
}

// A neighbour that answers a lookup with the highest 16 of these, and has a page for each 16.
pub fn holder(distance: Int, held: [Endpoint]) -> Script {
  fixed = [(Request.lookup(chat), listing(held.last_items(16)))] + pages_of(held)
  Script { distance, replies: [none], fixed }
}

// After this many pages, the holder gives `reply` for any other.
pub fn failing_after(script: Script, pages: Int, reply: Reply?) -> Script {
  Script { ..script, fixed: copy script.fixed.first_items(1 + pages), replies: [reply] }
}

// A, B and C, which are at distances 251, 252 and 254.
pub fn holders(a: [Endpoint], b: [Endpoint]) -> List<Script> {
  [holder(251, a), holder(252, b), holder(254, [])]
}
