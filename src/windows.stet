// A registration window for each recent source address, within a fixed number of windows.
import addr { Addr }
import lru { Lru }
import rate_limit { Decision, Window, WindowLimit }

pub type Windows { pub readonly limit: WindowLimit, by_source: Lru<Addr, Window> }

pub fn Windows.new(limit: WindowLimit, max_sources: Int) -> Windows {
  Windows { limit, by_source: Lru.new(max_entries: max_sources, max_weight: 0) }
}

// Returns false if there's no room for another window. A window that still counts a registration
// is never evicted, since its source would then start again with a whole allowance.
fn Windows.make_room(edit self, now: MonotonicTime) -> Bool {
  if @by_source.size() < @by_source.max_entries { return true }
  (source, window) = @by_source.pop_oldest() else panic("a full cache has an entry")
  if window.is_idle(@limit, now) { return true }
  _ = @by_source.put(source, window, weight: 0)
  false
}

// Counts a registration from this source, or else counts nothing and says how long to wait.
pub fn Windows.admit(edit self, source: Addr, now: MonotonicTime) -> Decision {
  if @by_source.peek_index(source) is none {
    if not @make_room(now) { return :wait(@limit.per) }
    _ = @by_source.put(source, Window.new(), weight: 0)
  }

  index = @by_source.find_index(source) else panic("the source has a window")
  @by_source.value(index).try_take(@limit, now)
}
