type Run = Int where 0 <= it <= 5000
type Event = add_waiter | read(count: Run) | find_empty
type Events = List<Event> where it.size <= 12

test "a waiter is done once the socket was empty or a socketful was read, and no flood stops it" (
  events: Events,
) {
  // For each waiter, how many datagrams were read since, or none once the socket was empty.
  var state = SweepState.new(), read_since = List<Int?>()
  for event in events {
    match event {
      :add_waiter => {
        read_since.push(0)
        expect state.add_waiter() == read_since.size
      }
      :read(count) => {
        for _ in 0..count {
          if state.is_wanted() { state.count_datagram() }
        }

        read_since = read_since.map(since => since.map(before => before + count))
      }
      :find_empty => {
        state.find_empty()
        read_since = List.filled(read_since.size, none)
      }
    }

    for i, since in read_since {
      if since is some(count) and count < 4096 { expect not state.is_done(i + 1) }
      if (since else 8192) >= 8192 { expect state.is_done(i + 1) }
    }

    expect state.is_wanted() == (not read_since.is_empty() and not state.is_done(read_since.size))
  }
}
