// A busy node can have replies in its socket that it hasn't got to. So before a request stops
// waiting, it has the server's loop sweep the socket, which reads all that has arrived so far.
import tasks

pub shared port Sweeps = SweepState { add_waiter, is_done, is_wanted, count_datagram, find_empty }

// A flood may never leave the socket empty, so a sweep also ends after this many datagrams. That's
// more than fit in the 2 MiB that Linux gives a socket which asks for 1 MiB, as Stet's do. A waiter
// that comes during a sweep needs the next one too, so it waits for at most twice this many, which
// is NOTES.md's 8,192.
const max_sweep = 4096

// Waiters are numbered from 1. `current` is the sweep that's under way, if it has read anything.
pub type SweepState { waiters: Int = 0, done: Int = 0, current: Sweep? = none }

// It's for the waiters up to `covers`, which came before it started.
data Sweep { covers: Int, read: Int = 0 }

pub const wanted = tasks.Notify.new()
const finished = tasks.Notify.new()

pub fn SweepState.new() -> SweepState { SweepState {} }

fn SweepState.add_waiter(edit self) -> Int {
  @waiters += 1
  wanted.wake_all()
  @waiters
}

fn SweepState.is_done(self, waiter: Int) -> Bool { waiter <= @done }

pub fn SweepState.is_wanted(self) -> Bool { not @is_done(@waiters) }

fn SweepState.finish(edit self, covers: Int) {
  @done = covers
  @current = none
  finished.wake_all()
}

pub fn SweepState.count_datagram(edit self) {
  var sweep = @current else Sweep { covers: @waiters }
  sweep.read += 1
  if sweep.read < max_sweep { @current = sweep } else { @finish(sweep.covers) }
}

pub fn SweepState.find_empty(edit self) { @finish(@waiters) }

// Returns once every datagram that's in the socket now has been read, or if the task is canceled.
pub fn wait_for_sweep() {
  waiter = Sweeps.add_waiter()
  _ = finished.wait_until(forever, () => Sweeps.is_done(waiter))
}
