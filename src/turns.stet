// Requests take turns to go out, or the replies to a large burst would overflow the socket before
// any was read.
import semaphore { Semaphore }
import tasks

pub shared port Turns = Semaphore

pub const at_once = 64

// A turn ends with the reply, or after this long, so that silent nodes delay little.
pub const max_length = 2ms

// Waits for a turn, and holds it while `send` runs. It only fails if the task is canceled first.
pub fn with_turn<R: Any>(send: fn() -> R) -> R fails tasks.CancelReason {
  semaphore.with_permit(Turns, () => send())
}
