// One node's `--read-time`, which is counted from when its first page is requested.

// With no `length`, there's no limit.
pub type ReadTimer { pub readonly length: Duration?, pub readonly started: MonotonicTime? = none }

pub fn ReadTimer.new(length: Duration?) -> ReadTimer { ReadTimer { length } }

pub spec fn ReadTimer.has_passed(self, now: MonotonicTime) -> Bool {
  @started is some(started) and @length is some(length) and now - started >= length
}

// Returns whether a page may be requested now. The first always may, and starts the time.
pub fn ReadTimer.admit(edit self, now: MonotonicTime) -> Bool {
  claim result == not (old self).has_passed(now)
  claim @length == old @length and @started == ((old @started) else now)

  started = @started else {
    @started = now
    return true
  }

  length = @length else return true
  now - started < length
}
