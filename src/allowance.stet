// How long a series of requests may keep going out, counted from when the first one does.

// With no `length`, there's no limit.
pub type Allowance { pub readonly length: Duration?, pub readonly started: MonotonicTime? = none }

pub fn Allowance.new(length: Duration?) -> Allowance { Allowance { length } }

pub spec fn Allowance.has_passed(self, now: MonotonicTime) -> Bool {
  @started is some(started) and @length is some(length) and now - started >= length
}

// Returns whether a request may go out now. The first always may, and starts the time.
pub fn Allowance.admit(edit self, now: MonotonicTime) -> Bool {
  claim result == not (old self).has_passed(now)
  claim @length == old @length and @started == ((old @started) else now)

  started = @started else {
    @started = now
    return true
  }

  length = @length else return true
  now - started < length
}
