// When a run has to end, if it has a time limit.

pub type Deadline {
  pub readonly time: MonotonicTime?,

  // The clock has been seen to reach that time.
  pub readonly is_reached: Bool = false,
}
  claim if @time is none { not @is_reached }

pub fn Deadline.new(time: MonotonicTime?) -> Deadline {
  claim result.time == time and not result.is_reached

  Deadline { time }
}

// This only reads the clock if there's a time to compare it with.
pub fn has_passed(time: MonotonicTime?) -> Bool {
  claim result == (time is some(end) and any Clock.monotonic() returned now { now >= end })

  time is some(end) and Clock.monotonic() >= end
}

// Looks at the clock, and remembers if the time is up.
pub fn Deadline.check(edit self) {
  claim @time == old @time
  claim @is_reached == (old @is_reached or has_passed(@time) returned true)

  if has_passed(@time) { @is_reached = true }
}
