// When a plan's buses set out from the first stop. Times are in seconds from 06:00.
import ./arrivals
import ./study { Headway, Plan }

// Adding up a day's headways can be out by 0.00000004 s, which mustn't leave a bus that's due as a
// period ends inside it.
const rounding_allowance = 0.000_001

// How many buses set out before 22:00.
pub fn trips(plan: Plan) -> Size {
  var count = 0, start = 0.0
  while start < arrivals.day_end {
    count += 1
    start = next_start(plan, start)
  }

  count
}

// When the bus after the one that set out at `start` does.
pub fn next_start(plan: Plan, start: F64) -> F64 {
  // Nobody who has missed that bus has to wait longer than the plan promises.
  claim every time: F64 {
    if 0.0 <= start <= time { result <= counts_as(promised_by(plan, time)) }
  } by {
    promises_keep_order(plan, start, time)
    promises_keep_order(plan, last_change(time), time)
  }

  // Nor does a plan get a bus before it's due to someone.
  claim if start >= 0.0 {
    any due: F64 { is_due(plan, start, due) and result == counts_as(due) }
  }

  // No bus is so near the end of its hours that only rounding may have put it inside them.
  claim every change in changes { not is_just_before(result, change) }

  // A bus that's due as a period ends sets out just then. If it's due later, a shorter headway in
  // the next period cuts short the wait for it.
  var next = headway_after(plan, start)
  for at, period in arrivals.periods {
    invariant if start >= 0.0 {
      next <= promised_by(plan, start) and is_due(plan, start, next)
    }

    invariant every earlier in arrivals.periods[..at] {
      if 0.0 <= start < earlier.end { next <= promised_by(plan, earlier.end) }
    }

    invariant not (next < start)
    invariant every earlier in arrivals.periods[..at] {
      not (earlier.end - rounding_allowance <= next < earlier.end)
    }

    if start < period.end and period.end - rounding_allowance <= next {
      if next < period.end { return period.end }
      next = min(next, headway_after(plan, period.end))
    }
  }

  next
}

fn headway_after(plan: Plan, time: F64) -> F64 {
  claim if time >= 0.0 { result == promised_by(plan, time) }
  claim not (result < time)

  minutes = if arrivals.is_peak(time) and plan.peak_headway_minutes is some(peak) {
    peak
  } else {
    plan.headway_minutes
  }

  time + 60.0 * minutes
}

// The rest of this file is for the claims. It's written apart from the code and from
// `arrivals.periods`, so that a slip in the hours can't change both.
fn o_clock(hour: F64) -> F64 { 3600.0 * (hour - 6.0) }

const morning_rush_start = o_clock(7.0)
const morning_rush_end = o_clock(9.0)
const evening_rush_start = o_clock(16.0)
const evening_rush_end = o_clock(18.0)
const service_end = o_clock(22.0)

const changes = [
  morning_rush_start,
  morning_rush_end,
  evening_rush_start,
  evening_rush_end,
  service_end,
]

const microsecond = 0.000_001

spec fn is_just_before(time: F64, change: F64) -> Bool { change - microsecond <= time < change }

spec fn promised_headway(plan: Plan, time: F64) -> Headway {
  is_rush =
    morning_rush_start <= time < morning_rush_end or evening_rush_start <= time < evening_rush_end
  if is_rush and plan.peak_headway_minutes is some(peak) { peak } else { plan.headway_minutes }
}

// By when a plan promises a bus to someone who's at the first stop at this time.
spec fn promised_by(plan: Plan, time: F64) -> F64 { time + 60.0 * promised_headway(plan, time) }

// Under a microsecond before a change counts as that time.
spec fn counts_as(time: F64) -> F64 {
  if is_just_before(time, morning_rush_start) { return morning_rush_start }
  if is_just_before(time, morning_rush_end) { return morning_rush_end }
  if is_just_before(time, evening_rush_start) { return evening_rush_start }
  if is_just_before(time, evening_rush_end) { return evening_rush_end }
  if is_just_before(time, service_end) { service_end } else { time }
}

// The bus is just in time for someone who missed the one at `start`, or came as the hours changed.
spec fn is_due(plan: Plan, start: F64, bus: F64) -> Bool {
  any time in [start, morning_rush_start, morning_rush_end, evening_rush_start, evening_rush_end] {
    time >= start and bus == promised_by(plan, time)
  }
}

// When a rush hour last began or ended, or 0 before the first.
spec fn last_change(time: F64) -> F64 {
  if time >= evening_rush_end { return evening_rush_end }
  if time >= evening_rush_start { return evening_rush_start }
  if time >= morning_rush_end { return morning_rush_end }
  if time >= morning_rush_start { morning_rush_start } else { 0.0 }
}

// While the headway stays the same, someone who comes later is promised a bus no sooner.
proof fn promises_keep_order(plan: Plan, earlier: F64, later: F64) {
  claim if last_change(later) <= earlier <= later {
    promised_by(plan, earlier) <= promised_by(plan, later)
  } by {
    prove identical(promised_headway(plan, earlier), promised_headway(plan, later))
    adding_keeps_order(earlier, later, 60.0 * promised_headway(plan, later))
  }
}

// The longest headway is 86,400 s, so this covers any.
proof fn adding_keeps_order(a: F64, b: F64, delay: F64) {
  claim if 0.0 <= a <= b and 0.0 <= delay <= 100_000.0 { a + delay <= b + delay }
}
