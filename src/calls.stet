// What happens when a bus calls at a stop or a junction. The plain model and the sweep get there in
// different ways, and each is proved to keep these rules. None of this runs.

// The time after a delay has been added so many times, with each sum rounded.
pub spec fn after_delays(start: F64, delay: F64, count: Int) -> F64 {
  if count <= 0 { start } else { after_delays(start, delay, count - 1) + delay }
}

// A bus that can take on riders from the time `ready`.
pub spec data Call { ready: F64, room: Int, boarding_seconds: F64 }

// When the first so many riders are on.
pub spec fn Call.time_after(self, riders: Int) -> F64 {
  after_delays(@ready, @boarding_seconds, riders)
}

// `queue` has the times at which riders come, from the first who hasn't boarded an earlier bus.
// Each gets on if there's room, and if they've come by the time that the one ahead is on.
pub spec fn Call.boards(self, queue: [F64], count: Int) -> Bool {
  0 <= count <= queue.size
    and count <= @room
    and (every rider in 0..count { queue[rider] <= @time_after(rider) })
    and (count == @room or (count < queue.size and not (queue[count] <= @time_after(count))))
}

// So two versions that keep that rule board the same riders, however much of the queue they know.
pub proof fn boarding_is_fixed(call: Call, known: [F64], a: Int, queue: [F64], b: Int) {
  require call.boards(known, a), call.boards(queue, b), known.size <= queue.size
  require every rider, time in known { identical(time, queue[rider]) }

  claim a == b
}

// When a junction that's free from `start` has seen these cars across, each after the one before.
pub spec fn across(start: F64, cars: [F64], crossing: F64) -> F64 {
  car = cars.last() else return start
  free = across(start, cars[..cars.size - 1], crossing)
  (if free > car { free } else { car }) + crossing
}

// A sweep works out one queue for all plans, as if there were no buses. That's enough, because the
// cars behind a bus either cross without a break from when it's gone, or catch up with that queue.
// `empty_road` is when that queue has cleared the earlier cars, and `start` is when the bus has
// gone.
pub proof fn queue_is_shared(empty_road: F64, start: F64, cars: [F64], crossing: F64) {
  require 0.0 <= empty_road <= start, crossing >= 0.0, every car in cars { car >= 0.0 }

  claim across(empty_road, cars, crossing) >= 0.0
    and after_delays(start, crossing, cars.size) >= 0.0
  claim across(start, cars, crossing)
    == max(after_delays(start, crossing, cars.size), across(empty_road, cars, crossing))

  if cars.size > 0 {
    queue_is_shared(empty_road, start, cars[..cars.size - 1], crossing)
  }
}
