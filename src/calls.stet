// What happens when a bus calls at a stop or a junction. The plain model and the sweep get there in
// different ways, and each is proved to keep these rules. None of this runs.

// The time after a delay has been added so many times, with each sum rounded.
pub spec fn after_delays(start: F64, delay: F64, count: Int) -> F64 {
  if count <= 0 { start } else { after_delays(start, delay, count - 1) + delay }
}

// A bus that can take on riders from the time `ready`.
pub spec data Call { ready: F64, room: Int, boarding_seconds: F64 }

// When the first so many riders are on.
pub spec fn Call.time_after(self, riders: Int) -> F64 {
  after_delays(@ready, @boarding_seconds, riders)
}

// `queue` has the times at which riders come, from the first who hasn't boarded an earlier bus.
// Each gets on if there's room, and if they've come by the time that the one ahead is on.
pub spec fn Call.boards(self, queue: [F64], count: Int) -> Bool {
  0 <= count <= queue.size
    and count <= @room
    and (every rider in 0..count { queue[rider] <= @time_after(rider) })
    and (count == @room or (count < queue.size and not (queue[count] <= @time_after(count))))
}

// So two versions that keep that rule board the same riders, however much of the queue they know.
pub proof fn boarding_is_fixed(call: Call, known: [F64], a: Int, queue: [F64], b: Int) {
  require call.boards(known, a), call.boards(queue, b), known.size <= queue.size
  require every rider, time in known { identical(time, queue[rider]) }

  claim a == b
}
