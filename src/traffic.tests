import ./arrivals { Arrivals }

type PlainJunction { cars: Arrivals, queue: Queue = Queue { cars: 0, clear: 0.0 } }

fn PlainJunction.queue_at(edit self, time: F64) -> Queue {
  while @cars.next <= time {
    @queue = Queue { cars: @queue.cars + 1, clear: max(@queue.clear, @cars.next) + 2.75 }
    @cars.advance()
  }

  @queue
}

// Asks about each block at its start, partway through, and at the very moment that a car comes.
fn expect_plain_queues(seed: u64, per_hour: F64, junctions: Size) {
  var traffic = Traffic(per_hour, 1.6, 2.75), starts = List.filled(junctions, 0.0)
  var plain = List.filled_by(junctions, at => {
    PlainJunction { cars: Arrivals(seed +% u64(at), per_hour, 1.6) }
  })

  while traffic.closed < junctions {
    while traffic.opened < junctions and traffic.has_room() {
      traffic.open(seed +% u64(traffic.opened))
    }

    traffic.advance()
    for at in reverse traffic.closed..traffic.opened {
      k = stream_of(at)
      if at > traffic.closed { expect traffic.horizon(k) <= starts[at - 1] }

      end = min(traffic.horizon(k), 60_000.0)
      if starts[at] == end { continue }
      for time in [starts[at], starts[at] + 0.3 * (end - starts[at])] {
        expect traffic.queue_at(k, time) == plain[at].queue_at(time)
      }

      for time in [plain[at].cars.next, end.nextafter(0.0)] {
        if time < end { expect traffic.queue_at(k, time) == plain[at].queue_at(time) }
      }

      starts[at] = end
    }

    first = traffic.closed
    if traffic.close_first() { expect plain[first].cars.is_over() }
  }
}

test "light traffic has the plain version's queues" (seed: u64, per_hour: u8, junctions: u8) {
  expect_plain_queues(seed, F64(per_hour % 40), junctions % 20)
}

test "traffic that's too heavy for the junctions has the plain version's queues" {
  expect_plain_queues(1, 1100.0, 11)
}

test "an empty road has the plain version's queues" { expect_plain_queues(1, 0.0, 9) }
