import sim
import ./helpers { all_times }

const route = Route { stops: 5, riders_per_hour: 200, cars_per_hour: 750 }
const empty_road = Route { ..route, cars_per_hour: 0 }
const plan = Plan { name: "a", headway_minutes: 10.0 }

fn Day.finish(edit self, slice: Size = 1_000_000) -> Wait {
  loop {
    if @advance(slice) is some(wait) { return wait }
  }
}

fn wait_on(on: Route, under: Plan, number: Size) -> Wait {
  var day = Day(on, under, 1, number)
  day.finish()
}

test "riders wait half the headway for buses that keep time" {
  shuttle = Route { stops: 2, riders_per_hour: 5000, cars_per_hour: 0 }
  roomy = Plan { ..plan, capacity: 100_000, boarding_seconds: 0.0 }
  expect (wait_on(shuttle, roomy, 0) - 300_000).abs() < 3000

  // The rush hours have 8.8 of every 20.8 riders, who now wait one minute instead of five.
  expect (wait_on(shuttle, Plan { ..roomy, peak_headway_minutes: 2.0 }, 0) - 198_462).abs() < 3000
}

test "slow boarding doesn't shorten the waits" {
  quick = wait_on(empty_road, Plan { ..plan, boarding_seconds: 0.0 }, 0)
  expect wait_on(empty_road, Plan { ..plan, boarding_seconds: 10.0 }, 0) > quick
}

test "a day's result doesn't depend on where it's paused" (number: u16, slice: u8) {
  light = Route { stops: 3, riders_per_hour: 20, cars_per_hour: 50 }
  var day = Day(light, plan, 1, number)
  expect day.finish(Int(slice) + 1) == wait_on(light, plan, number)
}

test "every plan carries the same riders on the same day, however long that takes" {
  var roomy = Day(empty_road, plan, 1, 7)
  one_seat = Plan { ..plan, capacity: 1, bus_lane: true }
  var cramped = Day(empty_road, one_seat, 1, 7)
  expect cramped.finish() > 100 * roomy.finish()
  expect cramped.boarded == roomy.boarded
}

test "congested days take more work, and a bus lane helps on them" {
  days = List
    .filled_by(20, number => {
      var day = Day(route, plan, 1, number)
      wait = day.finish()
      (day.steps, wait, number)
    })
    .sorted()

  expect days[..5].sum(day => day.1) < days[15..].sum(day => day.1)
  (steps, wait, number) = days[19]
  expect steps > 2 * days[0].0
  expect wait_on(route, Plan { ..plan, bus_lane: true }, number) < wait
}

// A sweep relies on this.
expect DayKind.all.all(kind => (4.0 * car_crossing_seconds * kind.crossing).floor_mod(1.0) == 0.0)

expect wait_on(Route { ..route, riders_per_hour: 0 }, plan, 0) == 0

// The rest of these waits are worked out by hand. Wherever there are riders or cars, there are
// three, and they come at the same times, in seconds.
fn three() -> Arrivals { Arrivals(121_223, 0.1875, 1.0) }
fn nobody() -> Arrivals { Arrivals(0, 0.0, 1.0) }

test "the three arrivals of the waits worked out by hand come at times that average 1458.0856" {
  var stream = three()
  for time in ["845.8438", "1561.7551", "1966.6577"] {
    expect stream.next.to_fixed(4) == time
    stream.advance()
  }

  expect stream.is_over()
}

// The first bus sets out at 0, and the next at 3600.
const hourly = Plan { name: "a", headway_minutes: 60.0, boarding_seconds: 10.0 }

fn stop_with(riders: Arrivals, cars: Arrivals = nobody(), destinations: u64 = 0) -> Stop {
  Stop { riders, cars, destinations: random.new(destinations) }
}

fn wait_at(stops: [Stop], under: Plan, crossing_seconds: F64 = 0.0) -> Wait {
  bound_for: List<Size> = List.filled(stops.size + 1, 0)
  var day = Day { plan: under, crossing_seconds, stops: stops.list(), bound_for }
  day.finish()
}

test "a wait lasts until the bus leaves" {
  expect wait_at([stop_with(three())], hourly) == 3_630_000 - 1_458_086
}

test "a full bus leaves riders behind" {
  // Two leave at 3620, and one at 7210. That's 4816.6667 on average.
  expect wait_at([stop_with(three())], Plan { ..hourly, capacity: 2 }) == 3_358_581
}

test "a rider who comes while others are boarding gets on too" {
  // Two are on by 2000, and the third by 2100.
  slow = Plan { ..hourly, headway_minutes: 30.0, boarding_seconds: 100.0 }
  expect wait_at([stop_with(three())], slow) == 2_100_000 - 1_458_086

  // Two leave at 1960, just before the third comes, who leaves at 3680. That's 2533.3333.
  expect wait_at([stop_with(three())], Plan { ..slow, boarding_seconds: 80.0 }) == 1_075_248
}

test "a bus waits for the one in front to leave the stop" {
  // They come at 900, 1800 and 2700, and leave at 1900, 2900 and 3900.
  bunched = Plan { ..hourly, headway_minutes: 15.0, capacity: 1, boarding_seconds: 1000.0 }
  expect wait_at([stop_with(three())], bunched) == 2_900_000 - 1_458_086
}

test "a bus that sets out in a rush hour is followed at the peak headway" {
  // They leave at 3610, 4210 and 4810.
  rush = Plan { ..hourly, peak_headway_minutes: 10.0, capacity: 1 }
  expect wait_at([stop_with(three())], rush) == 4_210_000 - 1_458_086
}

test "riders who get off take a second each, and free their seats" {
  // Three fill the bus and leave the first stop at 3630. The seed chooses where they're going.
  (seed, bound_for, average_departure) = each(
    (9, [1, 1, 1], 3_646_500),  // All three at the second stop leave at 3633 + 30.
    (2, [1, 2, 1], 4_234_000),  // Two leave at 3632 + 20, and one at 7210.
    (1, [2, 2, 2], 5_430_000),  // All three leave at 7230.
  )

  var rng = random.new(seed)
  expect List.filled_by(3, _ => rng.between(1, 2)) == bound_for

  stops = [stop_with(three(), destinations: u64(seed)), stop_with(three())]
  expect wait_at(stops, Plan { ..hourly, capacity: 3 }) == average_departure - 1_458_086
}

// The cars are at the junction before the riders' stop.
fn wait_beyond_junction(under: Plan, crossing_seconds: F64) -> Wait {
  wait_at([stop_with(nobody(), cars: three()), stop_with(three())], under, crossing_seconds)
}

test "a bus queues behind the cars that came first, unless it has a lane" {
  // The first bus takes two cars' time, so the cars are across at 3000, 4000 and 5000.
  expect wait_beyond_junction(hourly, 1000.0) == 5_030_000 - 1_458_086
  expect wait_beyond_junction(Plan { ..hourly, bus_lane: true }, 1000.0) == 3_630_000 - 1_458_086
}

test "a queue that has cleared holds up no bus" {
  expect wait_beyond_junction(hourly, 100.0) == 3_630_000 - 1_458_086
}

test "a bus waits for a car that's crossing" {
  // The second car is across at 1861.7551, so two riders leave at 1881.7551. The other does at
  // 3610, which makes 2457.8367 on average.
  expect wait_beyond_junction(Plan { ..hourly, headway_minutes: 30.0 }, 300.0) == 999_751
}

test "a car that comes after a bus queues behind it, and holds up the next bus" {
  // The bus from 1800 crosses at 4000, and two riders leave at 4020. The third car then crosses
  // from 6000 to 7000, so the last rider leaves at 7010. That's 5016.6667 on average.
  small = Plan { ..hourly, headway_minutes: 30.0, capacity: 2 }
  expect wait_beyond_junction(small, 1000.0) == 3_558_581
}

data Rider { arrival: F64, destination: Int }

// Follows each rider, where a Day only keeps counts and sums. Returns all their waits.
fn each_riders_wait(conditions: Conditions, under: Plan) -> List<F64> {
  stops = conditions.seeds.size
  var waiting = conditions.seeds.map(seeds => {
    all_times(Arrivals(seeds.riders, conditions.riders_per_stop, 2.2))
  })

  var cars = conditions.seeds.map(seeds => all_times(Arrivals(seeds.cars, conditions.cars, 1.6)))
  var choosers = conditions.seeds.map(seeds => random.new(seeds.destinations))
  var stop_free = List.filled(stops, 0.0), junction_free = List.filled(stops, 0.0)
  var waits = List<F64>(), start = 0.0

  while waiting.any(queue => queue.size > 0) {
    var time = start, aboard = List<Rider>()
    for stop in 0..stops {
      time = max(time, stop_free[stop]) + F64(aboard.count(rider => rider.destination == stop))
      aboard.retain(rider => rider.destination != stop)

      staying = aboard.size
      while aboard.size < under.capacity
          and waiting[stop].first() is some(arrival)
          and arrival <= time {
        aboard.push(Rider { arrival, destination: choosers[stop].between(stop + 1, stops) })
        waiting[stop].pop_front()
        time += under.boarding_seconds
      }

      for rider in aboard[staying..] { waits.push(time - rider.arrival) }
      stop_free[stop] = time
      if under.bus_lane { continue }

      while cars[stop].first() is some(car) and car <= time {
        junction_free[stop] = max(junction_free[stop], car) + conditions.crossing_seconds
        cars[stop].pop_front()
      }

      time = max(time, junction_free[stop])
      junction_free[stop] = time + 2.0 * conditions.crossing_seconds
    }

    // The next bus is the first that's due, counting from this one or from any later hour.
    peak = under.peak_headway_minutes else under.headway_minutes
    later_hours = List.filled_by(17, hour => 3600.0 * F64(hour)).filter(hour => hour > start)
    due = (later_hours + [start]).map(from => {
      is_rush = 3600.0 <= from < 10_800.0 or 36_000.0 <= from < 43_200.0
      from + 60.0 * if is_rush { peak } else { under.headway_minutes }
    })

    start = due.min() else panic("the list isn't empty")
    for hour in [7.0, 9.0, 16.0, 18.0, 22.0] {
      change = 3600.0 * (hour - 6.0)
      if 0.0 < change - start < 0.000_001 { start = change }
    }
  }

  waits
}

test "a day's wait is the average of each rider's own, and none of those is negative" (
  number: u16,
) {
  any_route = Route {
    stops: sim.one_of([2, 3, 6]),
    riders_per_hour: sim.one_of([3, 20, 90]),
    cars_per_hour: sim.one_of([0, 100, 1200]),
  }

  any_plan = Plan {
    name: "a",
    headway_minutes: sim.one_of([4.0, 17.3, 90.0, 60.0 / 17.0]),
    peak_headway_minutes: sim.one_of([none, some(7.0), some(60.0 / 14.0)]),
    capacity: sim.one_of([1, 6, 70]),
    boarding_seconds: sim.one_of([0.0, 2.3, 200.0]),
    bus_lane: Sim.below(3) == 0,
  }

  waits = each_riders_wait(Conditions(any_route, 1, number), any_plan)
  expect waits.all(wait => wait >= 0.0)

  // A day's wait is rounded to a millisecond.
  milliseconds = 1000.0 * waits.sum() / F64(waits.size)
  expect (F64(wait_on(any_route, any_plan, number)) - milliseconds).abs() < 0.501
}
