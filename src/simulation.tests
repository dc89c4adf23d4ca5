const route = Route { stops: 5, riders_per_hour: 200, cars_per_hour: 750 }
const empty_road = Route { ..route, cars_per_hour: 0 }
const plan = Plan { name: "a", headway_minutes: 10.0 }

fn Day.finish(edit self, slice: Size = 1_000_000) -> Wait {
  loop {
    if @advance(slice) is some(wait) { return wait }
  }
}

fn wait_on(on: Route, under: Plan, number: Size) -> Wait {
  var day = Day(on, under, 1, number)
  day.finish()
}

test "riders wait half the headway for buses that keep time" {
  shuttle = Route { stops: 2, riders_per_hour: 5000, cars_per_hour: 0 }
  roomy = Plan { ..plan, capacity: 100_000, boarding_seconds: 0.0 }
  expect (wait_on(shuttle, roomy, 0) - 300_000).abs() < 3000

  // The rush hours have 8.8 of every 20.8 riders, who now wait one minute instead of five.
  expect (wait_on(shuttle, Plan { ..roomy, peak_headway_minutes: 2.0 }, 0) - 198_462).abs() < 3000
}

test "slow boarding doesn't shorten the waits" {
  quick = wait_on(empty_road, Plan { ..plan, boarding_seconds: 0.0 }, 0)
  expect wait_on(empty_road, Plan { ..plan, boarding_seconds: 10.0 }, 0) > quick
}

test "a day's result doesn't depend on where it's paused" (number: u16, slice: u8) {
  light = Route { stops: 3, riders_per_hour: 20, cars_per_hour: 50 }
  var day = Day(light, plan, 1, number)
  expect day.finish(Int(slice) + 1) == wait_on(light, plan, number)
}

test "every plan carries the same riders on the same day, however long that takes" {
  var roomy = Day(empty_road, plan, 1, 7)
  one_seat = Plan { ..plan, capacity: 1, bus_lane: true }
  var cramped = Day(empty_road, one_seat, 1, 7)
  expect cramped.finish() > 100 * roomy.finish()
  expect cramped.boarded == roomy.boarded
}

test "congested days take more work, and a bus lane helps on them" {
  days = List
    .filled_by(20, number => {
      var day = Day(route, plan, 1, number)
      wait = day.finish()
      (day.steps, wait, number)
    })
    .sorted()

  expect days[..5].sum(day => day.1) < days[15..].sum(day => day.1)
  (steps, wait, number) = days[19]
  expect steps > 2 * days[0].0
  expect wait_on(route, Plan { ..plan, bus_lane: true }, number) < wait
}

// A sweep relies on this.
expect DayKind.all.all(kind => (4.0 * car_crossing_seconds * kind.crossing).floor_mod(1.0) == 0.0)

expect wait_on(Route { ..route, riders_per_hour: 0 }, plan, 0) == 0
