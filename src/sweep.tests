import sim
import ./simulation { Day }
import ./study { Route }

const city = Route { stops: 40, riders_per_hour: 700, cars_per_hour: 750 }
const town = Route { stops: 4, riders_per_hour: 30, cars_per_hour: 60 }
const plan = Plan { name: "a", headway_minutes: 20.0 }

// These two give total waits, which a slip in the last bit of a time can change. An average that's
// rounded to a millisecond would hide that.
fn swept(route: Route, plans: [Plan], number: Size, slice: Size = 1_000_000) -> List<Waits?> {
  var sweep = Sweep(Conditions(route, 1, number), plans)
  while not sweep.advance(slice) {}
  List.filled_by(plans.size, at => sweep.waits(at))
}

fn plain(route: Route, plans: [Plan], number: Size) -> List<Waits?> {
  plans.map(each_plan => {
    var day = Day(route, each_plan, 1, number)
    day.advance(1 << 40).map(_ => day.waits())
  })
}

fn any_plan() -> Plan {
  Plan {
    name: "a",
    headway_minutes: sim.one_of([3.0, 7.3, 20.0, 60.0, 480.0, 1440.0]),
    peak_headway_minutes: sim.one_of([none, some(2.1), some(45.0)]),
    capacity: sim.one_of([2, 5, 20, 70, Int.max_value()]),
    boarding_seconds: sim.one_of([0.0, 0.25, 1.5, 2.3, 40.0, 3600.0]),
    bus_lane: Sim.below(3) == 0,
  }
}

test "any plans on any route get the plain version's waits, however it's paused" (
  number: u16,
  slice: u16,
) {
  route = Route {
    stops: sim.one_of([2, 3, 5, 9, 10, 11, 19]),
    riders_per_hour: sim.one_of([0, 1, 10, 60]),
    cars_per_hour: sim.one_of([0, 3, 40, 300, 1500]),
  }

  plans = List.filled_by(1 + Sim.below(3), _ => any_plan())
  trace((route, plans))
  expect swept(route, plans, number, Int(slice) + 1) == plain(route, plans, number)
}

test "a city's plans get the plain version's waits on each kind of day" {
  plans = [
    Plan { ..plan, headway_minutes: 8.0, peak_headway_minutes: 4.5 },
    Plan { ..plan, headway_minutes: 18.0, capacity: 110, bus_lane: true },
  ]

  // The kinds differ in their cars, which a day then varies by up to a tenth.
  (least, most) = each((0.0, 500.0), (675.0, 775.0), (830.0, 910.0), (950.0, 1200.0))
  var number = 0
  while not (least < Conditions(city, 1, number).cars < most) { number += 1 }
  expect swept(city, plans, number) == plain(city, plans, number)
}

test "canceling plans partway doesn't change the others' waits" (number: u16, canceled: u8) {
  route = Route { ..town, stops: 12 }
  plans = [plan, Plan { ..plan, bus_lane: true }, Plan { ..plan, capacity: 3 }]
  var sweep = Sweep(Conditions(route, 1, number), plans), expected = plain(route, plans, number)

  expect not sweep.advance(2000)
  for at in 0..plans.size {
    if (canceled >> at) & 1 == 1 {
      sweep.cancel(at)
      expected[at] = none
    }
  }

  while not sweep.advance(2000) {}
  expect List.filled_by(plans.size, at => sweep.waits(at)) == expected
}

test "a plan with too many buses is given up, at the start or partway, and the others aren't" {
  route = Route { stops: 300, riders_per_hour: 300, cars_per_hour: 1 }
  plans = [Plan { ..plan, headway_minutes: 0.1 }, Plan { ..plan, capacity: 1 }, plan]
  expect swept(route, plans, 0) == [none, none, plain(route, [plan], 0)[0]]
}

test "a bus can have more riders for one stop than a byte can count" {
  route = Route { stops: 9, riders_per_hour: 8000, cars_per_hour: 0 }
  daily = Plan { ..plan, headway_minutes: 1440.0, capacity: 1_000_000 }
  plans = [daily, Plan { ..plan, capacity: 65_535 }]
  expect swept(route, plans, 0) == plain(route, plans, 0)
}

test "a sweep suits a city, but not a nearly empty road or a crowd that wouldn't fit in memory" {
  expect suits(Conditions(city, 1, 0), [plan])
  expect not suits(Conditions(Route { ..city, riders_per_hour: 10, cars_per_hour: 1 }, 1, 0), [
    plan,
  ])
  expect not suits(Conditions(Route { ..city, riders_per_hour: 100_000 }, 1, 0), [plan])
}

test "plans share a sweep's cost, but no more of them than fit in one" {
  quiet = Conditions(Route { ..city, riders_per_hour: 10, cars_per_hour: 1 }, 1, 0)
  expect suits(quiet, List.filled(most_plans, plan))

  empty = Conditions(Route { ..city, riders_per_hour: 1, cars_per_hour: 0 }, 1, 0)
  expect not suits(empty, List.filled(1000, plan))
}

// There are 9,601 buses, so that's over 100,000 calls, and there are hardly any riders or cars.
test "a sweep pauses for its buses' calls too" {
  route = Route { stops: 12, riders_per_hour: 1, cars_per_hour: 1 }
  frequent = Plan { ..plan, headway_minutes: 0.1, bus_lane: each(true, false) }
  var sweep = Sweep(Conditions(route, 1, 0), [frequent]), pauses = 0
  while not sweep.advance(25_000) { pauses += 1 }
  expect pauses >= 3
}
