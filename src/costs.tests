const plan = Plan { name: "a", headway_minutes: 8.0 }

fn cost_of(priced: Plan) -> Cost { of_plans([priced]).costs[0] }

test "either field prices a plan, even at 0" {
  expect of_plans([plan]) fails Unpriced { name: "a" }
  expect cost_of(Plan { ..plan, cost_per_trip: 0 }) == 0
  expect cost_of(Plan { ..plan, cost_per_day: 0 }) == 0
}

test "a cost is the day's and each trip's, and a missing one is 0" {
  expect cost_of(Plan { ..plan, cost_per_trip: 3, cost_per_day: 7 }) == 367
  expect cost_of(Plan { ..plan, cost_per_trip: 3 }) == 360
  expect cost_of(Plan { ..plan, cost_per_day: 7 }) == 7
}

test "the dearest plan's cost is exact" {
  most = 1_000_000_000
  expect cost_of(Plan { ..plan, headway_minutes: 0.1, cost_per_trip: most, cost_per_day: most })
    == 9_601_000_000_000
}
