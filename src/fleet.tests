import ./study { Route }

test "cars that cross without a break are rounded as in a loop" (bits: u32, cars: u8, scale: u8) {
  start = F64(bits) * 1.000_000_1 / F64(1 << (scale % 32))
  crossing = each(2.5, 2.75)
  var time = start
  for _ in 0..cars { time += crossing }

  for earliest in [0.0, time - 0.5, time + 0.5, time + 2.0] {
    expect behind_cars(start, cars, crossing, earliest) == max(earliest, time)
  }
}

test "a wait that's too close to half a millisecond is left to the plain version" {
  conditions = Conditions(Route { stops: 2, riders_per_hour: 0, cars_per_hour: 0 }, 1, 0)
  var fleet = Fleet(Plan { name: "a", headway_minutes: 60.0 }, conditions)
  (fleet.riders, fleet.rounding) = (1000, 1e9)

  fleet.waited_seconds = 300_000.499
  expect fleet.average_wait() == 300_000
  fleet.waited_seconds = 300_000.499_999_9
  expect fleet.average_wait() is none
}
