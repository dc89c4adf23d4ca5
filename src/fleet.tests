import ./study { Route }

test "cars that cross without a break are rounded as in a loop" (bits: u32, cars: u8, scale: u8) {
  start = F64(bits) * 1.000_000_1 / F64(1 << (scale % 32))
  crossing = each(2.5, 2.75)
  var time = start
  for _ in 0..cars { time += crossing }

  for earliest in [0.0, time - 0.5, time + 0.5, time + 2.0] {
    expect behind_cars(start, cars, crossing, earliest) == max(earliest, time)
  }
}

// A sum of whole quarters can only be rounded as it passes a power of two, and then its last bits
// say which way. This has each ending of four bits, at each quarter of a second up to `reach` below
// each such power. A sweep's limits on buses and riders keep its times under 2^37 s.
fn times_below_powers(reach: F64) -> List<F64> {
  var times = List<F64>()
  for power in 0..=40 {
    var start = F64(1 << power)
    while start > 0.0 and start >= F64(1 << power) - reach {
      var time = start
      for _ in 0..16 {
        times.push(time)
        time = time.nextafter(0.0)
      }

      start -= 0.25
    }
  }

  times
}

// `Fleet.board` is only proved right where this is so.
test "wherever riders' delays are added at once, that rounds as a loop would" {
  seconds = each(0.0, 0.25, 1.5, 2.3, 3.0, 7.75, 40.0)
  conditions = Conditions(Route { stops: 2, riders_per_hour: 0, cars_per_hour: 0 }, 1, 0)
  fleet = Fleet(Plan { name: "a", headway_minutes: 60.0, boarding_seconds: seconds }, conditions)
  expect fleet.quick_boarding_after.is_finite() == (seconds != 2.3)

  for ready in times_below_powers(window * seconds) {
    if ready <= fleet.quick_boarding_after { continue }
    var time = ready
    for count in 0..=window {
      expect ready + fleet.boarding_delays[count] == time
      time += seconds
    }
  }
}

// `behind_cars` is only proved right where this is so.
test "wherever cars' delays are added at once, that rounds as a loop would" {
  crossing = each(2.5, 2.75)
  for start in times_below_powers(12.0 * crossing) {
    var time = start
    for cars in 0..=12 {
      expect behind_cars(start, cars, crossing, 0.0) == time
      time += crossing
    }
  }
}
