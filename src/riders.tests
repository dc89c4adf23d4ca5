import ./arrivals { Arrivals }
import ./simulation { Seeds }

fn conditions_with(per_hour: F64, seeds: [u64]) -> Conditions {
  Conditions {
    riders_per_stop: per_hour,
    most_riders_per_stop: per_hour,
    cars: 0.0,
    crossing_seconds: 2.5,
    seeds: seeds.map(seed => Seeds { riders: ~seed, destinations: seed, cars: 0 }),
  }
}

fn expect_plain_riders(conditions: Conditions) {
  var group = [Riders(); streams], gaps = Draws(), block = Block {}
  for stop, seeds in conditions.seeds {
    if stop % streams == 0 { draw(conditions, stop, edit group, edit gaps, edit block) }

    found = group[stop % streams]
    var times = Arrivals(seeds.riders, conditions.riders_per_stop, peak_riders_factor)
    var destinations = random.new(seeds.destinations)
    for rider in 0..found.count() {
      expect found.arrivals[rider] == times.next
      expect found.destinations[rider] == destinations.between(stop + 1, conditions.seeds.size)
      times.advance()
    }

    expect times.is_over() and found.stop == stop
    expect found.total_arrival == found.arrivals[..found.count()].sum()
  }
}

test "every stop has the plain version's riders" (per_hour: u8, seeds: List<u64>) {
  expect_plain_riders(conditions_with(F64(per_hour) / 16.0, seeds.first_items(20)))
}

test "a stop whose first draw of a destination is passed over has the plain version's riders" {
  seed: u64 = 14_092_058_508_772_706_262
  var rng = random.new(seed)
  expect rng.next() == 0
  expect_plain_riders(conditions_with(5.0, [seed, 1, 2]))
}
