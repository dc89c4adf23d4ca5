import ./helpers { all_times }

test "arrivals come in order, within the day" (seed: u64, per_hour: u8) {
  times = all_times(Arrivals(seed, F64(per_hour), 2.0))
  expect every at in 1..times.size { times[at - 1] <= times[at] }
  expect times.all(time => 0.0 <= time < 57_600.0)
}

expect expected_count(100.0, 3.0) == 2400.0 and expected_count(0.0, 3.0) == 0.0
expect all_times(Arrivals(1, 0.0, 2.0)).is_empty()

test "each hour has its own rate" {
  times = all_times(Arrivals(1, 4000.0, 3.0))
  for clock in 6..22 {
    expected = if clock is 7 | 8 | 16 | 17 { 12_000 } else { 4000 }
    count = times.count(time => (time / 3600.0).floor() == F64(clock - 6))
    expect (count - expected).abs() < 4 * expected.isqrt()
    expect is_peak(F64(clock - 6) * 3600.0) == (expected == 12_000)
  }
}
