test "cars that cross without a break are rounded as in a loop" (bits: u32, cars: u8, scale: u8) {
  start = F64(bits) * 1.000_000_1 / F64(1 << (scale % 32))
  crossing = each(2.5, 2.75)
  var time = start
  for _ in 0..cars { time += crossing }

  for earliest in [0.0, time - 0.5, time + 0.5, time + 2.0] {
    expect behind_cars(start, cars, crossing, earliest) == max(earliest, time)
  }
}
