test "the top layer has the same area as the bottom one" {
  top = widths[layers - 1] * (1.0 - curve(widths[layers - 1]))
  expect (top - widths[0] * curve(tail_start)).abs() < 1e-12
}

test "draws exceed each x with a chance of exp(-x), from the top layer to the tail" {
  count = 1_000_000
  var rng = random.new(1)
  draws = List.filled_by(count, _ => draw(edit rng))
  for x in [0.01, 0.06, 0.3, 1.0, 2.0, 4.0, 7.0, 7.7, 9.0] {
    chance = (-x).exp()
    expected = F64(count) * chance
    found = F64(draws.count(value => value > x))
    expect (found - expected).abs() < 4.0 * (expected * (1.0 - chance)).sqrt()
  }
}
