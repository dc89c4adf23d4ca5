fn spread_of(values: [F64]) -> Spread {
  var spread = Spread()
  for value in values { spread.add(value) }
  spread
}

expect spread_of([1.0, 3.0]).standard_error() == 1.0
expect spread_of([0.1, 0.1, 0.1]).standard_error() == 0.0
expect spread_of([1e15 + 1.0, 1e15 + 3.0]).standard_error() == 1.0

test "the standard error is the textbook's" (first: i32, second: i32, rest: List<i32>) {
  values = (rest + [first, second]).map(value => F64(value))
  count = F64(values.size)
  mean = values.sum() / count
  expected = (values.sum(value => (value - mean).powi(2)) / (count - 1.0) / count).sqrt()
  expect (spread_of(values).standard_error() - expected).abs() <= 1e-6 * expected
}

expect normal_cutoff(0.025).to_fixed(5) == "1.95996"
expect normal_cutoff(1e-9).to_fixed(4) == "5.9978"

test "Student's cutoff is just above the published tables'" {
  rows = [(0.025, 10, 2.262), (0.005, 21, 2.845), (0.0005, 31, 3.646), (0.0005, 121, 3.373)]
  for (tail, count, published) in rows {
    cutoff = student_cutoff(normal_cutoff(tail), count)
    expect published <= cutoff <= 1.005 * published
  }
}

test "Student's cutoff isn't too narrow for the smallest samples" {
  expect student_cutoff(normal_cutoff(0.025), 2) >= 12.706
  expect student_cutoff(normal_cutoff(0.0005), 3) >= 31.599
}

// Three plans have three pairs, so there are 12 tails at each checkpoint.
expect joint_cutoff(95.0, 1, 1).to_fixed(3) == "1.960"
expect joint_cutoff(94.0, 3, 5).to_fixed(3) == "3.090"
expect any_day_cutoff(40.0, 3, 5).to_fixed(3) == "3.090"
