import ./judge { Rules }

const rules = Rules {
  budget: 3,
  min_days: 2,
  interval: 2,
  confidence: 97.5,
  precision: 1.0,
  tolerance: 0.0,
}

test "survivors come first, and then the retired, from the shortest wait" {
  var judge = Judge(rules, [0; 4])
  for _ in 0..2 { judge.count_day([90_000, 5000, 7250, 5000]) }
  judge.count_day([none, 5000, none, 5000])

  expect render(judge, ["slow", "a", "café\n", "b"]) == """
    plan   days    average wait  verdict
    a         3   5.00 ± 0.00 s  too close to call
    b         3   5.00 ± 0.00 s  too close to call
    café\u{fffd}     2   7.25 ± 0.00 s  retired: 2.25 ± 0.00 s behind a
    slow      2  90.00 ± 0.00 s  retired: 85.00 ± 0.00 s behind a

    The margins hold together with about 97.5% confidence.
    Each gap is measured on matching days. Don't compare averages over different days.
    Rows with under 300 days may have met too few bad ones, so trust them less.

    """
}

test "a winner says whether it reached the precision" {
  var steady = Judge(rules, [0; 1]), noisy = Judge(rules, [0; 1])
  for _ in 0..2 { steady.count_day([1000]) }
  for day in 0..3 { noisy.count_day([day * 9000]) }

  expect render(steady, ["a"]).contains("  best\n")
  expect render(noisy, ["a"]).contains("  best, but the budget ran out short of the precision\n")
}

test "the table warns if any plan stopped before 300 days, whatever the least that was allowed" {
  (interval, warns) = each((299, true), (300, false))
  var judge = Judge(Rules { ..rules, budget: 400, min_days: each(2, interval), interval }, [0; 3])
  for day in 0..400 {
    judge.count_day([1000, 1000, if day < interval { 2000 } else { none }])
  }

  expect render(judge, ["a", "b", "c"]).contains("too few bad ones") == warns
}
