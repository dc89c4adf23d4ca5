import ./costs { Cost }
import ./helpers { judged }
import ./judge { Rules }
import ./lane { Wait }

const rules = Rules {
  budget: 3,
  min_days: 2,
  interval: 2,
  confidence: 97.5,
  precision: 1.0,
  tolerance: 0.0,
}

test "survivors come first, and then the retired, from the shortest wait" {
  var judge = Judge(rules, [0; 4])
  for _ in 0..2 { judge.count_day([90_000, 5000, 7250, 5000]) }
  judge.count_day([none, 5000, none, 5000])

  expect render(judge, ["slow", "a", "café\n", "b"]) == """
    plan   days    average wait  verdict
    a         3   5.00 ± 0.00 s  too close to call
    b         3   5.00 ± 0.00 s  too close to call
    café\u{fffd}     2   7.25 ± 0.00 s  retired: 2.25 ± 0.00 s behind a
    slow      2  90.00 ± 0.00 s  retired: 85.00 ± 0.00 s behind a

    The margins hold together with about 97.5% confidence.
    Each gap is measured on matching days. Don't compare averages over different days.
    Every day weighs the same, so the average rider may wait longer. Rides aren't compared.
    Rows with under 300 days may have met too few bad ones, so trust them less.

    """
}

test "a winner says whether it reached the precision" {
  var steady = Judge(rules, [0; 1]), noisy = Judge(rules, [0; 1])
  for _ in 0..2 { steady.count_day([1000]) }
  for day in 0..3 { noisy.count_day([day * 9000]) }

  expect render(steady, ["a"]).contains("  best\n")
  expect render(noisy, ["a"]).contains("  best, but the budget ran out short of the precision\n")
}

test "the table warns if any plan stopped before 300 days, whatever the least that was allowed" {
  (interval, warns) = each((299, true), (300, false))
  var judge = Judge(Rules { ..rules, budget: 400, min_days: each(2, interval), interval }, [0; 3])
  for day in 0..400 {
    judge.count_day([1000, 1000, if day < interval { 2000 } else { none }])
  }

  expect render(judge, ["a", "b", "c"]).contains("too few bad ones") == warns
}

// The table's rows, if the plans have these waits on the first day and on each later one.
fn rows_by_cost(costs: [Cost], first: [Wait], later: [Wait]) -> List<Text> {
  under = Rules { ..rules, tolerance: 1.0 }
  judge = judged(under, costs, (plan, day) => if day == 0 { first[plan] } else { later[plan] })
  names = List.filled_by(costs.size, plan => "p{plan}")
  table = render(judge, names, List.filled(costs.size, 7))
  table.lines()[1..=costs.size].map(row => "{row}")
}

test "by cost, a plan is compared with the first of the dearest unretired plans that cost less" {
  waits: List<Wait> = [2000, 5500, 5000, 9000, 8000, 5000, 9500]
  expect rows_by_cost([40, 20, 20, 10, 30, 20, 10], waits, waits) == [
    "p3        7    10     3  9.00 ± 0.00 s  too close to call with p6",
    "p6        7    10     3  9.50 ± 0.00 s  too close to call with p3",
    "p2        7    20     3  5.00 ± 0.00 s  too close to call with p5: 4.00 ± 0.00 s ahead of p3",
    "p5        7    20     3  5.00 ± 0.00 s  too close to call with p2: 4.00 ± 0.00 s ahead of p3",
    "p1        7    20     3  5.50 ± 0.00 s  too close to call with p2: 3.50 ± 0.00 s ahead of p3",
    "p0        7    40     2  2.00 ± 0.00 s  best for its cost: 3.00 ± 0.00 s ahead of p2",
    "p4        7    30     2  8.00 ± 0.00 s  retired: 3.00 ± 0.00 s behind p2",
  ]
}

test "a gap that prints as nothing is behind only if the waits were longer, and has no sign" {
  (wait, side) = each((4999, "ahead of"), (5000, "ahead of"), (5001, "behind"))
  row = copy rows_by_cost([1, 2], [5000, wait], [5000, 5000])[1]
  expect row.contains("with p0: 0.00 ± ") and row.ends_with(" s {side} p0")
}

// The checkpoints are days 4, 8 and so on, and the time runs out after these days.
fn cut_short(costs: [Cost], waits: [Wait], days: Size, min_days: Int = 3) -> Judge {
  under = Rules { ..rules, budget: 40, min_days, interval: 4, tolerance: 1.0 }
  judged(under, costs, (plan, _) => waits[plan], days)
}

test "out of time, verdicts stand, and the other plans are compared with the one that's ahead" {
  judge = cut_short([0; 3], [9000, 5500, 5000], 5)
  expect progress(judge) == "after 5 of at most 40 days, with 2 plans unfinished"
  expect render(judge, ["slow", "a", "b"]) == """
    plan  days   average wait  verdict
    b        5  5.00 ± 0.00 s  unfinished
    a        5  5.50 ± 0.00 s  unfinished: 0.50 ± 0.00 s behind b
    slow     4  9.00 ± 0.00 s  retired: 4.00 ± 0.00 s behind b

    The margins hold together with about 97.5% confidence.
    Unfinished plans have wider margins, since the time ran out between checkpoints.
    Each gap is measured on matching days. Don't compare averages over different days.
    Every day weighs the same, so the average rider may wait longer. Rides aren't compared.
    Rows with under 300 days may have met too few bad ones, so trust them less.

    """

  expect not render(cut_short([0; 2], [5500, 5000], 4), ["a", "b"]).contains("wider")
}

test "however clear a gap is, running out of time gives no verdict" {
  expect render(cut_short([0; 2], [9000, 5000], 3), ["slow", "b"]).lines()[1..3] == [
    "b        3  5.00 ± 0.00 s  unfinished",
    "slow     3  9.00 ± 0.00 s  unfinished: 4.00 ± 0.00 s behind b",
  ]
}

test "before the least number of days there are no margins or gaps, even if that's past the budget" {
  (days, min_days) = each((1, 2), (2, 3), (9, 41))
  expect render(cut_short([0; 2], [9000, 5000], days, min_days), ["slow", "b"]) == """
    plan  days  average wait  verdict
    b        {days}        5.00 s  unfinished
    slow     {days}        9.00 s  unfinished

    There are no margins with under {min_days} days (--min-days).
    Congested days take longer to compute, so these averages may look too good.

    """
}

test "with no days, only the trips and costs are known" {
  expect render(cut_short([2, 1], [0, 0], 0), ["a", "b"], [7, 8]) == """
    plan  trips  cost  days  average wait  verdict
    b         8     1     0       unknown  unfinished
    a         7     2     0       unknown  unfinished

    """
}

test "by cost, unfinished plans take their place among those that are best for their cost" {
  judge = cut_short([4, 3, 2, 1, 5], [1000, 4500, 5000, 9000, 7000], 6)
  expect render(judge, ["a", "b", "c", "d", "e"], [7; 5]).lines()[1..=5] == [
    "d         7     1     4  9.00 ± 0.00 s  best for its cost",
    "c         7     2     6  5.00 ± 0.00 s  unfinished: 4.00 ± 0.00 s ahead of d",
    "b         7     3     6  4.50 ± 0.00 s  unfinished: 0.50 ± 0.00 s ahead of c",
    "a         7     4     4  1.00 ± 0.00 s  best for its cost: 3.50 ± 0.00 s ahead of b",
    "e         7     5     4  7.00 ± 0.00 s  retired: 6.00 ± 0.00 s behind a",
  ]
}
