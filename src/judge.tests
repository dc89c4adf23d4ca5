import random
import ./helpers { judged }
import ./simulation { Day }
import ./study { Capacity, Headway, HourlyCount, Plan, Route }

const rules = Rules {
  budget: 95,
  min_days: 2,
  interval: 10,
  confidence: 95.0,
  precision: 1.0,
  tolerance: 0.0,
}

fn Judge.days_counted(self) -> List<Size> { @standings.map(standing => standing.days) }
fn Judge.statuses(self) -> List<Status> { @standings.map(standing => standing.status) }

test "matching days show a gap that's far smaller than the swing between days" {
  judge = judged(rules, [0; 2], (plan, day) => day % 2 * 600_000 + plan * 2000)
  expect judge.statuses() == [:best(false), :retired(0, Estimate { mean: 2.0, margin: 0.0 })]
  expect judge.days_counted() == [95, 10]
  expect judge.average_wait(1).mean == 302.0
}

test "level plans use the whole budget, however precise they are" {
  judge = judged(rules, [0; 3], (plan, _) => if plan == 1 { 9000 } else { 5000 })
  expect judge.statuses() is [:too_close, :retired(0, _), :too_close]
  expect judge.days_counted() == [95, 10, 95]
}

test "a lead that's within the noise is too close to call" {
  judge = judged(rules, [0; 2], (plan, day) => if plan == 0 { 5100 } else { day % 2 * 10_000 })
  expect judge.statuses() == [:too_close, :too_close]
}

// The margin is 3.05 * 2 / sqrt(29) = 1.13 s after 30 days, and 2.98 * 2 / sqrt(39) after 40.
test "the last plan left stops at the first checkpoint where it's precise enough" {
  judge = judged(rules, [0; 1], (_, day) => day % 2 * 4000)
  expect judge.statuses() == [:best(true)] and judge.days_counted() == [40]
  expect judge.average_wait(0).margin.to_fixed(2) == "0.95"
}

type Few = Int where 2 <= it <= 50

fn checkpoints_of(under: Rules) -> List<Int> {
  multiples = List.filled_by(under.budget, at => at * under.interval)
  multiples.filter(days => under.min_days <= days < under.budget) + [under.budget]
}

expect checkpoints_of(Rules { ..rules, min_days: 25, budget: 47 }) == [30, 40, 47]
expect Rules { ..rules, min_days: 300, interval: 100, budget: 5000 }.checkpoint_count() == 48

test "even the clearest loser, or the only plan, lasts until the first checkpoint" (
  min_days: Few,
  interval: Few,
  budget: Few,
) {
  under = Rules { ..rules, min_days, interval, budget }
  checkpoints = checkpoints_of(under)
  expect under.checkpoint_count() == checkpoints.size

  alone = judged(under, [0; 1], (_, _) => 5000)
  expect alone.statuses() == [:best(true)] and alone.days_counted() == [checkpoints[0]]

  pair = judged(under, [0; 2], (plan, _) => plan * 60_000)
  expect pair.statuses() is [:best(true), :retired(0, _)]
  expect pair.days_counted() == [checkpoints[0], checkpoints[0]]
}

test "a loser is retired by the best of those that beat it" {
  judge = judged(rules, [0; 3], (plan, _) => 9000 - plan * 1000)
  expect judge.statuses() is [:retired(2, _), :retired(2, _), :best(true)]
}

test "a plan can be retired by one that isn't in the lead" {
  judge = judged(rules, [0; 3], (plan, day) => [day % 2 * 10_000, 5100, 5101][plan])
  expect judge.statuses() is [:too_close, :too_close, :retired(1, _)]
}

test "a retired plan's total, which has stopped growing, retires nobody" {
  judge = judged(rules, [0; 3], (plan, _) => [1000, 1000, 1001][plan])
  expect judge.statuses() is [:too_close, :too_close, :retired(0, _)]
}

test "a plan is only retired for one that costs the same or less" {
  (cost, is_retired) = each((4, true), (5, true), (6, false))
  judge = judged(rules, [5, cost], (plan, _) => [9000, 1000][plan])
  expect (judge.standings[0].status is :retired(1, _)) == is_retired
}

test "a loser is retired by the best of those that beat it and cost no more" {
  judge = judged(rules, [5, 1, 5, 6], (plan, _) => 9000 - plan * 1000)
  expect judge.standings.map(standing => standing.status is :retired(_, _))
    == [true, false, false, false]
  expect judge.standings[0].status == :retired(2, Estimate { mean: 2.0, margin: 0.0 })
}

test "plans are separated only if the better one costs more, by a gap that reaches the tolerance" {
  (cost, gap_ms, statuses) = each(
    (6, 1000, [Status.best(true), :best(true)]),
    (6, 999, [:too_close, :too_close]),
    (6, -999, [:too_close, :too_close]),
    (5, 999, [:too_close, :too_close]),
  )

  under = Rules { ..rules, tolerance: 1.0 }
  expect judged(under, [5, cost], (plan, _) => 5000 - plan * gap_ms).statuses() == statuses
}

// The second plan's margin is 3.56 * 2 / sqrt(49) = 1.02 s after 50 days, and 0.92 s after 60.
test "each separated plan stops once it's precise enough, or else at the budget" {
  judge = judged(rules, [1, 2, 3], (plan, day) => {
    [500_000 + day % 2 * 90_000, 50_000 + day % 2 * 4000, 1000][plan]
  })

  expect judge.statuses() == [:best(false), :best(true), :best(true)]
  expect judge.days_counted() == [95, 60, 10]
}

test "a plan that has stopped as best for its cost is nobody's rival" {
  // The dearer plan turns out far worse, but only on days that the cheaper one never counted.
  judge = judged(rules, [1, 2], (plan, day) => {
    if plan == 0 { 50_000 } else if day < 10 { day % 2 * 9000 } else { 900_000 }
  })

  expect judge.statuses() == [:best(true), :best(false)] and judge.days_counted() == [10, 95]
  expect judge.gap_between(0, 1).mean == 45.5
}

test "a gap is measured on just the days that both plans counted" {
  judge =
    judged(rules, [0; 3], (plan, day) => if day < 10 { [1000, 1000, 3500][plan] } else { 900_000 })
  expect judge.days_counted() == [95, 95, 10]
  expect judge.gap_between(2, 1) == Estimate { mean: 2.5, margin: 0.0 }
  expect judge.gap_between(1, 2) == Estimate { mean: -2.5, margin: 0.0 }
}

type Gap = Int where 1000 <= it <= 99_999_999

// Ten days' gaps add up to `total_ms`, so their average is that many ten-thousandths of a second.
// The tolerance is read from a decimal, as the option is.
test "a steady gap retires a plan exactly if it's at least the tolerance" (total_ms: Gap) {
  beyond = each(-1, 0, 1)
  tolerance = "{total_ms + beyond}e-4".to_float() else panic("it's a number")
  under = Rules { ..rules, budget: 10, tolerance }
  judge = judged(under, [0; 2], (plan, day) => plan * ((total_ms + day) / 10))
  if beyond > 0 {
    expect judge.statuses() == [:too_close, :too_close]
  } else {
    expect judge.statuses() is [:best(true), :retired(0, _)]
  }
}

test "the longest waits don't overflow" {
  judge = judged(rules, [0; 2], (plan, _) => plan * Int.max_value())
  expect judge.statuses() is [:best(true), :retired(0, _)]
}

test "equally good plans are separated in under 5% of runs, despite ten looks" {
  var rng = random.new(1), wrong = 0
  for _ in 0..400 {
    judge = judged(rules, [0; 3], (_, _) => rng.below(1000) * rng.below(1000))
    if judge.statuses().any(status => status is not :too_close) { wrong += 1 }
  }

  expect wrong < 20
}

// The claims take the statistics as given, so this works a margin out afresh from all the values.
fn textbook_margin(values_ms: [Int], plans: Size, under: Rules) -> F64 {
  count = F64(values_ms.size)
  mean = F64(values_ms.sum()) / count
  variance = values_ms.sum(value => (F64(value) - mean).powi(2)) / (count - 1.0)

  // There are two tails for each plan and each pair, at each checkpoint.
  tails = 2 * (plans + plans * (plans - 1) / 2) * checkpoints_of(under).size
  cutoff = statistics.student_cutoff(statistics.normal_cutoff(0.05 / F64(tails)), values_ms.size)
  cutoff * (variance / count).sqrt() / 1000.0
}

type Handicaps = List<u8> where 1 <= it.size <= 5

test "every margin and every retirement is the textbook's, on the days that were counted" (
  handicaps: Handicaps,
  seed: u32,
  later: Few,
  quarter_seconds: Few,
) {
  under = each(rules, Rules { ..rules, min_days: 2 * later, tolerance: F64(quarter_seconds) / 4.0 })
  plans = handicaps.size
  var rng = random.new(seed)
  waits = List.filled_by(95, _ => handicaps.map(handicap => Int(handicap) * 80 + rng.below(9000)))
  judge = judged(under, List.filled(plans, 0), (plan, day) => waits[day][plan])

  for plan, standing in judge.standings {
    days = waits[..standing.days]
    own = textbook_margin(days.map(day => day[plan]), plans, under)
    expect (judge.average_wait(plan).margin - own).abs() < 1e-9

    if standing.status is :retired(rival, gap) {
      paired = textbook_margin(days.map(day => day[plan] - day[rival]), plans, under)
      expect (gap.margin - paired).abs() < 1e-9
    }

    for rival, other in judge.standings[..plan] {
      gaps = waits[..min(standing.days, other.days)].map(day => day[plan] - day[rival])
      gap = judge.gap_between(plan, rival)
      expect gap.mean == F64(gaps.sum()) / F64(gaps.size) / 1000.0
      expect (gap.margin - textbook_margin(gaps, plans, under)).abs() < 1e-9
    }

    first_beaten = checkpoints_of(under).first_where(checkpoint => {
      checkpoint <= standing.days and any rival, other in judge.standings {
        checkpoint <= other.days
          and is_clear_loss(waits[..checkpoint].map(day => day[plan] - day[rival]), plans, under)
      }
    })

    expect first_beaten == if standing.status is :retired(_, _) { standing.days } else { none }
  }
}

fn is_clear_loss(gaps_ms: [Int], plans: Size, under: Rules) -> Bool {
  seconds = F64(gaps_ms.sum()) / F64(1000 * gaps_ms.size)
  seconds > textbook_margin(gaps_ms, plans, under) and seconds >= under.tolerance
}

test "a margin is the textbook's at a checkpoint, wider between them, and infinite too soon" {
  under = Rules { ..rules, min_days: 25 }
  var judge = Judge(under, [0; 2]), gaps_ms = List<Int>()
  for days in 1..95 {
    judge.count_day([days % 2 * 9000, 4500])
    gaps_ms.push(days % 2 * 9000 - 4500)
    (wait, gap) = (judge.average_wait(0), judge.gap_between(0, 1))
    expect wait.mean == F64(days.ceil_div(2) * 9000) / F64(days) / 1000.0
    expect gap.mean == F64(gaps_ms.sum()) / F64(days) / 1000.0
    if days < 25 {
      expect not wait.margin.is_finite() and not gap.margin.is_finite()
      continue
    }

    usual = textbook_margin(gaps_ms, 2, under)
    expect (wait.margin - gap.margin).abs() < 1e-9
    if days % 10 == 0 {
      expect (gap.margin - usual).abs() < 1e-9
    } else {
      expect 1.3 * usual < gap.margin < 1.6 * usual
    }
  }
}

// What became of a plan. A retired plan's rival is the one that its row names.
type Fate = running | lost_to(Size) | won(is_precise: Bool) | undecided

// The rules of --by-cost as they're written, with each comparison made afresh from all the waits.
// Returns each plan's days and fate.
fn fates_by_the_book(waits: [List<Wait>], costs: [Cost], under: Rules) -> List<(Int, Fate)> {
  plans: List<Size> = List.filled_by(costs.size, plan => plan)
  var fates: List<(Int, Fate)> = List.filled(plans.size, (0, :running))
  for checkpoint in checkpoints_of(under) {
    days = waits[..checkpoint]
    beats = plans.map(winner => plans.map(loser => {
      is_clear_loss(days.map(day => day[loser] - day[winner]), plans.size, under)
    }))

    running = plans.filter(plan => fates[plan].1 is :running)
    for plan in running {
      rivals = running.filter(rival => costs[rival] <= costs[plan] and beats[rival][plan])
      if rivals.min_by(rival => days.sum(day => day[rival])) is some(rival) {
        fates[plan] = (checkpoint, :lost_to(rival))
      }
    }

    left = plans.filter(plan => fates[plan].1 is :running)
    for plan in left {
      separated = left.count(other => {
        (costs[plan] > costs[other] and beats[plan][other])
          or (costs[other] > costs[plan] and beats[other][plan])
      })

      margin = textbook_margin(days.map(day => day[plan]), plans.size, under)
      if separated == left.size - 1 and margin <= under.precision {
        fates[plan] = (checkpoint, :won(true))
      } else if checkpoint == under.budget {
        fates[plan] =
          (checkpoint, if separated == left.size - 1 { :won(false) } else { :undecided })
      }
    }
  }

  fates
}

fn Standing.fate(self) -> Fate {
  match @status {
    :racing => :running
    :retired(rival, _) => :lost_to(rival)
    :best(is_precise) => :won(is_precise)
    :too_close => :undecided
  }
}

// Dearer plans tend to be better, and some are far noisier than others, so every fate is common.
test "with costs, every plan's days and verdict are the book's" (seed: u32, quarter_seconds: Few) {
  under = each(rules, Rules { ..rules, min_days: 25, tolerance: F64(quarter_seconds) / 16.0 })
  var rng = random.new(seed)
  costs: List<Cost> = List.filled_by(1 + rng.below(6), _ => rng.below(4))
  shapes = costs.map(cost => ((3 - cost) * 9000 + rng.below(9000), 1000 << rng.below(5)))
  waits: List<List<Wait>> =
    List.filled_by(95, _ => shapes.map(((least, noise)) => least + rng.below(noise)))

  judge = judged(under, costs, (plan, day) => waits[day][plan])
  expect judge.standings.map(standing => (Int(standing.days), standing.fate()))
    == fates_by_the_book(waits, costs, under)

  for plan, standing in judge.standings {
    for rival, other in judge.standings {
      if standing.status is :best(_) and rival != plan and costs[rival] <= costs[plan] {
        gaps = waits[..min(standing.days, other.days)].map(day => day[rival] - day[plan])
        expect judge.is_retired(rival) or is_clear_loss(gaps, costs.size, under)
      }
    }
  }
}

// A thousand simulated days of two plans. The small buses are better on most days, and far worse
// when they fill up.
fn crowded_days(riders_per_hour: HourlyCount, small: Plan, large: Plan) -> List<List<Wait>> {
  route = Route { stops: 2, riders_per_hour, cars_per_hour: 0 }
  plans = [small, large]
  List.filled_by(1000, number => List.filled_by(2, plan => {
    var day = Day(route, plans[plan], 1, number)
    day.advance(1 << 40) else panic("the day ends")
  }))
}

// Each plan's average wait in seconds, which is exact for runs that pick their days from these.
fn true_averages(days: [List<Wait>]) -> List<F64> {
  List.filled_by(2, plan => F64(days.sum(day => day[plan])) / F64(days.size) / 1000.0)
}

// Counts the runs, out of 200, in which any margin misses.
fn misses(days: [List<Wait>], under: Rules) -> Int {
  truth = true_averages(days)
  var rng = random.new(1), missed = 0
  for _ in 0..200 {
    picks = List.filled_by(under.budget, _ => rng.below(days.size))
    judge = judged(under, [0; 2], (plan, day) => days[picks[day]][plan])

    var holds = true
    for plan, standing in judge.standings {
      if not judge.average_wait(plan).has(truth[plan]) { holds = false }
      if standing.status is :retired(rival, gap) and not gap.has(truth[plan] - truth[rival]) {
        holds = false
      }
    }

    if not holds { missed += 1 }
  }

  missed
}

fn Estimate.has(self, truth: F64) -> Bool { (@mean - truth).abs() <= @margin }

fn buses(headway_minutes: Headway, capacity: Capacity) -> Plan {
  Plan { name: "a", headway_minutes, capacity }
}

test "where a few bad days make most of an average, 95% of runs hold, but only after enough days" {
  // The small buses are worse on average in the first study, and better in the second.
  (riders, small, large) =
    each((48, buses(0.5, 1), buses(3.0, 70)), (56, buses(0.8, 2), buses(3.5, 70)))
  days = crowded_days(riders, small, large)
  waits = days.map(day => day[0]).sorted()
  expect waits[875..].sum() > waits[..875].sum()

  hasty = Rules { ..rules, budget: 1000, precision: 10.0 }
  expect misses(days, Rules { ..hasty, interval: 100 }) <= 10
  expect misses(days, Rules { ..hasty, min_days: enough_days }) <= 10

  // This is why the table warns of fewer days.
  expect misses(days, hasty) > 10
}

// A run counts as missing if it would have on any day, so it doesn't matter which the clock picks.
test "the margins so far hold in 95% of runs, even if the time runs out on the worst day for them" {
  days = crowded_days(48, buses(0.5, 1), buses(3.0, 70))
  truth = true_averages(days)
  under = Rules { ..rules, budget: 600, min_days: enough_days, interval: 100, tolerance: 1e9 }
  var rng = random.new(1), missed = 0
  for _ in 0..200 {
    var judge = Judge(under, [0; 2]), holds = true
    while holds and not judge.has_all_verdicts() {
      day = days[rng.below(days.size)]
      judge.count_day([day[0], day[1]])
      holds = judge.average_wait(0).has(truth[0])
        and judge.average_wait(1).has(truth[1])
        and judge.gap_between(0, 1).has(truth[0] - truth[1])
    }

    if not holds { missed += 1 }
  }

  expect missed <= 10
}
