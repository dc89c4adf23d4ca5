// The table, of a race that's over or of one that ran out of time. It's made from the Judge and the
// study alone, so the threads can't change it, except by how far they got in the time.
import unicode
import ./costs { Cost }
import ./judge { Judge, Status, enough_days }
import ./statistics { Estimate }

pub fn render(judge: Judge, names: [Text]) -> Text {
  require names.size == judge.standings.size

  ranked = ranking(judge)
  var rows: List<List<Text>> = [["plan", "days", "average wait", "verdict"]]
  for plan in ranked {
    standing = judge.standings[plan]
    var outcome = verdict(standing.status, names)
    if standing.is_racing() and plan != ranked[0] {
      outcome += comparison(judge, plan, ranked[0], names)
    }

    rows.push([names[plan], "{standing.days}", wait(judge, plan), outcome])
  }

  unicode.format_table(rows, [:left, :right, :right]) + footer(judge)
}

pub fn render_by_cost(judge: Judge, names: [Text], trips: [Size]) -> Text {
  require names.size == judge.standings.size, trips.size == names.size

  // Unretired plans of the same cost have all counted every day, so the shortest wait stays first.
  ranked = ranking(judge)
  unretired = ranked.filter(plan => not judge.is_retired(plan)).sorted_by(plan => judge.costs[plan])

  var rows: List<List<Text>> = [["plan", "trips", "cost", "days", "average wait", "verdict"]]
  for plan in unretired + ranked.filter(plan => judge.is_retired(plan)) {
    rows.push([
      names[plan],
      "{trips[plan]}",
      "{judge.costs[plan]}",
      "{judge.standings[plan].days}",
      wait(judge, plan),
      verdict_by_cost(judge, plan, unretired, names),
    ])
  }

  unicode.format_table(rows, [:left, :right, :right, :right, :right]) + footer(judge)
}

// How far a race that isn't over has got.
pub fn progress(judge: Judge) -> Text {
  unfinished = judge.standings.count(standing => standing.is_racing())
  "after {judge.days} of at most {judge.rules.budget} days, "
    + "with {unfinished.with_noun("plan", "plans")} unfinished"
}

fn footer(judge: Judge) -> Text {
  if judge.days == 0 { return "" }
  widening = match judge.rules.margin_kind(judge.days) {
    :usual => ""
    :any_day => "Unfinished plans have wider margins, since the time ran out between checkpoints.\n"
    :infinite => {
      return "\nThere are no margins with under {judge.rules.min_days} days (--min-days).\n"
        + "Congested days take longer to compute, so these averages may look too good.\n"
    }
  }

  "\nThe margins hold together with about {judge.rules.confidence}% confidence.\n"
    + widening
    + "Each gap is measured on matching days. Don't compare averages over different days.\n"
    + "Every day weighs the same, so the average rider may wait longer. Rides aren't compared.\n"
    + warning(judge)
}

fn warning(judge: Judge) -> Text {
  if judge.standings.all(standing => standing.days >= enough_days) { return "" }
  "Rows with under {enough_days} days may have met too few bad ones, so trust them less.\n"
}

// Plans that lasted longer come first, so totals are only compared if they cover the same days.
fn ranking(judge: Judge) -> List<Size> {
  plans: List<Size> = List.filled_by(judge.standings.size, plan => plan)
  plans.sorted_by(plan => {
    standing = judge.standings[plan]
    (judge.is_retired(plan), -standing.days, standing.total_wait)
  })
}

fn wait(judge: Judge, plan: Size) -> Text {
  if judge.days == 0 { "unknown" } else { in_seconds(judge.average_wait(plan)) }
}

fn in_seconds(estimate: Estimate) -> Text {
  if not estimate.margin.is_finite() { return "{estimate.mean.to_fixed(2)} s" }
  "{estimate.mean.to_fixed(2)} ± {estimate.margin.to_fixed(2)} s"
}

fn verdict(status: Status, names: [Text]) -> Text {
  match status {
    :best(true) => "best"
    :best(false) => "best, but the budget ran out short of the precision"
    :too_close => "too close to call"
    :retired(rival, gap) => "retired: {in_seconds(gap)} behind {names[rival]}"
    :racing => "unfinished"
  }
}

// `unretired` is in the table's order.
fn verdict_by_cost(judge: Judge, plan: Size, unretired: [Size], names: [Text]) -> Text {
  status = judge.standings[plan].status
  outcome = match status {
    :best(true) => "best for its cost"
    :best(false) => "best for its cost, but the budget ran out short of the precision"
    :too_close => {
      rival = unretired.first_where(other => other != plan and not judge.are_separated(plan, other))
        else panic("it takes two plans to be too close")
      "too close to call with {names[rival]}"
    }
    :racing => verdict(status, names)
    :retired(_, _) => return verdict(status, names)
  }

  cheaper = next_cheaper(unretired, judge.costs, judge.costs[plan]) else return outcome
  outcome + comparison(judge, plan, cheaper, names)
}

// The end of a verdict. A gap with no margin is left out, since it would read as a finding.
fn comparison(judge: Judge, plan: Size, rival: Size, names: [Text]) -> Text {
  gap = judge.gap_between(plan, rival)
  if not gap.margin.is_finite() { return "" }

  side = if gap.mean > 0.0 { "behind" } else { "ahead of" }
  ": {in_seconds(Estimate { ..gap, mean: gap.mean.abs() })} {side} {names[rival]}"
}

// The dearest of these plans that costs less than `cost`, or the first if several tie.
fn next_cheaper(plans: [Size], costs: [Cost], cost: Cost) -> Size? {
  plans.filter(plan => costs[plan] < cost).min_by(plan => -costs[plan])
}
