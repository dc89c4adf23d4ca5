// The table, of a race that's over or of one that ran out of time. It's made from the Judge and the
// study alone, so the threads can't change it, except by how far they got in the time.
import unicode
import ./judge { Judge, enough_days }
import ./statistics { Estimate }

// With each plan's `trips`, this is the table by cost.
pub fn render(judge: Judge, names: [Text], trips: [Size]? = none) -> Text {
  require names.size == judge.standings.size
  require if trips is some(counts) { counts.size == names.size }

  // Unretired plans of the same cost have all counted every day, so the shortest wait stays first.
  ranked = ranking(judge)
  unretired = ranked.filter(plan => not judge.is_retired(plan)).sorted_by(plan => judge.costs[plan])

  is_by_cost = trips is not none
  cost_titles: List<Text> = if is_by_cost { ["trips", "cost"] } else { [] }
  var rows: List<List<Text>> = [["plan"] + cost_titles + ["days", "average wait", "verdict"]]
  for plan in unretired + ranked.filter(plan => judge.is_retired(plan)) {
    var row: List<Text> = [names[plan]]
    if trips is some(counts) { row.append(["{counts[plan]}", "{judge.costs[plan]}"]) }
    row.append(["{judge.standings[plan].days}", wait(judge, plan)])
    row.push(verdict(judge, plan, unretired, names, is_by_cost))
    rows.push(row)
  }

  // All the columns between the name and the verdict are numbers.
  unicode.format_table(rows, [:left] + List.filled(rows[0].size - 2, :right)) + footer(judge)
}

// How far a race that isn't over has got.
pub fn progress(judge: Judge) -> Text {
  unfinished = judge.standings.count(standing => standing.is_racing())
  "after {judge.days} of at most {judge.rules.budget} days, "
    + "with {unfinished.with_noun("plan", "plans")} unfinished"
}

fn footer(judge: Judge) -> Text {
  if judge.days == 0 { return "" }
  widening = match judge.rules.margin_kind(judge.days) {
    :usual => ""
    :any_day => "Unfinished plans have wider margins, since the time ran out between checkpoints.\n"
    :infinite => {
      return "\nThere are no margins with under {judge.rules.min_days} days (--min-days).\n"
        + "Congested days take longer to compute, so these averages may look too good.\n"
    }
  }

  "\nThe margins hold together with about {judge.rules.confidence}% confidence.\n"
    + widening
    + "Each gap is measured on matching days. Don't compare averages over different days.\n"
    + "Every day weighs the same, so the average rider may wait longer. Rides aren't compared.\n"
    + warning(judge)
}

fn warning(judge: Judge) -> Text {
  if judge.standings.all(standing => standing.days >= enough_days) { return "" }
  "Rows with under {enough_days} days may have met too few bad ones, so trust them less.\n"
}

// Plans that lasted longer come first, so totals are only compared if they cover the same days.
fn ranking(judge: Judge) -> List<Size> {
  plans: List<Size> = List.filled_by(judge.standings.size, plan => plan)
  plans.sorted_by(plan => {
    standing = judge.standings[plan]
    (judge.is_retired(plan), -standing.days, standing.total_wait)
  })
}

fn wait(judge: Judge, plan: Size) -> Text {
  if judge.days == 0 { "unknown" } else { in_seconds(judge.average_wait(plan)) }
}

fn in_seconds(estimate: Estimate) -> Text {
  if not estimate.margin.is_finite() { return "{estimate.mean.to_fixed(2)} s" }
  "{estimate.mean.to_fixed(2)} ± {estimate.margin.to_fixed(2)} s"
}

// `unretired` is in the table's order.
fn verdict(judge: Judge, plan: Size, unretired: [Size], names: [Text], is_by_cost: Bool) -> Text {
  best = if is_by_cost { "best for its cost" } else { "best" }
  outcome: Text = match judge.standings[plan].status {
    :retired(rival, gap) => return "retired: {in_seconds(gap)} behind {names[rival]}"
    :racing => "unfinished"
    :best(true) => best
    :best(false) => "{best}, but the budget ran out short of the precision"
    :too_close if is_by_cost =>
      "too close to call with {names[close_rival(judge, plan, unretired)]}"
    :too_close => "too close to call"
  }

  rival = compared_with(judge, plan, unretired, is_by_cost) else return outcome
  outcome + comparison(judge, plan, rival, names)
}

fn close_rival(judge: Judge, plan: Size, unretired: [Size]) -> Size {
  unretired.first_where(other => other != plan and not judge.are_separated(plan, other))
    else panic("it takes two plans to be too close")
}

// By cost, a plan is compared with the dearest that costs less, or the first if several tie.
// Otherwise only an unfinished plan is compared, with the one that's ahead.
fn compared_with(judge: Judge, plan: Size, unretired: [Size], is_by_cost: Bool) -> Size? {
  if is_by_cost {
    cheaper = unretired.filter(other => judge.costs[other] < judge.costs[plan])
    return cheaper.min_by(other => -judge.costs[other])
  }

  if judge.is_racing(plan) and plan != unretired[0] { unretired[0] } else { none }
}

// The end of a verdict. A gap with no margin is left out, since it would read as a finding.
fn comparison(judge: Judge, plan: Size, rival: Size, names: [Text]) -> Text {
  gap = judge.gap_between(plan, rival)
  if not gap.margin.is_finite() { return "" }

  side = if gap.mean > 0.0 { "behind" } else { "ahead of" }
  ": {in_seconds(Estimate { ..gap, mean: gap.mean.abs() })} {side} {names[rival]}"
}
