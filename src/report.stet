// The final table. It's made from the Judge and the study alone, so nothing about the threads can
// get into it.
import unicode
import ./costs { Cost }
import ./judge { Judge, Status, enough_days }
import ./statistics { Estimate }

pub fn render(judge: Judge, names: [Text]) -> Text {
  require judge.is_over(), names.size == judge.standings.size

  var rows: List<List<Text>> = [["plan", "days", "average wait", "verdict"]]
  for plan in ranking(judge) {
    standing = judge.standings[plan]
    wait = in_seconds(judge.average_wait(plan))
    rows.push([names[plan], "{standing.days}", wait, verdict(standing.status, names)])
  }

  unicode.format_table(rows, [:left, :right, :right]) + footer(judge)
}

pub fn render_by_cost(judge: Judge, names: [Text], trips: [Size]) -> Text {
  require judge.is_over(), names.size == judge.standings.size, trips.size == names.size

  // Unretired plans of the same cost have all spent the budget, so the shortest wait stays first.
  ranked = ranking(judge)
  unretired = ranked.filter(plan => not judge.is_retired(plan)).sorted_by(plan => judge.costs[plan])

  var rows: List<List<Text>> = [["plan", "trips", "cost", "days", "average wait", "verdict"]]
  for plan in unretired + ranked.filter(plan => judge.is_retired(plan)) {
    rows.push([
      names[plan],
      "{trips[plan]}",
      "{judge.costs[plan]}",
      "{judge.standings[plan].days}",
      in_seconds(judge.average_wait(plan)),
      verdict_by_cost(judge, plan, unretired, names),
    ])
  }

  unicode.format_table(rows, [:left, :right, :right, :right, :right]) + footer(judge)
}

fn footer(judge: Judge) -> Text {
  "\nThe margins hold together with about {judge.rules.confidence}% confidence.\n"
    + "Each gap is measured on matching days. Don't compare averages over different days.\n"
    + warning(judge)
}

fn warning(judge: Judge) -> Text {
  if judge.standings.all(standing => standing.days >= enough_days) { return "" }
  "Rows with under {enough_days} days may have met too few bad ones, so trust them less.\n"
}

// Plans that lasted longer come first, so totals are only compared if they cover the same days.
fn ranking(judge: Judge) -> List<Size> {
  plans: List<Size> = List.filled_by(judge.standings.size, plan => plan)
  plans.sorted_by(plan => {
    standing = judge.standings[plan]
    (judge.is_retired(plan), -standing.days, standing.total_wait)
  })
}

fn in_seconds(estimate: Estimate) -> Text {
  "{estimate.mean.to_fixed(2)} ± {estimate.margin.to_fixed(2)} s"
}

fn verdict(status: Status, names: [Text]) -> Text {
  match status {
    :best(true) => "best"
    :best(false) => "best, but the budget ran out short of the precision"
    :too_close => "too close to call"
    :retired(rival, gap) => "retired: {in_seconds(gap)} behind {names[rival]}"
    :racing => panic("the race is over")
  }
}

// `unretired` is in the table's order.
fn verdict_by_cost(judge: Judge, plan: Size, unretired: [Size], names: [Text]) -> Text {
  status = judge.standings[plan].status
  outcome = match status {
    :best(true) => "best for its cost"
    :best(false) => "best for its cost, but the budget ran out short of the precision"
    :too_close => {
      rival = unretired.first_where(other => other != plan and not judge.are_separated(plan, other))
        else panic("it takes two plans to be too close")
      "too close to call with {names[rival]}"
    }
    :retired(_, _) | :racing => return verdict(status, names)
  }

  cheaper = next_cheaper(unretired, judge.costs, judge.costs[plan]) else return outcome
  gap = judge.gap_between(plan, cheaper)
  side = if gap.mean > 0.0 { "behind" } else { "ahead of" }
  "{outcome}: {in_seconds(Estimate { ..gap, mean: gap.mean.abs() })} {side} {names[cheaper]}"
}

// The dearest of these plans that costs less than `cost`, or the first if several tie.
fn next_cheaper(plans: [Size], costs: [Cost], cost: Cost) -> Size? {
  plans.filter(plan => costs[plan] < cost).min_by(plan => -costs[plan])
}
