// The final table. It's made from the Judge alone, so nothing about the threads can get into it.
import unicode
import ./judge { Judge, Status, enough_days }
import ./statistics { Estimate }

pub fn render(judge: Judge, names: [Text]) -> Text {
  require judge.is_over(), names.size == judge.standings.size

  var rows: List<List<Text>> = [["plan", "days", "average wait", "verdict"]]
  for plan in ranking(judge) {
    standing = judge.standings[plan]
    wait = in_seconds(judge.average_wait(plan))
    rows.push([names[plan], "{standing.days}", wait, verdict(standing.status, names)])
  }

  unicode.format_table(rows, [:left, :right, :right])
    + "\nThe margins hold together with about {judge.rules.confidence}% confidence.\n"
    + "Each gap is measured on matching days. Don't compare averages over different days.\n"
    + warning(judge)
}

fn warning(judge: Judge) -> Text {
  if judge.standings.all(standing => standing.days >= enough_days) { return "" }
  "Rows with under {enough_days} days may have met too few bad ones, so trust them less.\n"
}

// Plans that lasted longer come first, so totals are only compared if they cover the same days.
fn ranking(judge: Judge) -> List<Size> {
  plans: List<Size> = List.filled_by(judge.standings.size, plan => plan)
  plans.sorted_by(plan => {
    standing = judge.standings[plan]
    (standing.status is :retired(_, _), -standing.days, standing.total_wait)
  })
}

fn in_seconds(estimate: Estimate) -> Text {
  "{estimate.mean.to_fixed(2)} ± {estimate.margin.to_fixed(2)} s"
}

fn verdict(status: Status, names: [Text]) -> Text {
  match status {
    :best(true) => "best"
    :best(false) => "best, but the budget ran out short of the precision"
    :too_close => "too close to call"
    :retired(rival, gap) => "retired: {in_seconds(gap)} behind {names[rival]}"
    :racing => panic("the race is over")
  }
}
