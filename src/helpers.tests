// Helpers that several modules' tests share.
import ./arrivals { Arrivals }
import ./costs { Cost }
import ./judge { Judge, Rules }
import ./lane { Wait }

// Gives a judge one day after another, with no threads or lanes, until it has all its verdicts or
// has counted `days`. `wait_on` takes a plan and a day, and is only asked about plans that are
// racing.
pub fn judged(
  rules: Rules,
  costs: [Cost],
  wait_on: fn(Size, Size) -> Wait,
  days: Int = Int.max_value(),
) -> Judge {
  var judge = Judge(rules, costs)
  while not judge.has_all_verdicts() and judge.days < days {
    waits: List<Wait?> = List.filled_by(costs.size, plan => {
      if judge.is_racing(plan) { wait_on(plan, judge.days) } else { none }
    })

    judge.count_day(waits)
  }

  judge
}

pub fn all_times(take arrivals: Arrivals) -> Deque<F64> {
  var times = Deque<F64>()
  while not arrivals.is_over() {
    times.push_back(arrivals.next)
    arrivals.advance()
  }

  times
}
