// Decides which day a worker runs next, and passes the results to the judge in day order.
import ./judge { Judge, Rules }
import ./lane { Lane, Wait }

// How many days of one plan may be handed out and not yet counted.
pub type Lead = Int where it >= 1

pub data Job { plan: Size, day: Size }

pub type Race { pub readonly judge: Judge, lanes: List<Lane>, lead: Lead }
  claim @lanes.size == @judge.standings.size

pub fn Race.new(rules: Rules, plans: Size, lead: Lead) -> Race {
  Race { judge: Judge(rules, plans), lanes: List.filled(plans, Lane()), lead }
}

pub fn Race.is_over(self) -> Bool { @judge.is_over() }

pub fn Race.is_wanted(self, job: Job) -> Bool { @judge.is_racing(job.plan) }

// Returns the earliest day that any plan still needs, since the judge is waiting for that one.
// Returns none if every such day is too far ahead, or past the budget.
pub fn Race.hand_out(edit self) -> Job? {
  plan = try @neediest_plan()
  Job { plan, day: @lanes[plan].hand_out() }
}

fn Race.neediest_plan(self) -> Size? {
  var neediest: Size? = none
  var fewest = min(@lead, @judge.rules.budget - @judge.days)
  for plan, lane in @lanes {
    if @judge.is_racing(plan) and lane.ahead.size < fewest {
      neediest = plan
      fewest = lane.ahead.size
    }
  }

  neediest
}

// Takes the result of a job that was handed out, and counts every day that this completes.
pub fn Race.report(edit self, job: Job, wait: Wait) {
  @lanes[job.plan].report(job.day, wait)
  while @has_next_day() { @count_next_day() }
}

fn Race.has_next_day(self) -> Bool {
  not @is_over() and every plan, lane in @lanes { lane.can_admit() or not @judge.is_racing(plan) }
}

fn Race.count_next_day(edit self) {
  var waits = List<Wait?>()
  for plan in 0..@lanes.size {
    waits.push(if @judge.is_racing(plan) { @lanes[plan].admit() } else { none })
  }

  @judge.count_day(waits)
}

// What became of the days that were handed out. Only `counted` is the same in every run.
pub data Effort { counted: Int, discarded: Int, unfinished: Int }

pub fn Race.effort(self) -> Effort {
  Effort {
    counted: @lanes.sum(lane => lane.admitted),
    discarded: @lanes.sum(lane => lane.ahead.count(slot => slot is not none)),
    unfinished: @lanes.sum(lane => lane.ahead.count(slot => slot is none)),
  }
}
