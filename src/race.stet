// Decides which day a worker runs next, and passes the results to the judge in day order.
part determinism

import ./costs { Cost }
import ./deadline { Deadline, has_passed }
import ./judge { Judge, Rules }
import ./lane { Lane, Wait }

// How many days of one plan may be handed out and not yet counted.
pub type Lead = Int where it >= 1

pub data Job { plan: Size, day: Size }

pub type Race {
  pub readonly judge: Judge,
  lanes: List<Lane>,
  lead: Lead,
  pub readonly deadline: Deadline,
  history: ProofOnly<History>,
}
  // The judge has been given the reported days in order, and nothing else.
  claim is_history(@history, @judge) and is_as_reported(@history, @lanes)
  claim is_in_step(@judge, @lanes)

  // No plan is further ahead than the lead, or past the budget.
  claim is_within(@lanes, @lead, @judge.rules.budget)

  // While there's time, a day is counted as soon as it can be.
  claim @deadline.is_reached or not has_next_day(@judge, @lanes)

// The judge has counted exactly the days that each lane has admitted.
spec fn is_in_step(judge: Judge, lanes: [Lane]) -> Bool {
  lanes.size == judge.standings.size
    and (judge.days < judge.rules.budget or judge.has_all_verdicts())
    and every plan, lane in lanes { lane.admitted == judge.standings[plan].days }
}

spec fn is_within(lanes: [Lane], lead: Int, budget: Int) -> Bool {
  every lane in lanes { lane.ahead.size <= lead and lane.reported.size <= budget }
}

pub fn Race.new(rules: Rules, costs: [Cost], lead: Lead, end: MonotonicTime? = none) -> Race {
  claim identical(result.history.judges[0], Judge(rules, costs)) and result.lead == lead
  claim result.deadline.time == end and not result.is_out_of_time()

  judge = Judge(rules, costs)
  history: ProofOnly<History> = proof_only(History { judges: [judge], days: [] })
  Race { judge, lanes: List.filled(costs.size, Lane()), lead, deadline: Deadline(end), history }
}

// Once this is so, nothing more is handed out or counted.
pub fn Race.is_out_of_time(self) -> Bool { @deadline.is_reached }

pub fn Race.is_over(self) -> Bool { @is_out_of_time() or @judge.has_all_verdicts() }

pub fn Race.is_wanted(self, job: Job) -> Bool {
  not @is_out_of_time() and @judge.is_racing(job.plan)
}

// Ends the race if its deadline has passed.
pub fn Race.check_time(edit self) {
  claim identical(self, Race { ..old self, deadline: @deadline })
  claim @deadline.time == old @deadline.time
  claim @is_out_of_time()
    == ((old self).is_out_of_time() or has_passed(@deadline.time) returned true)

  @deadline.check()
}

// How many of the plan's days have ever been handed out.
pub spec fn Race.days_handed_out(self, plan: Int) -> Int {
  if 0 <= plan < @lanes.size { @lanes[plan].reported.size } else { 0 }
}

// Whether a worker that asks for a job has to wait.
pub spec fn Race.is_held_up(self) -> Bool {
  not @is_over() and every plan in 0..@lanes.size { not @has_room(plan) }
}

// Returns the earliest day that any plan still needs, since the judge is waiting for that one.
// Returns none if every such day is too far ahead, or past the budget.
pub fn Race.hand_out(edit self) -> Job? {
  claim (result is none) == (@is_over() or (old self).is_held_up())
  claim if result is some(job) {
    job.plan < @lanes.size
      and @is_wanted(job)
      and job.day == (old @lanes)[job.plan].reported.size
      and job.day < min(@judge.days + @lead, @judge.rules.budget)
  }

  // Handing out a day counts nothing, and changes no result.
  claim identical(@judge, old @judge) and @lead == old @lead
  claim identical(@history, old @history)
  claim every plan, lane in old @lanes {
    @lanes[plan].reported
      == if result?.plan == plan { lane.reported + [none] } else { lane.reported }
  }

  // A worker is only kept waiting for a day that's already running.
  claim if result is none and not @is_over() {
    any plan, lane in @lanes { @judge.is_racing(plan) and lane.is_running(@judge.days) }
  }

  if @is_out_of_time() { return none }
  plan = try @neediest_plan()
  Job { plan, day: @lanes[plan].hand_out() }
}

// Hands out this very job if it's the next for its plan and isn't too far ahead, and says whether
// it did. That lets one worker take the same day of several plans.
pub fn Race.hand_out_if_next(edit self, job: Job) -> Bool {
  require job.plan < @lanes.size

  claim result
    == (@is_wanted(job)
      and job.day == (old @lanes)[job.plan].reported.size
      and job.day < min(@judge.days + @lead, @judge.rules.budget))

  claim identical(@judge, old @judge) and @lead == old @lead
  claim identical(@history, old @history)
  claim every plan, lane in old @lanes {
    @lanes[plan].reported
      == if result and job.plan == plan { lane.reported + [none] } else { lane.reported }
  }

  is_next = @is_wanted(job)
    and job.day == @lanes[job.plan].handed_out()
    and job.day - @judge.days < @days_in_reach()

  if is_next { _ = @lanes[job.plan].hand_out() }
  is_next
}

// How many days of one plan can be out at once.
pub fn Race.days_in_reach(self) -> Int { min(@lead, @judge.rules.budget - @judge.days) }

fn Race.neediest_plan(self) -> Size? {
  claim if result is some(plan) {
    plan < @lanes.size and @has_room(plan)
  } else {
    every plan in 0..@lanes.size { not @has_room(plan) }
  }

  var neediest: Size? = none
  var fewest = @days_in_reach()
  for plan, lane in @lanes {
    invariant fewest <= min(@lead, @judge.rules.budget - @judge.days)
    invariant if neediest is some(found) {
      found < @lanes.size and @has_room(found)
    } else {
      fewest == min(@lead, @judge.rules.budget - @judge.days)
        and every earlier in 0..plan { not @has_room(earlier) }
    }

    if @judge.is_racing(plan) and lane.ahead.size < fewest {
      neediest = plan
      fewest = lane.ahead.size
    }
  }

  neediest
}

spec fn Race.has_room(self, plan: Int) -> Bool {
  @judge.standings[plan].is_racing()
    and @lanes[plan].ahead.size < min(@lead, @judge.rules.budget - @judge.days)
}

// Takes the result of a job that was handed out, and counts every day that this completes, for as
// long as there's time.
pub fn Race.report(edit self, job: Job, wait: Wait) {
  claim identical(@history.judges[0], (old @history).judges[0]) and @lead == old @lead
  claim adds_report(old @lanes, @lanes, job, wait)

  // A job that isn't wanted never will be, so it's safe to drop.
  claim keeps_stopped(old @judge, @judge)

  // Only counting a day can make room for more jobs, or end the race in time.
  claim @judge.days > old @judge.days
    or @is_out_of_time() != (old self).is_out_of_time()
    or @is_held_up() == (old self).is_held_up()

  // It takes the deadline to run out of time, and nothing is counted after that.
  claim @deadline.time == old @deadline.time
  claim @is_out_of_time()
    == ((old self).is_out_of_time() or has_passed(@deadline.time) returned true)
  claim if (old self).is_out_of_time() { identical(@judge, old @judge) }

  @lanes[job.plan].report(job.day, wait)
  while not @deadline.is_reached and has_next_day(@judge, @lanes) {
    invariant is_in_step(@judge, @lanes) and is_within(@lanes, @lead, @judge.rules.budget)
    invariant is_history(@history, @judge) and is_as_reported(@history, @lanes)
    invariant identical(@history.judges[0], (old @history).judges[0])
    invariant adds_report(old @lanes, @lanes, job, wait)
    invariant keeps_stopped(old @judge, @judge)
    invariant @judge.days > old @judge.days
      or (identical(@judge, old @judge)
        and every plan, lane in @lanes { lane.ahead.size == (old @lanes)[plan].ahead.size })

    // A slow day may have held up a whole lead of others, which can take seconds to count.
    @deadline.check()
    if @deadline.is_reached { break }

    waits = admit_day(@judge, edit @lanes)
    @judge.count_day(waits)
    @history =
      proof_only(History { judges: @history.judges + [@judge], days: @history.days + [waits] })
  }
}

spec fn adds_report(before: [Lane], after: [Lane], job: Job, wait: Wait) -> Bool {
  after.size == before.size and every plan, lane in after {
    lane.reported.size == before[plan].reported.size and every day, entry in lane.reported {
      entry == if plan == job.plan and day == job.day { wait } else { before[plan].reported[day] }
    }
  }
}

spec fn keeps_stopped(before: Judge, after: Judge) -> Bool {
  after.standings.size == before.standings.size and every plan, standing in before.standings {
    standing.is_racing() or identical(after.standings[plan], standing)
  }
}

fn has_next_day(judge: Judge, lanes: [Lane]) -> Bool {
  not judge.has_all_verdicts()
    and every plan, lane in lanes { lane.can_admit() or not judge.is_racing(plan) }
}

fn admit_day(judge: Judge, edit lanes: [Lane]) -> List<Wait?> {
  proved require is_in_step(judge, lanes) and has_next_day(judge, lanes)

  claim result.size == lanes.size
  claim every plan, lane in lanes {
    was_admitted(judge.standings[plan].is_racing(), (old lanes)[plan], lane, result[plan])
  }

  var waits = List<Wait?>()
  for plan in 0..lanes.size {
    waits.push(if judge.is_racing(plan) { lanes[plan].admit() } else { none })
  }

  waits
}

spec fn was_admitted(is_racing: Bool, before: Lane, after: Lane, wait: Wait?) -> Bool {
  after.reported == before.reported
    and if is_racing {
      after.admitted == before.admitted + 1
        and wait is not none
        and wait == before.reported[before.admitted]
    } else {
      after.admitted == before.admitted and wait is none
    }
}

// What became of the days that were handed out. Only `counted` is the same in every run.
pub data Effort { counted: Int, discarded: Int, canceled: Int }

pub fn Race.effort(self) -> Effort {
  Effort {
    counted: @lanes.sum(lane => lane.admitted),
    discarded: @lanes.sum(lane => lane.ahead.count(slot => slot is not none)),
    canceled: @lanes.sum(lane => lane.ahead.count(slot => slot is none)),
  }
}
