// Decides when each plan stops. A Judge is given whole days, one after another, and knows nothing
// of workers, so its verdicts can't depend on them.
import ./lane { Wait }
import ./statistics { Estimate, Spread }

// It takes two days to have a variance.
pub type Days = Int where it >= 2
pub type Percent = F64 where 0.0 < it < 100.0, "must be above 0 and below 100"
pub type Seconds = F64 where it >= 0.0, "must be 0 or more"

pub data Rules {
  budget: Days,    // the most days for one plan
  interval: Days,  // the days from one checkpoint to the next
  confidence: Percent,
  precision: Seconds,  // the margin at which the last plan left stops
}

pub fn Rules.is_checkpoint(self, days: Size) -> Bool {
  days > 0 and (days % @interval == 0 or days == @budget)
}

pub type Status = racing | retired(rival: Size, gap: Estimate) | best(is_precise: Bool) | too_close

pub type Standing {
  pub readonly status: Status = :racing,
  pub readonly days: Size = 0,

  // This is exact, so that no rounding can make two plans each look worse than the other.
  pub readonly total_wait: i128 = 0,
  spread: Spread = Spread(),
}

pub fn Standing.is_racing(self) -> Bool { @status is :racing }

pub type Judge {
  pub readonly rules: Rules,
  pub readonly days: Size = 0,
  pub readonly standings: List<Standing>,

  // For b < a, gaps[a][b] is the spread of a's wait less b's wait on the same day.
  gaps: List<List<Spread>>,
  normal_cutoff: F64,
}
  // Plans that are racing have counted the same days, and plans only stop at checkpoints.
  claim every standing in @standings {
    if standing.is_racing() { standing.days == @days } else { @rules.is_checkpoint(standing.days) }
  }

  // A plan is only called best once all the others are retired.
  claim every plan, standing in @standings {
    if standing.status is :best(_) {
      every rival, other in @standings { rival == plan or other.status is :retired(_, _) }
    }
  }

  // Nothing is too close to call until the budget is spent, and then the race is over.
  claim every standing in @standings {
    if standing.status is :too_close { standing.days == @rules.budget and @is_over() }
  }

pub fn Judge.new(rules: Rules, plans: Size) -> Judge {
  require plans >= 1

  claim result.days == 0 and result.standings.size == plans
  claim every standing in result.standings { standing.is_racing() and standing.total_wait == 0 }

  checkpoints = rules.budget.ceil_div(rules.interval)
  Judge {
    rules,
    standings: List.filled(plans, Standing {}),
    gaps: List.filled_by(plans, plan => List.filled(plan, Spread())),
    normal_cutoff: statistics.joint_cutoff(rules.confidence, plans, checkpoints),
  }
}

pub fn Judge.is_racing(self, plan: Size) -> Bool { @standings[plan].is_racing() }

pub fn Judge.is_over(self) -> Bool { @standings.all(standing => not standing.is_racing()) }

// The plan's average wait over the days that it counted, in seconds.
pub fn Judge.average_wait(self, plan: Size) -> Estimate {
  standing = @standings[plan]
  @estimate(standing.total_wait, standing.spread, standing.days)
}

fn Judge.estimate(self, total_ms: i128, spread: Spread, days: Size) -> Estimate {
  margin_ms = statistics.student_cutoff(@normal_cutoff, days) * spread.standard_error()
  Estimate { mean: F64(total_ms) / F64(days) / 1000.0, margin: margin_ms / 1000.0 }
}

// A day has a wait for each plan that's still racing, and none for the others.
pub fn Judge.can_count(self, waits: [Wait?]) -> Bool {
  @days < @rules.budget
    and waits.size == @standings.size
    and every plan, wait in waits { (wait is not none) == @is_racing(plan) }
}

pub fn Judge.count_day(edit self, waits: [Wait?]) {
  proved require @can_count(waits)

  claim identical(@rules, old @rules) and @standings.size == waits.size
  claim @days == old @days + 1
  claim if @days == @rules.budget { @is_over() }

  // Each wait is counted once, and a plan that has stopped never changes.
  claim every plan, before in old @standings {
    if waits[plan] is some(wait) {
      @standings[plan].days == @days and @standings[plan].total_wait == before.total_wait + wait
    } else {
      identical(@standings[plan], before)
    }
  }

  // A plan is only retired for one that did better on the same days, so the leader never is.
  claim every plan, standing in @standings {
    if waits[plan] is not none and standing.status is :retired(rival, gap) {
      rival < waits.size
        and waits[rival] is not none
        and @standings[rival].total_wait < standing.total_wait
        and gap.mean > gap.margin
    }
  }

  @add_waits(waits)
  if @rules.is_checkpoint(@days) {
    @retire_losers()
    @stop_survivors()
  }
}

fn Judge.add_waits(edit self, waits: [Wait?]) {
  proved require @can_count(waits)

  for plan, entry in waits {
    wait = entry else continue
    edit standing = @standings[plan]
    standing.days += 1
    standing.total_wait += wait
    standing.spread.add(F64(wait))
  }

  add_gaps(edit @gaps, waits)
  @days += 1
}

fn add_gaps(edit gaps: [List<Spread>], waits: [Wait?]) {
  for plan, entry in waits {
    wait = entry else continue
    for rival in 0..plan {
      if waits[rival] is some(rival_wait) { gaps[plan][rival].add(F64(wait - rival_wait)) }
    }
  }
}

// All the plans are judged before any is retired, so the order that they're listed in can't matter.
fn Judge.retire_losers(edit self) {
  require @rules.is_checkpoint(@days)

  statuses = List.filled_by(@standings.size, plan => @status_against_rivals(plan))
  set_statuses(edit @standings, statuses)
}

spec fn Judge.is_fair(self, plan: Int, status: Status) -> Bool {
  :retired(rival, gap) = status else return status is :racing
  rival < @standings.size
    and @standings[rival].is_racing()
    and @standings[rival].total_wait < @standings[plan].total_wait
    and gap.mean > gap.margin
}

// Of the rivals that clearly beat a plan, it's retired by the one with the shortest waits.
fn Judge.status_against_rivals(self, plan: Size) -> Status {
  claim if @is_racing(plan) {
    @is_fair(plan, result)
  } else {
    identical(result, @standings[plan].status)
  }

  var status = @standings[plan].status, widest: i128 = 0
  if not @is_racing(plan) { return status }

  for rival, standing in @standings {
    invariant widest >= 0 and @is_fair(plan, status)

    excess = @standings[plan].total_wait - standing.total_wait
    if not standing.is_racing() or excess <= widest { continue }

    gap = @estimate(excess, @gaps[max(plan, rival)][min(plan, rival)], @days)
    if gap.mean > gap.margin {
      status = :retired(rival, gap)
      widest = excess
    }
  }

  status
}

fn Judge.stop_survivors(edit self) {
  require @rules.is_checkpoint(@days)

  statuses = List.filled_by(@standings.size, plan => @status_as_survivor(plan))
  set_statuses(edit @standings, statuses)
}

fn Judge.status_as_survivor(self, plan: Size) -> Status {
  claim if @is_racing(plan) {
    match result {
      :racing => @days != @rules.budget
      :retired(_, _) => false
      :best(_) => @is_alone(plan)
      :too_close => @days == @rules.budget and not @is_alone(plan)
    }
  } else {
    identical(result, @standings[plan].status)
  }

  if not @is_racing(plan) { return @standings[plan].status }

  is_precise = @average_wait(plan).margin <= @rules.precision
  survivor_status(@is_alone(plan), is_precise, @days == @rules.budget)
}

fn Judge.is_alone(self, plan: Size) -> Bool {
  every rival, standing in @standings { rival == plan or not standing.is_racing() }
}

table survivor_status(is_alone: Bool, is_precise: Bool, is_spent: Bool) -> Status {
  true  | true  | _     => :best(true)
  true  | false | true  => :best(false)
  false | _     | true  => :too_close
  _     | _     | false => :racing
}

fn set_statuses(edit standings: [Standing], statuses: [Status]) {
  require statuses.size == standings.size

  claim every plan, standing in standings {
    identical(standing, Standing { ..(old standings)[plan], status: statuses[plan] })
  }

  for plan, status in statuses { standings[plan].status = status }
}
