// Decides when each plan stops. A Judge is given whole days, one after another, and knows nothing
// of workers, so its verdicts can't depend on them.
import ./lane { Wait }
import ./statistics { Estimate, Spread }

// It takes two days to have a variance.
pub type Days = Int where it >= 2
pub type Percent = F64 where 0.0 < it < 100.0, "must be above 0 and below 100"
pub type Seconds = F64 where it >= 0.0, "must be 0 or more"

pub data Rules {
  budget: Days,    // the most days for one plan
  interval: Days,  // the days from one checkpoint to the next
  confidence: Percent,
  precision: Seconds,  // the margin at which the last plan left stops
}

pub fn Rules.is_checkpoint(self, days: Size) -> Bool {
  days > 0 and (days % @interval == 0 or days == @budget)
}

pub type Status = racing | retired(rival: Size, gap: Estimate) | best(is_precise: Bool) | too_close

pub type Standing {
  pub readonly status: Status = :racing,
  pub readonly days: Size = 0,

  // This is exact, so that no rounding can make two plans each look worse than the other.
  pub readonly total_wait: i128 = 0,
  spread: Spread = Spread(),
}

pub fn Standing.is_racing(self) -> Bool { @status is :racing }

pub type Judge {
  pub readonly rules: Rules,
  pub readonly days: Size = 0,
  pub readonly standings: List<Standing>,

  // For b < a, gaps[a][b] is the spread of a's wait less b's wait on the same day.
  gaps: List<List<Spread>>,
  normal_cutoff: F64,
}
  claim every standing in @standings {
    if standing.is_racing() { standing.days == @days } else { @rules.is_checkpoint(standing.days) }
  }

pub fn Judge.new(rules: Rules, plans: Size) -> Judge {
  require plans >= 1

  checkpoints = rules.budget.ceil_div(rules.interval)
  Judge {
    rules,
    standings: List.filled(plans, Standing {}),
    gaps: List.filled_by(plans, plan => List.filled(plan, Spread())),
    normal_cutoff: statistics.joint_cutoff(rules.confidence, plans, checkpoints),
  }
}

pub fn Judge.is_racing(self, plan: Size) -> Bool { @standings[plan].is_racing() }

pub fn Judge.is_over(self) -> Bool { not @standings.any(standing => standing.is_racing()) }

// The plan's average wait over the days that it counted, in seconds.
pub fn Judge.average_wait(self, plan: Size) -> Estimate {
  standing = @standings[plan]
  @estimate(standing.total_wait, standing.spread, standing.days)
}

fn Judge.estimate(self, total_ms: i128, spread: Spread, days: Size) -> Estimate {
  margin_ms = statistics.student_cutoff(@normal_cutoff, days) * spread.standard_error()
  Estimate { mean: F64(total_ms) / F64(days) / 1000.0, margin: margin_ms / 1000.0 }
}

// Counts the next day, given a wait for each plan that's still racing.
pub fn Judge.count_day(edit self, waits: [Wait?]) {
  require waits.size == @standings.size
  require every plan, wait in waits { (wait is not none) == @is_racing(plan) }

  @add_waits(waits)
  if @rules.is_checkpoint(@days) {
    @retire_losers()
    @stop_survivors()
  }
}

fn Judge.add_waits(edit self, waits: [Wait?]) {
  for plan, entry in waits {
    wait = entry else continue
    edit standing = @standings[plan]
    standing.days += 1
    standing.total_wait += wait
    standing.spread.add(F64(wait))
    for rival in 0..plan {
      if waits[rival] is some(rival_wait) { @gaps[plan][rival].add(F64(wait - rival_wait)) }
    }
  }

  @days += 1
}

// All the plans are judged before any is retired, so the order that they're listed in can't matter.
fn Judge.retire_losers(edit self) {
  statuses = List.filled_by(@standings.size, plan => @status_against_rivals(plan))
  for plan, status in statuses { @standings[plan].status = status }
}

// Of the rivals that clearly beat a plan, it's retired by the one with the shortest waits.
fn Judge.status_against_rivals(self, plan: Size) -> Status {
  var status = @standings[plan].status, widest: i128 = 0
  if not @is_racing(plan) { return status }

  for rival, standing in @standings {
    excess = @standings[plan].total_wait - standing.total_wait
    if not standing.is_racing() or excess <= widest { continue }

    gap = @estimate(excess, @gaps[max(plan, rival)][min(plan, rival)], @days)
    if gap.mean > gap.margin {
      status = :retired(rival, gap)
      widest = excess
    }
  }

  status
}

fn Judge.stop_survivors(edit self) {
  survivors = @standings.count(standing => standing.is_racing())
  is_spent = @days == @rules.budget
  for plan in 0..@standings.size {
    if not @is_racing(plan) { continue }
    is_precise = @average_wait(plan).margin <= @rules.precision
    @standings[plan].status = survivor_status(survivors == 1, is_precise, is_spent)
  }
}

table survivor_status(is_alone: Bool, is_precise: Bool, is_spent: Bool) -> Status {
  true  | true  | _     => :best(true)
  true  | false | true  => :best(false)
  false | _     | true  => :too_close
  _     | _     | false => :racing
}
