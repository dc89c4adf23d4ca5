// Decides when each plan stops. A Judge is given whole days, one after another, and knows nothing
// of workers, so its verdicts can't depend on them.
part verdicts

import ./costs { Cost }
import ./lane { Wait }
import ./statistics { Estimate, Spread }

// It takes two days to have a variance.
pub type Days = Int where it >= 2
pub type Percent = F64 where 50.0 <= it < 100.0, "must be in percent, at least 50 and below 100"
pub type Seconds = F64 where it >= 0.0, "must be 0 or more"

// A margin comes from the days so far, so it's too narrow if they happen to have few bad ones. With
// fewer days than this, that can happen far more often than the confidence allows.
pub const enough_days = 300

pub data Rules {
  budget: Days,    // the most days for one plan
  min_days: Days,  // the fewest days for one plan, unless the budget is smaller
  interval: Days,  // the days from one checkpoint to the next
  confidence: Percent,
  precision: Seconds,  // the margin at which a plan with no close rival stops
  tolerance: Seconds,  // the smallest gap that can retire a plan
}

pub fn Rules.is_checkpoint(self, days: Int) -> Bool {
  (days >= @min_days and days % @interval == 0) or days == @budget
}

// The usual margins only allow for the checkpoints. The clock tends to stop a race just before a
// congested day, since those take longer, so between checkpoints a margin has to hold on any day.
// With fewer days than the rules ask for, nothing is promised, and the margin is infinite.
pub type MarginKind = usual | any_day | infinite

pub fn Rules.margin_kind(self, days: Int) -> MarginKind {
  if @is_checkpoint(days) { :usual } else if days >= @min_days { :any_day } else { :infinite }
}

fn Rules.checkpoint_count(self) -> Int {
  claim result == checkpoints_through(self, @budget)

  proof multiples_are_counted(self, @budget - 1)
  multiples_before_budget = (@budget - 1) / @interval
  too_early = (min(@min_days, @budget) - 1) / @interval
  multiples_before_budget - too_early + 1
}

fn Rules.is_clear(self, gap: Estimate, total_gap_ms: i128, days: Size) -> Bool {
  gap.mean > gap.margin and @is_noticeable(total_gap_ms, days)
}

// This only divides once. An Estimate's mean is rounded twice, so a gap of exactly 0.0041 s could
// fall short of that tolerance.
fn Rules.is_noticeable(self, total_gap_ms: i128, days: Size) -> Bool {
  F64(total_gap_ms) / (F64(days) * 1000.0) >= @tolerance
}

type Total = i128 where it >= 0

pub type Status = racing | retired(rival: Size, gap: Estimate) | best(is_precise: Bool) | too_close

pub type Standing {
  pub readonly status: Status = :racing,
  pub readonly days: Size = 0,

  // This is exact, so that no rounding can make two plans each look worse than the other.
  pub readonly total_wait: i128 = 0,
  spread: Spread = Spread(),
}
  claim @total_wait >= 0

pub fn Standing.is_racing(self) -> Bool { @status is :racing }

pub type Judge {
  pub readonly rules: Rules,

  // To compare plans by their waits alone, give them all the same cost.
  pub readonly costs: List<Cost>,
  pub readonly days: Size = 0,
  pub readonly standings: List<Standing>,

  // For b < a, gaps[a][b] is the spread of a's wait less b's wait on the same day.
  gaps: List<List<Spread>>,

  // Every plan's total wait, as it was on each earlier day on which some plan stopped. That gives
  // any pair's exact gap, in far less memory than a total for each pair.
  past_totals: Map<Int, List<Total>> = Map(),
  normal_cutoff: F64,
}
  claim @days <= @rules.budget

  // Plans that are racing have counted the same days, and plans only stop at checkpoints.
  claim every standing in @standings {
    if standing.is_racing() {
      standing.days == @days
    } else {
      standing.days <= @days and @rules.is_checkpoint(standing.days)
    }
  }

  // No plan stops, for any reason, with fewer days than were asked for and can be afforded.
  claim every standing in @standings {
    standing.is_racing() or standing.days >= min(@rules.min_days, @rules.budget)
  }

  // Each spread has a value for every day that its plan, or both plans of its pair, counted.
  claim @gaps.size == @standings.size and @costs.size == @standings.size
  claim every plan, standing in @standings {
    standing.spread.count == standing.days and @gaps[plan].size == plan
  }

  claim every plan, standing in @standings {
    every rival in 0..plan {
      @gaps[plan][rival].count == min(standing.days, @standings[rival].days)
    }
  }

  claim every standing in @standings { standing.days == @days or @has_totals(standing.days) }

  // A plan is only called best once all the others are retired or separated from it. Its verdict
  // says whether it reached the precision, and it only stops short of that if the budget is spent.
  claim every plan, standing in @standings {
    if standing.status is :best(is_precise) {
      @is_apart_from_unretired(plan)
        and is_precise == (margin_seconds(@normal_cutoff, standing.spread) <= @rules.precision)
        and (is_precise or standing.days == @rules.budget)
    }
  }

  // A best plan has clearly beaten each unretired one that costs the same or less, and none of
  // those costs the same. So where all costs are equal, all the others are retired.
  claim every plan, standing in @standings {
    every rival, other in @standings {
      if standing.status is :best(_) and rival != plan and @costs[rival] <= @costs[plan] {
        other.status is :retired(_, _)
          or (@clearly_beats(plan, rival) and @costs[rival] < @costs[plan])
      }
    }
  }

  // A plan is never retired for one that costs more.
  claim every plan, standing in @standings {
    if standing.status is :retired(rival, _) {
      rival < @costs.size and @costs[rival] <= @costs[plan]
    }
  }

  // There's always a plan left that isn't retired.
  claim any standing in @standings { standing.status is not :retired(_, _) }

  // It takes two plans that aren't separated to be too close to call.
  claim every plan, standing in @standings {
    if standing.status is :too_close {
      any rival, other in @standings {
        rival != plan and other.status is :too_close and not @is_separated(plan, rival)
      }
    }
  }

  // Nothing is too close to call until the budget is spent, and then the race is over.
  claim every standing in @standings {
    if standing.status is :too_close { standing.days == @rules.budget and @has_all_verdicts() }
  }

pub fn Judge.new(rules: Rules, costs: [Cost]) -> Judge {
  require costs.size >= 1

  claim result.days == 0 and result.standings.size == costs.size and result.costs == costs
  claim every standing in result.standings { standing.is_racing() and standing.total_wait == 0 }
  claim every standing in result.standings { standing.spread.is_empty() }
  claim every row in result.gaps {
    every spread in row { spread.is_empty() }
  }

  claim identical(result.rules, rules)
  claim identical(
    result.normal_cutoff,
    statistics.joint_cutoff(rules.confidence, costs.size, rules.checkpoint_count()),
  )

  plans = costs.size
  Judge {
    rules,
    costs,
    standings: List.filled(plans, Standing {}),
    gaps: List.filled_by(plans, plan => List.filled(plan, Spread())),
    normal_cutoff: statistics.joint_cutoff(rules.confidence, plans, rules.checkpoint_count()),
  }
}

pub fn Judge.is_racing(self, plan: Size) -> Bool { @standings[plan].is_racing() }

pub fn Judge.is_retired(self, plan: Size) -> Bool { @standings[plan].status is :retired(_, _) }

pub fn Judge.has_all_verdicts(self) -> Bool { @standings.all(standing => not standing.is_racing()) }

// The plan's average wait over the days that it counted, in seconds.
pub fn Judge.average_wait(self, plan: Size) -> Estimate {
  require plan < @standings.size, @standings[plan].days >= 1

  spec standing = @standings[plan]
  claim identical(result.mean, mean_seconds(standing.total_wait, standing.days))
  claim identical(result.margin, @margin_so_far(standing.spread))
  claim if not @is_racing(plan) or @rules.is_checkpoint(standing.days) {
    identical(result.margin, margin_seconds(@normal_cutoff, standing.spread))
  }

  spread = @standings[plan].spread
  @estimate(@standings[plan].total_wait, spread, @rules.margin_kind(spread.count))
}

// How much longer the plan's waits were than the rival's, on the days that both counted.
pub fn Judge.gap_between(self, plan: Size, rival: Size) -> Estimate {
  require plan < @standings.size, rival < @standings.size, plan != rival

  claim identical(result.mean, @gap(plan, rival).mean)
  claim identical(result.margin, @margin_so_far(@pair_spread(plan, rival)))
  claim if not @is_racing(plan) or not @is_racing(rival) or @rules.is_checkpoint(@days) {
    identical(result, @gap(plan, rival))
  }

  spread = @spread_between(plan, rival)
  @estimate(@excess_ms(plan, rival), spread, @rules.margin_kind(spread.count))
}

// Whether one of the plans costs more and clearly beats the other.
pub fn Judge.are_separated(self, plan: Size, rival: Size) -> Bool {
  require plan < @standings.size, rival < @standings.size

  claim result == @is_separated(plan, rival)

  if @costs[plan] == @costs[rival] { return false }
  (cheaper, dearer) = if @costs[plan] < @costs[rival] { (plan, rival) } else { (rival, plan) }
  excess = @excess_ms(cheaper, dearer)
  if excess <= 0 { return false }

  spread = @spread_between(plan, rival)
  @rules.is_clear(@estimate(excess, spread, :usual), excess, spread.count)
}

fn Judge.spread_between(self, plan: Size, rival: Size) -> Spread {
  @gaps[max(plan, rival)][min(plan, rival)]
}

fn Judge.excess_ms(self, plan: Size, rival: Size) -> i128 {
  require plan < @standings.size, rival < @standings.size

  claim result == @excess(plan, rival)

  (own, other) = (@standings[plan], @standings[rival])
  if own.days == other.days { return own.total_wait - other.total_wait }

  totals = @past_totals.get(min(own.days, other.days)) else panic("a plan stopped on that day")
  totals[plan] - totals[rival]
}

// The average of a series of days, and its margin, in seconds.
fn Judge.estimate(self, total_ms: i128, spread: Spread, kind: MarginKind) -> Estimate {
  days = spread.count
  mean = F64(total_ms) / F64(days) / 1000.0
  cutoff = match kind {
    :usual => @normal_cutoff
    :any_day => statistics.any_day_cutoff(@rules.confidence, @standings.size, @rules.budget)
    :infinite => return Estimate { mean, margin: F64.infinity() }
  }

  margin_ms = statistics.student_cutoff(cutoff, days) * spread.standard_error()
  Estimate { mean, margin: margin_ms / 1000.0 }
}

// A day has a wait for each plan that's still racing, and none for the others.
pub fn Judge.can_count(self, waits: [Wait?]) -> Bool {
  @days < @rules.budget
    and waits.size == @standings.size
    and every plan, wait in waits { (wait is not none) == @is_racing(plan) }
}

pub fn Judge.count_day(edit self, waits: [Wait?]) {
  proved require @can_count(waits)

  claim identical(@rules, old @rules) and @costs == old @costs and @standings.size == waits.size
  claim @days == old @days + 1
  claim if @days == @rules.budget { @has_all_verdicts() }

  // Each wait is counted once, and a plan that has stopped never changes.
  claim every plan, before in old @standings {
    if waits[plan] is some(wait) {
      @standings[plan].days == @days and @standings[plan].total_wait == before.total_wait + wait
    } else {
      identical(@standings[plan], before)
    }
  }

  // A plan's spread takes in its wait, and a pair's takes in the difference between their waits.
  claim identical(@normal_cutoff, old @normal_cutoff)
  claim has_added_waits(old @standings, @standings, waits)
  claim has_added_gaps(old @gaps, @gaps, waits)

  // The gap between two plans takes in just the days that both count.
  claim @has_added_excesses(old self, waits)

  // At a checkpoint, a plan is retired exactly if it's clearly beaten by one that costs no more.
  claim every plan, standing in @standings {
    if waits[plan] is not none and @rules.is_checkpoint(@days) {
      @is_fair(plan, standing.status, waits.size)
    }
  }

  // A plan that's separated there from all those that are left stops if it's precise enough.
  claim every plan, standing in @standings {
    if waits[plan] is not none
        and @rules.is_checkpoint(@days)
        and not @is_retired(plan)
        and @is_apart_from_unretired(plan)
        and @is_precise(plan) {
      standing.status is :best(true)
    }
  }

  @keep_totals()
  @add_waits(waits)
  if @rules.is_checkpoint(@days) {
    spec counted = self
    @retire_losers()
    spec judged = self
    @stop_survivors()
    prove every plan in 0..waits.size {
      if @is_apart_from_unretired(plan) { judged.is_apart_from_racing(plan) }
    }

    prove every plan in 0..waits.size { @is_precise(plan) == judged.is_precise(plan) }
    prove every plan, standing in @standings {
      if waits[plan] is not none { @is_fair(plan, standing.status, waits.size) }
    } by {
      statuses_move_no_gap(self, counted, plan, standing.status)
    }
  }
}

fn Judge.keep_totals(edit self) {
  claim identical(self, Judge { ..old self, past_totals: @past_totals })
  claim @has_kept_totals() and @has_excesses_of(old self)

  if @standings.any(standing => standing.days == @days and not standing.is_racing()) {
    @past_totals[@days] = @standings.map(standing => standing.total_wait)
  }
}

fn Judge.add_waits(edit self, waits: [Wait?]) {
  proved require @can_count(waits) and @has_kept_totals()

  claim identical(@rules, old @rules) and identical(@normal_cutoff, old @normal_cutoff)
  claim @days == old @days + 1 and identical(@costs, old @costs)
  claim @has_added_excesses(old self, waits)
  claim has_added_waits(old @standings, @standings, waits)
  claim has_added_gaps(old @gaps, @gaps, waits)
  claim every plan, before in old @standings {
    if waits[plan] is some(wait) {
      @is_racing(plan) and @standings[plan].total_wait == before.total_wait + wait
    } else {
      identical(@standings[plan], before)
    }
  }

  for plan, entry in waits {
    wait = entry else continue
    edit standing = @standings[plan]
    standing.days += 1
    standing.total_wait += wait
    standing.spread.add(F64(wait))
  }

  add_gaps(edit @gaps, waits)
  @days += 1
}

fn add_gaps(edit gaps: [List<Spread>], waits: [Wait?]) {
  proved require gaps.size == waits.size and every plan, row in gaps { row.size == plan }

  claim has_added_gaps(old gaps, gaps, waits)

  for plan, entry in waits {
    invariant every later in plan..waits.size { identical(gaps[later], (old gaps)[later]) }

    wait = entry else continue
    for rival in 0..plan {
      invariant has_added_row((old gaps)[plan], gaps[plan], waits, plan, rival)

      if waits[rival] is some(rival_wait) { gaps[plan][rival].add(F64(wait - rival_wait)) }
    }
  }
}

// All the plans are judged before any is retired, so the order that they're listed in can't matter.
fn Judge.retire_losers(edit self) {
  require @rules.is_checkpoint(@days)
  proved require @has_none_stopped_today()

  claim @has_figures_of(old self)
  claim every plan, before in old @standings {
    status = @standings[plan].status
    if before.is_racing() {
      status is :racing | :retired(_, _) and (old self).is_fair(plan, status, @standings.size)
    } else {
      identical(status, before.status)
    }
  }

  spec leader = leader_of(@standings)
  statuses = List.filled_by(@standings.size, plan => @status_against_rivals(plan))
  set_statuses(edit @standings, statuses)

  // Nobody has shorter waits than the leader, so it's left.
  prove if leader is some(plan) { @standings[plan].is_racing() }
}

// Of the rivals that cost no more and clearly beat a plan, it's retired by the one with the
// shortest waits.
fn Judge.status_against_rivals(self, plan: Size) -> Status {
  proved require @rules.is_checkpoint(@days) and @has_none_stopped_today()

  claim if @is_racing(plan) {
    result is :racing | :retired(_, _) and @is_fair(plan, result, @standings.size)
  } else {
    identical(result, @standings[plan].status)
  }

  var status = @standings[plan].status, widest: i128 = 0
  if not @is_racing(plan) { return status }

  for rival, standing in @standings {
    invariant @is_fair(plan, status, rival)
    invariant if status is :retired(winner, _) {
      widest == @standings[plan].total_wait - @standings[winner].total_wait
    } else {
      status is :racing and widest == 0
    }

    excess = @standings[plan].total_wait - standing.total_wait
    if not standing.is_racing() or excess <= widest or @costs[rival] > @costs[plan] { continue }

    gap = @estimate(excess, @spread_between(plan, rival), :usual)
    if @rules.is_clear(gap, excess, @days) {
      status = :retired(rival, gap)
      widest = excess
    }
  }

  status
}

// These too are all judged before any is stopped.
fn Judge.stop_survivors(edit self) {
  require @rules.is_checkpoint(@days)

  claim @has_figures_of(old self)
  claim every plan, standing in @standings { (old self).is_survivor_status(plan, standing.status) }

  statuses = List.filled_by(@standings.size, plan => @status_as_survivor(plan))
  set_statuses(edit @standings, statuses)
}

fn Judge.status_as_survivor(self, plan: Size) -> Status {
  proved require @rules.is_checkpoint(@days)

  claim @is_survivor_status(plan, result)

  if not @is_racing(plan) { return @standings[plan].status }

  is_apart = every rival in 0..@standings.size {
    rival == plan or not @is_racing(rival) or @are_separated(plan, rival)
  }

  is_precise = @average_wait(plan).margin <= @rules.precision
  survivor_status(is_apart, is_precise, @days == @rules.budget)
}

table survivor_status(is_apart: Bool, is_precise: Bool, is_spent: Bool) -> Status {
  true  | true  | _     => :best(true)
  true  | false | true  => :best(false)
  false | _     | true  => :too_close
  _     | _     | false => :racing
}

fn set_statuses(edit standings: [Standing], statuses: [Status]) {
  require statuses.size == standings.size

  claim every plan, standing in standings {
    identical(standing, Standing { ..(old standings)[plan], status: statuses[plan] })
  }

  for plan, status in statuses { standings[plan].status = status }
}
