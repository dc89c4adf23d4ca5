// The terms in which the judge's claims say what a verdict means. None of this runs.
part of judge

spec fn mean_seconds(total_ms: i128, days: Size) -> F64 { F64(total_ms) / F64(days) / 1000.0 }

spec fn margin_seconds(normal_cutoff: F64, spread: Spread) -> F64 {
  if spread.count < 2 { return F64.infinity() }
  statistics.student_cutoff(normal_cutoff, spread.count) * spread.standard_error() / 1000.0
}

// A margin that's only widened for the checkpoints is only given at one.
spec fn Judge.margin_so_far(self, spread: Spread) -> F64 {
  if spread.count < min(@rules.min_days, @rules.budget) { return F64.infinity() }

  any_day = statistics.any_day_cutoff(@rules.confidence, @standings.size, @rules.budget)
  margin_seconds(if @rules.is_checkpoint(spread.count) { @normal_cutoff } else { any_day }, spread)
}

// The checkpoints are the multiples of the interval from the least number of days, and the budget.
pub proof fn checkpoints_are_fixed(rules: Rules, days: Size) {
  require days <= rules.budget

  spec multiple = days.ceil_div(rules.interval) * rules.interval
  claim rules.is_checkpoint(days) == (days == rules.budget or rules.min_days <= multiple == days)
}

// Counts the checkpoints a day at a time. The margins have to allow for just that many.
spec fn checkpoints_through(rules: Rules, days: Int) -> Int {
  require days <= rules.budget

  if days <= 0 { return 0 }
  checkpoints_through(rules, days - 1) + if rules.is_checkpoint(days) { 1 } else { 0 }
}

proof fn multiples_are_counted(rules: Rules, days: Int) {
  require 0 <= days < rules.budget

  claim checkpoints_through(rules, days)
    == days / rules.interval - min(rules.min_days - 1, days) / rules.interval

  if days > 0 { multiples_are_counted(rules, days - 1) }
}

spec fn Judge.has_totals(self, days: Int) -> Bool {
  @past_totals.get(days) is some(totals) and totals.size == @standings.size
}

// The totals can move on from today without any gap being lost.
spec fn Judge.has_kept_totals(self) -> Bool {
  @has_none_stopped_today()
    or (@has_totals(@days)
      and every plan, standing in @standings { @past_totals[@days][plan] == standing.total_wait })
}

spec fn Judge.shared_days(self, plan: Int, rival: Int) -> Size {
  min(@standings[plan].days, @standings[rival].days)
}

// The plan's total wait less the rival's, on the days that both counted.
spec fn Judge.excess(self, plan: Int, rival: Int) -> i128 {
  if @standings[plan].days == @standings[rival].days {
    return @standings[plan].total_wait - @standings[rival].total_wait
  }

  totals = @past_totals.get(@shared_days(plan, rival)) else return 0
  if totals.size == @standings.size { totals[plan] - totals[rival] } else { 0 }
}

spec fn Judge.pair_spread(self, plan: Int, rival: Int) -> Spread {
  if rival < plan { @gaps[plan][rival] } else { @gaps[rival][plan] }
}

// How much longer the plan's waits are than the rival's, on the days that both counted.
spec fn Judge.gap(self, plan: Int, rival: Int) -> Estimate {
  require 0 <= plan < @standings.size, 0 <= rival < @standings.size, plan != rival

  Estimate {
    mean: mean_seconds(@excess(plan, rival), @shared_days(plan, rival)),
    margin: margin_seconds(@normal_cutoff, @pair_spread(plan, rival)),
  }
}

// On the days that both counted, the rival's waits are shorter by more than the gap's margin and by
// at least the tolerance.
spec fn Judge.clearly_beats(self, rival: Int, plan: Int) -> Bool {
  0 <= plan < @standings.size
    and 0 <= rival < @standings.size
    and plan != rival
    and is_clear_excess(
      @excess(plan, rival),
      @shared_days(plan, rival),
      @pair_spread(plan, rival),
      @normal_cutoff,
      @rules.tolerance,
    )
}

spec fn is_clear_excess(
  excess: i128,
  days: Size,
  spread: Spread,
  cutoff: F64,
  tolerance: F64,
) -> Bool {
  opaque

  claim if result {
    excess > 0 and mean_seconds(excess, days) > margin_seconds(cutoff, spread)
  }

  excess > 0
    and mean_seconds(excess, days) > margin_seconds(cutoff, spread)
    and F64(excess) / (F64(days) * 1000.0) >= tolerance
}

// The rival has counted every day so far, costs the same or less, and clearly beats the plan.
spec fn Judge.rules_out(self, rival: Int, plan: Int) -> Bool {
  @clearly_beats(rival, plan) and @standings[rival].days == @days and @costs[rival] <= @costs[plan]
}

// The plan is retired exactly if one of the first `rivals` plans rules it out. Its status then
// names the one of those with the shortest waits, or the first if they tie, and has their gap.
spec fn Judge.is_fair(self, plan: Int, status: Status, rivals: Int) -> Bool {
  :retired(winner, gap) = status
    else return every rival in 0..rivals { not @rules_out(rival, plan) }

  winner < rivals
    and @rules_out(winner, plan)
    and identical(gap, @gap(plan, winner))
    and every rival in 0..rivals {
      if @rules_out(rival, plan) {
        (@standings[winner].total_wait, winner) <= (@standings[rival].total_wait, rival)
      }
    }
}

// A plan is only retired for one that did better on the same days, so the leader never is. This
// spells out the harm that `is_fair` has to prevent, so that a slip there can't go unnoticed.
pub proof fn only_losers_are_retired(judge: Judge, plan: Size, rival: Size, gap: Estimate) {
  require plan < judge.standings.size, judge.standings[plan].days == judge.days
  require judge.is_fair(plan, :retired(rival, gap), judge.standings.size)

  claim rival < judge.standings.size
    and judge.standings[rival].days == judge.days
    and judge.standings[rival].total_wait < judge.standings[plan].total_wait
    and gap.mean > gap.margin
}

// A plan with the shortest waits of those that are racing.
spec fn leader_of(standings: [Standing]) -> Int? {
  claim if result is some(plan) {
    0 <= plan < standings.size and standings[plan].is_racing() and every other in standings {
      if other.is_racing() { standings[plan].total_wait <= other.total_wait }
    }
  } else {
    every other in standings { not other.is_racing() }
  }

  last = standings.last() else return none
  earlier = leader_of(standings[..standings.size - 1])
  if not last.is_racing() { return earlier }
  if earlier is some(plan) and standings[plan].total_wait <= last.total_wait { return earlier }
  standings.size - 1
}

// One of them costs more and clearly beats the other.
spec fn Judge.is_separated(self, plan: Int, rival: Int) -> Bool {
  (@clearly_beats(plan, rival) and @costs[plan] > @costs[rival])
    or (@clearly_beats(rival, plan) and @costs[rival] > @costs[plan])
}

spec fn Judge.is_apart_from_racing(self, plan: Int) -> Bool {
  every rival, standing in @standings {
    rival == plan or not standing.is_racing() or @is_separated(plan, rival)
  }
}

spec fn Judge.is_apart_from_unretired(self, plan: Int) -> Bool {
  every rival, standing in @standings {
    rival == plan or standing.status is :retired(_, _) or @is_separated(plan, rival)
  }
}

spec fn Judge.is_precise(self, plan: Int) -> Bool {
  0 <= plan < @standings.size
    and margin_seconds(@normal_cutoff, @standings[plan].spread) <= @rules.precision
}

// What a plan's status has to be at a checkpoint, once the losers are retired.
spec fn Judge.is_survivor_status(self, plan: Size, status: Status) -> Bool {
  require plan < @standings.size

  if @is_racing(plan) {
    match status {
      :racing => @days != @rules.budget and not (@is_apart_from_racing(plan) and @is_precise(plan))
      :retired(_, _) => false
      :best(is_precise) => @is_apart_from_racing(plan)
        and is_precise == @is_precise(plan)
        and (is_precise or @days == @rules.budget)
      :too_close => @days == @rules.budget and not @is_apart_from_racing(plan)
    }
  } else {
    identical(status, @standings[plan].status)
  }
}

spec fn Judge.has_none_stopped_today(self) -> Bool {
  every standing in @standings { standing.is_racing() or standing.days < @days }
}

spec fn has_added_waits(before: [Standing], after: [Standing], waits: [Wait?]) -> Bool {
  before.size == waits.size and after.size == waits.size and every plan, entry in waits {
    if entry is some(wait) { after[plan].spread.has_added(before[plan].spread, F64(wait)) }
  }
}

spec fn has_added_gaps(before: [List<Spread>], after: [List<Spread>], waits: [Wait?]) -> Bool {
  before.size == waits.size
    and after.size == waits.size
    and every plan in 0..waits.size { has_added_row(before[plan], after[plan], waits, plan, plan) }
}

// The plan's gaps to the first `rivals` plans have taken in the day, and its others haven't
// changed.
spec fn has_added_row(
  before: [Spread],
  after: [Spread],
  waits: [Wait?],
  plan: Int,
  rivals: Int,
) -> Bool {
  before.size == plan and after.size == plan and plan < waits.size and every rival in 0..plan {
    if rival < rivals and waits[plan] is some(wait) and waits[rival] is some(rival_wait) {
      after[rival].has_added(before[rival], F64(wait - rival_wait))
    } else {
      identical(after[rival], before[rival])
    }
  }
}

// Every pair of plans has the same excess in both.
spec fn Judge.has_excesses_of(self, other: Judge) -> Bool {
  @standings.size == other.standings.size and every plan in 0..@standings.size {
    every rival in 0..@standings.size { @excess(plan, rival) == other.excess(plan, rival) }
  }
}

spec fn Judge.has_added_excesses(self, before: Judge, waits: [Wait?]) -> Bool {
  @standings.size == waits.size
    and before.standings.size == waits.size
    and every plan, own in waits {
      every rival, other in waits {
        added = if own is some(wait) and other is some(rival_wait) { wait - rival_wait } else { 0 }
        @excess(plan, rival) == before.excess(plan, rival) + added
      }
    }
}

// Nothing differs but the plans' statuses.
spec fn Judge.has_figures_of(self, other: Judge) -> Bool {
  identical(@rules, other.rules)
    and identical(@costs, other.costs)
    and @days == other.days
    and identical(@gaps, other.gaps)
    and identical(@past_totals, other.past_totals)
    and identical(@normal_cutoff, other.normal_cutoff)
    and @standings.size == other.standings.size
    and every plan, standing in @standings {
      standing.days == other.standings[plan].days
        and standing.total_wait == other.standings[plan].total_wait
        and identical(standing.spread, other.standings[plan].spread)
    }
}

proof fn statuses_move_no_gap(a: Judge, b: Judge, plan: Int, status: Status) {
  require a.has_figures_of(b), b.is_fair(plan, status, b.standings.size)

  claim a.is_fair(plan, status, a.standings.size)
}
