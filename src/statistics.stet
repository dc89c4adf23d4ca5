// Running variances, and how many standard errors make a margin that allows for repeated looks.

pub data Estimate { mean: F64, margin: F64 }

// The spread of a series, by Welford's method, which stays accurate when the values are large and
// close together. Its rounding depends on their order, so they must be added in day order.
pub type Spread { pub readonly count: Size = 0, mean: F64 = 0.0, squared_deviations: F64 = 0.0 }

pub fn Spread.new() -> Spread { Spread {} }

pub spec fn Spread.is_empty(self) -> Bool {
  @count == 0 and @mean == 0.0 and @squared_deviations == 0.0
}

// Whether this is the spread of the series `before` with one more value.
pub spec fn Spread.has_added(self, before: Spread, value: F64) -> Bool {
  @count == before.count + 1
    and identical(@mean, before.mean + (value - before.mean) / F64(@count))
    and identical(
      @squared_deviations,
      before.squared_deviations + (value - before.mean) * (value - @mean),
    )
}

pub fn Spread.add(edit self, value: F64) {
  claim @has_added(old self, value)

  @count += 1
  deviation = value - @mean
  @mean += deviation / F64(@count)
  @squared_deviations += deviation * (value - @mean)
}

pub fn Spread.standard_error(self) -> F64 {
  require @count >= 2

  (@squared_deviations / F64(@count - 1) / F64(@count)).sqrt()
}

// Returns the z that a standard normal variable exceeds with a chance of `tail`.
pub fn normal_cutoff(tail: F64) -> F64 {
  require 0.0 < tail <= 0.5

  // The tail beyond 40 is smaller than any F64.
  var low = 0.0, high = 40.0
  for _ in 0..60 {
    middle = (low + high) / 2.0
    if (middle / F64(2).sqrt()).erfc() / 2.0 > tail { low = middle } else { high = middle }
  }

  high
}

// Widens a normal cutoff into Student's, for a standard error that comes from `count` values. This
// is Wallace's bound (Annals of Mathematical Statistics 30, 1959), which is never too narrow.
pub fn student_cutoff(normal: F64, count: Size) -> F64 {
  require count >= 2

  freedom = F64(count - 1)
  (freedom * (normal * normal / (freedom - 0.5)).expm1()).sqrt()
}

// Returns the normal cutoff at which all of a run's margins hold together, at every checkpoint,
// with this confidence in percent.
pub fn joint_cutoff(confidence: F64, plans: Size, checkpoints: Int) -> F64 {
  cutoff_sharing((100.0 - confidence) / 100.0, plans, checkpoints)
}

// Margins that hold on any day are given a tenth of the risk, so that it's hardly any larger with
// them than with the checkpoints' margins alone.
const any_day_risk_divisor = 10.0

// The same for margins that hold on every day up to the budget.
pub fn any_day_cutoff(confidence: F64, plans: Size, budget: Int) -> F64 {
  cutoff_sharing((100.0 - confidence) / (100.0 * any_day_risk_divisor), plans, budget)
}

// By Bonferroni's rule, the risk is shared among both ends of the interval of every plan and of
// every pair of plans, at every look.
fn cutoff_sharing(risk: F64, plans: Size, looks: Int) -> F64 {
  tails = F64(plans) * F64(plans + 1) * F64(looks)
  normal_cutoff(risk / tails)
}
