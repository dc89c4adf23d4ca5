// Random arrivals over a day of service, drawn one at a time. Times are in seconds from 06:00.
import random { Rng }
import ./exponential

const hour = 3600.0

pub data Period { end: F64, is_peak: Bool }

// The rush hours are 07:00 to 09:00 and 16:00 to 18:00, and nothing arrives after 22:00.
pub const periods = [
  Period { end: 1.0 * hour, is_peak: false },
  Period { end: 3.0 * hour, is_peak: true },
  Period { end: 10.0 * hour, is_peak: false },
  Period { end: 12.0 * hour, is_peak: true },
  Period { end: 16.0 * hour, is_peak: false },
]

pub const day_end = periods[periods.size - 1].end

pub fn is_peak(time: F64) -> Bool {
  periods.first_where(period => time < period.end) is some(period) and period.is_peak
}

// The average time between arrivals in this period.
pub fn Period.mean_gap(self, per_hour: F64, peak_factor: F64) -> F64 {
  hour / (if @is_peak { per_hour * peak_factor } else { per_hour })
}

pub fn expected_count(per_hour: F64, peak_factor: F64) -> F64 {
  var count = 0.0, start = 0.0
  for period in periods {
    count += (period.end - start) / period.mean_gap(per_hour, peak_factor)
    start = period.end
  }

  count
}

// A Poisson process. It doubles as a queue, since those who are waiting at any time are just the
// arrivals before that time that haven't been drawn yet.
pub type Arrivals {
  pub readonly next: F64 = 0.0,  // It's infinite after the day's last arrival.
  rng: Rng,
  per_hour: F64,
  peak_factor: F64,
  periods_begun: Size = 0,

  // These are the current period's, and are kept here for the inner loops.
  period_end: F64 = 0.0,
  mean_gap: F64 = 0.0,
}

pub fn Arrivals.new(seed: u64, per_hour: F64, peak_factor: F64) -> Arrivals {
  var arrivals = Arrivals { rng: random.new(seed), per_hour, peak_factor }
  arrivals.advance()
  arrivals
}

// The generator for a day's gaps. `Arrivals` spends one number on entering the first period.
pub fn first_period_rng(seed: u64) -> Rng {
  var rng = random.new(seed)
  _ = exponential.draw(edit rng)
  rng
}

pub fn Arrivals.is_over(self) -> Bool { not @next.is_finite() }

pub inline fn Arrivals.advance(edit self) {
  loop {
    @next += @mean_gap * exponential.draw(edit @rng)
    if @next < @period_end { return }

    if @periods_begun == periods.size {
      @next = F64.infinity()
      return
    }

    // The process has no memory, so it can start afresh where the rate changes.
    period = periods[@periods_begun]
    @periods_begun += 1
    @next = @period_end
    @period_end = period.end
    @mean_gap = period.mean_gap(@per_hour, @peak_factor)
  }
}
