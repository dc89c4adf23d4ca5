// Random arrivals over a day of service, drawn one at a time. Times are in seconds from 06:00.
import random { Rng }

const hour = 3600.0

data Period { end: F64, is_peak: Bool }

// The rush hours are 07:00 to 09:00 and 16:00 to 18:00, and nothing arrives after 22:00.
const periods = [
  Period { end: 1.0 * hour, is_peak: false },
  Period { end: 3.0 * hour, is_peak: true },
  Period { end: 10.0 * hour, is_peak: false },
  Period { end: 12.0 * hour, is_peak: true },
  Period { end: 16.0 * hour, is_peak: false },
]

pub fn is_peak(time: F64) -> Bool {
  periods.first_where(period => time < period.end) is some(period) and period.is_peak
}

// A Poisson process. It doubles as a queue, since those who are waiting at any time are just the
// arrivals before that time that haven't been drawn yet.
pub type Arrivals {
  pub readonly next: F64 = 0.0,  // It's infinite after the day's last arrival.
  period: Size = 0,
  mean_gap: F64,
  peak_mean_gap: F64,
  rng: Rng,
}

pub fn Arrivals.new(seed: u64, per_hour: F64, peak_factor: F64) -> Arrivals {
  mean_gap = hour / per_hour
  var arrivals = Arrivals { mean_gap, peak_mean_gap: mean_gap / peak_factor, rng: random.new(seed) }
  arrivals.advance()
  arrivals
}

pub fn Arrivals.is_over(self) -> Bool { @period >= periods.size }

pub inline fn Arrivals.advance(edit self) {
  while @period < periods.size {
    period = periods[@period]
    mean_gap = if period.is_peak { @peak_mean_gap } else { @mean_gap }
    @next -= mean_gap * (1.0 - @rng.float()).ln()
    if @next < period.end { return }

    // The process has no memory, so it can start afresh where the rate changes.
    @next = period.end
    @period += 1
  }

  @next = F64.infinity()
}
