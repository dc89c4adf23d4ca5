// The cars at up to eight junctions in a row, and the queues that they'd make with no buses.
//
// The cars are the ones that `Arrivals` draws. They come a block at a time, and only the latest
// block is kept, so that it stays in the fastest cache. A junction's *horizon* is the time at which
// its block ends. It's kept behind the last horizon of the junction before, so any bus that gets
// there during the block is already on its way.
import cpu/simd512
import ./arrivals { periods }
import ./draws { Block, Draws, Stream, cell, mask_of, row_bits, row_of, rows, streams }
import ./tables { tabulate }

// How many cars have reached a junction by some time, and when the last of them would be across.
pub data Queue { cars: Size, clear: F64 }

type Side = Int where 0 <= it < 2

pub type Traffic {
  draws: Draws = Draws(),

  // One block is drawn while the one before it is added up, and then they change sides.
  blocks: [Block; 2] = [Block {}; 2],

  // When the latest car came and when it's across, before each row and after the last.
  times: [F64; (rows + 1) * streams] = [0.0; (rows + 1) * streams],
  clears: [F64; (rows + 1) * streams] = [0.0; (rows + 1) * streams],
  car_rows: [u64; streams] = [0; streams],
  earlier_cars: [u32; streams] = [0; streams],

  period: [Size; streams] = [0; streams],
  period_end: [F64; streams] = [0.0; streams],
  mean_gap: [F64; streams] = [0.0; streams],

  mean_gaps: [F64; periods.size],
  crossing_seconds: F64,
  drawn: Side = 0,  // The block that's waiting to be added up.

  // The junctions from `closed` up to `opened` are open, and `open_streams` has a bit for each.
  pub readonly closed: Size = 0,
  pub readonly opened: Size = 0,
  pub readonly open_streams: u8 = 0,
}

pub fn Traffic.new(per_hour: F64, peak_factor: F64, crossing_seconds: F64) -> Traffic {
  Traffic {
    mean_gaps: tabulate(period => periods[period].mean_gap(per_hour, peak_factor)),
    crossing_seconds,
  }
}

pub fn stream_of(junction: Size) -> Stream { junction % streams }

pub fn Traffic.has_room(self) -> Bool { @opened - @closed < streams }

// Begins the day at the next junction.
pub fn Traffic.open(edit self, seed: u64) {
  require @has_room()

  k = stream_of(@opened)
  @opened += 1
  @open_streams |= u8(1) << k
  @draws.start(k, arrivals.first_period_rng(seed))
  @enter_period(k, 0)

  @blocks[@drawn].present[k] = 0
  @times[cell(rows, k)] = 0.0
  @clears[cell(rows, k)] = 0.0
  @car_rows[k] = 0
  @earlier_cars[k] = 0
}

// Closes the first open junction if its last car has come, and says whether it did.
pub fn Traffic.close_first(edit self) -> Bool {
  k = stream_of(@closed)
  if @closed == @opened or @horizon(k).is_finite() { return false }

  @closed += 1
  @open_streams &= ~(u8(1) << k)
  true
}

// It's infinite if the block has the day's last car.
pub inline fn Traffic.horizon(self, k: Stream) -> F64 { @times[cell(rows, k)] }

// The time has to be before the horizon, and not before the previous one.
pub inline fn Traffic.queue_at(self, k: Stream, time: F64) -> Queue {
  claim if @times[k] <= time < @horizon(k) {
    any row in 0..rows {
      @times[cell(row, k)] <= time
        and not (@times[cell(row + 1, k)] <= time)
        and identical(result.clear, @clears[cell(row, k)])
        and result.cars
          == Int(@earlier_cars[k]) + (@car_rows[k] & ((u64(1) << row) - 1)).count_ones()
    }
  }

  at = @last_cell_where(k, car => car <= time)
  row = row_of(at)

  Queue {
    cars: Int(@earlier_cars[k]) + (@car_rows[k] & ((u64(1) << row) - 1)).count_ones(),
    clear: @clears[at],
  }
}

// Finds the stream's last cell whose time is early enough, or else its first, by a binary search.
inline fn Traffic.last_cell_where(self, k: Stream, is_early: fn(F64) -> Bool) -> Int {
  // The steps halve from half of the 64 rows. They're written out so that the loop is unrolled, and
  // has no branches or guards.
  var at: Int = k
  for step in [32, 16, 8, 4, 2, 1] {
    probe = at + step * streams
    at = if is_early(@times[probe]) { probe } else { at }
  }

  at
}

// Moves each open junction on to its next block, unless that would take it too far.
pub simd fn Traffic.advance(edit self) {
  // Each block begins where the last one ended, so no time is skipped.
  claim every k in 0..streams { identical(@times[k], (old self).horizon(k)) }

  // No junction but the first gets ahead of where the one before it was. So a bus never reaches a
  // junction at a time that's already gone by there.
  claim every k in 0..streams {
    if has_bit(old @open_streams, k) and k != stream_of(old @closed) {
      @horizon(k) <= (old self).horizon((k + streams - 1) % streams)
        or identical(@horizon(k), (old self).horizon(k))
    }
  }

  simd512.enable()

  var limits = [0.0; streams]
  for k in 0..streams { limits[k] = @horizon((k + streams - 1) % streams) }
  limits[stream_of(@closed)] = F64.infinity()

  @add_up_and_draw()
  @drawn = 1 - @drawn
  @draws.settle(edit @blocks[@drawn], @open_streams)

  within = mask_of(k => (@horizon(k) < @period_end[k]) & (@horizon(k) <= limits[k]))
  var overruns = @open_streams & ~within
  while overruns != 0 {
    invariant every k in 0..streams {
      if has_bit(old @open_streams, k) and not has_bit(overruns, k) { @keeps_to(k, limits[k]) }
    }

    k = overruns.trailing_zeros()
    overruns &= overruns - 1
    @mend_overrun(k, limits[k])
  }
}

// The stream's block is within the limit, or else it's empty.
spec fn Traffic.keeps_to(self, k: Stream, limit: F64) -> Bool {
  @horizon(k) <= limit or identical(@horizon(k), @times[k])
}

// No block's start has changed, and no horizon but this stream's.
spec fn Traffic.only_moved(self, before: Traffic, moved: Stream) -> Bool {
  every k in 0..streams {
    identical(@times[k], before.times[k])
      and (k == moved or identical(@horizon(k), before.horizon(k)))
  }
}

// Each car has to wait for the sum before it, and drawing the next block fills that time.
inline fn Traffic.add_up_and_draw(edit self) {
  claim every k in 0..streams { identical(@times[k], (old self).horizon(k)) }

  var time = [0.0; streams], clear = [0.0; streams]
  for k in 0..streams { time[k] = @times[cell(rows, k)] }
  for k in 0..streams { clear[k] = @clears[cell(rows, k)] }
  for k in 0..streams { @times[k] = time[k] }
  for k in 0..streams { @clears[k] = clear[k] }
  for k in 0..streams { @earlier_cars[k] += u32(@car_rows[k].count_ones()) }

  (car_rows, mean_gap, crossing) = (@blocks[@drawn].present, @mean_gap, @crossing_seconds)
  @car_rows = car_rows
  @blocks.edit_two(@drawn, 1 - @drawn, (edit gaps, edit next) => {
    @draws.fill(edit next, row => {
      bit = row_bits[row]
      for k in 0..streams {
        is_car = car_rows[k] & bit != 0
        time[k] = if is_car { time[k] + mean_gap[k] * gaps.values[cell(row, k)] } else { time[k] }
        clear[k] = if is_car { later(clear[k], time[k]) + crossing } else { clear[k] }
      }

      for k in 0..streams { @times[cell(row + 1, k)] = time[k] }
      for k in 0..streams { @clears[cell(row + 1, k)] = clear[k] }
    })
  })
}

// This is quicker than `max`, which has to allow for NaN.
pub inline fn later(a: F64, b: F64) -> F64 {
  if a > b { a } else { b }
}

// Deals with a block that ran past the end of its period, or past its limit.
fn Traffic.mend_overrun(edit self, k: Stream, limit: F64) {
  claim @keeps_to(k, limit) and @only_moved(old self, k)

  period = @period[k]
  if @period_end[k] <= limit { @add_up_across_periods(k) }
  if @horizon(k) <= limit { return }

  // The block is left empty, and its cars are kept for the next try.
  @enter_period(k, period)
  @times[cell(rows, k)] = @times[k]
  @clears[cell(rows, k)] = @clears[k]
  @car_rows[k] = 0
  @draws.rewind(k)
  @blocks.edit_two(@drawn, 1 - @drawn, (edit next, edit kept) => {
    for row in 0..rows { next.values[cell(row, k)] = kept.values[cell(row, k)] }
    next.present[k] = kept.present[k]
  })
}

// Adds one stream up again from the row in which its period ends, as `Arrivals.advance` would.
fn Traffic.add_up_across_periods(edit self, k: Stream) {
  claim @only_moved(old self, k)

  first = row_of(@last_cell_where(k, car => car < @period_end[k]))
  (side, car_rows, crossing) = (1 - @drawn, @car_rows[k], @crossing_seconds)
  var time = @times[cell(first, k)], clear = @clears[cell(first, k)]
  var end = @period_end[k], mean_gap = @mean_gap[k]
  for row in first..rows {
    if car_rows & row_bits[row] != 0 {
      time += mean_gap * @blocks[side].values[cell(row, k)]
      if time < end {
        clear = later(clear, time) + crossing
      } else if @period[k] + 1 < periods.size {
        @car_rows[k] &= ~row_bits[row]
        time = @period_end[k]
        @enter_period(k, @period[k] + 1)
        (end, mean_gap) = (@period_end[k], @mean_gap[k])
      } else {
        time = F64.infinity()
      }
    }

    @times[cell(row + 1, k)] = time
    @clears[cell(row + 1, k)] = clear
  }
}

fn Traffic.enter_period(edit self, k: Stream, period: Size) {
  @period[k] = period
  @period_end[k] = periods[period].end
  @mean_gap[k] = @mean_gaps[period]
}
