// A whole day's riders at a stop, drawn once for all the plans, and for eight stops at a time.
// They're the ones that `simulation.Day` meets.
import random
import cpu/simd512
import ./arrivals { periods }
import ./draws { Block, Draws, Generators, Stream, cell, mask_of, rows, streams }
import ./simulation { Conditions, peak_riders_factor }

// How many riders a bus looks at together. The lists end with this many who never arrive.
pub const window = 8

pub type Riders {
  pub readonly stop: Size = 0,
  pub readonly arrivals: List<F64> = [],
  pub readonly destinations: List<u16> = [],
  pub readonly total_arrival: F64 = 0.0,

  // How far the drawing has got.
  time: F64 = 0.0,
  period: Size = 0,
}
  claim every time in @arrivals { not time.is_nan() }

pub fn Riders.new() -> Riders { Riders {} }

pub fn Riders.count(self) -> Int { @arrivals.size - window }

// Replaces `group` with the riders at stop `first` and those after it, as far as the route goes.
pub simd fn draw(
  conditions: Conditions,
  first: Size,
  edit group: [Riders; streams],
  edit gaps: Draws,
  edit block: Block,
) {
  simd512.enable()

  var unfinished: u8 = 0, choices = [u16(0); streams], choosers = Generators()
  for k in 0..min(streams, conditions.seeds.size - first) {
    seeds = conditions.seeds[first + k]
    group[k].begin(first + k, conditions.most_riders_per_stop)
    gaps.start(k, arrivals.first_period_rng(seeds.riders))
    choosers.start(k, random.new(seeds.destinations))
    choices[k] = u16(conditions.seeds.size - (first + k))
    unfinished |= u8(1) << k
  }

  var chosen = [u16(0); rows * streams], unsure: u8 = 0
  while unfinished != 0 {
    gaps.fill(edit block, _ => {})
    gaps.settle(edit block, unfinished)
    unsure |= choose(edit choosers, choices, edit chosen)

    var left = unfinished
    while left != 0 {
      k = left.trailing_zeros()
      left &= left - 1

      edit riders = group[k]
      riders.add_destinations(chosen, k)
      if riders.add_arrivals(block, k, conditions.riders_per_stop) { continue }

      if unsure & (u8(1) << k) != 0 { riders.choose_plainly(conditions) }
      riders.end()
      unfinished &= ~(u8(1) << k)
    }
  }
}

// Fills each stream's rows as `Rng.below(choices)` would. That now and then passes over a draw, so
// this returns a mask of the streams where it might have, which is about once in 2^32 draws.
inline fn choose(
  edit choosers: Generators,
  choices: [u16; streams],
  edit chosen: [u16; rows * streams],
) -> u8 {
  var unsure: u8 = 0
  for row in 0..rows {
    bits = choosers.next()
    var scaled = [u64(0); streams]
    for k in 0..streams { scaled[k] = scale(bits[k], choices[k]) }
    for k in 0..streams { chosen[cell(row, k)] = u16(scaled[k] >> 32) }
    unsure |= mask_of(k => scaled[k] & 0xffff_ffff == 0)
  }

  unsure
}

// The top half is the choice that `Rng.below` makes from these bits. It only passes over them if
// the bottom half is 0.
inline fn scale(bits: u64, choices: u16) -> u64 {
  claim result >> 32 == random.scale_to_range(choices, bits)
  claim if choices >= 1 and result & 0xffff_ffff != 0 { random.is_unbiased_draw(choices, bits) }

  count = u64(choices)
  (bits >> 32) * count + (((bits & 0xffff_ffff) * count) >> 32)
}

fn Riders.begin(edit self, stop: Size, per_hour: F64) {
  // Lists that grew as needed would leave freed memory of many sizes, so they all get one size.
  expected = arrivals.expected_count(per_hour, peak_riders_factor)
  room = (expected + 3.0 * expected.sqrt()).to_int(0) else panic("the rate is finite")
  @arrivals.clear()
  @arrivals.reserve_exact(room + window)
  @destinations.clear()
  @destinations.reserve_exact(room + 2 * rows)
  (@stop, @total_arrival, @time, @period) = (stop, 0.0, 0.0, 0)
}

// A block has at most one rider in each row, so there are never too few destinations.
inline fn Riders.add_destinations(edit self, chosen: [u16; rows * streams], k: Stream) {
  start = @destinations.size
  @destinations.grow_by(rows, 0)
  edit added = @destinations[start..start + rows]
  next_stop = u16(@stop + 1)
  for row in 0..rows { added[row] = chosen[cell(row, k)] }
  for row in 0..rows { added[row] += next_stop }
}

// Adds up a stream's gaps as `Arrivals.advance` would, and returns false once the day is over.
inline fn Riders.add_arrivals(edit self, block: Block, k: Stream, per_hour: F64) -> Bool {
  var left = block.present[k], time = @time, total = @total_arrival
  while left != 0 and @period < periods.size {
    end = periods[@period].end
    mean_gap = periods[@period].mean_gap(per_hour, peak_riders_factor)
    while left != 0 {
      time += mean_gap * block.values[cell(left.trailing_zeros(), k)]
      left &= left - 1
      if not (time < end) {
        time = end
        @period += 1
        break
      }

      @arrivals.push(time)
      total += time
    }
  }

  (@time, @total_arrival) = (time, total)
  @period < periods.size
}

fn Riders.choose_plainly(edit self, conditions: Conditions) {
  var rng = random.new(conditions.seeds[@stop].destinations)
  for edit destination in @destinations {
    destination = u16(rng.between(@stop + 1, conditions.seeds.size))
  }
}

fn Riders.end(edit self) {
  @destinations.truncate(@arrivals.size)
  @destinations.grow_by(window, 0)
  @arrivals.grow_by(window, F64.infinity())
}
