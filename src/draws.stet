// Eight streams of exponential numbers side by side, each exactly as `exponential.draw` gives it.
//
// A block takes one step of every generator for each of its rows, with no branches. About one step
// in 40 needs more than the ziggurat's first test, and those are settled afterward. A step that
// turns out to give no number, such as one that was used for a height, is left as a hole.
import random { Rng }
import cpu/simd
import ./exponential { layers, tail_start, widths }
import ./tables { tabulate }

pub const streams = 8
const stream_bits = streams.trailing_zeros()
pub const rows = 64  // A stream's rows are the bits of a u64.

pub type Stream = Int where 0 <= it < streams
pub type Row = Int where 0 <= it < rows

const zeros = [u64(0); streams]
pub const row_bits: [u64; rows] = tabulate(row => u64(1) << row)

pub inline fn cell(row: Int, stream: Int) -> Int { row * streams + stream }

// This divides by `streams`, a power of two. A shift is quicker, as it needn't allow for a sign.
pub inline fn row_of(at: Int) -> Int { at >> stream_bits }

pub data Block {
  values: [F64; rows * streams] = [0.0; rows * streams],
  present: [u64; streams] = zeros,  // Each stream's rows that aren't holes.
}

// The states of eight of `random`'s generators, which are xoshiro256**.
pub type Generators {
  a: [u64; streams] = zeros,
  b: [u64; streams] = zeros,
  c: [u64; streams] = zeros,
  d: [u64; streams] = zeros,
}

pub fn Generators.new() -> Generators { Generators {} }

pub fn Generators.start(edit self, k: Stream, rng: Rng) {
  (@a[k], @b[k], @c[k], @d[k]) = rng.stand_in()
}

inline fn Generators.peek(self) -> [u64; streams] {
  var bits = zeros
  for k in 0..streams { bits[k] = (@b[k] *% 5).rotate_left(7) *% 9 }
  bits
}

pub inline fn Generators.next(edit self) -> [u64; streams] {
  bits = @peek()
  for k in 0..streams {
    (a, b, c, d) = (@a[k], @b[k], @c[k], @d[k])
    (@a[k], @b[k], @c[k], @d[k]) =
      (a ^ d ^ b, b ^ c ^ a, c ^ a ^ (b <<% 17), (d ^ b).rotate_left(45))
  }

  bits
}

// Where the streams have got to between two blocks.
type Position {
  generators: Generators = Generators {},
  used: [u64; streams] = zeros,  // It's 1 if the last block used the next step as a height.
  skipped: [F64; streams] = [0.0; streams],  // What tails have added to the next number.
}

pub type Draws {
  position: Position = Position {},
  previous: Position = Position {},

  // The latest block's random bits, with a row more for the last row's heights.
  bits: [u64; (rows + 1) * streams] = [0; (rows + 1) * streams],

  // Each stream's rows that may fail the first test, are close to the curve, or are in the tail.
  doubtful: [u64; streams] = zeros,
  close: [u64; streams] = zeros,
  tails: [u64; streams] = zeros,
}

pub fn Draws.new() -> Draws { Draws {} }

pub fn Draws.start(edit self, k: Stream, rng: Rng) {
  @position.generators.start(k, rng)
  @position.used[k] = 0
  @position.skipped[k] = 0.0
}

// Puts one stream back to where it was before the latest block.
pub fn Draws.rewind(edit self, k: Stream) {
  edit now = @position.generators
  before = @previous.generators
  (now.a[k], now.b[k], now.c[k], now.d[k]) = (before.a[k], before.b[k], before.c[k], before.d[k])
  @position.used[k] = @previous.used[k]
  @position.skipped[k] = @previous.skipped[k]
}

// A layer's width for each unit of a 53-bit number.
const unit_widths: [F64; layers] = tabulate(layer => widths[layer] / F64(1 << 53))

// The least 53-bit number that's outside the layer above, and so fails the first test.
fn edge(layer: Int) -> u64 {
  var low = 0, high = 1 << 53
  while low < high {
    middle = (low + high) / 2
    if F64(middle) * unit_widths[layer] < widths[layer + 1] {
      low = middle + 1
    } else {
      high = middle
    }
  }

  u64(low)
}

// One lookup gives both a layer's unit width and a rough first test. Every unit width has the same
// top byte, so an entry's is free, and is set so that random bits below the entry are sure to pass.
// The other bytes say how the width differs from the top layer's. So that layer's entry is 0, as it
// has to be, since nothing there passes.
const low_bytes: u64 = (1 << 56) - 1
const top_width: u64 = unit_widths[layers - 1].bits()

const first_tests: [u64; layers] = tabulate(layer => {
  difference = unit_widths[layer].bits() ^ top_width
  (((edge(layer) << 11) - difference) & ~low_bytes) | difference
})

// Returns the entry for the layer that each stream's random bits choose.
inline fn look_up(entries: [u64; layers], bits: [u64; streams]) -> [u64; streams] {
  var layer = zeros, found = zeros
  for k in 0..streams { layer[k] = bits[k] % layers }
  for k in 0..streams { found[k] = entries[Int(layer[k])] }
  found
}

// Begins the next block, which `settle` has to finish. It calls `meanwhile` for each row, so that
// the caller's own loop can run in the same time. Call it from a `simd fn`.
pub inline fn Draws.fill(edit self, edit block: Block, meanwhile: fn(Row)) {
  simd.enable_gathers()

  @previous = @position
  var generators = @position.generators, doubtful = zeros
  for row in 0..rows {
    meanwhile(row)
    bits = generators.next()
    tests = look_up(first_tests, bits)
    for k in 0..streams { @bits[cell(row, k)] = bits[k] }
    for k in 0..streams {
      width = F64.from_bits((tests[k] & low_bytes) ^ top_width)
      block.values[cell(row, k)] = F64(Int(bits[k] >> 11)) * width
    }

    bit = row_bits[row]
    for k in 0..streams {
      doubtful[k] = if bits[k] >= tests[k] { doubtful[k] | bit } else { doubtful[k] }
    }
  }

  heights = generators.peek()
  for k in 0..streams { @bits[cell(rows, k)] = heights[k] }
  @position.generators = generators
  @doubtful = doubtful
}

// A layer's *wedge* is the part beyond its edge. The curve crosses that from corner to corner, and
// sags a little below the diagonal. Each entry has the edge in its top 53 bits, and in the rest a
// bound on the sag, in units of 2^-17 of the layer's width.
const wedges: [u64; layers] = tabulate(layer => (edge(layer) << 11) | sag(layer))
const sag_bits: u64 = (1 << 11) - 1

// Over a distance d, exp(-x) sags by at most d / 8 of its fall. The 2 more are for rounding.
fn sag(layer: Int) -> u64 {
  span = widths[layer] - widths[layer + 1]
  units = span / 8.0 * span / widths[layer] * F64(1 << 17) + 2.0
  u64(units.to_int(0, Int(sag_bits)) else panic("every sag fits"))
}

// In units of 2^-32, this covers the bits that are dropped, and the floats' rounding.
const slack = 16

// Finishes the block that `fill` began, for the streams that are in the mask `wanted`.
pub inline fn Draws.settle(edit self, edit block: Block, wanted: u8) {
  simd.enable_gathers()

  // Each of these has a bit for each of a stream's rows.
  var left = copy @doubtful, heights = copy @position.used
  var tested = zeros, above = zeros, close = zeros, tails = zeros

  // Each pass takes the first doubtful row that's left in every stream.
  while mask_of(k => left[k] != 0) & wanted != 0 {
    var bit = zeros, at = zeros, bits = zeros, height = zeros
    for k in 0..streams { bit[k] = left[k] & (0 -% left[k]) }
    for k in 0..streams { left[k] ^= bit[k] }
    for k in 0..streams { at[k] = u64(cell(63 - (bit[k] | 1).leading_zeros(), k)) }

    for k in 0..streams { bits[k] = @bits[Int(at[k])] }
    for k in 0..streams { height[k] = @bits[Int(at[k]) + streams] }
    wedge = look_up(wedges, bits)
    for k in 0..streams {
      failed = if bits[k] | sag_bits >= wedge[k] { bit[k] & ~heights[k] } else { 0 }
      tail = if bits[k] % layers == 0 { failed } else { 0 }
      in_wedge = failed ^ tail
      tails[k] |= tail
      tested[k] |= in_wedge
      heights[k] |= in_wedge <<% 1

      diagonal = ((height[k] >> 32) * (~wedge[k] >> 32)) >> 32
      depth = Int(~bits[k] >> 32) + slack - Int(diagonal)
      above[k] |= if depth < 0 { in_wedge } else { 0 }
      close[k] |= if depth <= Int((wedge[k] & sag_bits) << 15) { in_wedge } else { 0 }
    }
  }

  for k in 0..streams { block.present[k] = ~(heights[k] | above[k] | tails[k]) }
  for k in 0..streams { @position.used[k] = tested[k] >> (rows - 1) }
  for k in 0..streams { close[k] &= ~above[k] }
  @close = close
  @tails = tails

  var rare = mask_of(k => (close[k] | tails[k] != 0) | (@position.skipped[k] > 0.0)) & wanted
  while rare != 0 {
    k = rare.trailing_zeros()
    rare &= rare - 1
    if @close[k] != 0 { @test_on_curve(edit block, k) }
    add_tails(edit block, k, @tails[k], edit @position.skipped[k])
  }
}

// Has a bit for each stream that passes the test.
pub inline fn mask_of(is_set: fn(Stream) -> Bool) -> u8 {
  claim every k in 0..streams { has_bit(result, k) == is_set(k) }

  var mask: u8 = 0
  for k in 0..streams {
    invariant every bit in 0..streams { has_bit(mask, bit) == (bit < k and is_set(bit)) }

    mask |= if is_set(k) { u8(1) << k } else { 0 }
  }

  mask
}

// Only a point that's close to its wedge's diagonal needs the curve itself.
fn Draws.test_on_curve(self, edit block: Block, k: Stream) {
  var left = @close[k]
  while left != 0 {
    row = left.trailing_zeros()
    left &= left - 1
    layer = Int(@bits[cell(row, k)] % layers)
    height = F64(Int(@bits[cell(row + 1, k)] >> 11)) / F64(1 << 53)
    if not exponential.is_under_curve(layer, block.values[cell(row, k)], height) {
      block.present[k] &= ~row_bits[row]
    }
  }
}

// A step that falls in the tail adds the tail's start to the stream's next number.
fn add_tails(edit block: Block, k: Stream, tails: u64, edit skipped: F64) {
  var left = tails, later = block.present[k]
  loop {
    if skipped > 0.0 and later.trailing_zeros() < left.trailing_zeros() {
      block.values[cell(later.trailing_zeros(), k)] += skipped
      skipped = 0.0
    }

    if left == 0 { return }
    later &= ~(left ^ (left - 1))
    left &= left - 1
    skipped += tail_start
  }
}
