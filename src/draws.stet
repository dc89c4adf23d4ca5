// Eight streams of exponential numbers side by side, each exactly as `exponential.draw` gives it.
//
// A block takes one step of every generator for each of its rows, with no branches. About one step
// in 40 needs more than the ziggurat's first test, and those are settled afterward. A step that
// turns out to give no number, such as one that was used for a height, is left as a hole.
import arrays
import random { Rng }
import cpu/simd
import ./exponential { layers, tail_start, widths }

pub const streams = 8
pub const rows = 64  // A stream's rows are the bits of a u64.

pub type Stream = Int where 0 <= it < streams
pub type Row = Int where 0 <= it < rows

pub const row_bits: [u64; rows] = arrays.filled_by(row => u64(1) << row)

pub inline fn cell(row: Int, stream: Int) -> Int { row * streams + stream }

pub data Block {
  values: [F64; rows * streams] = [0.0; rows * streams],
  present: [u64; streams] = [0; streams],  // Each stream's rows that aren't holes.
}

// The states of eight of `random`'s generators, which are xoshiro256**.
pub type Generators {
  a: [u64; streams] = [0; streams],
  b: [u64; streams] = [0; streams],
  c: [u64; streams] = [0; streams],
  d: [u64; streams] = [0; streams],
}

pub fn Generators.new() -> Generators { Generators {} }

pub fn Generators.start(edit self, k: Stream, rng: Rng) {
  (@a[k], @b[k], @c[k], @d[k]) = rng.stand_in()
}

inline fn Generators.peek(self) -> [u64; streams] {
  var bits = [u64(0); streams]
  for k in 0..streams { bits[k] = (@b[k] *% 5).rotate_left(7) *% 9 }
  bits
}

pub inline fn Generators.next(edit self) -> [u64; streams] {
  bits = @peek()
  for k in 0..streams {
    (a, b, c, d) = (@a[k], @b[k], @c[k], @d[k])
    (@a[k], @b[k], @c[k], @d[k]) =
      (a ^ d ^ b, b ^ c ^ a, c ^ a ^ (b <<% 17), (d ^ b).rotate_left(45))
  }

  bits
}

// Where the streams have got to between two blocks.
type Position {
  generators: Generators = Generators {},
  used: [u64; streams] = [0; streams],  // It's 1 if the last block used the next step as a height.
  skipped: [F64; streams] = [0.0; streams],  // What tails have added to the next number.
}

pub type Draws {
  position: Position = Position {},
  previous: Position = Position {},

  // The latest block's random bits, with a row more for the last row's heights.
  bits: [u64; (rows + 1) * streams] = [0; (rows + 1) * streams],
  doubtful: [u64; streams] = [0; streams],  // The rows that may have failed the first test.
}

pub fn Draws.new() -> Draws { Draws {} }

pub fn Draws.start(edit self, k: Stream, rng: Rng) {
  @position.generators.start(k, rng)
  @position.used[k] = 0
  @position.skipped[k] = 0.0
}

// Puts one stream back to where it was before the latest block.
pub fn Draws.rewind(edit self, k: Stream) {
  edit now = @position.generators
  before = @previous.generators
  (now.a[k], now.b[k], now.c[k], now.d[k]) = (before.a[k], before.b[k], before.c[k], before.d[k])
  @position.used[k] = @previous.used[k]
  @position.skipped[k] = @previous.skipped[k]
}

// A layer's width for each unit of a 53-bit number.
const unit_widths: [F64; layers] = arrays.filled_by(layer => widths[layer] / F64(1 << 53))

// Every unit width has the same top byte, so one lookup can give both it and the first test. The
// top byte is replaced so that any random bits below the whole entry are sure to pass. That can't
// be arranged for the top layer, where nothing passes, so its entry is 0.
const top_byte: u64 = 0xff << 56
const width_top_byte: u64 = unit_widths[0].bits() & top_byte
const first_tests: [u64; layers] = arrays.filled_by(layer => first_test(layer))

fn first_test(layer: Int) -> u64 {
  if layer == layers - 1 { return 0 }
  width = unit_widths[layer].bits() & ~top_byte
  sure_below = (sure_share(layer) - 1) << 32
  ((sure_below - width) & top_byte) | width
}

// The share of a layer that's under the layer above, in units of 2^-32, rounded down.
fn sure_share(layer: Int) -> u64 { in_units(widths[layer + 1] / widths[layer]) }

fn in_units(share: F64) -> u64 {
  u64((share * F64(1 << 32)).floor().to_int(0) else panic("a share is from 0 to 1"))
}

// Begins the next block, which `settle` has to finish. It calls `meanwhile` for each row, so that
// the caller's own loop can run in the same time. Call it from a `simd fn`.
pub inline fn Draws.fill(edit self, edit block: Block, meanwhile: fn(Row)) {
  simd.enable_gathers()

  @previous = @position
  var generators = @position.generators, doubtful = [u64(0); streams]
  for row in 0..rows {
    meanwhile(row)
    bits = generators.next()
    var tests = [u64(0); streams]
    for k in 0..streams { tests[k] = first_tests[Int(bits[k] % layers)] }
    for k in 0..streams { @bits[cell(row, k)] = bits[k] }
    for k in 0..streams {
      width = F64.from_bits((tests[k] & ~top_byte) | width_top_byte)
      block.values[cell(row, k)] = F64(Int(bits[k] >> 11)) * width
    }

    bit = row_bits[row]
    for k in 0..streams {
      doubtful[k] = if bits[k] >= tests[k] { doubtful[k] | bit } else { doubtful[k] }
    }
  }

  heights = generators.peek()
  for k in 0..streams { @bits[cell(rows, k)] = heights[k] }
  @position.generators = generators
  @doubtful = doubtful
}

// The part of a layer that sticks out past the layer above, in units of 2^-32 of the layer's width.
// The curve crosses it from corner to corner, and sags below that diagonal by less than `sag`.
data Wedge { span: u32, sag: u32 }

// This covers the bits that are dropped to work in those units, and the floats' rounding.
const slack = 16
const wedges: [Wedge; layers] = arrays.filled_by(layer => wedge(layer))

fn wedge(layer: Int) -> Wedge {
  span = u32(min((1 << 32) - sure_share(layer), u32.max_value()))

  // Over a distance d, exp(-x) sags by at most d / 8 of its fall.
  Wedge {
    span,
    sag: u32(in_units((widths[layer] - widths[layer + 1]) / 8.0 * F64(span) / F64(1 << 32))),
  }
}

// Finishes the block that `fill` began, for the streams that are in the mask `wanted`.
pub inline fn Draws.settle(edit self, edit block: Block, wanted: u8) {
  var unsettled: u8 = 0, with_tails: u8 = 0, tails = [u64(0); streams]
  for k in 0..streams { block.present[k] = ~@position.used[k] }
  for k in 0..streams { @doubtful[k] &= block.present[k] }
  for k in 0..streams { @position.used[k] = 0 }
  for k in 0..streams {
    unsettled |= if @doubtful[k] != 0 { u8(1) << k } else { 0 }
  }

  for k in 0..streams {
    with_tails |= if @position.skipped[k] > 0.0 { u8(1) << k } else { 0 }
  }

  // One loop serves all the streams, so there's only one exit to mispredict.
  unsettled &= wanted
  while unsettled != 0 {
    k = unsettled.trailing_zeros()
    doubtful = @doubtful[k]
    row = doubtful.trailing_zeros()
    bits = @bits[cell(row, k)]
    layer = Int(bits % layers)
    x = F64(Int(bits >> 11)) * unit_widths[layer]
    block.values[cell(row, k)] = x

    bit = u64(1) << row
    var done = bit
    if x >= widths[layer + 1] {
      if layer == 0 {
        tails[k] |= bit
        with_tails |= u8(1) << k
        block.present[k] &= ~bit
      } else {
        is_kept = is_under_curve(layer, bits, x, @bits[cell(row + 1, k)])
        done |= bit <<% 1
        block.present[k] &= ~done | (u64(is_kept) << row)
        @position.used[k] = bit >> (rows - 1)
      }
    }

    @doubtful[k] = doubtful & ~done
    unsettled &= ~(u8(doubtful & ~done == 0) << k)
  }

  with_tails &= wanted
  while with_tails != 0 {
    k = with_tails.trailing_zeros()
    with_tails &= with_tails - 1
    add_tails(edit block, k, tails[k], edit @position.skipped[k])
  }
}

// Only a point that's close to the wedge's diagonal needs the curve itself.
inline fn is_under_curve(layer: Size, bits: u64, x: F64, height_bits: u64) -> Bool {
  wedge = wedges[layer]
  below_diagonal = Int(~bits >> 32) - Int(((height_bits >> 32) * u64(wedge.span)) >> 32)
  if u64.wrap(below_diagonal + slack) > u64(wedge.sag) + 2 * slack { return below_diagonal > 0 }

  exponential.is_under_curve(layer, x, F64(Int(height_bits >> 11)) / F64(1 << 53))
}

// A step that falls in the tail adds the tail's start to the stream's next number.
fn add_tails(edit block: Block, k: Stream, tails: u64, edit skipped: F64) {
  var left = tails, later = block.present[k]
  loop {
    if skipped > 0.0 and later.trailing_zeros() < left.trailing_zeros() {
      block.values[cell(later.trailing_zeros(), k)] += skipped
      skipped = 0.0
    }

    if left == 0 { return }
    later &= ~(left ^ (left - 1))
    left &= left - 1
    skipped += tail_start
  }
}
