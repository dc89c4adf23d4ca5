simd fn Draws.next_block(edit self) -> Block {
  var block = Block {}
  @fill(edit block, _ => {})
  @settle(edit block, 0xff)
  block
}

fn Block.numbers(self, k: Stream) -> List<F64> {
  var numbers = List<F64>()
  for row in 0..rows {
    if @present[k] & row_bits[row] != 0 { numbers.push(@values[cell(row, k)]) }
  }

  numbers
}

fn seeded(first_seed: u64) -> Draws {
  var draws = Draws()
  for k in 0..streams { draws.start(k, random.new(first_seed +% u64(k))) }
  draws
}

fn expect_plain_numbers(first_seed: u64, blocks: Int) {
  var draws = seeded(first_seed)
  var plain = List.filled_by(streams, k => random.new(first_seed +% u64(k)))
  for _ in 0..blocks {
    block = draws.next_block()
    for k in 0..streams {
      numbers = block.numbers(k)
      expect numbers.size > rows / 2
      expect numbers == List.filled_by(numbers.size, _ => exponential.draw(edit plain[k]))
    }
  }
}

test "each stream has the plain version's numbers" (seed: u64) { expect_plain_numbers(seed, 4) }

// These have some 450 tails, of which several are carried into the next block.
test "a million draws are the plain version's numbers, tails and all" {
  expect_plain_numbers(1, 2000)
}

test "a stream that's rewound repeats its block, and the others go on" (seed: u64, k: Stream) {
  var draws = seeded(seed), unwound = seeded(seed)
  for _ in 0..20 {
    first = draws.next_block()
    draws.rewind(k)
    again = draws.next_block()
    expect again.numbers(k) == first.numbers(k)
    expect first.numbers(k) == unwound.next_block().numbers(k)
    expect again.numbers((k + 1) % streams) != first.numbers((k + 1) % streams)
  }
}

test "tails add up, and wait for a number in a later block" {
  var block = Block { values: [1.0; rows * streams], present: [0b11_0001; streams] }
  var skipped = tail_start
  add_tails(edit block, 0, 0b100_1110, edit skipped)
  expect block.numbers(0) == [tail_start + 1.0, tail_start + tail_start + tail_start + 1.0, 1.0]
  expect skipped == tail_start
}

test "each layer's entries have its width, and the edge of the plain first test" {
  for layer in 0..layers {
    entry = first_tests[layer]
    expect F64.from_bits((entry & low_bytes) ^ top_width) * F64(1 << 53) == widths[layer]
    expect entry <= wedges[layer] & ~sag_bits

    first_failure = Int(wedges[layer] >> 11)
    expect F64(first_failure) / F64(1 << 53) * widths[layer] >= widths[layer + 1]
    expect F64(first_failure - 1) / F64(1 << 53) * widths[layer] < widths[layer + 1]
  }
}

test "the curve stays between each wedge's diagonal and its sag" {
  for layer in 1..layers {
    (inner, outer) = (widths[layer + 1], widths[layer])
    (top, bottom) = (exponential.curve(inner), exponential.curve(outer))
    for step in 0..=100 {
      along = F64(step) / 100.0
      height = (exponential.curve(outer - along * (outer - inner)) - bottom) / (top - bottom)
      depth = (along - height) * (outer - inner) / outer * F64(1 << 32)
      expect -1.0 < depth < F64(Int((wedges[layer] & sag_bits) << 15) - 2 * slack)
    }
  }
}

// Whether the plain version keeps the point. `along` and `height` are 53-bit numbers.
fn is_kept_plainly(layer: Size, along: Int, height: Int) -> Bool {
  x = F64(along) / F64(1 << 53) * widths[layer]
  x < widths[layer + 1] or exponential.is_under_curve(layer, x, F64(height) / F64(1 << 53))
}

// Whether `settle` keeps it, as the first row of a block.
simd fn is_kept(layer: Size, along: Int, height: Int) -> Bool {
  var draws = Draws(), block = Block {}
  draws.bits[cell(0, 0)] = (u64(along) << 11) | u64(layer)
  draws.bits[cell(1, 0)] = u64(height) << 11
  draws.doubtful[0] = 1
  block.values[cell(0, 0)] = F64(along) * unit_widths[layer]
  draws.settle(edit block, 1)
  block.present[0] & 1 == 1
}

// Random draws hardly ever come this close, but a large study makes billions of them.
test "a point that's right on the curve, or at a corner of its wedge, is settled as it is plainly" {
  most = (1 << 53) - 1
  for layer in 1..layers {
    inner = Int(edge(layer))
    var places: List<Int> = [max(inner - 1, 0)]
    for shift in 0..53 by 4 {
      inset = (most - inner) >> (shift + 1)
      places.append([inner + inset, most - inset])
    }

    for along in places {
      var low = 0, high = most
      while high - low > 1 {
        middle = (low + high) / 2
        if is_kept_plainly(layer, along, middle) { low = middle } else { high = middle }
      }

      for height in [0, low, high, most] {
        expect is_kept(layer, along, height) == is_kept_plainly(layer, along, height)
      }
    }
  }
}
