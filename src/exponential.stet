// Exponential random numbers by Marsaglia and Tsang's ziggurat, which seldom needs a logarithm. The
// curve exp(-x) is covered by a stack of rectangles of equal area, and a random point in a random
// one is kept if it's under the curve.
import random { Rng }

pub const layers = 256

// With this width at the bottom, the top layer ends exactly at the top of the curve.
pub const tail_start = 7.69711747013105

// The layers' widths from the bottom up, and then 0. The first is stretched to stand for the tail.
pub const widths: [F64; layers + 1] = layer_widths()

fn layer_widths() -> [F64; layers + 1] {
  var found = [0.0; layers + 1]
  found[0] = tail_start + 1.0
  found[1] = tail_start
  area = found[0] * curve(tail_start)
  for layer in 2..layers {
    below = found[layer - 1]
    found[layer] = -(curve(below) + area / below).ln()
  }

  found
}

pub fn curve(x: F64) -> F64 { (-x).exp() }

// Returns a number from the exponential distribution with mean 1.
pub inline fn draw(edit rng: Rng) -> F64 {
  var skipped = 0.0
  loop {
    bits = rng.next()
    layer = Int(bits % layers)
    x = F64(Int(bits >> 11)) / F64(1 << 53) * widths[layer]
    if x < widths[layer + 1] { return skipped + x }

    if layer == 0 {
      skipped += tail_start  // The tail has the same shape as the whole curve.
    } else if is_under_curve(layer, x, rng.float()) {
      return skipped + x
    }
  }
}

// `height` is from 0 at the bottom of the layer to 1 at its top.
pub fn is_under_curve(layer: Size, x: F64, height: F64) -> Bool {
  bottom = curve(widths[layer])
  bottom + height * (curve(widths[layer + 1]) - bottom) < curve(x)
}
