// The probability curve that the fast coders code a count against.
//
// It's a logistic curve in the count's square root, with extra weight on zero where the mean is
// small. That's close to a negative binomial, and unlike one it can be worked out and inverted with
// no loop or table. Counts are whole numbers, held in floats.

import ./spread { Spread }
import ./vectors { greater, reciprocal_root, root }

// Exponents are in the units of a float's bits, so that `from_bits` raises 2 to them. That's exact
// at whole numbers, and a straight line between them.
const octave = 1 << 23
const unity = 127 * octave
const least_exponent = unity - 40 * octave
const most_exponent = unity + 30 * octave

// These were fitted to simulated riders, for the smallest archive.
const steepness: F32 = 5.8 * F32(octave)
const middle_exponent: F32 = 127.15 * F32(octave)
const zero_weight: F32 = 0.45
const edge_shift: F32 = 0.18

// Every mean has to be positive.
pub const least_mean: F32 = 1e-6

// `size` is a rough mean that doesn't depend on the lender, so that all the lenders share a slope.
pub inline fn slope_for(spread: Spread, size: F32) -> F32 {
  steepness * reciprocal_root(spread.growth.mul_add(size, spread.base + 0.1))
}

// Returns where a count starts, along the curve.
pub inline fn edge_of(count: F32) -> F32 { greater(count - edge_shift, 0.0).sqrt() }

// The edges of the least possible count and the greatest, which take all of the curve beyond them.
pub const first_edge: F32 = -1e9
pub const last_edge: F32 = 1e9

pub data Curve { mean: F32, padded_mean: F32, slope: F32, intercept: F32 }

pub inline fn intercept_for(mean: F32, slope: F32) -> F32 {
  (-slope).mul_add(root(mean + 0.5), middle_exponent)
}

pub inline fn Curve.new(mean: F32, slope: F32, spread: Spread) -> Curve {
  Curve.with_intercept(mean, slope, intercept_for(mean, slope), spread)
}

pub inline fn Curve.with_intercept(mean: F32, slope: F32, intercept: F32, spread: Spread) -> Curve {
  Curve { mean, padded_mean: mean + zero_weight * spread.base, slope, intercept }
}

// Returns the mean, divided by the chance of being past the edge.
inline fn Curve.divisor(self, edge: F32) -> F32 {
  exponent = @slope.mul_add(edge, @intercept).to_int_clamped(least_exponent, most_exponent)
  @padded_mean.mul_add(F32.from_bits(u32(exponent)), @mean)
}

// Returns the chance of this count or more. Each operation keeps the order of its inputs, so
// rounding never makes it rise with the count.
pub inline fn Curve.tail(self, count: F32) -> F32 { @mean / @divisor(edge_of(count)) }

pub inline fn Curve.chance_between(self, from_edge: F32, to_edge: F32) -> F32 {
  (from, to) = (@divisor(from_edge), @divisor(to_edge))
  @mean * (to - from) / (from * to)
}

// Returns the greatest count whose tail is more than `above / (above + below)`. Rounding may put it
// a little off.
pub inline fn Curve.guess(self, above: F32, below: F32) -> F32 {
  power = @mean * below / (@padded_mean * above)
  edge = (F32(power.bits()) - @intercept) / @slope
  greater(edge, 0.0).mul_add(edge, edge_shift).floor()
}

fn poisson(mean: F32) -> Curve {
  spread = Spread.nearest(1.0, 0.0)
  Curve(mean, slope_for(spread, mean), spread)
}

test "a Poisson count costs under 0.06 bits more than it has to" {
  mean = F32(each(0.01, 0.3, 1.0, 4.0, 30.0))
  curve = poisson(mean)
  var chance = (-mean).exp(), count = F32(0), wasted = F32(0)
  while count < mean or chance > 1e-6 {
    from_edge = if count == 0.0 { first_edge } else { edge_of(count) }
    wasted += chance
      * (chance / max(curve.chance_between(from_edge, edge_of(count + 1.0)), 1e-9)).log2()
    count += 1.0
    chance *= mean / count
  }

  expect 0.0 < wasted < 0.06
}

test "a guess finds the count that a tail came from" {
  curve = poisson(6.0)
  for count in 1..16 {
    tail = 0.5 * (curve.tail(F32(count)) + curve.tail(F32(count + 1)))
    expect curve.guess(tail, 1.0 - tail) == F32(count)
  }
}
