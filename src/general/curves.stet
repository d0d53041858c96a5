// The probability curves that counts are coded against: one for each of a grid of means and
// spreads, where a spread is the variance divided by the mean.
//
// The curves are part of the archive's format. They're built with + - * / alone, which give the
// same bits on every machine.

pub const bin_count = 64

// A curve gives bin `b` the points `curve[b]..curve[b + 1]`. Every bin has at least one.
pub type Curve = [u32; bin_count + 1]

// The grid is read off a float's exponent and leading fraction bits. Means go from 2^-14 to 32 in
// 16 steps to the octave, and spreads from 1/4 to 16 in 4.
const mean_shift = 19
const first_mean = (127 - 14) * 16
const mean_count = 19 * 16
const spread_shift = 21
const first_spread = (127 - 2) * 4
const spread_count = 6 * 4 + 1

const curve_points = 16_000_000.0

// This much of each curve is four times as spread out, so that a surprise isn't too costly.
const wide_part = 0.01

const curves: List<Curve> = List.filled_by(spread_count * mean_count, index => {
  mean_bits = ((first_mean + index % mean_count) << mean_shift) + (1 << (mean_shift - 1))
  spread_bits = (first_spread + index / mean_count) << spread_shift
  build_curve(F32.from_bits(u32(mean_bits)), F32.from_bits(u32(spread_bits)))
})

// Returns the closest curve. Any floats will do, even a NaN, since a poor curve only costs bits.
pub inline fn nearest(mean: F32, spread: F32) -> read Curve {
  column = (Int(mean.bits()) >> mean_shift) - first_mean
  row = ((Int(spread.bits()) + (1 << (spread_shift - 1))) >> spread_shift) - first_spread
  curves[row.clamp(0, spread_count - 1) * mean_count + column.clamp(0, mean_count - 1)]
}

fn build_curve(mean: F64, spread: F64) -> Curve {
  narrow = chances(mean, spread)
  wide = chances(mean, 4.0 * spread)
  var curve = [u32(0); bin_count + 1]
  for bin in 0..bin_count {
    chance = (1.0 - wide_part) * narrow[bin] + wide_part * wide[bin]
    points = (chance * curve_points).to_int() else panic("a chance is between 0 and 1")
    curve[bin + 1] = curve[bin] + 1 + u32(points)
  }

  curve
}

// One recurrence gives the binomial distribution for a spread below 1, the Poisson for 1, and the
// negative binomial above it.
fn chances(mean: F64, spread: F64) -> [F64; bin_count] {
  var weights = [0.0; bin_count], weight = 1.0, total = 0.0
  for count in 0..bin_count {
    weights[count] = weight
    total += weight
    weight *= max(mean + (spread - 1.0) * F64(count), 0.0) / (spread * F64(count + 1))
  }

  for edit each in weights { each /= total }
  weights
}
