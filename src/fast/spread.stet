// How far a table's counts stray from their estimates. The encoder measures it and sends it.

import ../range_coder { Decoder, Encoder }
import ../uniform { read_uniform, write_uniform }
import ./vectors { Floats, reciprocal, zeros }

// A count of a given size has a variance of `mean * (base + growth * size)`. The base comes from
// riders who travel in groups, and the growth from errors in the estimate.
pub type Spread { pub readonly base: F32, pub readonly growth: F32 }

// The values that can be sent. They're read off a float's exponent and leading fraction bits.
data Scale { least: F32, shift: Int where 0 <= it < 23, last_step: Int where 0 <= it < 64 }

const bases = Scale { least: 0.25, shift: 20, last_step: 63 }
const growths = Scale { least: 1.0 / 65536.0, shift: 22, last_step: 31 }

fn Scale.value(self, step: Int) -> F32 { F32.from_bits(@least.bits() + u32(step << @shift)) }

fn Scale.nearest_step(self, value: F32) -> Int {
  above = Int(value.max_ignoring_nan(@least).bits()) - Int(@least.bits())
  min((above + (1 << @shift) / 2) >> @shift, @last_step)
}

pub fn Spread.nearest(base: F32, growth: F32) -> Spread {
  Spread {
    base: bases.value(bases.nearest_step(base)),
    growth: growths.value(growths.nearest_step(growth)),
  }
}

pub fn Spread.write(self, edit encoder: Encoder) {
  write_uniform(bases.nearest_step(@base), bases.last_step, edit encoder)
  write_uniform(growths.nearest_step(@growth), growths.last_step, edit encoder)
}

pub fn Spread.read(edit decoder: Decoder) -> Spread {
  base = bases.value(read_uniform(bases.last_step, edit decoder))
  Spread { base, growth: growths.value(read_uniform(growths.last_step, edit decoder)) }
}

// The sums of a weighted least-squares fit of squared errors, kept for each lane.
pub type Evidence {
  mass: Floats = zeros,
  mass_by_size: Floats = zeros,
  mass_by_square: Floats = zeros,
  error: Floats = zeros,
  error_by_size: Floats = zeros,
}

pub fn Evidence.new() -> Evidence { Evidence {} }

pub inline fn Evidence.add(edit self, lane: Int, count: F32, mean: F32, size: F32) {
  // Large counts have large errors, which mustn't drown out the rest.
  damping = 1.0 + 0.02 * size
  weight = reciprocal((mean + 1.0) * damping * damping)

  // With the mean alone, an estimate that's far too low would pass for a huge spread.
  mass = weight * 0.5 * (mean + count)
  error = weight * (count - mean) * (count - mean)
  @mass[lane] += mass
  @mass_by_size[lane] += mass * size
  @mass_by_square[lane] += mass * size * size
  @error[lane] += error
  @error_by_size[lane] += error * size
}

// The constants are a prior, for a base of 1.3 and a growth of 0.01.
pub fn Evidence.spread(self) -> Spread {
  mass = sum(@mass) + 0.1
  error = sum(@error) + 0.13
  mass_by_square = sum(@mass_by_square) + 200.0
  error_by_size = sum(@error_by_size) + 2.0
  mass_by_size = sum(@mass_by_size)
  determinant = mass * mass_by_square - mass_by_size * mass_by_size
  growth = ((mass * error_by_size - mass_by_size * error) / determinant).max_ignoring_nan(0.0)
  Spread.nearest((error - growth * mass_by_size) / mass, growth)
}

fn sum(lanes: Floats) -> F32 {
  var total = F32(0)
  for lane in lanes { total += lane }
  total
}

test "any spread comes back" (base: F32, growth: F32) {
  spread = Spread.nearest(base, growth)
  var encoder = Encoder.new()
  spread.write(edit encoder)
  bytes = encoder.finish()
  var decoder = Decoder.new(bytes)
  restored = Spread.read(edit decoder)
  expect restored == spread
}

test "it finds the spread that the errors have" {
  var evidence = Evidence.new()
  for at in 0..4000 {
    mean = F32(5 + at / 2 % 200)
    error = (mean * (2.0 + mean / 32.0)).sqrt()
    evidence.add(at % 16, if at % 2 == 0 { mean + error } else { mean - error }, mean, mean)
  }

  expect evidence.spread() == Spread { base: 2.0, growth: 1.0 / 32.0 }
}
