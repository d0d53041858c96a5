// Measures what lanes.stet would write, without writing it, under several options at once.

import ./curve { Curve, edge_of, first_edge, intercept_for, last_edge, slope_for }
import ./lanes { escape_chance, least_chance }
import ./spread { Spread }
import ./vectors { Floats, reciprocal, width, zeros }

// Apart from the trials, it has what they all share about the next vector of counts.
pub type Meter {
  spread: Spread,
  trials: List<Trial>,
  slopes: Floats = zeros,
  from_edges: Floats = zeros,
  to_edges: Floats = zeros,
  chances_if_rare: Floats = zeros,
}

// Each lane multiplies its counts' chances, and scales the product up whenever it gets small.
data Trial {
  products: Floats = [1.0; width],
  scalings: Floats = zeros,
  means: Floats = zeros,
  intercepts: Floats = zeros,
  chances: Floats = zeros,
}

const scaling_bits = 60
const scaling = F32(1 << scaling_bits)

pub fn Meter.new(options: Size, spread: Spread) -> Meter {
  Meter { spread, trials: List.filled(options, Trial {}) }
}

pub inline fn Meter.set(edit self, lane: Int, count: F32, low: F32, high: F32, size: F32) {
  (from_edge, to_edge) = (edge_of(count), edge_of(count + 1.0))
  @slopes[lane] = slope_for(@spread, size)
  @from_edges[lane] = if count <= low { first_edge } else { from_edge }
  @to_edges[lane] = if count >= high { last_edge } else { to_edge }
  @chances_if_rare[lane] = escape_chance * reciprocal(high - low + 1.0)
}

// Adds the counts that have been set in every lane, given each option's means for them. Each stage
// has a loop of its own, since a processor overlaps the passes of a short loop, but stalls on one
// long chain of arithmetic.
pub inline fn Meter.add(edit self, means: fn(Int) -> Floats) {
  for option, edit trial in @trials { trial.means = means(option) }
  for edit trial in @trials {
    for lane in 0..width {
      trial.intercepts[lane] = intercept_for(trial.means[lane], @slopes[lane])
    }
  }

  for edit trial in @trials {
    for lane in 0..width {
      curve =
        Curve.with_intercept(trial.means[lane], @slopes[lane], trial.intercepts[lane], @spread)
      trial.chances[lane] = curve.chance_between(@from_edges[lane], @to_edges[lane])
    }
  }

  for edit trial in @trials {
    for lane in 0..width {
      chance = if trial.chances[lane] < least_chance {
        @chances_if_rare[lane]
      } else {
        trial.chances[lane]
      }

      product = trial.products[lane] * chance
      is_small = product < 1.0 / scaling
      trial.products[lane] = if is_small { product * scaling } else { product }
      trial.scalings[lane] = if is_small {
        trial.scalings[lane] + 1.0
      } else {
        trial.scalings[lane]
      }
    }
  }
}

// Returns each option's cost so far, in thousandths of a bit.
pub inline fn Meter.costs(self) -> List<Int> { @trials.map(trial => trial.cost()) }

fn Trial.cost(self) -> Int {
  var product = 1.0, bits = 0.0
  for lane in 0..width {
    product *= F64(@products[lane])
    bits += F64(@scalings[lane]) * F64(scaling_bits)
  }

  ((bits - product.log2()) * 1000.0).round().to_int() else panic("every chance is positive")
}
