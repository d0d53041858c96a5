// Range-codes a count against a forecast of it.
//
// A count is coded as a bin of a curve, among only the bins that its bounds allow. If that bin has
// several possible counts, they're taken to be equally likely.

import ./curves { Curve, bin_count }
import ../range_coder { Decoder, Share, Sink, max_total }
import ../day { Trips, max_trips }
import ../uniform

// The count is certain to be in `low..=high`. The rest is a guess, which only affects the cost.
pub type Forecast {
  pub readonly low: Trips,
  pub readonly high: Trips,
  pub readonly mean: F32,
  spread: F32,
}
  // No coding step is ever spent on a count that's already known.
  claim @low < @high

pub inline fn Forecast.new(low: Trips, high: Trips, mean: F32, spread: F32) -> Forecast {
  proved require low < high

  Forecast { low, high, mean, spread }
}

// Below this mean, which is by far the usual case, each bin but the last is a single count.
const small_mean: F32 = 16.0

// Bins are `1 << shift` wide and start at `base`. The first and the last also take all beyond them.
data Bins { base: Trips, shift: Shift, curve: read Curve }
type Shift = Int where 0 <= it <= max_shift
const max_shift = 56

inline fn Forecast.single_bins(self) -> Bins {
  Bins { base: 0, shift: 0, curve: curves.nearest(@mean, @spread) }
}

// Widens the bins until the likely counts fit on a curve, and then slides the mean to its middle.
inline fn Forecast.wide_bins(self) -> Bins {
  var shift = 0, scale = F32(1), variance = @mean * @spread
  while variance >= 32.0 and @mean * scale >= small_mean and shift < max_shift {
    shift += 1
    scale *= 0.5
    variance *= 0.25
  }

  base = max(@mean.to_int_clamped(0, max_trips) - (30 << shift), 0)
  mean = (@mean - F32(base) + 0.5) * scale - 0.5
  Bins { base, shift, curve: curves.nearest(mean, variance / mean) }
}

inline fn Bins.holding(self, count: Trips) -> Int {
  ((count - @base) >> @shift).clamp(0, bin_count - 1)
}

// Returns the least and the greatest count that are in both the bin and the forecast's bounds.
inline fn Bins.counts_in(self, bin: Int, forecast: Forecast) -> (Int, Int) {
  require 0 <= bin < bin_count

  start = @base + (bin << @shift)
  end = start + (1 << @shift)
  low = if bin == 0 { forecast.low } else { max(forecast.low, start) }
  high = if bin == bin_count - 1 { forecast.high } else { min(forecast.high, end - 1) }
  (low, high)
}

// Returns where the possible bins' points start on the curve, and how many they have.
inline fn Bins.possible_points(self, forecast: Forecast) -> (Int, Int) {
  first = Int(@curve[@holding(forecast.low)])
  (first, Int(@curve[@holding(forecast.high) + 1]) - first)
}

inline fn Bins.share(self, bin: Int, first: Int, total: Int) -> Share {
  Share { start: Int(@curve[bin]) - first, end: Int(@curve[bin + 1]) - first, total }
}

pub inline fn Forecast.write<S: Sink>(self, count: Trips, edit sink: S) {
  require @low <= count <= @high

  // The usual case gets its own copy of the code, in which the bins' arithmetic folds away.
  if @mean < small_mean {
    @write_in(@single_bins(), count, edit sink)
  } else {
    @write_in(@wide_bins(), count, edit sink)
  }
}

inline fn Forecast.write_in<S: Sink>(self, bins: Bins, count: Trips, edit sink: S) {
  (first, total) = bins.possible_points(self)
  bin = bins.holding(count)
  sink.put(bins.share(bin, first, total))
  (low, high) = bins.counts_in(bin, self)
  if low < high { uniform.write_uniform(count - low, high - low, edit sink) }
}

pub inline fn Forecast.read(self, edit decoder: Decoder) -> Trips {
  // Even damaged bytes can't give a count that the totals rule out.
  claim if succeeds { @low <= result <= @high }

  bins = if @mean < small_mean { @single_bins() } else { @wide_bins() }
  (first, total) = bins.possible_points(self)
  point = first + decoder.peek(total)
  var bin = bins.holding(@low)
  while bins.curve[bin + 1] <= point { bin += 1 }
  decoder.advance(bins.share(bin, first, total))
  (low, high) = bins.counts_in(bin, self)
  if low == high { low } else { low + uniform.read_uniform(high - low, edit decoder) }
}
