// Range-codes many counts at once, with a coder for each lane of four vectors.
//
// The work is cut into short loops, here and in the code that feeds it. A processor overlaps the
// passes of those, but stalls on one long chain of arithmetic.
//
// A stream has:
//   the side stream, after its size. That's an ordinary range coder's, for anything else.
//   the number of lanes that were used, in one byte, and 4 bytes to start each of them
//   2 bytes for each time that a lane runs low, in the order that the reader needs them

import cursor
import masks
import cpu/filters
import ../range_coder { Corrupt, Decoder, Encoder }
import ../uniform { read_uniform, write_uniform }
import ./curve { Curve, slope_for }
import ./spread { Spread }
import ./vectors { Floats, greater, lesser, whole, width, zeros }

// A vector's step has to wait for its last one, so several take turns.
const turns = 4

type Words = [u32; width]

const min_range: u32 = 1 << 15
const max_range: u32 = (min_range - 1) << 16

// A count that's less likely than this might get none of a small range. So it's coded as an escape,
// which has the top of the range, and then sent in the side stream.
pub const least_chance: F32 = 2.0 * escape_chance
pub const escape_chance: F32 = 1.0 / F32(min_range)

// A count is certain to be in `low..=high`. If those meet, it takes no step.
data Forecast { low: F32, high: F32, curve: Curve }

// A forecast for each lane.
pub type Forecasts {
  low: Floats = zeros,
  high: Floats = zeros,
  mean: Floats = zeros,
  padded_mean: Floats = zeros,
  slope: Floats = zeros,
  intercept: Floats = zeros,
}

pub fn Forecasts.new() -> Forecasts { Forecasts {} }

// The slope holds the size, until `shape_curves` has been called.
pub inline fn Forecasts.set(edit self, lane: Int, low: F32, high: F32, mean: F32, size: F32) {
  (@low[lane], @high[lane], @mean[lane], @slope[lane]) = (low, high, mean, size)
}

pub inline fn shape_curves(edit all: [Forecasts], spread: Spread) {
  for edit forecasts in all {
    for lane in 0..width {
      curve = Curve(forecasts.mean[lane], slope_for(spread, forecasts.slope[lane]), spread)
      forecasts.padded_mean[lane] = curve.padded_mean
      forecasts.slope[lane] = curve.slope
      forecasts.intercept[lane] = curve.intercept
    }
  }
}

inline fn Forecasts.at(self, lane: Int) -> Forecast {
  curve = Curve {
    mean: @mean[lane],
    padded_mean: @padded_mean[lane],
    slope: @slope[lane],
    intercept: @intercept[lane],
  }

  Forecast { low: @low[lane], high: @high[lane], curve }
}

pub inline fn Forecasts.is_open(self, lane: Int) -> Bool { @low[lane] < @high[lane] }

// Returns the chance of this count or more. Only counts within the bounds have any.
inline fn Forecast.tail(self, count: F32) -> F32 {
  unbounded = @curve.tail(count)
  if count <= @low { 1.0 } else if count > @high { 0.0 } else { unbounded }
}

// For each turn's counts, the chance of that many or more, and of more.
data Tails { own: [Floats; turns] = [zeros; turns], next: [Floats; turns] = [zeros; turns] }

inline fn Tails.find(edit self, forecasts: [Forecasts], counts: [Floats]) {
  require counts.size == forecasts.size <= turns

  for turn, vector in counts {
    for lane in 0..width {
      forecast = forecasts[turn].at(lane)
      @own[turn][lane] = forecast.tail(vector[lane])
      @next[turn][lane] = forecast.tail(vector[lane] + 1.0)
    }
  }
}

// Returns how much of the range is below the escape.
inline fn usable_part(range: u32) -> u32 { range - range / min_range }

// A count owns the range from the next count's point up to its own.
inline fn point(tail: F32, usable: u32) -> u32 {
  min(u32((F32(usable) * tail).to_int_clamped(0, max_range)), usable)
}

// `passed` is the range that each lane has skipped since it was last refilled. For each refill,
// `refilled` has the lane and `refilled_after` has that. Both lists have spare room at the end.
pub type Writer {
  pub side: Encoder = Encoder.new(),
  ranges: [Words; turns] = [[max_range; width]; turns],
  passed: [Words; turns] = [[0; width]; turns],
  refill_count: Size = 0,
  refilled: List<u32> = [],
  refilled_after: List<u32> = [],
  tails: Tails = Tails {},
}

pub fn Writer.new() -> Writer { Writer {} }

pub simd fn Writer.write(edit self, forecasts: [Forecasts], counts: [Floats]) {
  require counts.size == forecasts.size

  room = @refill_count + forecasts.size * width
  if @refilled.size < room {
    @refilled.grow_to(room + 4096, 0)
    @refilled_after.grow_to(room + 4096, 0)
  }

  for first in 0..forecasts.size by turns {
    size = min(forecasts.size - first, turns)
    @tails.find(forecasts[first..][..size], counts[first..][..size])
    for turn in 0..size {
      var ranges = copy @ranges[turn], passed = copy @passed[turn], chances = zeros
      for lane in 0..width {
        chances[lane] = @tails.own[turn][lane] - @tails.next[turn][lane]
        is_rare = chances[lane] < least_chance
        is_open = forecasts[first + turn].is_open(lane)
        usable = usable_part(ranges[lane])
        start = if is_rare { usable } else { point(@tails.next[turn][lane], usable) }
        end = if is_rare | (not is_open) {
          ranges[lane]
        } else {
          point(@tails.own[turn][lane], usable)
        }

        passed[lane] += start
        ranges[lane] = end - start
      }

      for lane in 0..width {
        is_low = ranges[lane] < min_range
        @passed[turn][lane] = if is_low { 0 } else { passed[lane] }
        @ranges[turn][lane] = if is_low { ranges[lane] << 16 } else { ranges[lane] }
      }

      var numbers = [u32(turn * width); width]
      for lane in 0..width { numbers[lane] += u32(lane) }
      low_lanes = masks.bitmask_x16(lane => ranges[lane] < min_range)
      _ = filters.append_selected_u32(numbers, low_lanes, edit @refilled, @refill_count)
      @refill_count =
        filters.append_selected_u32(passed, low_lanes, edit @refilled_after, @refill_count)

      escaped = masks.bitmask_x16(lane => chances[lane] < least_chance)
      if escaped != 0 {
        write_escaped(escaped, forecasts[first + turn], counts[first + turn], edit @side)
      }
    }
  }
}

inline fn each_bit<E>(mask: u64, visit: fn(masks.Lane64) fails E) {
  var rest = mask
  while rest != 0 {
    visit(masks.first_set_bit(rest))
    rest = masks.clear_first_set_bit(rest)
  }
}

fn write_escaped(lanes: u16, forecasts: Forecasts, counts: Floats, edit side: Encoder) {
  each_bit(lanes, lane => {
    (forecast, count) = (forecasts.at(lane), counts[lane])
    write_uniform(whole(count - forecast.low), whole(forecast.high - forecast.low), edit side)
  })
}

// Undoes the reader's steps from the last, where all of its offsets are zero. That needs no
// carries.
pub fn Writer.finish(take self) -> List<u8> {
  var offsets = @passed.flat_map(words => words.list())
  var refills = List.filled(2 * @refill_count, u8(0))
  for at, lane in reverse @refilled[..@refill_count] {
    refills.store_le16(2 * at, u16.wrap(offsets[lane]))
    offsets[lane] = (offsets[lane] >> 16) + @refilled_after[at]
  }

  while offsets.last() == 0 { offsets.pop() }
  var bytes = List<u8>()
  cursor.put_length_prefixed(edit bytes, @side.finish())
  bytes.push(u8(offsets.size))
  bytes.put_le32s(offsets, offset => offset)
  bytes + refills
}

// `refills` is padded, so that a whole vector can be loaded at its end.
pub type Reader {
  pub side: Decoder,
  offsets: [Words; turns],
  refills: List<u8>,
  ranges: [Words; turns] = [[max_range; width]; turns],
  at: Size = 0,
  tails: Tails = Tails {},
}

const padding = 2 * width

pub fn Reader.new(bytes: [u8]) -> Reader {
  var input = cursor.new(bytes), offsets = [[u32(0); width]; turns]
  side = Decoder.new(input.length_prefixed())
  lane_count = Int(input.u8())
  if lane_count > turns * width { fail Corrupt {} }
  for lane in 0..lane_count {
    offset = input.le32()
    if offset >= max_range { fail Corrupt {} }
    offsets[lane / width][lane % width] = offset
  }

  Reader { side, offsets, refills: input.rest + [u8(0); padding] }
}

// Even damaged bytes can't give a count that's outside its bounds.
pub simd fn Reader.read(edit self, forecasts: [Forecasts], edit counts: [Floats]) {
  require counts.size == forecasts.size

  for first in 0..forecasts.size by turns {
    size = min(forecasts.size - first, turns)
    for turn in 0..size {
      for lane in 0..width {
        forecast = forecasts[first + turn].at(lane)
        above = F32(@offsets[turn][lane]) + 1.0
        below = greater(F32(usable_part(@ranges[turn][lane])) - above, 0.0)
        guess = forecast.curve.guess(above, below)
        counts[first + turn][lane] = lesser(greater(guess, forecast.low), forecast.high)
      }
    }

    @tails.find(forecasts[first..][..size], counts[first..][..size])
    for turn in 0..size {
      var offsets = @offsets[turn], ranges = @ranges[turn]
      for lane in 0..width {
        usable = usable_part(ranges[lane])
        start = point(@tails.next[turn][lane], usable)
        is_open = forecasts[first + turn].is_open(lane)
        end = if is_open { point(@tails.own[turn][lane], usable) } else { ranges[lane] }

        // A guess that's too low wraps around, so one test finds a miss on either side.
        offsets[lane] = offsets[lane] -% start
        ranges[lane] = end - start
      }

      missed = masks.bitmask_x16(lane => offsets[lane] >= ranges[lane])
      if missed != 0 {
        (offsets, ranges) =
          @mend(turn, missed, forecasts[first + turn], offsets, ranges, edit counts[first + turn])
      }

      @refill(turn, offsets, ranges)
    }
  }
}

// Searches for the counts that were guessed wrongly, and returns the right offsets and ranges.
fn Reader.mend(
  edit self,
  turn: Int,
  lanes: u16,
  forecasts: Forecasts,
  take offsets: Words,
  take ranges: Words,
  edit counts: Floats,
) -> (Words, Words) {
  each_bit(lanes, lane => {
    forecast = forecasts.at(lane)
    offset = @offsets[turn][lane]
    usable = usable_part(@ranges[turn][lane])
    var start = usable, end = @ranges[turn][lane]
    if offset >= usable {
      counts[lane] =
        forecast.low + F32(read_uniform(whole(forecast.high - forecast.low), edit @side))
    } else {
      counts[lane] = forecast.search(offset, usable)
      start = point(forecast.tail(counts[lane] + 1.0), usable)
      end = point(forecast.tail(counts[lane]), usable)
    }

    if offset >= end { fail Corrupt {} }
    (offsets[lane], ranges[lane]) = (offset - start, end - start)
  })

  (offsets, ranges)
}

fn Forecast.search(self, offset: u32, usable: u32) -> F32 {
  var low = whole(@low), high = whole(@high)
  while low < high {
    middle = (low + high + 1) / 2
    if offset < point(@tail(F32(middle)), usable) { low = middle } else { high = middle - 1 }
  }

  F32(low)
}

inline fn Reader.refill(edit self, turn: Int, offsets: Words, ranges: Words) {
  upcoming = @refills.slice(@at, @at + padding) else fail Corrupt {}
  var words = [u32(0); width]
  for lane in 0..width { words[lane] = upcoming.load_le16(2 * lane) }
  low_lanes = masks.bitmask_x16(lane => ranges[lane] < min_range)
  words = filters.expand_u32(words, low_lanes, [u32(0); width])
  for lane in 0..width {
    is_low = ranges[lane] < min_range
    @offsets[turn][lane] = if is_low { (offsets[lane] <<% 16) | words[lane] } else { offsets[lane] }
    @ranges[turn][lane] = if is_low { ranges[lane] << 16 } else { ranges[lane] }
  }

  @at += 2 * low_lanes.count_ones()
}

// Fails unless the bytes end exactly as a writer that stopped here would have ended them.
pub fn Reader.finish(self) {
  @side.finish()
  if @at + padding != @refills.size or @offsets != [[u32(0); width]; turns] { fail Corrupt {} }
}
