// Range-codes many counts at once, with a coder for each lane of four vectors.
//
// The work is cut into short loops, here and in the code that feeds it. A processor overlaps the
// passes of those, but stalls on one long chain of arithmetic.
//
// A stream has:
//   the side stream, after its size. That's an ordinary range coder's, for anything else.
//   the number of lanes that were used, in one byte, and 4 bytes to start each of them
//   2 bytes for each time that a lane runs low, in the order that the reader needs them

part proofs/lanes

import cursor
import masks
import cpu/filters
import ../range_coder { Corrupt, Decoder, Encoder }
import ../uniform { read_uniform, write_uniform }
import ./curve { Curve, slope_for }
import ./spread { Spread }
import ./vectors { Floats, greater, lesser, whole, width, zeros }

// A vector's step has to wait for its last one, so several take turns.
const turns = 4

type Words = [u32; width]

const min_range: u32 = 1 << 15
const max_range: u32 = (min_range - 1) << 16

// A count that's less likely than this might get none of a small range. So it's coded as an escape,
// which has the top of the range, and then sent in the side stream.
pub const least_chance: F32 = 2.0 * escape_chance
pub const escape_chance: F32 = 1.0 / F32(min_range)

// A count is certain to be in `low..=high`. If those meet, it takes no step.
data Forecast { low: F32, high: F32, curve: Curve }

// A forecast for each lane. `set` fills in the first four fields, and then `shape_curves` works out
// the rest, in a loop of its own.
pub type Forecasts {
  low: Floats = zeros,
  high: Floats = zeros,
  mean: Floats = zeros,
  size: Floats = zeros,
  padded_mean: Floats = zeros,
  slope: Floats = zeros,
  intercept: Floats = zeros,
}

pub fn Forecasts.new() -> Forecasts { Forecasts {} }

pub inline fn Forecasts.set(edit self, lane: Int, low: F32, high: F32, mean: F32, size: F32) {
  (@low[lane], @high[lane], @mean[lane], @size[lane]) = (low, high, mean, size)
}

pub inline fn shape_curves(edit all: [Forecasts], spread: Spread) {
  for edit forecasts in all {
    for lane in 0..width {
      curve = Curve(forecasts.mean[lane], slope_for(spread, forecasts.size[lane]), spread)
      forecasts.padded_mean[lane] = curve.padded_mean
      forecasts.slope[lane] = curve.slope
      forecasts.intercept[lane] = curve.intercept
    }
  }
}

inline fn Forecasts.at(self, lane: Int) -> Forecast {
  curve = Curve {
    mean: @mean[lane],
    padded_mean: @padded_mean[lane],
    slope: @slope[lane],
    intercept: @intercept[lane],
  }

  Forecast { low: @low[lane], high: @high[lane], curve }
}

pub inline fn Forecasts.is_open(self, lane: Int) -> Bool { @low[lane] < @high[lane] }

// Returns the chance of this count or more. Only counts within the bounds have any.
inline fn Forecast.tail(self, count: F32) -> F32 {
  unbounded = @curve.tail(count)
  if count <= @low { 1.0 } else if count > @high { 0.0 } else { unbounded }
}

// For each turn's counts, the chance of that many or more, and of more.
data Tails { own: [Floats; turns] = [zeros; turns], next: [Floats; turns] = [zeros; turns] }

inline fn Tails.find(edit self, forecasts: [Forecasts], counts: [Floats]) {
  require counts.size == forecasts.size <= turns
  claim every turn in 0..counts.size { @are_for(turn, forecasts[turn], counts[turn], width) }

  for turn, vector in counts {
    for lane in 0..width {
      invariant @are_for(turn, forecasts[turn], vector, lane)

      forecast = forecasts[turn].at(lane)
      @own[turn][lane] = forecast.tail(vector[lane])
      @next[turn][lane] = forecast.tail(vector[lane] + 1.0)
    }
  }
}

// Returns how much of the range is below the escape.
inline fn usable_part(range: u32) -> u32 { range - range / min_range }

inline fn point(tail: F32, usable: u32) -> u32 {
  min(u32((F32(usable) * tail).to_int_clamped(0, max_range)), usable)
}

data Part { start: u32, end: u32 }

// A count owns the range from the next count's point up to its own. A fixed one has all of it.
inline fn own_part(range: u32, own_tail: F32, next_tail: F32, is_open: Bool) -> Part {
  usable = usable_part(range)
  Part {
    start: point(next_tail, usable),
    end: if is_open { point(own_tail, usable) } else { range },
  }
}

inline fn escape_part(range: u32) -> Part { Part { start: usable_part(range), end: range } }

inline fn written_part(range: u32, own_tail: F32, next_tail: F32, is_open: Bool) -> Part {
  (own, escape) = (own_part(range, own_tail, next_tail, is_open), escape_part(range))
  is_rare = own_tail - next_tail < least_chance
  Part {
    start: if is_rare { escape.start } else { own.start },
    end: if is_rare { escape.end } else { own.end },
  }
}

// A range that has run low gains 16 bits, and so does the reader's offset.
inline fn widened(range: u32) -> u32 {
  if range < min_range { range << 16 } else { range }
}

inline fn refilled(offset: u32, range: u32, word: u32) -> u32 {
  if range < min_range { (offset <<% 16) | word } else { offset }
}

// Returns a lane's offset as it was `passed` ago, before a refill, and that refill's word.
inline fn unwound(offset: u32, passed: u32) -> (u32, u16) {
  ((offset >> 16) + passed, u16.wrap(offset))
}

// `passed` is the range that each lane has skipped since it was last refilled. For each refill,
// `refilled` has the lane and `refilled_after` has that. Both lists have spare room at the end.
pub type Writer {
  pub side: Encoder = Encoder.new(),
  ranges: [Words; turns] = [[max_range; width]; turns],
  passed: [Words; turns] = [[0; width]; turns],
  refill_count: Size = 0,
  refilled: List<u32> = [],
  refilled_after: List<u32> = [],
  tails: Tails = Tails {},
}

pub fn Writer.new() -> Writer { Writer {} }

pub simd fn Writer.write(edit self, forecasts: [Forecasts], counts: [Floats]) {
  require counts.size == forecasts.size

  // Fixed counts take no step, whatever the other lanes do.
  claim every turn in 0..turns {
    every lane in 0..width {
      if is_always_fixed(forecasts, counts, turn, lane) { @is_unmoved(old self, turn, lane) }
    }
  }

  room = @refill_count + forecasts.size * width
  if @refilled.size < room {
    @refilled.grow_to(room + 4096, 0)
    @refilled_after.grow_to(room + 4096, 0)
  }

  for first in 0..forecasts.size by turns {
    invariant first % turns == 0
    invariant every turn in 0..turns {
      every lane in 0..width {
        if is_always_fixed(forecasts, counts, turn, lane) { @is_unmoved(old self, turn, lane) }
      }
    }

    size = min(forecasts.size - first, turns)
    @tails.find(forecasts[first..][..size], counts[first..][..size])
    for turn in 0..size {
      @write_vector(turn, forecasts[first + turn], counts[first + turn])
    }
  }
}

inline fn Writer.write_vector(edit self, turn: Int, forecasts: Forecasts, counts: Floats) {
  proved require 0 <= turn < turns and @tails.are_for(turn, forecasts, counts, width)
  claim identical(@tails, old @tails)

  // A fixed count leaves its lane as it was.
  claim every other in 0..turns {
    every lane in 0..width {
      if other != turn or forecasts.fixes(lane, counts[lane]) { @is_unmoved(old self, other, lane) }
    }
  }

  // Each lane moves into its count's part of the range.
  claim every lane in 0..width {
    @has_moved(
      old self,
      turn,
      lane,
      forecasts.at(lane).written_part((old @ranges)[turn][lane], counts[lane]),
    )
  }

  // A fixed count is never sent in the side stream.
  claim before write_escaped(lanes, _, _, _) {
    every lane in 0..width {
      if forecasts.fixes(lane, counts[lane]) { not has_bit(lanes, lane) }
    }
  }

  var ranges = copy @ranges[turn], passed = copy @passed[turn], chances = zeros
  for lane in 0..width {
    invariant every at in 0..width {
      if at >= lane or forecasts.fixes(at, counts[at]) {
        ranges[at] == @ranges[turn][at] and passed[at] == @passed[turn][at]
      }
    }

    invariant every at in 0..lane {
      if forecasts.fixes(at, counts[at]) { chances[at] >= least_chance }
    }

    invariant every at in 0..lane {
      ranges[at] == forecasts.at(at).written_part(@ranges[turn][at], counts[at]).size()
        and passed[at]
          == @passed[turn][at] + forecasts.at(at).written_part(@ranges[turn][at], counts[at]).start
    }

    (own, next) = (@tails.own[turn][lane], @tails.next[turn][lane])
    chances[lane] = own - next
    part = written_part(ranges[lane], own, next, forecasts.is_open(lane))
    passed[lane] += part.start
    ranges[lane] = part.end - part.start
  }

  for lane in 0..width {
    invariant every other in 0..turns {
      every at in 0..width {
        if other != turn or forecasts.fixes(at, counts[at]) { @is_unmoved(old self, other, at) }
      }
    }

    invariant every at in 0..lane {
      @ranges[turn][at] == widened(ranges[at])
        and @passed[turn][at] == if ranges[at] < min_range { 0 } else { passed[at] }
    }

    @passed[turn][lane] = if ranges[lane] < min_range { 0 } else { passed[lane] }
    @ranges[turn][lane] = widened(ranges[lane])
  }

  var numbers = [u32(turn * width); width]
  for lane in 0..width { numbers[lane] += u32(lane) }
  low_lanes = masks.bitmask_x16(lane => ranges[lane] < min_range)
  _ = filters.append_selected_u32(numbers, low_lanes, edit @refilled, @refill_count)
  @refill_count =
    filters.append_selected_u32(passed, low_lanes, edit @refilled_after, @refill_count)

  escaped = masks.bitmask_x16(lane => chances[lane] < least_chance)
  if escaped != 0 { write_escaped(escaped, forecasts, counts, edit @side) }
}

fn write_escaped(lanes: u16, forecasts: Forecasts, counts: Floats, edit side: Encoder) {
  var rest = u64(lanes)
  while rest != 0 {
    lane = masks.first_set_bit(rest)
    rest = masks.clear_first_set_bit(rest)
    (forecast, count) = (forecasts.at(lane), counts[lane])
    write_uniform(whole(count - forecast.low), whole(forecast.high - forecast.low), edit side)
  }
}

// Undoes the reader's steps from the last, where all of its offsets are zero. That needs no
// carries.
pub fn Writer.finish(take self) -> List<u8> {
  var offsets = @passed.flat_map(words => words.list())
  var refills = List.filled(2 * @refill_count, u8(0))
  for at, lane in reverse @refilled[..@refill_count] {
    (earlier, word) = unwound(offsets[lane], @refilled_after[at])
    refills.store_le16(2 * at, word)
    offsets[lane] = earlier
  }

  while offsets.last() == 0 { offsets.pop() }
  var bytes = List<u8>()
  cursor.put_length_prefixed(edit bytes, @side.finish())
  bytes.push(u8(offsets.size))
  bytes.put_le32s(offsets, offset => offset)
  bytes + refills
}

// `refills` is padded, so that a whole vector can be loaded at its end.
pub type Reader {
  pub side: Decoder,
  offsets: [Words; turns],
  refills: List<u8>,
  ranges: [Words; turns] = [[max_range; width]; turns],
  at: Size = 0,
  tails: Tails = Tails {},
}

const padding = 2 * width

pub fn Reader.new(bytes: [u8]) -> Reader {
  var input = cursor.new(bytes), offsets = [[u32(0); width]; turns]
  side = Decoder.new(input.length_prefixed())
  lane_count = Int(input.u8())
  if lane_count > turns * width { fail Corrupt {} }
  for lane in 0..lane_count {
    offset = input.le32()
    if offset >= max_range { fail Corrupt {} }
    offsets[lane / width][lane % width] = offset
  }

  Reader { side, offsets, refills: input.rest + [u8(0); padding] }
}

pub simd fn Reader.read(edit self, forecasts: [Forecasts], edit counts: [Floats]) {
  require counts.size == forecasts.size

  // Even damaged bytes can't give a count that's outside its bounds.
  claim if succeeds { are_within(forecasts, counts, counts.size) }

  for first in 0..forecasts.size by turns {
    invariant are_within(forecasts, counts, first)

    size = min(forecasts.size - first, turns)
    for turn in 0..size {
      invariant are_within(forecasts, counts, first + turn)

      for lane in 0..width {
        invariant every done in 0..lane {
          forecasts[first + turn].allows(done, counts[first + turn][done])
        }

        forecast = forecasts[first + turn].at(lane)
        above = F32(@offsets[turn][lane]) + 1.0
        below = greater(F32(usable_part(@ranges[turn][lane])) - above, 0.0)
        guess = forecast.curve.guess(above, below)
        counts[first + turn][lane] = lesser(greater(guess, forecast.low), forecast.high)
      }
    }

    @tails.find(forecasts[first..][..size], counts[first..][..size])
    for turn in 0..size {
      @read_vector(turn, forecasts[first + turn], edit counts[first + turn])
    }
  }
}

// The counts start as guesses.
inline fn Reader.read_vector(edit self, turn: Int, forecasts: Forecasts, edit counts: Floats) {
  proved require 0 <= turn < turns and @tails.are_for(turn, forecasts, counts, width)
  claim identical(@tails, old @tails)

  // Whatever the guess was, each lane moves into the part of its range that has its offset.
  claim if succeeds {
    every lane in 0..width {
      forecasts.at(lane)
        .leads_to(counts[lane], (old self).lane_at(turn, lane), @lane_at(turn, lane))
    }
  }

  claim if succeeds and forecasts.allows_all(old counts) { forecasts.allows_all(counts) }

  var offsets = @offsets[turn], ranges = @ranges[turn]
  for lane in 0..width {
    invariant every at in 0..lane {
      if offsets[at] < ranges[at] {
        forecasts.at(at).narrows_to(counts[at], @lane_at(turn, at), Lane {
          offset: offsets[at],
          range: ranges[at],
        })
      }
    }

    (own, next) = (@tails.own[turn][lane], @tails.next[turn][lane])
    part = own_part(ranges[lane], own, next, forecasts.is_open(lane))

    // A guess that's too low wraps around, so one test finds a miss on either side.
    offsets[lane] = offsets[lane] -% part.start
    ranges[lane] = part.end - part.start
  }

  missed = masks.bitmask_x16(lane => offsets[lane] >= ranges[lane])
  if missed != 0 {
    (offsets, ranges) = @mend(turn, missed, forecasts, offsets, ranges, edit counts)
  }

  @refill(turn, offsets, ranges)
}

// Searches for the counts that were guessed wrongly, and returns the right offsets and ranges.
fn Reader.mend(
  edit self,
  turn: Int,
  lanes: u16,
  forecasts: Forecasts,
  take offsets: Words,
  take ranges: Words,
  edit counts: Floats,
) -> (Words, Words) {
  claim if succeeds and forecasts.allows_all(old counts) { forecasts.allows_all(counts) }

  claim if succeeds {
    every lane in 0..width {
      if has_bit(lanes, lane) {
        forecasts.at(lane).narrows_to(counts[lane], (old self).lane_at(turn, lane), Lane {
          offset: result.0[lane],
          range: result.1[lane],
        })
      } else {
        identical(counts[lane], (old counts)[lane])
          and result.0[lane] == (old offsets)[lane]
          and result.1[lane] == (old ranges)[lane]
      }
    }
  }

  var rest = u64(lanes)
  while rest != 0 {
    invariant every at in 0..64 {
      if has_bit(rest, at) { has_bit(lanes, at) }
    }

    invariant every at in 0..width {
      if has_bit(lanes, at) and not has_bit(rest, at) {
        forecasts.at(at).narrows_to(counts[at], @lane_at(turn, at), Lane {
          offset: offsets[at],
          range: ranges[at],
        })
      } else {
        identical(counts[at], (old counts)[at])
          and offsets[at] == (old offsets)[at]
          and ranges[at] == (old ranges)[at]
      }
    }

    lane = masks.first_set_bit(rest)
    rest = masks.clear_first_set_bit(rest)
    offset = @offsets[turn][lane]
    (count, part) = forecasts.at(lane).find(offset, @ranges[turn][lane], edit @side)
    (counts[lane], offsets[lane], ranges[lane]) =
      (count, offset - part.start, part.end - part.start)
  }

  (offsets, ranges)
}

// Returns the count that an offset stands for, and its part of the range.
inline fn Forecast.find(self, offset: u32, range: u32, edit side: Decoder) -> (F32, Part) {
  claim if succeeds and @has_whole_bounds() { @low <= result.0 <= @high }
  claim if succeeds {
    result.1 == escape_part(range) or result.1 == @own_part(range, result.0)
  }

  claim if succeeds { offset < result.1.end }

  (low, high) = (whole(@low), whole(@high))
  var count = F32(0), part = escape_part(range)
  if offset >= part.start {
    count = F32(low + read_uniform(high - low, edit side))
  } else {
    count = @search(offset, usable_part(range))
    part = own_part(range, @tail(count), @tail(count + 1.0), @low < @high)
  }

  if offset >= part.end { fail Corrupt {} }
  (count, part)
}

fn Forecast.search(self, offset: u32, usable: u32) -> F32 {
  claim if @has_whole_bounds() { @low <= result <= @high }

  var low = whole(@low), high = whole(@high)
  while low < high {
    invariant if @has_whole_bounds() { whole(@low) <= low <= high <= whole(@high) }

    middle = (low + high + 1) / 2
    if offset < point(@tail(F32(middle)), usable) { low = middle } else { high = middle - 1 }
  }

  F32(low)
}

inline fn Reader.refill(edit self, turn: Int, offsets: Words, ranges: Words) {
  claim if succeeds {
    every lane in 0..width {
      if offsets[lane] < ranges[lane] {
        @lane_at(turn, lane).before_refill(ranges[lane]) == offsets[lane]
      } and @lane_at(turn, lane).range == widened(ranges[lane])
    }
  }

  upcoming = @refills.slice(@at, @at + padding) else fail Corrupt {}
  var words = [u32(0); width]
  for lane in 0..width { words[lane] = upcoming.load_le16(2 * lane) }
  low_lanes = masks.bitmask_x16(lane => ranges[lane] < min_range)
  words = filters.expand_u32(words, low_lanes, [u32(0); width])
  for lane in 0..width {
    @offsets[turn][lane] = refilled(offsets[lane], ranges[lane], words[lane])
    @ranges[turn][lane] = widened(ranges[lane])
  }

  @at += 2 * low_lanes.count_ones()
}

// Fails unless the bytes end exactly as a writer that stopped here would have ended them.
pub fn Reader.finish(self) {
  @side.finish()
  if @at + padding != @refills.size or @offsets != [[u32(0); width]; turns] { fail Corrupt {} }
}
