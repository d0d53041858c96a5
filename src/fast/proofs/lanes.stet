// The terms that the vector coder's claims use, and why the reader can follow one step of the
// writer.

part of lanes

// The bounds meet at this count.
pub spec fn Forecasts.fixes(self, lane: Int, count: F32) -> Bool {
  0 <= lane < width and @low[lane] == count and @high[lane] == count and 0.0 <= count < 8_388_608.0
}

// Every vector that takes this turn has a fixed count in this lane.
pub spec fn is_always_fixed(
  forecasts: [Forecasts],
  counts: [Floats],
  turn: Int,
  lane: Int,
) -> Bool {
  every at in 0..min(forecasts.size, counts.size) {
    if at % turns == turn {
      0 <= lane < width and forecasts[at].fixes(lane, counts[at][lane])
    }
  }
}

// A lane that didn't need a refill is just as it was.
pub spec fn Writer.is_unmoved(self, before: Writer, turn: Int, lane: Int) -> Bool {
  0 <= turn < turns
    and 0 <= lane < width
    and if before.ranges[turn][lane] >= min_range {
      @ranges[turn][lane] == before.ranges[turn][lane]
        and @passed[turn][lane] == before.passed[turn][lane]
    }
}

// A turn has the tails of these counts, in its first few lanes.
spec fn Tails.are_for(self, turn: Int, forecasts: Forecasts, counts: Floats, lanes: Int) -> Bool {
  0 <= turn < turns and every lane in 0..min(lanes, width) {
    identical(@own[turn][lane], forecasts.at(lane).tail(counts[lane]))
      and identical(@next[turn][lane], forecasts.at(lane).tail(counts[lane] + 1.0))
  }
}

spec fn is_whole(count: F32) -> Bool {
  0.0 <= count < 8_388_608.0 and whole(count) < 1 << 23 and F32(whole(count)) == count
}

spec fn Forecast.has_whole_bounds(self) -> Bool {
  is_whole(@low) and is_whole(@high) and @low <= @high
}

// The count is within its bounds, as long as those are whole numbers and in order.
pub spec fn Forecasts.allows(self, lane: Int, count: F32) -> Bool {
  0 <= lane < width and if @at(lane).has_whole_bounds() { @low[lane] <= count <= @high[lane] }
}

spec fn Forecasts.allows_all(self, counts: Floats) -> Bool {
  every lane in 0..width { @allows(lane, counts[lane]) }
}

pub spec fn are_within(forecasts: [Forecasts], counts: [Floats], vectors: Int) -> Bool {
  every at in 0..min(vectors, min(forecasts.size, counts.size)) {
    forecasts[at].allows_all(counts[at])
  }
}

spec fn Part.size(self) -> Int { @end - @start }

spec fn Forecast.own_part(self, range: u32, count: F32) -> Part {
  own_part(range, @tail(count), @tail(count + 1.0), @low < @high)
}

spec fn Forecast.written_part(self, range: u32, count: F32) -> Part {
  written_part(range, @tail(count), @tail(count + 1.0), @low < @high)
}

spec fn Writer.has_moved(self, before: Writer, turn: Int, lane: Int, part: Part) -> Bool {
  0 <= turn < turns
    and 0 <= lane < width
    and if part.size() < min_range {
      @ranges[turn][lane] == part.size() * 65_536 and @passed[turn][lane] == 0
    } else {
      @ranges[turn][lane] == part.size()
        and @passed[turn][lane] == before.passed[turn][lane] + part.start
    }
}

data Lane { offset: u32, range: u32 }

spec fn Reader.lane_at(self, turn: Int, lane: Int) -> Lane {
  if not (0 <= turn < turns and 0 <= lane < width) { return Lane { offset: 0, range: 0 } }
  Lane { offset: @offsets[turn][lane], range: @ranges[turn][lane] }
}

spec fn Lane.before_refill(self, size: Int) -> Int {
  if size < min_range { @offset / 65_536 } else { @offset }
}

spec fn Part.narrows(self, before: Lane, after: Lane) -> Bool {
  @start <= before.offset < @end
    and after.offset == before.offset - @start
    and after.range == @size()
}

spec fn Part.leads(self, before: Lane, after: Lane) -> Bool {
  @start <= before.offset < @end
    and after.before_refill(@size()) == before.offset - @start
    and after.range == @size() * if @size() < min_range { 65_536 } else { 1 }
}

// A step takes the count's own part or else the escape. The first of these stops short of the
// refill.
spec fn Forecast.narrows_to(self, count: F32, before: Lane, after: Lane) -> Bool {
  @own_part(before.range, count).narrows(before, after)
    or escape_part(before.range).narrows(before, after)
}

spec fn Forecast.leads_to(self, count: F32, before: Lane, after: Lane) -> Bool {
  @own_part(before.range, count).leads(before, after)
    or escape_part(before.range).leads(before, after)
}

// However unlikely a count is, it gets some of the range, and leaves enough for the next step.
pub proof fn every_count_has_a_part(range: u32, own_tail: F32, next_tail: F32, is_open: Bool) {
  require min_range <= range <= max_range, 0.0 <= next_tail <= own_tail <= 1.0

  spec part = written_part(range, own_tail, next_tail, is_open)
  claim part.start < part.end <= range and min_range <= widened(u32(part.size())) <= max_range
}

// So as long as tails fall as counts rise, an offset stands for only one count, or for the escape.
pub proof fn parts_never_overlap(range: u32, lower: (F32, F32), higher: (F32, F32)) {
  require 0.0 <= higher.0 <= lower.1 <= 1.0
  claim own_part(range, higher.0, higher.1, true).end
    <= own_part(range, lower.0, lower.1, true).start
  claim own_part(range, lower.0, lower.1, true).end <= escape_part(range).start

  point_grows(higher.0, lower.1, usable_part(range))
}

proof fn point_grows(smaller: F32, larger: F32, usable: u32) {
  require 0.0 <= smaller <= larger <= 1.0
  claim point(smaller, usable) <= point(larger, usable)
}

// From any offset after a refill, the writer works back to one that's in its step's part, and that
// the reader's refill takes to where it began.
pub proof fn unwinding_comes_back(start: u32, size: u32, later: u32) {
  require size < min_range, start + size <= max_range, later < widened(size)

  earlier = unwound(later, start).0
  word = unwound(later, start).1
  claim start <= earlier < start + size and refilled(earlier - start, size, word) == later
}
