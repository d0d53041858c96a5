// The terms that the vector coder's claims use.

part of lanes

// The bounds meet at this count.
pub spec fn Forecasts.fixes(self, lane: Int, count: F32) -> Bool {
  0 <= lane < width and @low[lane] == count and @high[lane] == count and 0.0 <= count < 8_388_608.0
}

// Every vector that takes this turn has a fixed count in this lane.
pub spec fn is_always_fixed(
  forecasts: [Forecasts],
  counts: [Floats],
  turn: Int,
  lane: Int,
) -> Bool {
  every at in 0..min(forecasts.size, counts.size) {
    if at % turns == turn {
      0 <= lane < width and forecasts[at].fixes(lane, counts[at][lane])
    }
  }
}

// A lane that didn't need a refill is just as it was.
pub spec fn Writer.is_unmoved(self, before: Writer, turn: Int, lane: Int) -> Bool {
  0 <= turn < turns
    and 0 <= lane < width
    and if before.ranges[turn][lane] >= min_range {
      @ranges[turn][lane] == before.ranges[turn][lane]
        and @passed[turn][lane] == before.passed[turn][lane]
    }
}

// A turn has the tails of these counts, in its first few lanes.
spec fn Tails.are_for(self, turn: Int, forecasts: Forecasts, counts: Floats, lanes: Int) -> Bool {
  0 <= turn < turns and every lane in 0..min(lanes, width) {
    if forecasts.fixes(lane, counts[lane]) { @own[turn][lane] == 1.0 and @next[turn][lane] == 0.0 }
  }
}

spec fn is_whole(count: F32) -> Bool {
  0.0 <= count < 8_388_608.0 and whole(count) < 1 << 23 and F32(whole(count)) == count
}

spec fn Forecast.has_whole_bounds(self) -> Bool {
  is_whole(@low) and is_whole(@high) and @low <= @high
}

// The count is within its bounds, as long as those are whole numbers and in order.
pub spec fn Forecasts.allows(self, lane: Int, count: F32) -> Bool {
  0 <= lane < width and if @at(lane).has_whole_bounds() { @low[lane] <= count <= @high[lane] }
}

spec fn Forecasts.allows_all(self, counts: Floats) -> Bool {
  every lane in 0..width { @allows(lane, counts[lane]) }
}

pub spec fn are_within(forecasts: [Forecasts], counts: [Floats], vectors: Int) -> Bool {
  every at in 0..min(vectors, min(forecasts.size, counts.size)) {
    forecasts[at].allows_all(counts[at])
  }
}
