// The proof that every step that's put in an Encoder comes back from a Decoder.
//
// The steps narrow an interval of whole numbers, which gains a byte whenever it gets small. The
// stream is the last interval's least number, so its first bytes are within each earlier interval.

part of range_coder

// Nothing calls this. Its claim is the round trip, for any steps at all.
pub fn every_step_comes_back(shares: [Share]) -> Bool {
  claim succeeds and result

  var encoder = Encoder.new()
  for at, share in shares {
    invariant encoder.interval() == interval_after(shares[..at])

    encoder.put(share)
  }

  stream = encoder.finish()
  var decoder = Decoder.new(stream)
  for at, share in shares {
    invariant decoder.reading() == interval_after(shares[..at]).reading(stream)

    proof holds_earlier(shares, stream, at + 1)
    proof step_comes_back(interval_after(shares[..at]), share, stream)
    if not (share.start <= decoder.peek(share.total) < share.end) { return false }
    decoder.advance(share)
  }

  decoder.finish()
  true
}

// The numbers of `size` bytes that are in `low..low + range`.
spec data Interval { low: Int, range: Int, size: Int }

spec fn interval_of(bytes: [u8], low: Int, range: Int) -> Interval {
  Interval { low: big_endian(bytes) * window + low, range, size: bytes.size + window_bytes }
}

spec fn Encoder.interval(self) -> Interval { interval_of(@bytes, @low, @range) }

spec fn Interval.narrowed(self, share: Share) -> Interval {
  point = @range / share.total
  Interval { ..self, low: @low + point * share.start, range: point * (share.end - share.start) }
}

spec fn Interval.widened(self) -> Interval {
  decreases min_range - @range
  claim result.size >= @size
  claim if @range > 0 { result.range >= min_range }

  if not (0 < @range < min_range) { return self }
  Interval { low: @low * 256, range: @range * 256, size: @size + 1 }.widened()
}

spec fn interval_after(shares: [Share]) -> Interval {
  claim result.range >= min_range and result.size >= window_bytes

  last = shares.last() else return Interval { low: 0, range: window, size: window_bytes }
  interval_after(shares[..shares.size - 1]).narrowed(last).widened()
}

spec fn Interval.holds(self, stream: [u8]) -> Bool {
  0 <= @size <= stream.size and @low <= big_endian(stream[..@size]) < @low + @range
}

// A Decoder's fields, with no limits.
spec data Reading { rest: List<u8>, offset: Int, range: Int }

spec fn Decoder.reading(self) -> Reading { Reading { rest: @rest, offset: @offset, range: @range } }

// Where a decoder of this stream has to be, once it has caught up with this interval.
spec fn Interval.reading(self, stream: [u8]) -> Reading {
  size = @size.clamp(0, stream.size)
  Reading { rest: stream[size..], offset: big_endian(stream[..size]) - @low, range: @range }
}

spec fn Reading.narrowed(self, share: Share) -> Reading {
  point = @range / share.total
  Reading {
    ..self,
    offset: @offset - point * share.start,
    range: point * (share.end - share.start),
  }
}

spec fn Reading.refilled(self) -> Reading {
  decreases @rest.size

  if @range >= min_range or @rest.size == 0 { return self }
  Reading { rest: @rest[1..], offset: @offset * 256 + @rest[0], range: @range * 256 }.refilled()
}

spec fn Reading.can_refill(self) -> Bool {
  0 <= @offset < @range and @refilled().range >= min_range
}

proof fn widening_comes_back(interval: Interval, stream: [u8]) {
  require interval.range > 0, interval.size >= 0, interval.widened().holds(stream)
  decreases min_range - interval.range
  claim interval.holds(stream)
  claim interval.reading(stream).refilled() == interval.widened().reading(stream)

  if interval.range < min_range {
    wider = Interval {
      low: interval.low * 256,
      range: interval.range * 256,
      size: interval.size + 1,
    }

    widening_comes_back(wider, stream)
  }
}

proof fn step_comes_back(interval: Interval, share: Share, stream: [u8]) {
  require interval.range >= min_range, interval.size >= 0
  require interval.narrowed(share).widened().holds(stream)
  claim interval.holds(stream)
  claim interval.reading(stream).narrowed(share).can_refill()
  claim interval.reading(stream).narrowed(share).refilled()
    == interval.narrowed(share).widened().reading(stream)

  widening_comes_back(interval.narrowed(share), stream)
}

proof fn holds_earlier(shares: [Share], stream: [u8], count: Int) {
  require 0 <= count <= shares.size, interval_after(shares).holds(stream)
  decreases shares.size - count
  claim interval_after(shares[..count]).holds(stream)

  if count < shares.size {
    holds_earlier(shares, stream, count + 1)
    step_comes_back(interval_after(shares[..count]), shares[count], stream)
  }
}

proof fn carried(before: [u8], after: [u8], at: Int) {
  require 0 <= at < before.size, after.size == before.size
  require after[..at] == before[..at], after[at] == before[at] + 1
  require every later in at + 1..before.size { before[later] == 255 and after[later] == 0 }
  decreases before.size
  claim big_endian(after) == big_endian(before) + 1

  if at < before.size - 1 {
    carried(before[..before.size - 1], after[..after.size - 1], at)
  }
}

proof fn all_ones(bytes: [u8]) {
  require every byte in bytes { byte == 255 }
  claim big_endian(bytes) + 1 == pow256(bytes.size)
}
