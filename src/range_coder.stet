// A range coder with a 48-bit window, which moves a byte at a time.

// The decoder reads an archive's bytes, so no bytes may crash it.
must only panic explicitly

part proofs/range_coder

pub const max_total = 1 << 25

const window_bytes = 6
const window = 1 << 48
const min_range = 1 << 40

pub type Total = Int where 1 <= it <= max_total
type Range = Int where min_range <= it <= window

// One coding step: an outcome that owns the points `start..end` out of `total`.
pub data Share { start: Int, end: Int, total: Total } where 0 <= start < end <= total

// The bytes aren't something that the encoder writes.
pub data Corrupt {}

// Where coding steps go.
pub trait Sink { put(edit self, share: Share) }

pub type Encoder { bytes: List<u8> = [], low: Int = 0, range: Range = window }
  where 0 <= low < window
  // A carry never runs off the front.
  claim big_endian(@bytes) * window + @low + @range <= pow256(@bytes.size) * window

pub fn Encoder.new() -> Encoder {
  claim result.interval() == interval_after([])

  Encoder {}
}

pub Encoder is Sink {
  fn put(edit self, share: Share) {
    claim @interval() == (old self).interval().narrowed(share).widened()

    spec narrowed = @interval().narrowed(share)
    point = @range / share.total
    var low = @low + point * share.start, range = point * (share.end - share.start)
    if low >= window { carry(edit @bytes) }
    low %= window
    while range < min_range {
      invariant 0 <= low < window and 0 < range <= window
      invariant big_endian(@bytes) * window + low + range <= pow256(@bytes.size) * window
      invariant interval_of(@bytes, low, range).widened() == narrowed.widened()

      @bytes.push(u8(low / min_range))
      low = low % min_range * 256
      range *= 256
    }

    @low = low
    @range = range
  }
}

// Adds one to a big-endian number.
fn carry(edit bytes: [u8]) {
  claim if big_endian(old bytes) + 1 < pow256(bytes.size) {
    big_endian(bytes) == big_endian(old bytes) + 1
  }

  for at in reverse 0..bytes.size {
    bytes[at] = bytes[at] +% 1
    if bytes[at] != 0 {
      proof carried(old bytes, bytes, at)
      return
    }
  }

  proof all_ones(old bytes)
}

pub fn Encoder.finish(take self) -> List<u8> {
  claim result.size == (old self).interval().size
    and big_endian(result) == (old self).interval().low

  @bytes + u64(@low).be_bytes()[8 - window_bytes..]
}

// Measures what an Encoder would write, without writing it. It multiplies the steps' odds, so that
// a logarithm is needed only at the end.
pub type Meter { odds: F64 = 1.0, bits: F64 = 0.0 }

pub fn Meter.new() -> Meter { Meter {} }

pub Meter is Sink {
  fn put(edit self, share: Share) {
    @odds *= F64(share.total) / F64(share.end - share.start)
    if @odds > 1e250 {
      @bits += @odds.log2()
      @odds = 1.0
    }
  }
}

// Returns the cost so far, in thousandths of a bit.
pub fn Meter.cost(self) -> Int {
  ((@bits + @odds.log2()) * 1000.0).round().to_int() else panic("a step costs at most 25 bits")
}

// `offset` is how far the coded number is above the encoder's `low`.
pub type Decoder { rest: [u8], offset: Int, range: Range } where 0 <= offset < range

pub fn Decoder.new(bytes: [u8]) -> Decoder {
  claim never panics
  claim succeeds == (bytes.size >= window_bytes)
  claim if succeeds { result.reading() == interval_after([]).reading(bytes) }

  if bytes.size < window_bytes { fail Corrupt {} }
  offset = (Int(bytes.load_be16(0)) << 32) + bytes.load_be32(2)
  Decoder { rest: bytes[window_bytes..], offset, range: window }
}

// Returns a point in the share of the next step, which has this total.
pub inline fn Decoder.peek(self, total: Total) -> Int {
  claim never panics
  claim if succeeds { 0 <= result < total }
  claim succeeds == (@offset < @range / total * total)
  claim if succeeds {
    @range / total * result <= @offset < @range / total * (result + 1)
  }

  target = @offset / (@range / total)
  if target >= total { fail Corrupt {} }
  target
}

// Returns whether `peek` would be less than this point, without dividing.
pub inline fn Decoder.is_before(self, point: Total, total: Total) -> Bool {
  require point <= total
  claim never panics
  claim if @peek(total) returns peeked { result == (peeked < point) }

  @offset < @range / total * point
}

// Moves past the next step, whose share the caller has found with `peek`.
pub inline fn Decoder.advance(edit self, share: Share) {
  claim never panics
  claim succeeds == (old self).reading().narrowed(share).can_refill()
  claim if succeeds {
    @reading() == (old self).reading().narrowed(share).refilled()
  }

  spec narrowed = @reading().narrowed(share)
  point = @range / share.total
  var offset = @offset - point * share.start, range = point * (share.end - share.start)
  if not (0 <= offset < range) { fail Corrupt {} }
  if @rest.be32(0) is some(next) {
    // Takes as many bytes as the loop below would, without a branch for each.
    count = Int(range < min_range) + Int(range < min_range >> 8) + Int(range < min_range >> 16)
    offset = (offset << (8 * count)) + (Int(next) >> (32 - 8 * count))
    range <<= 8 * count
    @rest = @rest[count..]
  }

  while range < min_range {
    invariant Reading { rest: @rest, offset, range }.refilled() == narrowed.refilled()

    byte = @rest.first() else fail Corrupt {}
    @rest = @rest[1..]
    offset = offset * 256 + byte
    range *= 256
  }

  self = Decoder { rest: @rest, offset, range }
}

// Fails unless the bytes end exactly as an encoder that stopped here would have ended them.
pub fn Decoder.finish(self) {
  claim never panics
  claim succeeds == (@offset == 0 and @rest.is_empty())

  if @offset != 0 or not @rest.is_empty() { fail Corrupt {} }
}
