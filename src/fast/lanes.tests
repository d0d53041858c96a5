import random
import ./curve { least_mean }
import ./meter { Meter }

data Case { count: Int, low: Int, high: Int, mean: F32, spread: Spread = Spread.nearest(1.5, 0.01) }

// Lanes that are left over get a fixed zero.
fn in_lanes(cases: [Case]) -> (List<Forecasts>, List<Floats>) {
  size = cases.size.ceil_div(width)
  var forecasts = List.filled(size, Forecasts.new()), counts = List.filled(size, zeros)
  for at in 0..size * width {
    case = cases.get(at) else Case { count: 0, low: 0, high: 0, mean: 1.0 }
    forecasts[at / width].set(at % width, F32(case.low), F32(case.high), case.mean, case.mean)
    counts[at / width][at % width] = F32(case.count)
  }

  if cases.first() is some(case) { shape_curves(edit forecasts, case.spread) }
  (forecasts, counts)
}

fn written(cases: [Case]) -> List<u8> {
  (forecasts, counts) = in_lanes(cases)
  var writer = Writer.new()
  writer.write(forecasts, counts)
  writer.finish()
}

fn read_back(bytes: [u8], cases: [Case]) -> List<Floats> {
  (forecasts, _) = in_lanes(cases)
  var reader = Reader.new(bytes), counts = List.filled(forecasts.size, zeros)
  reader.read(forecasts, edit counts)
  for at, case in cases {
    expect case.low <= whole(counts[at / width][at % width]) <= case.high
  }

  reader.finish()
  counts
}

// Most counts are near their means, and some are at a bound or nowhere near.
fn varied_cases(seed: u32, size: Size) -> List<Case> {
  var rng = random.new(seed)
  List.filled_by(size, _ => {
    count = rng.below(1 << rng.below(if rng.below(8) == 0 { 23 } else { 6 }))
    guess = if rng.below(20) == 0 { rng.below(1 << rng.below(24)) } else { count + rng.below(3) }
    low = max(count - rng.below(1 << rng.below(12)), 0)
    Case { count, low, high: count + rng.below(1 << rng.below(23)), mean: F32(guess) + least_mean }
  })
}

test "every count comes back, under any spread" (seed: u32, size: u8, base: F32, growth: F32) {
  spread = Spread.nearest(base, growth)
  cases = varied_cases(seed, 3 * Int(size)).map(case => Case { ..case, spread })
  expect read_back(written(cases), cases) == in_lanes(cases).1
}

// The proofs about a step take this for granted, and the prover can't follow a float's bits.
test "a tail is a chance, and never rises with the count" (seed: u32, base: F32, growth: F32) {
  var rng = random.new(seed)
  mean = F32(rng.float()) * F32(1 << rng.below(41)) / 1024.0 + least_mean
  case = Case { count: 0, low: 0, high: 8_388_607, mean, spread: Spread.nearest(base, growth) }
  forecast = in_lanes([case]).0[0].at(0)
  for middle in [0, mean.to_int_clamped(0, case.high), rng.below(case.high), case.high] {
    for count in max(middle - 200, 0)..min(middle + 200, case.high + 1) {
      expect 0.0 <= forecast.tail(F32(count) + 1.0) <= forecast.tail(F32(count)) <= 1.0
    }
  }
}

test "counts whose bounds meet take no step" (seed: u32) {
  cases = varied_cases(seed, 100).map(case => Case { ..case, low: case.count, high: case.count })
  (forecasts, counts) = in_lanes(cases)
  var writer = Writer.new()
  writer.write(forecasts, counts)
  expect writer.ranges == Writer.new().ranges and writer.refill_count == 0
  expect writer.side == Encoder.new()
  expect read_back(writer.finish(), cases) == counts
}

test "the meter matches the bytes, apart from those that end each lane" (seed: u32) {
  cases = varied_cases(seed, 2000)
  (forecasts, counts) = in_lanes(cases)
  var meter = Meter(1, cases[0].spread)
  for at, vector in forecasts {
    for lane in 0..width {
      meter.set(lane, counts[at][lane], vector.low[lane], vector.high[lane], vector.mean[lane])
    }

    meter.add(_ => vector.mean)
  }

  extra = written(cases).size - written([]).size - meter.costs()[0] / 8000
  expect 5 * 64 / 2 < extra < 7 * 64 / 2
}

test "bytes that are missing, left over or changed are refused" {
  cases = varied_cases(1, 300)
  bytes = written(cases)
  expect read_back(bytes[..bytes.size - 2], cases) fails _
  expect read_back(bytes + [0, 0], cases) fails _
  for at in bytes.size / 2..bytes.size {
    var damaged = copy bytes
    damaged[at] ^= 16
    expect read_back(damaged, cases) fails _
  }
}
