import ../range_coder { Encoder, Meter }

fn round_trip(forecast: Forecast, count: Trips) -> Trips {
  var encoder = Encoder.new()
  forecast.write(count, edit encoder)
  bytes = encoder.finish()
  var decoder = Decoder.new(bytes)
  restored = forecast.read(edit decoder)
  decoder.finish()
  restored
}

fn bits(forecast: Forecast, count: Trips) -> F64 {
  var meter = Meter.new()
  forecast.write(count, edit meter)
  F64(meter.cost()) / 1000.0
}

test "a count comes back under any forecast" (numbers: [Trips; 3], mean: F32, spread: F32) {
  sorted = numbers.sorted()
  if sorted[0] == sorted[2] { return }
  expect round_trip(Forecast(sorted[0], sorted[2], mean, spread), sorted[1]) == sorted[1]
}

test "extreme counts come back under absurd forecasts" {
  floats = [F32.nan(), F32.infinity(), -1.0, 0.0, 1e-30, 1.0, 16.0, 1e9, 1e18, 1e38]
  for mean in floats {
    for spread in floats {
      for count in [0, 1, 62, 63, 64, 1 << 25, max_trips - 1, max_trips] {
        expect round_trip(Forecast(0, max_trips, mean, spread), count) == count
      }
    }
  }
}

test "the possible counts share all of the probability" {
  forecast = Forecast(each(0, 7), each(9, 400), each(0.1, 8.0, 50.0, 300.0), each(0.5, 1.0, 6.0))
  var chance = 0.0
  for count in forecast.low..=forecast.high {
    chance += (-bits(forecast, count)).exp2()
    expect round_trip(forecast, count) == count
  }

  expect (chance - 1.0).abs() < 0.001
}

test "a large count at its mean costs what the normal curve says" {
  // log2(sqrt(2 pi variance)), for a variance of a million.
  expect (bits(Forecast(0, max_trips, 1e6, 1.0), 1_000_000) - 11.29).abs() < 0.05
}
