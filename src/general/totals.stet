// Codes how a table's trips are divided among its rows, or among its columns.

import ./forecast { Forecast }
import ../range_coder { Decoder, Sink }
import ./spreads { Spreads }
import ../day { Trips }

// The weights are positive, and in proportion to the totals that are expected.
pub fn write<S: Sink>(totals: [Trips], weights: [F32], edit spreads: Spreads, edit sink: S) {
  _ = walk(totals.sum(), weights, edit spreads, (station, forecast) => {
    forecast.write(totals[station], edit sink)
    totals[station]
  })
}

pub fn read(
  trips: Trips,
  weights: [F32],
  edit spreads: Spreads,
  edit decoder: Decoder,
) -> List<Trips> {
  walk(trips, weights, edit spreads, (_, forecast) => forecast.read(edit decoder))
}

inline fn walk<E>(
  trips: Trips,
  weights: [F32],
  edit spreads: Spreads,
  code: fn(Int, Forecast) -> Trips fails E,
) -> List<Trips> {
  require weights.size > 0

  // So the rows and the columns always agree, even if they're read from damaged bytes.
  claim if succeeds { result.sum() == trips and result.size == weights.size }

  shares = shares_of_rest(weights)
  var totals = List<Trips>(), left = trips
  spreads.fade()
  for station in 0..weights.size - 1 {
    invariant totals.sum() + left == trips and totals.size == station

    var total = Trips(0)
    if left > 0 {
      mean = F32(left) * shares[station]
      total = code(station, Forecast(0, left, mean, spreads.at(mean)))
      spreads.learn(mean, total)
    }

    totals.push(total)
    left -= total
  }

  totals.push(left)
  totals
}

// Divides each weight by the sum of itself and those after it.
fn shares_of_rest(weights: [F32]) -> List<F32> {
  var shares = copy weights, sum = F32(0)
  for at in reverse 0..shares.size {
    sum += shares[at]
    shares[at] /= sum
  }

  shares
}
