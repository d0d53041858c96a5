import random
import ../day { Day }
import ./history { Trust }
import ../samples { blended, blended_key_day, monday, permitted_by_hour }

const stations = 8

fn size_written(write: fn(edit Encoder)) -> Int {
  var encoder = Encoder.new()
  write(edit encoder)
  encoder.finish().size
}

// This goes by real bytes, and by what the decoder finds in them, so it doesn't rely on the meter.
test "no permitted option would have been written in fewer bytes" (seed: u32) {
  var rng = random.new(seed)
  pattern = List.filled_by(stations * stations, _ => rng.below(60))
  has_key_day = each(false, true)
  names = List.filled_by(stations, station => "s{station}")
  key_day = Day(monday, names, blended_key_day(has_key_day, pattern, edit rng))
  var model = Model(History.at_dawn(names, key_day))
  for (hour, permitted) in permitted_by_hour(has_key_day) {
    table = blended(hour, pattern, edit rng)
    before = copy model
    var encoder = Encoder.new(), reader = copy model
    model.write(table, edit encoder)
    bytes = encoder.finish()
    var decoder = Decoder.new(bytes)
    (_, chosen) = reader.read(hour, edit decoder)

    totals = Totals.of(table, stations)
    for option in permitted {
      expect size_written((edit out) => {
        _ = before.write_totals(totals, chosen.totals, edit out)
      }) <= size_written((edit out) => { _ = before.write_totals(totals, option, edit out) })
    }

    grid = Grid(totals)
    subject = Subject {
      counts: grid.counts_of(table),
      baseline: before.history.baseline(grid),
      grid,
    }

    trusted = permitted.flat_map(
      option => Trust.all.map(trust => option.map(lender => TrustedLender { lender, trust }))
    )

    for option in trusted {
      expect size_written((edit out) => { _ = before.write_cells(subject, chosen.cells, edit out) })
        <= size_written((edit out) => { _ = before.write_cells(subject, option, edit out) })
    }
  }
}
