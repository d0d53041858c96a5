import random
import ../samples { blended }

const stations = 8

fn size_written(write: fn(edit Encoder)) -> Int {
  var encoder = Encoder.new()
  write(edit encoder)
  encoder.finish().size
}

// This goes by real bytes, and by what the decoder finds in them, so it doesn't rely on the meter.
test "no permitted option would have been written in fewer bytes" (seed: u32) {
  var rng = random.new(seed), model = Model(History(stations))
  pattern = List.filled_by(stations * stations, _ => rng.below(60))
  for hour in [7, 8, 12, 17, 18] {
    table = blended(hour, pattern, edit rng)
    before = copy model
    var encoder = Encoder.new(), reader = copy model
    model.write(table, edit encoder)
    bytes = encoder.finish()
    var decoder = Decoder.new(bytes)
    (_, chosen) = reader.read(hour, edit decoder)

    totals = Totals.of(table, stations)
    for option in before.history.total_options(hour) {
      expect size_written((edit out) => {
        _ = before.write_totals(totals, chosen.totals, edit out)
      }) <= size_written((edit out) => { _ = before.write_totals(totals, option, edit out) })
    }

    grid = Grid(totals)
    subject = Subject {
      counts: grid.counts_of(table),
      baseline: before.history.baseline(grid),
      grid,
    }

    for option in before.history.cell_options(hour) {
      expect size_written((edit out) => { _ = before.write_cells(subject, chosen.cells, edit out) })
        <= size_written((edit out) => { _ = before.write_cells(subject, option, edit out) })
    }
  }
}
