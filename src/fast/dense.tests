import random
import ../samples { blended, each_small_table }
import ./history { Visits }

test "a cell takes a step exactly if the totals leave it open, in every table of up to 6 trips" {
  layout = Layout(3)
  lifts = List.filled(layout.size / width, [F32(1); width])
  each_small_table((own, rivals) => {
    totals = Table.from_wide(samples.table_of(own), 3).totals
    var sum = 0
    Plan { layout, totals, lifts, spread: Spread.nearest(1.0, 0.0) }.walk(
      (_, forecasts, edit counts) => {
        counts[0] = zeros
        for lane in 0..width {
          row = max(sum - 2, 0) + lane
          at = row * 3 + sum - row
          is_cell = row <= min(sum, 2)
          if is_cell { counts[0][lane] = F32(own[at]) }
          expect forecasts[0].is_open(lane)
            == (is_cell and rivals.any(rival => rival[..at] == own[..at] and rival[at] != own[at]))
        }

        sum += 1
      }
    )
  })
}

// Ending the lanes takes a few bytes more or less, so this repeats the table to drown them out.
fn size_written(grid: [u16], plan: Plan) -> Int {
  var writer = Writer.new()
  for _ in 0..64 { write_cells(grid, plan, edit writer) }
  writer.finish().size / 64
}

// This goes by real bytes, and by what the decoder finds in them, so it doesn't rely on the meter.
test "no permitted option would have been written in fewer bytes" {
  var rng = random.new(each(0..6)), model = Model(8, []), visits = Visits(8), today = List<Table>()
  pattern = List.filled_by(8 * 8, _ => rng.below(60))
  for hour in [7, 8, 12, 17, 18] {
    table = Table.from_wide(blended(hour, pattern, edit rng), 8)
    history = History { key_day: [], today, visits }
    options = history.options(hour)
    before = copy model
    var writer = Writer.new()
    model.write(table, options, history, edit writer)
    bytes = writer.finish()
    var reader = Reader.new(bytes)
    spread = Spread.read(edit reader.side)
    chosen = read_uniform(options.size - 1, edit reader.side)

    layout = before.layout
    subject = Subject { layout, baseline: Baseline(before.background, visits, table.totals) }
    sizes = options.map(option => {
      var lifts = List<Floats>()
      subject.find_lifts(lay_out(option, history, layout), edit lifts)
      size_written(layout.lay_out(table.rows, false), Plan {
        layout,
        totals: table.totals,
        lifts,
        spread,
      })
    })

    expect sizes[chosen] == sizes.min()
    visits.add(table.totals)
    today.push(table)
  }
}
