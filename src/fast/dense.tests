import random
import ../rivals { Puzzle }
import ../samples { blended, blended_key_day, each_small_table, permitted_by_hour }
import ./history { Visits }

// Gives `check` each lane's forecasts and its number, with its row and column unless it's padding.
fn each_forecast(puzzle: Puzzle, check: fn(Forecasts, Int, (Int, Int)?)) {
  stations = puzzle.stations
  (layout, visits) = (Layout(stations), Visits(stations))
  totals = Table.from_wide(puzzle.table(), stations).totals
  var sum = 0, usual = List.filled(layout.size, u32(0))
  find_usual(totals, Model(stations).background, visits, layout, edit usual)
  lent = lay_out(none, History { key_day: [], today: [], visits }, layout)
  plan = Plan { layout, totals, lent, spread: Spread.nearest(1.0, 0.0) }
  plan.walk(edit usual, (_, forecasts, edit counts) => {
    for at in 0..forecasts.size * width {
      row = max(sum - stations + 1, 0) + at
      is_cell = row <= min(sum, stations - 1)
      check(forecasts[at / width], at % width, if is_cell { (row, sum - row) } else { none })
      counts[at / width][at % width] = if is_cell {
        F32(puzzle.counts[row * stations + sum - row])
      } else {
        0.0
      }
    }

    sum += 1
  })
}

test "a cell takes a step exactly if the totals leave it open, in every table of up to 6 trips" {
  each_small_table((own, rivals) => {
    each_forecast(Puzzle(own), (forecasts, lane, place) => {
      (row, column) = place else {
        expect not forecasts.is_open(lane)
        return
      }

      at = row * 3 + column
      expect forecasts.is_open(lane)
        == rivals.any(rival => rival[..at] == own[..at] and rival[at] != own[at])
    })
  })
}

test "a cell takes a step exactly if the totals leave it open, in tables of one to three vectors" {
  var rng = random.new(each(0..8))
  stations = each(15, 16, 17, 32, 35)
  puzzle = Puzzle.uneven(stations, edit rng)
  var so_far = copy puzzle, diagonal = 0
  each_forecast(puzzle, (forecasts, lane, place) => {
    (row, column) = place else {
      expect not forecasts.is_open(lane)
      return
    }

    if row + column > diagonal {
      diagonal = row + column
      for at, edit is_known in so_far.is_known {
        is_known = at / stations + at % stations < diagonal
      }
    }

    expect forecasts.is_open(lane) == so_far.is_open(row * stations + column)
  })
}

// Ending the lanes takes a few bytes more or less, so this repeats the table to drown them out.
fn size_written(write: fn(edit Writer)) -> Int {
  var writer = Writer.new()
  for _ in 0..64 { write(edit writer) }
  writer.finish().size / 64
}

// This goes by real bytes, and by what the decoder finds in them, so it doesn't rely on the meter.
test "no permitted option would have been written in fewer bytes" {
  (stations, has_key_day) = each((8, false), (8, true), (18, true))
  var rng = random.new(each(0..6)), model = Model(stations), visits = Visits(stations)
  pattern = List.filled_by(stations * stations, _ => rng.below(60))
  var key_day = List<Table>(), today = List<Table>()
  for wide in blended_key_day(has_key_day, pattern, edit rng) {
    table = Table.from_wide(wide, stations)
    model.add_key_table(table)
    visits.add(table.totals)
    key_day.push(table)
  }

  for (hour, permitted) in permitted_by_hour(has_key_day) {
    table = Table.from_wide(blended(hour, pattern, edit rng), stations)
    history = History { key_day, today, visits }
    options = history.options(hour)
    expect Set.of(options) == Set.of(permitted)
    var writer = Writer.new(), usual = copy model.usual
    find_usual(table.totals, model.background, visits, model.layout, edit usual)
    model.write(table, options, history, edit writer)
    bytes = writer.finish()
    var reader = Reader.new(bytes)
    spread = Spread.read(edit reader.side)
    chosen = read_uniform(options.size - 1, edit reader.side)

    grid = model.layout.lay_out(table.rows, false)
    sizes = options.map(option => {
      lent = lay_out(option, history, model.layout)
      plan = Plan { layout: model.layout, totals: table.totals, lent, spread }
      size_written((edit out) => {
        var scratch = copy usual
        write_cells(plan, grid, edit scratch, edit out)
      })
    })

    expect sizes[chosen] == sizes.min()
    visits.add(table.totals)
    today.push(table)
  }
}
