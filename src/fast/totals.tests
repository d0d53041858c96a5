import random
import ../compact { Table }
import ../samples { blended, blended_key_day, patterned, permitted_by_hour, turned_around }
import ./history { Visits }

fn round_trip(table: Table, today: [Table]) -> Lender? {
  var visits = Visits(table.rows.station_count()), writer = Writer.new()
  for earlier in today { visits.add(earlier.totals) }
  history = History { key_day: [], today, visits }
  write(table.totals, history.options(table.hour), history, edit writer)
  bytes = writer.finish()

  var reader = Reader.new(bytes)
  (restored, lender) = read(history.options(table.hour), history, edit reader)
  reader.finish()
  expect restored == table.totals
  lender
}

test "totals come back, and borrow from the table that they resemble" {
  size = each(9, 10, 40)
  today = [patterned(7, 1, size), patterned(8, 2, size)].map(wide => Table.from_wide(wide, size))
  evening = turned_around(patterned(17, 1, size))
  expect round_trip(today[0], []) is none
  expect round_trip(Table.from_wide(patterned(9, 2, size), size), today) == :earlier(8)
  expect round_trip(Table.from_wide(evening, size), today) == :reversed(7)
}

test "a single station's totals come back" {
  _ = round_trip(Table.from_wide(patterned(7, 1, 1), 1), [])
}

// Ending the lanes takes a few bytes more or less, so this repeats the totals to drown them out.
fn size_written(forecasts: [Forecasts], counts: [Floats]) -> Int {
  var writer = Writer.new()
  for _ in 0..256 { writer.write(forecasts, counts) }
  writer.finish().size / 256
}

// This goes by real bytes, and by what the decoder finds in them, so it doesn't rely on the meter.
test "no permitted option would have been written in fewer bytes" {
  (stations, has_key_day) = (each(8, 20, 40), each(false, true))
  var rng = random.new(each(0..6)), visits = Visits(stations), today = List<Table>()
  pattern = List.filled_by(stations * stations, _ => rng.below(60))
  key_day =
    blended_key_day(has_key_day, pattern, edit rng).map(wide => Table.from_wide(wide, stations))
  for table in key_day { visits.add(table.totals) }
  for (hour, permitted) in permitted_by_hour(has_key_day) {
    table = Table.from_wide(blended(hour, pattern, edit rng), stations)
    history = History { key_day, today, visits }
    var writer = Writer.new()
    write(table.totals, history.options(hour), history, edit writer)
    bytes = writer.finish()
    var reader = Reader.new(bytes), header = Reader.new(bytes)
    (_, chosen) = read(history.options(hour), history, edit reader)
    _ = read_uniform(max_table_trips - 1, edit header.side)
    spread = Spread.read(edit header.side)

    subject = Subject(table.totals.trips, history)
    counts = joined(table.totals.origins, table.totals.destinations)
    sizes = Map.of(permitted, option => {
      (option, size_written(subject.forecasts(subject.means(option, history), spread), counts))
    })

    expect sizes.get(chosen) == sizes.values().min()
    visits.add(table.totals)
    today.push(table)
  }
}
