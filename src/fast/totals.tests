import ../compact { Table }
import ../samples { patterned, turned_around }
import ./history { Visits }

fn round_trip(table: Table, today: [Table]) -> Lender? {
  var visits = Visits(table.rows.station_count()), writer = Writer.new()
  for earlier in today { visits.add(earlier.totals) }
  history = History { key_day: [], today, visits }
  write(table.totals, history.options(table.hour), history, edit writer)
  bytes = writer.finish()

  var reader = Reader.new(bytes)
  (restored, lender) = read(history.options(table.hour), history, edit reader)
  reader.finish()
  expect restored == table.totals
  lender
}

test "totals come back, and borrow from the table that they resemble" {
  size = each(9, 10, 40)
  today = [patterned(7, 1, size), patterned(8, 2, size)].map(wide => Table.from_wide(wide, size))
  evening = turned_around(patterned(17, 1, size))
  expect round_trip(today[0], []) is none
  expect round_trip(Table.from_wide(patterned(9, 2, size), size), today) == :earlier(8)
  expect round_trip(Table.from_wide(evening, size), today) == :reversed(7)
}

test "so do a single station's" { _ = round_trip(Table.from_wide(patterned(7, 1, 1), 1), []) }
