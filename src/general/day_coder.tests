import ../day { Day, hours_per_day }
import ../samples { Row, monday, parse, patterned, text_of, turned_around }

// Returns what each table borrowed.
fn round_trip(tables: [Table], history: History) -> List<Choices> {
  (restored, borrowings) = decode(encode(tables, history), history)
  expect restored == tables
  borrowings
}

test "every table comes back" (generated: List<Row>) {
  for day in parse(text_of(generated)) {
    _ = round_trip(day.wide_tables(), History(day.stations.size))
  }
}

test "the largest hour comes back" {
  day = parse("2026-01-05,8,a,b,999999999999999999\n2026-01-05,8,b,a,1")[0]
  _ = round_trip(day.wide_tables(), History(2))
}

test "any bytes are either refused or give tables that have trips" (bytes: List<u8>, size: u8) {
  padded = bytes + List.filled(each(0, 6, 400), u8(0))
  (tables, _) = decode(padded, History(size % 6)) catch _ { return }
  expect tables.all(table => table.trips() > 0)
}

const stations = 10

test "each table borrows from the one that it resembles" {
  tables = [patterned(7, 1), patterned(8, 2), patterned(9, 2), turned_around(patterned(17, 1))]
  borrowings = round_trip(tables, History(stations))
  expect borrowings[0] == Choices { totals: none, cells: none }
  expect borrowings[2].totals == :earlier(8) and borrowings[2].cells?.lender == :earlier(8)
  expect borrowings[3].totals == :reversed(7) and borrowings[3].cells?.lender == :reversed(7)
}

test "an evening that mirrors its morning is smaller than one that doesn't" {
  evening = turned_around(patterned(17, 1))
  sizes = [patterned(7, 1), patterned(7, 2)].map(morning => {
    encode([morning, evening], History(stations)).size - encode([morning], History(stations)).size
  })

  expect sizes[0] * 4 < sizes[1] * 3
}

test "a table borrows from its key day, though the stations have changed" {
  names = List.filled_by(stations, station => "s{station}")
  key_day = Day(monday, names, [patterned(8, 1), patterned(9, 2)])
  history = History.at_dawn(names[..stations - 1] + ["the new one"], key_day)
  expect round_trip([patterned(9, 2)], history)[0].cells?.lender == :key_day(9)
}

// A checksum would catch these first, unless someone had forged it.
test "a stream with any byte changed is refused, unless it only moves a table's hour" (
  flipped: u8,
) {
  bytes = encode([patterned(8, 1), turned_around(patterned(17, 1))], History(stations))
  for at in 0..bytes.size {
    var damaged = copy bytes
    damaged[at] ^= max(flipped, 1)
    (tables, _) = decode(damaged, History(stations)) catch _ { continue }
    expect at < hours_per_day / 8
    expect tables == [patterned(tables[0].hour, 1), turned_around(patterned(tables[1].hour, 1))]
  }
}
