import random
import ../day { Hour }
import ../samples { patterned, scattered, turned_around }

const size = 20

fn compacted(tables: [day.Table], stations: Size = size) -> List<Table> {
  tables.map(table => Table.from_wide(table, stations))
}

// Returns what each table borrowed.
fn round_trip(tables: [Table], key_day: [Table]) -> List<Borrowed> {
  dawn = Dawn(tables[0].rows.station_count(), key_day)
  (restored, borrowings) = decode(encode(tables, key_day, dawn), key_day, dawn)
  expect restored == tables
  borrowings
}

test "every table comes back" (seed: u32) {
  var rng = random.new(seed)
  stations = 1 + rng.below(1 + rng.below(70))
  key_day = compacted([8, 17].map(hour => scattered(hour, stations, edit rng)), stations)
  tables = compacted([0, 8, 9, 17].map(hour => scattered(hour, stations, edit rng)), stations)
  _ = round_trip(tables, key_day[..rng.below(3)])
}

test "each table borrows from the one that it resembles" {
  evening = turned_around(patterned(17, 1, size))
  tables = [
    patterned(7, 1, size),
    patterned(8, 2, size),
    patterned(9, 2, size),
    evening,
    patterned(18, 4, size),
  ]
  borrowings =
    round_trip(compacted(tables), compacted([patterned(17, 3, size), patterned(18, 4, size)]))
  expect borrowings[0] == Borrowed { totals: none, cells: none }
  expect borrowings[2] == Borrowed { totals: :earlier(8), cells: :earlier(8) }
  expect borrowings[3] == Borrowed { totals: :reversed(7), cells: :reversed(7) }
  expect borrowings[4] == Borrowed { totals: :key_day(18), cells: :key_day(18) }
}

// A checksum would catch these first, unless someone had forged it.
test "a stream with any byte changed is refused, or gives tables that match their totals" {
  var rng = random.new(each(1..4))
  tables = compacted([8, 17].map(hour => scattered(hour, 12, edit rng)), 12)
  bytes = encode(tables, [], Dawn(12, []))
  for at in 0..bytes.size {
    var damaged = copy bytes
    damaged[at] ^= u8(1 + rng.below(255))
    restored = (decode(damaged, [], Dawn(12, [])).0) catch _ { List<Table>() }
    expect restored.all(table => table == Table(table.hour, table.rows))
  }
}
