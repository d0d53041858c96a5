import ./day as days { Cell }
import ./samples { monday, patterned }

fn names(from: Int, to: Int) -> List<Text> {
  List.filled_by(to - from, at => "s{(from + at).zero_pad(3)}")
}

fn busy_day(stations: List<Text>) -> Day {
  Day(monday, stations, [8, 9].map(hour => patterned(hour, hour, stations.size)))
}

fn round_trip(day: Day, key: Day?, coder: Coder) -> List<Borrowed> {
  expect choose(day, key) == coder
  bytes = encode(day, coder, key)
  expect reads_back(bytes, day, coder, key)
  entry = Entry { date: day.date, key: none, offset: 0, size: bytes.size, checksum: 0, coder }
  restored = decode(bytes, entry, day.stations, key, () => none, (_, _) => {})
  expect restored.day == day
  restored.borrowings
}

test "a small day, a wide one, and one with a wide key day get the general coder" {
  wide =
    Day(monday, names(0, 1), [days.Table(8, [Cell { origin: 0, destination: 0, trips: 70_000 }])])
  busy = busy_day(names(0, 25))
  _ = round_trip(busy_day(names(0, 10)), busy, :general)
  _ = round_trip(wide, busy, :general)
  _ = round_trip(busy, wide, :general)
}

test "a dense day borrows from its key day, whether or not the stations have changed" {
  day = busy_day(each(names(0, 25), names(0, 24) + ["the new one"], ["a new one"] + names(1, 25)))
  expect round_trip(day, busy_day(names(0, 25)), :dense)[1].cells == :key_day(9)
}

test "a day comes back when it has more stations than its key day, fewer, or none of the same" {
  key = busy_day(each(names(3, 20), names(0, 40), names(50, 80)))
  _ = round_trip(busy_day(names(2, 28)), key, :dense)
}

test "a day whose pairs are mostly empty is sparse, unless it has a trip for every three" {
  trips = each(4, 5, 199, 200)
  cells = List.filled_by(600, at => Cell { origin: u32(at), destination: u32(at * 7 % 600), trips })
  day = Day(monday, names(0, 600), [days.Table(8, cells), days.Table(9, cells)])
  key = each(day, busy_day(names(590, 620)))
  _ = round_trip(day, key, if trips < 200 { :sparse } else { :dense })
}

// The first table starts with a square of cells, in which trips can move and leave the totals
// alone.
fn tables_for(coder: Coder) -> (List<Text>, List<days.Table>) {
  size = match coder {
    :general => 10
    :dense => 25
    :sparse => 300
  }

  tables = [8, 9].map(hour => {
    cells = patterned(hour, hour, size).cells
      .filter(cell => size < 300 or cell.origin / 2 == cell.destination / 2)
    days.Table(hour, cells.map(cell => Cell { ..cell, trips: 2 + cell.trips % 3 }))
  })

  (names(0, size), tables)
}

type Slip = one_more_trip | same_totals | other_hour | lost_cell | lost_table | extra_table

fn with_slip(take tables: List<days.Table>, at: Int, slip: Slip) -> List<days.Table> {
  match slip {
    :one_more_trip => tables[at].cells[50].trips += 1
    :same_totals => for edit cell in tables[at].cells {
      if cell.origin < 2 and cell.destination < 2 {
        cell.trips += if cell.origin == cell.destination { 1 } else { -1 }
      }
    }
    :other_hour => tables[at].hour = [7, 10][at]
    :lost_cell => _ = tables[at].cells.pop()
    :lost_table => _ = tables.remove(at)
    :extra_table => tables.push(days.Table { ..tables[at], hour: 23 })
  }

  tables
}

test "the read-back notices any difference from the day, even one that keeps the totals" {
  coder = each(Coder.all)
  (stations, tables) = tables_for(coder)
  day = Day(monday, stations, tables)
  expect choose(day, none) == coder
  for at in 0..tables.size {
    for slip in Slip.all {
      wrong = Day(monday, stations, with_slip(tables, at, slip))
      expect not reads_back(encode(wrong, coder, none), day, coder, none)
    }
  }
}

test "the read-back refuses bytes that are left over" {
  coder = each(Coder.all)
  (stations, tables) = tables_for(coder)
  day = Day(monday, stations, tables)
  expect reads_back(encode(day, coder, none) + [0, 0], day, coder, none) fails _
}

test "a day is refused if its index names a fast coder that couldn't have been picked" {
  wide =
    Day(monday, names(0, 1), [days.Table(8, [Cell { origin: 0, destination: 0, trips: 70_000 }])])
  (coder, stations, has_wide_key) = each(
    (Coder.dense, 0, false),
    (Coder.sparse, 0, false),
    (Coder.dense, 16_384, false),
    (Coder.sparse, 65_536, false),
    (Coder.dense, 25, true),
    (Coder.sparse, 25, true),
  )

  // A day with no tables has the same bytes on any number of stations.
  bytes = encode(Day(monday, names(0, 25), []), coder, none)
  entry = Entry { date: monday, key: none, offset: 0, size: bytes.size, checksum: 0, coder }
  expect decode(bytes, entry, names(0, 25), none, () => none, (_, _) => {}) succeeds
  key: Day? = if has_wide_key { wide } else { none }
  expect decode(bytes, entry, names(0, stations), key, () => none, (_, _) => {}) fails Corrupt {}
}
