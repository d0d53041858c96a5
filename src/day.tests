import ./samples { monday }

fn day_of(counts: [Trips]) -> (Day, List<Table>) {
  cells = List.filled_by(counts.size, at => {
    Cell { origin: u32(at / 8 * 2 + 1), destination: u32(at % 8), trips: counts[at] }
  })

  tables: List<Table> = [Table(8, cells)]
  (Day(monday, List.filled_by(40, station => "s{station.zero_pad(2)}"), tables), tables)
}

test "a day is compact up to the limits and wide beyond them, and keeps its cells either way" {
  extra = each(0, 1)
  one_large: List<Trips> = [1, 65_535 + extra]
  many_large = List.filled(128, Trips(65_535)) + [Trips(127 + extra)]
  (day, tables) = day_of(each(one_large, many_large))
  expect (day.tables is :compact(_)) == (extra == 0)
  expect day.wide_tables() == tables
}
