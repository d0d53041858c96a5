import random
import ../compact { Totals, cell }
import ../range_coder { Corrupt }
import ../samples { patterned, scattered, turned_around }
import ./spread { Spread }

const size = 20

fn compacted(tables: [day.Table], stations: Size = size) -> List<Table> {
  tables.map(table => Table.from_wide(table, stations))
}

fn either_coder(stations: Size) -> Knowledge {
  if each(true, false) { Knowledge.dense(stations) } else { Knowledge.sparse(stations) }
}

// Returns what each table borrowed.
fn round_trip(tables: [Table], key_day: [Table], known: Knowledge) -> List<Borrowed> {
  var for_encoder = key_day.reversed(), for_decoder = key_day.reversed()
  bytes = encode(tables, known, () => for_encoder.pop())
  (restored, borrowings) = decode(bytes, known, () => for_decoder.pop(), _ => {})
  expect restored == tables
  borrowings
}

test "every table comes back" (seed: u32) {
  var rng = random.new(seed)
  stations = 1 + rng.below(1 + rng.below(70))
  key_day =
    compacted([8, 17][..rng.below(3)].map(hour => scattered(hour, stations, edit rng)), stations)
  tables = compacted([0, 8, 9, 17].map(hour => scattered(hour, stations, edit rng)), stations)
  _ = round_trip(tables, key_day, either_coder(stations))
}

// Only a pattern's busiest pairs have trips.
fn thinned(hour: Hour, seed: Int) -> day.Table {
  day.Table(hour, patterned(hour, seed, size).cells.filter(cell => cell.trips > 50))
}

test "each table borrows from the one that it resembles" {
  tables = [
    thinned(7, 1),
    thinned(8, 2),
    thinned(9, 2),
    turned_around(thinned(17, 1)),
    thinned(18, 4),
  ]
  key_day = compacted([thinned(17, 3), thinned(18, 4)])
  borrowings = round_trip(compacted(tables), key_day, either_coder(size))
  expect borrowings[0] == Borrowed { totals: none, cells: none }
  expect borrowings[2] == Borrowed { totals: :earlier(8), cells: :earlier(8) }
  expect borrowings[3] == Borrowed { totals: :reversed(7), cells: :reversed(7) }
  expect borrowings[4] == Borrowed { totals: :key_day(18), cells: :key_day(18) }
}

// A checksum would catch these first, unless someone had forged it.
test "a stream with any byte changed is refused, or gives tables that match their totals" {
  var rng = random.new(each(1..4))
  tables = compacted([8, 17].map(hour => scattered(hour, 12, edit rng)), 12)
  known = either_coder(12)
  bytes = encode(tables, known, () => none)
  for at in 0..bytes.size {
    var damaged = copy bytes
    damaged[at] ^= u8(1 + rng.below(255))
    restored = (decode(damaged, known, () => none, _ => {}).0) catch _ { List<Table>() }
    expect restored.all(table => table == Table(table.hour, table.rows))
  }
}

test "a larger stream with a key day and several bytes changed gives only tables that match their totals" (
  seed: u32,
) {
  var rng = random.new(seed)
  key_day = compacted([light(8, edit rng)])
  tables = compacted([8, 17].map(hour => light(hour, edit rng)))
  known = either_coder(size)
  var for_encoder = copy key_day, for_decoder = copy key_day
  var bytes = encode(tables, known, () => for_encoder.pop())
  for _ in 0..1 + rng.below(4) { bytes[rng.below(bytes.size)] = u8(rng.below(256)) }
  var previewed = List<Table>()
  _ = decode(bytes, known, () => for_decoder.pop(), table => previewed.push(table)) catch _ {}
  expect previewed.all(table => table == Table(table.hour, table.rows))
}

fn light(hour: Hour, edit rng: random.Rng) -> day.Table {
  cells = scattered(hour, size, edit rng).cells
  day.Table(hour, cells.map(each => day.Cell { ..each, trips: 1 + each.trips % 5 }))
}

// No table can hold such a count, so this writes just the totals, which fix every cell.
fn forged_with_one_cell(origin: Int, destination: Int, trips: u32, known: Knowledge) -> List<u8> {
  totals = Totals {
    trips,
    origins: List.filled_by(size, at => if at == origin { trips } else { 0 }),
    destinations: List.filled_by(size, at => if at == destination { trips } else { 0 }),
  }

  var writer = Writer.new()
  write_hours([8], edit writer.side)
  totals_coder.write(
    totals,
    [none],
    History { key_day: [], today: [], visits: known.visits },
    edit writer,
  )
  if known.model is :dense(_) { Spread.nearest(1.0, 0.0).write(edit writer.side) }
  writer.finish()
}

test "a count that a cell can't hold is refused, wherever it is, and the largest that it can isn't" {
  known = either_coder(size)
  (origin, destination) = each((0, 0), (7, 3), (15, 4), (17, 2), (19, 19))
  largest = forged_with_one_cell(origin, destination, 65_535, known)
  (tables, _) = decode(largest, known, () => none, _ => {})
  expect tables[0].rows.from(origin) == [cell(u16(destination), 65_535)]

  too_large = forged_with_one_cell(origin, destination, each(65_536, 8_388_607), known)
  expect decode(too_large, known, () => none, _ => {}) fails Corrupt {}
}
