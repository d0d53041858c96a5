// Days for the other tests to use.
import crc
import random
import time { Date }
import ./archive { Archive }
import ./changes { Feed }
import ./day { Cell, Day, Hour, Table }
import ./index { Index }
import ./input/draft { Draft }
import ./input/gatherer { Gatherer }
import ./input/scanner { Scanner }
import ./lenders { Lender }
import ./packer { Packer }
import ./printer { Printer }

pub const monday = Date { year: 2026, month: 1, day: 5 }

pub fn parse(text: [u8]) -> List<Day> { drafts(text).map(draft => draft.finish()) }

pub fn drafts(text: [u8]) -> List<Draft> {
  var scanner = Scanner(true), gatherer = Gatherer.new()
  scanner.add(text)
  gatherer.add(scanner.finish()) catch row { fail row.problem }
  gatherer.end_day()
  gatherer.ended
}

pub fn archive_of(text: [u8]) -> Archive { feed_of(text).archive }

pub fn feed_of(text: [u8]) -> Feed { Feed(packer_of(text)) }

pub fn packer_of(text: [u8]) -> Packer {
  var packer = Packer.new()
  for draft in drafts(text) { packer.add(draft) }
  packer
}

// Makes an archive of one small day that can't be decoded, though its checksum matches.
pub fn forged_archive_of(text: [u8]) -> Archive {
  genuine = archive_of(text)
  bodies = genuine.bodies + List.filled(9, u8(0))
  var index = Index.new()
  index.stations = genuine.index.stations
  date = genuine.index.entries[0].date
  expect index.add(date, none, bodies.size, crc.crc32(0, bodies), :general)
  Archive { index, bodies }
}

pub fn printed(day: Day) -> List<u8> {
  var printer = Printer.new(), text = List<u8>()
  printer.finish_day(day, piece => text.extend(piece))
  text
}

// Generated rows use few stations and hours, so that tables overlap. Their dates span weekends and
// several weeks.
pub data Row { day: DayOffset, hour: SomeHour, origin: Station, destination: Station, trips: Count }

type DayOffset = Int where it is 0 | 1 | 2 | 5 | 6 | 40
type SomeHour = Int where it is 0 | 8 | 9 | 17 | 23
type Station = Int where 0 <= it < 4
type Count = Int where 0 <= it <= 60_000_000_000_000_000

// Returns a line for each cell, in the order that the cells first appear.
pub fn text_of(generated: [Row]) -> Text { lines_by_cell(generated).values().join("") }

// Returns what unpacking should give: the lines that aren't zero, in order.
pub fn tidy_text_of(generated: [Row]) -> Text {
  lines = lines_by_cell(generated).entry_list().sorted_by(entry => entry.key)
  lines.map(entry => copy entry.value).filter(line => not line.ends_with(",0\n")).join("")
}

fn lines_by_cell(generated: [Row]) -> Map<(Int, Int, Int, Int), Text> {
  var lines = Map<(Int, Int, Int, Int), Text>()
  for row in generated.sorted_by(each => each.day) {
    date = Date.from_day_number(monday.day_number() + row.day)
    lines[(row.day, row.hour, row.origin, row.destination)] =
      "{date},{row.hour},s{row.origin},s{row.destination},{row.trips}\n"
  }

  lines
}

// Tables with the same seed have the same pairings, and others have nothing in common.
pub fn patterned(hour: Hour, seed: Int, stations: Size = 10) -> Table {
  var rng = random.new(seed)
  cells = List.filled_by(stations * stations, at => {
    Cell { origin: u32(at / stations), destination: u32(at % stations), trips: 1 + rng.below(80) }
  })

  Table(hour, cells)
}

pub fn turned_around(table: Table) -> Table {
  cells =
    table.cells.map(cell => Cell { ..cell, origin: cell.destination, destination: cell.origin })
  Table(table.hour, cells)
}

// Each table is a blend of one pattern, that pattern reversed, and noise.
pub fn blended(hour: Hour, pattern: [Int], edit rng: random.Rng) -> Table {
  stations = pattern.size.isqrt()
  forward = rng.below(3)
  backward = rng.below(3)
  var blend = List<Cell>()
  for from in 0..stations {
    for to in 0..stations {
      usual = forward * pattern[from * stations + to] + backward * pattern[to * stations + from]
      blend.push(Cell { origin: u32(from), destination: u32(to), trips: usual + 1 + rng.below(9) })
    }
  }

  Table(hour, blend)
}

// Either no tables, or those of a key day that has this pattern.
pub fn blended_key_day(has_tables: Bool, pattern: [Int], edit rng: random.Rng) -> List<Table> {
  if has_tables { [7, 8, 12, 18].map(hour => blended(hour, pattern, edit rng)) } else { [] }
}

// What README.md permits each table of a day to borrow from. The day has these hours, and the key
// day is the one above. The mornings may be in either order.
pub fn permitted_by_hour(has_key_day: Bool) -> List<(Hour, List<Lender?>)> {
  all: List<(Hour, List<Lender?>)> = [
    (7, [none, :key_day(7)]),
    (8, [none, :key_day(8), :earlier(7), :reversed(7)]),
    (12, [none, :key_day(12), :earlier(8), :reversed(7), :reversed(8)]),
    (17, [none, :earlier(12), :reversed(7), :reversed(8)]),
    (18, [none, :key_day(18), :earlier(17), :reversed(7), :reversed(8)]),
  ]

  all.map(
    ((hour, options)) => (
      hour,
      options.filter(option => has_key_day or option is not some(:key_day(_))),
    )
  )
}

// Tables of every density and size of count that can be compact. Each has at least one trip.
pub fn scattered(hour: Hour, stations: Size, edit rng: random.Rng) -> Table {
  size = 1 + rng.below(1 + rng.below(stations * stations))
  most = min(rng.choice([1, 3, 50, 65_535]) else 1, 8_388_607 / size)
  pairs = Set.of(List.filled_by(size, _ => rng.below(stations * stations)))
  Table(hour, pairs.map(at => {
    Cell { origin: u32(at / stations), destination: u32(at % stations), trips: 1 + rng.below(most) }
  }))
}

// Makes a table of three stations from its counts, a row at a time.
pub fn table_of(counts: [Int]) -> Table {
  var cells = List<Cell>()
  for at, trips in counts {
    if trips > 0 {
      cells.push(Cell { origin: u32(at / 3), destination: u32(at % 3), trips })
    }
  }

  Table(0, cells)
}

// Visits the counts of every table of three stations and up to six trips, along with those of all
// the tables that have its totals.
pub fn each_small_table(visit: fn([Int], [List<Int>])) {
  var tables: List<List<Int>> = [[]]
  for _ in 0..9 {
    tables = tables.flat_map(start => List.filled_by(7 - start.sum(), trips => start + [trips]))
  }

  groups = tables[1..].group_by(counts => {
    List.filled_by(
      3,
      at => (counts.chunk(at, 3).sum(), counts[at] + counts[at + 3] + counts[at + 6]),
    )
  })

  for _, rivals in groups {
    for own in rivals { visit(own, rivals) }
  }
}
