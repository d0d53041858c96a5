// Picks one of the coders for each day, and gives it what it needs of the key day.

import ./compact { Table }
import ./day { Day }
import ./fast/day_coder as fast { Knowledge }
import ./general/day_coder as general
import ./general/history { History }
import ./index { Coder, Entry }
import ./lenders { Borrowed }
import ./range_coder { Corrupt }

// Ending the lanes of a fast coder takes up to 200 bytes, which is too much for a smaller day.
const least_fast_cells = 1000

// A day is dense if at least one of its cells in this many has trips.
const dense_share = 32
const most_dense_stations = (dense_share * compact.max_table_trips).isqrt()

// The sparse coder takes a step for each trip, in the time that the dense one takes for this many
// cells. So a day is dense too if it has enough trips, however few cells they're in.
const cells_per_step = 3

pub fn choose(day: Day, key: read Day?) -> Coder {
  // A large day that fits the fast coders never has all of its pairs visited, unless there are at
  // most 32 of them for each row or for each trip.
  claim if day.tables is :compact(own) and key?.tables is not some(:wide(_)) {
    result == :sparse
      or row_count(own) < 1000
      or own.size * day.stations.size.pow(2) <= 32 * max(row_count(own), trip_count(own))
  }

  :compact(tables) = day.tables else return :general
  cells = row_count(tables)
  if cells < least_fast_cells or key?.tables is some(:wide(_)) { return :general }
  pairs = tables.size * day.stations.size.pow(2)
  if pairs <= max(cells * dense_share, trip_count(tables) * cells_per_step) {
    :dense
  } else {
    :sparse
  }
}

fn row_count(tables: [Table]) -> Int { tables.sum(table => table.rows.cells.size) }
fn trip_count(tables: [Table]) -> Int { tables.sum(table => Int(table.totals.trips)) }

// The coder has to be the one that was chosen.
pub fn encode(day: Day, coder: Coder, key: read Day?) -> List<u8> {
  if coder == :general {
    return general.encode(day.wide_tables(), History.at_dawn(day.stations, key))
  }

  var lent = KeyTables(key, day.stations)
  fast.encode(
    compact_tables(day),
    knowledge_for(coder, day.stations.size),
    () => lent.next(() => none),
  )
}

// Returns whether `decode` would give this day.
pub fn reads_back(bytes: [u8], day: Day, coder: Coder, key: read Day?) -> Bool {
  claim if succeeds and result {
    if coder == :general {
      any general.decode(decoded, _) returned (tables, _) {
        decoded == bytes and tables == day.wide_tables()
      }
    } else {
      fast.reads_back(bytes, compact_tables(day), _, _) returned true
    }
  }

  if coder == :general {
    return general.decode(bytes, History.at_dawn(day.stations, key)).0 == day.wide_tables()
  }

  refuse_unsuited(coder, day.stations.size, key)
  var lent = KeyTables(key, day.stations)
  known = knowledge_for(coder, day.stations.size)
  fast.reads_back(bytes, compact_tables(day), known, () => lent.next(() => none))
}

// `borrowings` has an item for each of the day's tables.
pub data Restored { day: Day, borrowings: List<Borrowed> }

// A fast coder can start on a key day that's incomplete, and asks `more_of_key` for each of its
// other tables. It also passes `preview` the stations and each table, as soon as it has decoded
// that.
pub fn decode<E>(
  bytes: [u8],
  entry: Entry,
  take stations: List<Text>,
  key: read Day?,
  more_of_key: fn() -> Table? fails E,
  preview: fn([Text], Table),
) -> Restored {
  if entry.coder == :general {
    (wide, choices) = general.decode(bytes, History.at_dawn(stations, key))
    borrowings = choices.map(chosen => chosen.lenders())
    return Restored { day: Day(entry.date, stations, wide), borrowings }
  }

  refuse_unsuited(entry.coder, stations.size, key)
  var lent = KeyTables(key, stations)
  (tables, borrowings) = fast.decode(
    bytes,
    knowledge_for(entry.coder, stations.size),
    () => lent.next(more_of_key),
    table => preview(stations, table),
  )

  Restored { day: Day { date: entry.date, stations, tables: :compact(tables) }, borrowings }
}

// Fails if `choose` couldn't have picked this fast coder.
fn refuse_unsuited(coder: Coder, stations: Size, key: read Day?) {
  most = if coder == :dense { most_dense_stations } else { compact.max_stations }
  if not (1 <= stations <= most) or key?.tables is some(:wide(_)) { fail Corrupt {} }
}

fn knowledge_for(coder: Coder, stations: Size) -> Knowledge {
  require coder != :general

  if coder == :dense { Knowledge.dense(stations) } else { Knowledge.sparse(stations) }
}

fn compact_tables(day: Day) -> [Table] {
  :compact(tables) = day.tables else panic("only the general coder is given wide days")
  tables
}

// Gives out a key day's tables on another day's stations. It has no `positions` if they're the
// same.
type KeyTables { rest: [Table], positions: List<u16?>?, station_count: Size }

fn KeyTables.new(key: read Day?, stations: [Text]) -> KeyTables {
  day = key else return KeyTables { rest: [], positions: none, station_count: stations.size }
  KeyTables {
    rest: compact_tables(day),
    positions: if day.stations == stations { none } else { positions_in(stations, day.stations) },
    station_count: stations.size,
  }
}

fn KeyTables.next<E>(edit self, more: fn() -> Table? fails E) -> Table? {
  table = copy @rest.first() else try more()
  @rest = @rest[min(1, @rest.size)..]
  if @positions is some(positions) { table.renumbered(positions, @station_count) } else { table }
}

// Both lists are in order.
fn positions_in(stations: [Text], names: [Text]) -> List<u16?> {
  var positions = List<u16?>(), at: Size = 0
  for name in names {
    while at < stations.size and stations[at] < name { at += 1 }
    is_there = at < stations.size and stations[at] == name
    positions.push(if is_there { u16(at) } else { none })
    at += Int(is_there)
  }

  positions
}
