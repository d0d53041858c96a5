// Picks one of the coders for each day, and gives it what it needs of the key day.

import time { Date }
import ./compact
import ./day { Day }
import ./fast/day_coder as fast { Dawn }
import ./general/day_coder as general
import ./general/history { History }
import ./index { Coder }
import ./lenders { Borrowed }
import ./range_coder { Corrupt }

// Ending the lanes of a fast coder takes up to 200 bytes, which is too much for a smaller day.
const least_fast_cells = 1000

// A day is dense if at least one of its cells in this many has trips.
const dense_share = 32
const most_dense_stations = (dense_share * compact.max_table_trips).isqrt()

// The sparse coder takes a step for each trip, so it only suits cells that have few.
const most_sparse_mean = 4

pub fn choose(day: Day, key: read Key?) -> Coder {
  :compact(tables) = day.tables else return :general
  cells = tables.sum(table => table.rows.cells.size)
  if cells < least_fast_cells or key?.day.tables is some(:wide(_)) { return :general }
  if cells * dense_share >= tables.size * day.stations.size.pow(2) { return :dense }
  trips = tables.sum(table => Int(table.totals.trips))
  if trips <= cells * most_sparse_mean { :sparse } else { :general }
}

fn dawn_for(coder: Coder, stations: Size, key_day: [compact.Table]) -> Dawn {
  require coder != :general

  if coder == :dense { Dawn.dense(stations, key_day) } else { Dawn.sparse(stations, key_day) }
}

// A key day. `shared` is the dawn of any day that has the same stations and coder.
pub type Key { pub readonly day: Day, coder: Coder, shared: Dawn? }

pub fn Key.new(take day: Day) -> Key {
  coder = choose(day, none)
  var shared: Dawn? = none
  if coder != :general and day.tables is :compact(tables) {
    shared = dawn_for(coder, day.stations.size, tables)
  }

  Key { day, coder, shared }
}

// `borrowings` has an item for each of the day's tables.
pub data Restored { day: Day, borrowings: List<Borrowed> }

// What a coder knows before a day's first table.
pub type Start { stations: [Text], knowledge: Knowledge }

type Knowledge =
  | general(History)
  | shared(key_day: [compact.Table], read Dawn)
  | own(key_day: List<compact.Table>, Dawn)

// Fails if the packer couldn't have chosen this coder.
pub fn Start.new(coder: Coder, stations: [Text], key: read Key?) -> Start {
  if coder == :general {
    return Start { stations, knowledge: :general(History.at_dawn(stations, key?.day)) }
  }

  most = if coder == :dense { most_dense_stations } else { compact.max_stations }
  if not (1 <= stations.size <= most) { fail Corrupt {} }
  var key_day = List<compact.Table>()
  if key is some(known) {
    :compact(tables) = known.day.tables else fail Corrupt {}
    if known.shared is some(dawn) and known.coder == coder and known.day.stations == stations {
      return Start { stations, knowledge: :shared(tables, dawn) }
    }

    positions = positions_in(stations, known.day.stations)
    key_day = tables.map(table => table.renumbered(positions, stations.size))
  }

  dawn = dawn_for(coder, stations.size, key_day)
  Start { stations, knowledge: :own(key_day, dawn) }
}

// Both lists are in order.
fn positions_in(stations: [Text], names: [Text]) -> List<u16?> {
  var positions = List<u16?>(), at: Size = 0
  for name in names {
    while at < stations.size and stations[at] < name { at += 1 }
    is_there = at < stations.size and stations[at] == name
    positions.push(if is_there { u16(at) } else { none })
    at += Int(is_there)
  }

  positions
}

pub fn Start.encode(self, day: Day) -> List<u8> {
  match @knowledge {
    :general(history) => general.encode(day.wide_tables(), history)
    :shared(key_day, dawn) => fast.encode(compact_tables(day), key_day, dawn)
    :own(key_day, dawn) => fast.encode(compact_tables(day), key_day, dawn)
  }
}

fn compact_tables(day: Day) -> [compact.Table] {
  :compact(tables) = day.tables else panic("a wide day gets the general coder")
  tables
}

pub fn Start.decode(
  take self,
  bytes: [u8],
  date: Date,
  preview: fn([Text], compact.Table),
) -> Restored {
  (tables, borrowings) = match take @knowledge {
    :shared(key_day, dawn) => fast.decode(bytes, key_day, dawn, table => preview(@stations, table))
    :own(key_day, dawn) => fast.decode(bytes, key_day, dawn, table => preview(@stations, table))
    :general(history) => {
      (wide, loans) = general.decode(bytes, history)
      lenders = loans.map(loan => Borrowed { totals: loan.totals, cells: loan.cells?.lender })
      return Restored { day: Day(date, @stations, wide), borrowings: lenders }
    }
  }

  Restored { day: Day { date, stations: @stations, tables: :compact(tables) }, borrowings }
}

// Returns whether `decode` would give this day.
pub fn Start.reads_back(take self, bytes: [u8], day: Day) -> Bool {
  match take @knowledge {
    :general(history) => general.decode(bytes, history).0 == day.wide_tables()
    :shared(key_day, dawn) => fast.reads_back(bytes, compact_tables(day), key_day, dawn)
    :own(key_day, dawn) => fast.reads_back(bytes, compact_tables(day), key_day, dawn)
  }
}
