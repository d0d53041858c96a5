// One day's tables, in sparse form.

import time { Date }
import ./compact

pub const hours_per_day = 24

pub type Hour = Int where 0 <= it < hours_per_day

// The most trips in one hour. It leaves room to add two counts in 64 bits.
pub const max_trips = 1_000_000_000_000_000_000

pub type Trips = Int where 0 <= it <= max_trips

// The stations are positions in the day's `stations`.
pub data Cell { origin: u32, destination: u32, trips: Trips }

// It has the cells that aren't zero, in order of origin and then destination.
pub data Table { hour: Hour, cells: List<Cell> }

// It has the stations and the hours that saw any trips, both in order.
pub data Day { date: Date, stations: List<Text>, tables: Tables }

// Tables are compact whenever all of the day's fit that form.
pub type Tables = compact(List<compact.Table>) | wide(List<Table>)

pub fn Day.new(date: Date, take stations: List<Text>, take tables: List<Table>) -> Day {
  if stations.size > compact.max_stations or not tables.all(table => compact.fits(table)) {
    return Day { date, stations, tables: :wide(tables) }
  }

  compacted = tables.map(table => compact.Table.from_wide(table, stations.size))
  Day { date, stations, tables: :compact(compacted) }
}

pub fn Day.has_trips(self) -> Bool {
  match @tables {
    :compact(tables) => tables.any(table => table.totals.trips > 0)
    :wide(tables) => tables.any(table => table.cells.any(cell => cell.trips > 0))
  }
}

pub fn Day.wide_tables(self) -> List<Table> {
  match @tables {
    :compact(tables) => tables.map(table => table.to_wide())
    :wide(tables) => tables
  }
}

pub fn Cell.pair(self) -> Int { (Int(@origin) << 32) + @destination }

pub fn Cell.renumbered(self, positions: [u32]) -> Cell {
  Cell { ..self, origin: positions[@origin], destination: positions[@destination] }
}

// Puts the cells in order.
pub fn Table.new(hour: Hour, take cells: List<Cell>) -> Table {
  claim every at in 1..result.cells.size { result.cells[at - 1].pair() <= result.cells[at].pair() }

  if not is_in_order(cells) { cells.sort_by_int(cell => cell.pair()) }
  Table { hour, cells }
}

fn is_in_order(cells: [Cell]) -> Bool {
  every at in 1..cells.size { cells[at - 1].pair() <= cells[at].pair() }
}

pub fn Table.trips(self) -> Trips { @cells.sum(cell => cell.trips) }
