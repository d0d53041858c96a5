// Tables at four bytes a cell. The limits here are far above any real network's, and a day that
// passes them is kept in the wide form of day.stet instead.

import ./day { Hour }

pub const max_stations = 0xffff
pub const max_count = 0xffff

// Any sum of a table's counts is exact in an F32.
pub const max_table_trips = (1 << 23) - 1

pub type TableTrips = Int where 0 <= it <= max_table_trips

// A destination and its trips. It's one number, so that vectors can move it and a sort can order
// it.
pub type Cell = u32

pub inline fn cell(destination: u16, trips: u16) -> Cell { (u32(destination) << 16) | u32(trips) }
pub inline fn destination_of(cell: Cell) -> u16 { u16(cell >> 16) }
pub inline fn trips_of(cell: Cell) -> u16 { u16.wrap(cell) }

// Cells in order of origin and then destination. An origin's are
// `starts[origin]..starts[origin + 1]`.
pub data Rows { starts: List<u32>, cells: List<Cell> }

pub fn Rows.station_count(self) -> Size { @starts.size - 1 }

pub inline fn Rows.from(self, origin: Int) -> [Cell] {
  @cells[@starts[origin]..@starts[origin + 1]]
}

// Turns every trip around.
pub fn Rows.reversed(self) -> Rows {
  var starts = List.filled(@starts.size, u32(0)), cells = List.filled(@cells.size, u32(0))
  for each in @cells { starts[destination_of(each)] += 1 }
  for at in 1..starts.size { starts[at] += starts[at - 1] }
  for origin in reverse 0..@station_count() {
    for each in @from(origin) {
      starts[destination_of(each)] -= 1
      cells[starts[destination_of(each)]] = cell(u16(origin), trips_of(each))
    }
  }

  Rows { starts, cells }
}

// A table's trips, and how many of them go from each station and to each.
pub data Totals { trips: TableTrips, origins: List<u32>, destinations: List<u32> }

// A copy shares the rows, so it's cheap to hand to another day or thread.
pub data Table { hour: Hour, rows: Frozen<Rows>, totals: Totals }

pub fn Table.new(hour: Hour, take rows: Rows) -> Table {
  var origins = List.filled(rows.station_count(), u32(0))
  var destinations = List.filled(rows.station_count(), u32(0))
  for origin, edit total in origins {
    var sum = 0
    for each in rows.from(origin) {
      sum += trips_of(each)
      destinations[destination_of(each)] += trips_of(each)
    }

    total = u32(sum)
  }

  trips = origins.sum(total => Int(total))
  Table { hour, rows: Frozen.of(rows), totals: Totals { trips, origins, destinations } }
}

pub fn fits(table: day.Table) -> Bool {
  table.trips() <= max_table_trips and table.cells.all(each => each.trips <= max_count)
}

// The table has to fit.
pub fn Table.from_wide(table: day.Table, station_count: Size) -> Table {
  var starts = List<u32>()
  for at, each in table.cells { starts.grow_to(each.origin + 1, u32(at)) }
  starts.grow_to(station_count + 1, u32(table.cells.size))
  cells = table.cells.map(each => cell(u16(each.destination), u16(each.trips)))
  Table(table.hour, Rows { starts, cells })
}

pub fn Table.to_wide(self) -> day.Table {
  var cells = List<day.Cell>()
  for origin in 0..@rows.station_count() {
    for each in @rows.from(origin) {
      cells.push(day.Cell {
        origin: u32(origin),
        destination: destination_of(each),
        trips: trips_of(each),
      })
    }
  }

  day.Table { hour: @hour, cells }
}

// Moves each station to its new position, which keeps their order. One that has none takes its
// cells with it.
pub fn Table.renumbered(self, positions: [u16?], station_count: Size) -> Table {
  var starts = List<u32>(), cells = List<Cell>()
  cells.reserve(@rows.cells.size)
  for origin, position in positions {
    starts.grow_to(Int(position else continue) + 1, u32(cells.size))
    for each in @rows.from(origin) {
      cells.push(cell(positions[destination_of(each)] else continue, trips_of(each)))
    }
  }

  starts.grow_to(station_count + 1, u32(cells.size))
  Table(@hour, Rows { starts, cells })
}
