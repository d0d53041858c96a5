// Estimates every cell of a dense table, from its totals, the background and a lender.
//
// A cell's weight is its two totals, times how much busier its pair usually is than its stations
// would suggest, times a lender's adjustment. Its *lift* compares that weight with those of the
// cells that come after it, so the estimate can follow whatever is really left of the totals.

import ../compact { Table, Totals }
import ./curve { least_mean }
import ./diagonals { Layout, Margins, Place }
import ./history { Visits }
import ./vectors { Floats, reciprocal, width, zeros }

// Returns the sum of the tables on a grid, counting each trip in both directions.
pub simd fn background_of(tables: [Table], layout: Layout) -> List<F32> {
  var background = List.filled(layout.size, F32(0))
  if tables.is_empty() { return background }
  var one_way = List.filled(layout.size, F32(0))
  for table in tables { layout.add(table.rows, edit one_way) }
  layout.add_both_ways(one_way, edit background, trips => trips)
  background
}

// What's expected of a table before it borrows.
pub type Baseline { background: [F32], visits: Margins, totals: Margins, doubt: F32 }

pub fn Baseline.new(background: [F32], visits: Visits, totals: Totals) -> Baseline {
  stations = visits.by_station
  Baseline {
    background,
    visits: Margins(stations, stations, visits.total),
    totals: Margins(totals.origins, totals.destinations, totals.trips),
    // A pair is taken to be ordinary until it was expected to have this many trips.
    doubt: (F32(visits.total) / F32(stations.size * stations.size)).clamp(0.0625, 1.5),
  }
}

// A vector of cells, before any lender's adjustment.
pub type Usual { pairings: Floats, weights: Floats }

pub inline fn Baseline.at(self, place: Place) -> Usual {
  seen = @background[place.cell..][..width]
  (visits, totals) = (products(@visits, place), products(@totals, place))
  var pairings = zeros, weights = zeros
  for lane in 0..width {
    pairings[lane] = (seen[lane] + @doubt) * reciprocal(visits[lane] + @doubt)
    weights[lane] = pairings[lane] * totals[lane]
  }

  Usual { pairings, weights }
}

inline fn products(margins: Margins, place: Place) -> Floats {
  (rows, columns) = (margins.rows[place.row..][..width], margins.columns[place.column..][..width])
  var all = zeros
  for lane in 0..width { all[lane] = rows[lane] * columns[lane] }
  all
}

// A lender's table on a grid. An empty one adjusts nothing.
pub data Lent { counts: List<u16>, totals: Margins }

// Moves each weight toward how much busier its pair was in the lender than the lender's own totals
// would suggest. It goes at most halfway, and less for a cell that was expected to have few trips.
pub inline fn Lent.adjust(self, usual: Usual, place: Place) -> Floats {
  (counts, totals) = (@counts[place.cell..][..width], products(@totals, place))
  var weights = zeros
  for lane in 0..width {
    padded = usual.pairings[lane].mul_add(totals[lane], 1.0)
    weights[lane] = usual.weights[lane] * (F32(counts[lane]) + padded) / (padded - 0.5)
  }

  weights
}

// For each lane's cell, a sum over the rest of its row, the rest of its column, and the block from
// there to the table's last cell. All three include the cell.
pub data Rest { row: Floats, column: Floats, block: Floats }

// Those sums, part of the way through a grid. Each row has its own block.
pub type Remainders { margins: Margins, blocks: List<F32> }

// For going backward through a grid, with `add`.
pub fn Remainders.at_end(stations: Size) -> Remainders {
  Remainders { margins: Margins.zero(stations), blocks: List.filled(stations + width, F32(0)) }
}

// For going forward, with `remove`.
pub fn Remainders.at_start(totals: Totals) -> Remainders {
  var blocks = List.filled(totals.origins.size + width, F32(0)), left: Int = totals.trips
  for row, total in totals.origins {
    blocks[row] = F32(left)
    left -= total
  }

  Remainders { margins: Margins(totals.origins, totals.destinations, 1), blocks }
}

pub inline fn Remainders.at(self, place: Place) -> Rest {
  Rest {
    row: load(@margins.rows, place.row),
    column: load(@margins.columns, place.column),
    block: load(@blocks, place.row),
  }
}

inline fn load(numbers: [F32], at: Int) -> Floats {
  part = numbers[at..][..width]
  var vector = zeros
  for lane in 0..width { vector[lane] = part[lane] }
  vector
}

inline fn store(edit numbers: [F32], at: Int, vector: Floats) {
  edit part = numbers[at..][..width]
  for lane in 0..width { part[lane] = vector[lane] }
}

inline fn Remainders.set(edit self, place: Place, rest: Rest) {
  store(edit @margins.rows, place.row, rest.row)
  store(edit @margins.columns, place.column, rest.column)
  store(edit @blocks, place.row, rest.block)
}

pub inline fn Remainders.add(edit self, place: Place, cells: Floats) -> Rest {
  var rest = @at(place)
  for lane in 0..width {
    rest.row[lane] += cells[lane]
    rest.column[lane] += cells[lane]
    rest.block[lane] += rest.column[lane]
  }

  @set(place, rest)
  rest
}

pub inline fn Remainders.remove(edit self, place: Place, cells: Floats) {
  var rest = @at(place)
  for lane in 0..width {
    rest.block[lane] -= rest.column[lane]
    rest.row[lane] -= cells[lane]
    rest.column[lane] -= cells[lane]
  }

  @set(place, rest)
}

// Adds the weights to their sums, and returns their lifts.
pub inline fn Remainders.lifts(edit self, place: Place, weights: Floats) -> Floats {
  rest = @add(place, weights)
  var lifts = zeros
  for lane in 0..width {
    lifts[lane] =
      weights[lane] * rest.block[lane] / rest.row[lane].mul_add(rest.column[lane], 1e-30)
  }

  lifts
}

// What the remaining totals say of a cell: its bounds, and its mean if no pair stood out.
pub data Room { low: F32, high: F32, size: F32 }

// The sums have to be of trips.
pub inline fn Rest.room(self, lane: Int) -> Room {
  (row, column, block) = (@row[lane], @column[lane], @block[lane])
  high = min(row, column)

  // The last `min` only matters for padding cells.
  low = min(max(row + column - block, 0.0), high)
  Room { low, high, size: row * column * reciprocal(max(block, 1.0)) }
}

pub inline fn mean_of(size: F32, high: F32, lift: F32) -> F32 {
  min(size * lift, high) + least_mean
}
