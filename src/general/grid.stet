// The dense part of a table: the rows and columns whose totals aren't zero.

import ../day { Cell, Table, Trips }

// The trips from each of a day's stations, and to each.
pub data Totals { origins: List<Trips>, destinations: List<Trips> }

pub fn Totals.of(table: Table, station_count: Size) -> Totals {
  var origins = List.filled(station_count, Trips(0))
  var destinations = List.filled(station_count, Trips(0))
  for cell in table.cells {
    origins[cell.origin] += cell.trips
    destinations[cell.destination] += cell.trips
  }

  Totals { origins, destinations }
}

// The stations that have trips, with the busiest last. That's where cells are fixed by the totals,
// and the busiest would have cost the most. `positions` maps a station back to its place here.
pub data Axis { stations: List<u32>, totals: List<Trips>, positions: List<u32?> }

fn Axis.new(totals: [Trips]) -> Axis {
  var stations = List.filled_by(totals.size, station => u32(station))
  stations.retain(station => totals[station] > 0)
  stations.sort_by(station => totals[station])
  var positions = List<u32?>()
  positions.grow_to(totals.size, none)
  for position, station in stations { positions[station] = u32(position) }
  Axis { totals: stations.map(station => totals[station]), stations, positions }
}

// Values on a grid are kept in one list, a row at a time.
pub data Grid { rows: Axis, columns: Axis }

pub fn Grid.new(totals: Totals) -> Grid {
  Grid { rows: Axis(totals.origins), columns: Axis(totals.destinations) }
}

pub fn Grid.width(self) -> Size { @columns.totals.size }
pub fn Grid.height(self) -> Size { @rows.totals.size }
pub fn Grid.cell_count(self) -> Size { @width() * @height() }

// Lays a table out on the grid, leaving out any cells that fall outside it.
pub fn Grid.counts_of(self, table: Table) -> List<Trips> {
  var counts = List.filled(@cell_count(), Trips(0))
  for cell in table.cells {
    row = @rows.positions[cell.origin] else continue
    column = @columns.positions[cell.destination] else continue
    counts[row * @width() + column] = cell.trips
  }

  counts
}

pub fn Grid.cell(self, row: Int, column: Int, trips: Trips) -> Cell {
  Cell { origin: @rows.stations[row], destination: @columns.stations[column], trips }
}

const fitting_rounds = 3

// Scales the rows and columns of positive weights in turn, so that their sums come close to the
// targets. This is iterative proportional fitting, which keeps the weights' pairings.
pub simd fn fit(edit weights: [F32], row_targets: [F32], column_targets: [F32]) {
  require weights.size == row_targets.size * column_targets.size

  width = column_targets.size
  var scales = List.filled(width, F32(1)), sums = List.filled(width, F32(0))
  for _ in 0..fitting_rounds {
    sums.fill(0.0)
    for index, target in row_targets {
      edit row = weights[index * width..][..width]
      scale = target / dot(row, scales)
      for column in 0..width {
        row[column] *= scale
        sums[column] += row[column]
      }
    }

    for column in 0..width { scales[column] = column_targets[column] / sums[column] }
  }

  for index in 0..row_targets.size {
    edit row = weights[index * width..][..width]
    for column in 0..width { row[column] *= scales[column] }
  }
}

// Turns weights into an estimate of each cell, by fitting them to the grid's totals.
pub fn Grid.estimates(self, take weights: List<F32>) -> List<F32> {
  fit(edit weights, @rows.totals.map(n => F32(n)), @columns.totals.map(n => F32(n)))
  weights
}

// The order of these additions is part of the archive's format, so it can't be left to a library.
inline fn dot(a: [F32], b: [F32]) -> F32 {
  require a.size == b.size

  var lanes = [F32(0); 8], at: Size = 0
  while at + 8 <= a.size {
    for lane in 0..8 { lanes[lane] += a[at + lane] * b[at + lane] }
    at += 8
  }

  var sum = F32(0)
  for index in at..a.size { sum += a[index] * b[index] }
  for lane in 0..4 { sum += lanes[lane] + lanes[lane + 4] }
  sum
}
