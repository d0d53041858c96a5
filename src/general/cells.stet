// Codes a table's cells, once its totals are known.
//
// Writing and reading share one walk over the grid, so that they always make the same forecasts.

import ../day { Cell, Trips }
import ./forecast { Forecast }
import ./grid { Grid }
import ../range_coder { Decoder, Sink }
import ./spreads { Spreads }

pub fn write<S: Sink>(
  counts: [Trips],
  grid: Grid,
  take estimates: List<F32>,
  edit spreads: Spreads,
  edit sink: S,
) {
  _ = walk(
    grid,
    estimates,
    edit spreads,
    (_, _, _) => {},
    (at, forecast) => {
      forecast.write(counts[at], edit sink)
      counts[at]
    },
  )
}

// Returns the cells that aren't zero, in the grid's order.
pub fn read(
  grid: Grid,
  take estimates: List<F32>,
  edit spreads: Spreads,
  edit decoder: Decoder,
) -> List<Cell> {
  var cells = List<Cell>()
  _ = walk(
    grid,
    estimates,
    edit spreads,
    (row, column, trips) => if trips > 0 { cells.push(grid.cell(row, column, trips)) },
    (_, forecast) => forecast.read(edit decoder),
  )

  cells
}

// Returns the least and the most that a cell can hold, given the trips that are left in its row, in
// its column, and in all the columns after it.
fn bounds(row_left: Trips, column_left: Trips, later_columns: Trips) -> (Trips, Trips) {
  // They allow a count exactly if it fits its column, and the rest of its row fits the later ones.
  claim every count: Trips {
    (result.0 <= count <= result.1)
      == (count <= column_left and 0 <= row_left - count <= later_columns)
  }

  (max(row_left - later_columns, 0), min(row_left, column_left))
}

data Found { row: Int, column: Int, trips: Trips }

// What's left of a total, after the cells that have been found.
spec fn left_in_row(grid: Grid, cells: [Found], row: Int) -> Int {
  (grid.rows.totals.get(row) else 0)
    - cells.sum(cell => if cell.row == row { cell.trips } else { 0 })
}

spec fn left_in_column(grid: Grid, cells: [Found], column: Int) -> Int {
  (grid.columns.totals.get(column) else 0)
    - cells.sum(cell => if cell.column == column { cell.trips } else { 0 })
}

spec fn has_untouched_rows(grid: Grid, cells: [Found], first: Int) -> Bool {
  every row in max(first, 0)..grid.rows.totals.size {
    left_in_row(grid, cells, row) == grid.rows.totals[row]
  }
}

// Asks `code` for the count of each cell that the totals leave open. It tells `found` the row,
// column and count of every cell, apart from the zeros at the end of a row. For proofs, it
// returns those cells.
inline fn walk<E>(
  grid: Grid,
  take estimates: List<F32>,
  edit spreads: Spreads,
  found: fn(Int, Int, Trips),
  code: fn(Int, Forecast) -> Trips fails E,
) -> ProofOnly<List<Found>> {
  require grid.rows.totals.sum() == grid.columns.totals.sum()

  // The cells use up every total exactly, even if they're read from damaged bytes.
  claim if succeeds {
    (every row in 0..grid.height() { left_in_row(grid, result, row) == 0 })
      and every column in 0..grid.width() { left_in_column(grid, result, column) == 0 }
  }

  spec var cells = List<Found>()
  width = grid.width()
  to_column_shares(edit estimates, width)
  var columns_left = copy grid.columns.totals
  var table_left: Trips = columns_left.sum()
  var shares = List.filled(width, F32(0))
  spreads.fade()
  for row, total in grid.rows.totals {
    invariant table_left == columns_left.sum() and table_left == grid.rows.totals[row..].sum()
    invariant has_untouched_rows(grid, cells, row)

    find_row_shares(estimates[row * width..][..width], columns_left, edit shares)
    var row_left = total, later_columns = table_left
    for column, share in shares {
      // The bounds come from what's really left of the row, the column and the later columns.
      invariant row_left == left_in_row(grid, cells, row)
        and columns_left.size == width
        and (every at in 0..width { columns_left[at] == left_in_column(grid, cells, at) })
        and later_columns == columns_left[column..].sum()

      invariant row_left <= later_columns and columns_left.sum() == table_left - total + row_left
      invariant every at in 0..row { left_in_row(grid, cells, at) == 0 }
      invariant has_untouched_rows(grid, cells, row + 1)

      if row_left == 0 { break }
      later_columns -= columns_left[column]
      (low, high) = bounds(row_left, columns_left[column], later_columns)
      var count = low
      if low < high {
        mean = F32(row_left) * share
        count = code(row * width + column, Forecast(low, high, mean, spreads.at(mean)))
        spreads.learn(mean, count)
      }

      found(row, column, count)
      spec cells += [Found { row, column, trips: count }]
      row_left -= count
      columns_left[column] -= count
    }

    table_left -= total
  }

  proof_only(cells)
}

// Divides each estimate by the sum of itself and those below it.
simd fn to_column_shares(edit estimates: [F32], width: Size) {
  var sums = List.filled(width, F32(0))
  for index in reverse 0..estimates.size / width {
    edit row = estimates[index * width..][..width]
    for column in 0..width {
      sums[column] += row[column]
      row[column] /= sums[column]
    }
  }
}

// Estimates a row from what its columns really have left, and gives each cell its share of the
// cells from there to the row's end.
fn find_row_shares(column_shares: [F32], columns_left: [Trips], edit shares: [F32]) {
  require column_shares.size == shares.size, columns_left.size == shares.size

  var sum = F32.smallest_normal()
  for column in reverse 0..shares.size {
    estimate = column_shares[column] * F32(columns_left[column])
    sum += estimate
    shares[column] = estimate / sum
  }
}
