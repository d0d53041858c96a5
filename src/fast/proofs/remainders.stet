// The proof that a dense table's bounds are the ones that its remaining totals give.

part of remainders

import ../diagonals { Layout }

// Nothing calls this. It goes through a table as dense.stet does, and its claim is that every lane
// gets the right bounds.
pub fn bounds_follow_the_table(table: [List<u16>], totals: Totals) -> ProofOnly<Bool> {
  proved require are_totals_of(totals, table)
  claim result

  layout = Layout(table.size)
  var left = Remainders(totals)
  spec var are_right = true
  proof starts_right(left, totals, table)
  for sum in 0..layout.diagonal_count() {
    invariant are_right and left.follows(table, sum, 0)

    diagonal = layout.diagonal(sum)
    spec first_row = max(sum - table.size + 1, 0)
    for vector in 0..diagonal.vectors() {
      invariant are_right and left.follows(table, sum, first_row + vector * width)

      place = diagonal.place(vector)
      rooms = left.rooms(place)
      proof rooms_are_right(left, table, sum, place, rooms)
      spec are_right = are_right and rooms.are_right(table, sum, place.row)

      var counts: Counts = [0; width]
      for lane in 0..width {
        counts[lane] = table.get(place.row + lane)?.get(sum - place.row - lane) else 0
      }

      spec before = left
      left.remove(place, counts)
      proof removing_follows(before, left, table, sum, place, counts)
    }
  }

  proof_only(are_right)
}

// The right bounds allow a count exactly if it fits its column, and the rest of its row fits the
// later ones. So they always allow the true count, and they meet if nothing else would do.
pub proof fn bounds_allow_what_fits(table: [List<u16>], row: Int, column: Int, count: Int) {
  require is_square(table), 0 <= row < table.size, 0 <= column < table.size
  claim (least(table, row, column) <= count <= most(table, row, column))
    == (0 <= count <= column_from(table, row, column)
      and 0 <= row_from(table, row, column) - count <= block_from(table, row, column + 1))
  claim least(table, row, column) <= cell(table, row, column) <= most(table, row, column)

  // The later columns hold the rest of this row, and the rows below it besides.
  block_by_rows(table, row, column + 1)
}

pub spec fn is_square(table: [List<u16>]) -> Bool { table.all(row => row.size == table.size) }

pub spec fn are_totals_of(totals: Totals, table: [List<u16>]) -> Bool {
  is_square(table)
    and totals.origins.size == table.size
    and totals.destinations.size == table.size
    and totals.trips == block_from(table, 0, 0)
    and every at in 0..table.size {
      totals.origins[at] == row_from(table, at, 0)
        and totals.destinations[at] == column_from(table, 0, at)
    }
}

// A table is surrounded by zeros.
pub spec fn cell(table: [List<u16>], row: Int, column: Int) -> Int {
  claim result >= 0

  if 0 <= row < table.size and 0 <= column < min(table.size, table[row].size) {
    table[row][column]
  } else {
    0
  }
}

// The trips from a cell to the end of its row, to the end of its column, and to the table's last
// cell.
pub spec fn row_from(table: [List<u16>], row: Int, column: Int) -> Int {
  decreases table.size - column
  claim result >= 0 and if row >= table.size { result == 0 }

  if column >= table.size { 0 } else { cell(table, row, column) + row_from(table, row, column + 1) }
}

pub spec fn column_from(table: [List<u16>], row: Int, column: Int) -> Int {
  decreases table.size - row
  claim result >= 0 and if column < 0 { result == 0 }

  if row >= table.size {
    0
  } else {
    cell(table, row, column) + column_from(table, row + 1, column)
  }
}

pub spec fn block_from(table: [List<u16>], row: Int, column: Int) -> Int {
  decreases table.size - column
  claim result >= 0 and if row >= table.size { result == 0 }

  if column >= table.size {
    0
  } else {
    column_from(table, row, column) + block_from(table, row, column + 1)
  }
}

pub spec fn least(table: [List<u16>], row: Int, column: Int) -> Int {
  max(row_from(table, row, column) - block_from(table, row, column + 1), 0)
}

pub spec fn most(table: [List<u16>], row: Int, column: Int) -> Int {
  min(row_from(table, row, column), column_from(table, row, column))
}

// A cell has its bounds, which are open just when they differ. Padding is fixed at zero.
spec fn Rooms.are_right(self, table: [List<u16>], sum: Int, first_row: Int) -> Bool {
  every lane in 0..width {
    if first_row + lane < table.size and first_row + lane <= sum {
      @are(
        lane,
        least(table, first_row + lane, sum - first_row - lane),
        most(table, first_row + lane, sum - first_row - lane),
      )
    } else {
      @are(lane, 0, 0)
    }
  }
}

spec fn Rooms.are(self, lane: Int, low: Int, high: Int) -> Bool {
  0 <= lane < width
    and 0 <= low <= high < 1 << 23
    and @low[lane] == F32(i32(low))
    and @high[lane] == F32(i32(high))
    and (@low[lane] < @high[lane]) == (low < high)
}

// What each function does to a lane.
pub spec fn Rooms.has_bounds(self, lane: Int, row: Int, column: Int, block: Int) -> Bool {
  if is_count(row) and is_count(column) and is_count(block) {
    @are(lane, min(max(row + column - block, 0), min(row, column)), min(row, column))
  } else {
    true
  }
}

spec fn is_count(number: Int) -> Bool { 0 <= number < 1 << 23 }

pub spec fn Remainders.has_size(self, size: Int) -> Bool {
  @rows.size == size and @columns.size == size and @blocks.size == size
}

pub spec fn Remainders.has_place(self, place: Place) -> Bool {
  place.row + width <= min(@rows.size, @blocks.size) and place.column + width <= @columns.size
}

pub spec fn Remainders.is_at_start(self, totals: Totals, done: Int) -> Bool {
  stations = totals.origins.size
  done <= stations and @has_size(stations + width) and every at in 0..stations + width {
    if at < done {
      @rows[at] == totals.origins[at]
        and totals.destinations.size >= stations - at
        and @columns[at] == totals.destinations[stations - 1 - at]
        and @blocks[at] == totals.trips - totals.origins[..at].sum()
    } else {
      @rows[at] == 0 and @columns[at] == 0 and @blocks[at] == 0
    }
  }
}

pub spec fn Remainders.has_lost(self, before: Remainders, place: Place, counts: Counts) -> Bool {
  before.has_place(place)
    and is_lowered(@rows, before.rows, place.row, counts)
    and is_lowered(@columns, before.columns, place.column, counts)
    and is_lowered(@blocks, before.blocks, place.row, before.columns[place.column..][..width])
}

spec fn is_lowered(after: [i32], before: [i32], first: Int, amounts: [i32]) -> Bool {
  after.size == before.size and every at in 0..after.size {
    after[at]
      == if first <= at < first + amounts.size {
        before[at] -% amounts[at - first]
      } else {
        before[at]
      }
  }
}

// The cells that are done are those before this diagonal, and those on it above `next_row`.
spec fn next_column(size: Int, sum: Int, next_row: Int, row: Int) -> Int {
  (sum - row + Int(row < next_row)).clamp(0, max(size, 0))
}

spec fn next_row_in(size: Int, sum: Int, next_row: Int, column: Int) -> Int {
  (sum - column + Int(sum - column < next_row)).clamp(0, max(size, 0))
}

// What's kept for each row and column is what the table has in the cells that aren't done.
spec fn Remainders.follows(self, table: [List<u16>], sum: Int, next_row: Int) -> Bool {
  size = table.size
  @has_size(size + width) and is_count(block_from(table, 0, 0)) and every at in 0..size + width {
    @rows[at] == row_from(table, at, next_column(size, sum, next_row, at))
      and @blocks[at] == block_from(table, at, next_column(size, sum, next_row, at))
      and @columns[at]
        == column_from(table, next_row_in(size, sum, next_row, size - 1 - at), size - 1 - at)
  }
}

proof fn block_by_rows(table: [List<u16>], row: Int, column: Int) {
  decreases table.size - column
  claim block_from(table, row, column)
    == row_from(table, row, column) + block_from(table, row + 1, column)

  if column < table.size { block_by_rows(table, row, column + 1) }
}

proof fn block_is_within_table(table: [List<u16>], row: Int, column: Int) {
  require 0 <= row, 0 <= column
  decreases row + column
  claim block_from(table, row, column) <= block_from(table, 0, 0)

  if row > 0 {
    block_is_within_table(table, row - 1, column)
  } else if column > 0 {
    block_is_within_table(table, row, column - 1)
  }
}

proof fn block_at_start(totals: Totals, table: [List<u16>], row: Int) {
  require are_totals_of(totals, table), 0 <= row <= table.size
  decreases row
  claim block_from(table, row, 0) == totals.trips - totals.origins[..row].sum()

  if row > 0 {
    block_by_rows(table, row - 1, 0)
    block_at_start(totals, table, row - 1)
  }
}

proof fn starts_right(left: Remainders, totals: Totals, table: [List<u16>]) {
  require are_totals_of(totals, table), left.is_at_start(totals, table.size)
  claim left.follows(table, 0, 0)

  prove every row in 0..table.size { left.blocks[row] == block_from(table, row, 0) } by {
    block_at_start(totals, table, row)
  }
}

spec fn is_on_diagonal(place: Place, size: Int, sum: Int) -> Bool {
  place.column - place.row == size - 1 - sum
}

proof fn lane_is_right(left: Remainders, table: [List<u16>], sum: Int, place: Place, lane: Int) {
  require left.follows(table, sum, place.row), left.has_place(place)
  require is_on_diagonal(place, table.size, sum), 0 <= lane < width

  row = place.row + lane
  column = sum - place.row - lane
  claim left.rows[row] == row_from(table, row, max(column, 0))
  claim left.blocks[row] == block_from(table, row, max(column, 0))
  claim left.columns[place.column + lane] == column_from(table, row, column)
  claim left.rows[row] <= left.blocks[row]
    and left.columns[place.column + lane] <= left.blocks[row]
    and is_count(left.blocks[row])

  block_by_rows(table, row, max(column, 0))
  block_is_within_table(table, row, max(column, 0))
}

proof fn rooms_are_right(
  left: Remainders,
  table: [List<u16>],
  sum: Int,
  place: Place,
  rooms: Rooms,
) {
  require left.follows(table, sum, place.row),
    left.has_place(place),
    is_on_diagonal(place, table.size, sum)
  require every lane in 0..width {
    rooms.has_bounds(
      lane,
      left.rows[place.row + lane],
      left.columns[place.column + lane],
      left.blocks[place.row + lane],
    )
  }

  claim rooms.are_right(table, sum, place.row)

  prove every lane in 0..width {
    if place.row + lane < table.size and place.row + lane <= sum {
      rooms.are(
        lane,
        least(table, place.row + lane, sum - place.row - lane),
        most(table, place.row + lane, sum - place.row - lane),
      )
    } else {
      rooms.are(lane, 0, 0)
    }
  } by {
    lane_is_right(left, table, sum, place, lane)
  }
}

proof fn removing_follows(
  before: Remainders,
  after: Remainders,
  table: [List<u16>],
  sum: Int,
  place: Place,
  counts: Counts,
) {
  require before.follows(table, sum, place.row), is_on_diagonal(place, table.size, sum)
  require after.has_lost(before, place, counts)
  require every lane in 0..width {
    counts[lane] == cell(table, place.row + lane, sum - place.row - lane)
  }

  claim after.follows(table, sum, place.row + width)
}
