// Lays a square table out by its diagonals, from the top left corner to the bottom right.
//
// A cell's bounds depend only on the cells above it and to its left. So the cells of one diagonal,
// where the row and the column have a fixed sum, can all be coded at once.

import masks
import cpu/filters
import ../compact { Rows, destination_of, trips_of }
import ./vectors { width }

// A grid is a list with a place for each cell, at `bases[row + column] + row`. Each diagonal is
// padded to whole vectors, and one more vector comes before them all.
pub type Layout { pub readonly stations: Stations, pub readonly size: Size, bases: List<u32> }

type Stations = Int where 1 <= it <= compact.max_stations

pub fn Layout.new(stations: Stations) -> Layout {
  var bases = List<u32>(), size: Size = width
  for sum in 0..2 * stations - 1 {
    bases.push(u32(size - first_row(sum, stations)))
    size += cell_count(sum, stations).round_up(width)
  }

  bases.grow_by(width, 0)
  Layout { stations, size, bases }
}

inline fn first_row(sum: Size, stations: Stations) -> Int { max(sum - stations + 1, 0) }
inline fn cell_count(sum: Size, stations: Stations) -> Int { min(sum + 1, 2 * stations - 1 - sum) }

pub fn Layout.diagonal_count(self) -> Int { 2 * @stations - 1 }
pub fn Layout.most_vectors(self) -> Size { @stations.ceil_div(width) }

// Where a vector starts in a grid, and in the two lists of a Margins.
pub data Place { cell: Index, row: Index, column: Index }
type Index = Int where 0 <= it < 1 << 40

pub data Diagonal { first: Place, cells: u16 }

pub inline fn Layout.diagonal(self, sum: Size) -> Diagonal {
  row = first_row(sum, @stations)
  first = Place { cell: @bases[sum] + row, row, column: max(@stations - 1 - sum, 0) }
  Diagonal { first, cells: u16(cell_count(sum, @stations)) }
}

pub inline fn Diagonal.vectors(self) -> Int { (Int(@cells) + width - 1) / width }

pub inline fn Diagonal.place(self, vector: Int) -> Place {
  skipped = vector * width
  Place { cell: @first.cell + skipped, row: @first.row + skipped, column: @first.column + skipped }
}

// A number for each row and each column. A diagonal meets the columns in reverse, so they're kept
// that way. Both lists end in zeros, which is what a padding cell finds in one or the other.
pub data Margins { rows: List<F32>, columns: List<F32> }

pub fn Margins.zero(stations: Size) -> Margins {
  Margins {
    rows: List.filled(stations + width, F32(0)),
    columns: List.filled(stations + width, F32(0)),
  }
}

// A row's number times a column's is the trips that their cell would have if no pair stood out.
pub simd fn Margins.new(origins: [u32], destinations: [u32], trips: Int) -> Margins {
  var margins = Margins.zero(origins.size)
  share = 1.0 / F32(max(trips, 1))
  for at, edit row in margins.rows[..origins.size] { row = F32(origins[at]) * share }
  edit columns = margins.columns[..destinations.size]
  for at, edit column in columns { column = F32(destinations[at]) }
  columns.reverse()
  margins
}

pub fn Layout.lay_out(self, rows: Rows, is_reversed: Bool) -> List<u16> {
  var grid = List.filled(@size, u16(0))
  for origin in 0..@stations {
    bases = @bases[origin..]
    for cell in rows.from(origin) {
      destination = Int(destination_of(cell))
      grid[bases[destination] + if is_reversed { destination } else { origin }] = trips_of(cell)
    }
  }

  grid
}

// Returns the cells that aren't zero.
pub simd fn Layout.rows_of(self, grid: [u32]) -> Rows {
  var count: u32 = 0
  for trips in grid { count += min(trips, 1) }
  var cells = List.filled(count + width, u32(0)), starts: List<u32> = [0], end = 0
  for origin in 0..@stations {
    for first in 0..@stations by width {
      bases = @bases[origin + first..][..width]
      var found = [u32(0); width]
      for lane in 0..width { found[lane] = grid[bases[lane] + origin] }
      in_row = (u64(1) << min(@stations - first, width)) - 1
      wanted = masks.bitmask_x16(lane => found[lane] != 0) & in_row
      for lane in 0..width { found[lane] |= (u32(first) + u32(lane)) << 16 }
      end = filters.append_selected_u32(found, wanted, edit cells, end)
    }

    starts.push(u32(end))
  }

  cells.truncate(end)
  Rows { starts, cells }
}

// Adds each of a grid's cells to `sums`, both at its own place and with its direction reversed.
pub inline fn Layout.add_both_ways<T: Plain>(
  self,
  grid: [T],
  edit sums: [F32],
  value: fn(T) -> F32,
) {
  for sum in 0..@diagonal_count() {
    diagonal = @diagonal(sum)
    for vector in 0..diagonal.vectors() {
      own = grid[diagonal.place(vector).cell..][..width]
      opposite = grid[diagonal.first.cell + diagonal.cells - (vector + 1) * width..][..width]
      var mirrored = vectors.zeros
      for lane in 0..width { mirrored[lane] = value(opposite[lane]) }
      edit part = sums[diagonal.place(vector).cell..][..width]
      for lane in 0..width { part[lane] += value(own[lane]) + mirrored[width - 1 - lane] }
    }
  }
}
