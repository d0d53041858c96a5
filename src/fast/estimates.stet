// Estimates every cell of a dense table, from its totals, the background and a lender.
//
// A cell's *pairing* is how much busier its pair usually is than its stations would suggest, and
// its weight is that times its two totals. Its *lift* compares that weight with those of the cells
// that come after it, so the estimate can follow whatever is really left of the totals. A lender
// then adjusts it.

import ../compact { Table, Totals }
import ./curve { least_mean }
import ./diagonals { Layout, Margins, Place }
import ./history { Visits }
import ./remainders { Rooms }
import ./vectors { Floats, lesser, reciprocal, rough_reciprocal, width, zeros }

// What's expected of a vector of cells before they borrow. To stay in the cache, a lane has the top
// half of its lift's bits, and then the top half of its pairing's.
pub type Usual { lanes: [u32; width] }

pub inline fn Usual.at(grid: [u32], place: Place) -> Usual {
  part = grid[place.cell..][..width]
  var lanes = [u32(0); width]
  for lane in 0..width { lanes[lane] = part[lane] }
  Usual { lanes }
}

inline fn Usual.lift(self, lane: Int) -> F32 { F32.from_bits(@lanes[lane]) }
inline fn Usual.pairing(self, lane: Int) -> F32 { F32.from_bits(@lanes[lane] <<% 16) }

// Fills a grid with what's usual.
pub simd fn find_usual(
  totals: Totals,
  background: [F32],
  visits: Visits,
  layout: Layout,
  edit usual: [u32],
) {
  visited = Margins(visits.by_station, visits.by_station, visits.total)
  margins = Margins(totals.origins, totals.destinations, totals.trips)

  // A pair is taken to be ordinary until it was expected to have this many trips.
  doubt = (F32(visits.total) / F32(layout.stations.pow(2))).clamp(0.0625, 1.5)
  var sums = Sums(layout.stations)
  var all_pairings = List.filled(layout.most_vectors(), zeros)
  for sum in reverse 0..layout.diagonal_count() {
    diagonal = layout.diagonal(sum)
    edit pairings = all_pairings[..diagonal.vectors()]
    for vector, edit lanes in pairings {
      place = diagonal.place(vector)
      background.prefetch(place.cell - 2 * layout.stations)
      (seen, expected) = (background[place.cell..][..width], products(visited, place))
      for lane in 0..width {
        lanes[lane] = (seen[lane] + doubt) * reciprocal(expected[lane] + doubt)
      }
    }

    for vector, lanes in pairings {
      place = diagonal.place(vector)
      var weights = products(margins, place)
      for lane in 0..width { weights[lane] *= lanes[lane] }
      rest = sums.add(place, weights)
      edit packed = usual[place.cell..][..width]
      for lane in 0..width {
        lift = weights[lane] * rest.block[lane] / rest.row[lane].mul_add(rest.column[lane], 1e-30)
        packed[lane] = ((lift + least_mean).bits() & 0xffff_0000) | (lanes[lane].bits() >> 16)
      }
    }
  }
}

inline fn products(margins: Margins, place: Place) -> Floats {
  (rows, columns) = (margins.rows[place.row..][..width], margins.columns[place.column..][..width])
  var all = zeros
  for lane in 0..width { all[lane] = rows[lane] * columns[lane] }
  all
}

// A lender's table on a grid. An empty one adjusts nothing.
pub data Lent { counts: List<u16>, totals: Margins }

// Returns the means of a vector of cells, if they borrow nothing.
pub inline fn Usual.means(self, rooms: Rooms) -> Floats {
  var means = zeros
  for lane in 0..width {
    means[lane] = lesser(rooms.size[lane] * @lift(lane), rooms.high[lane]) + least_mean
  }

  means
}

// Moves each mean toward how much busier its pair was in the lender than the lender's own totals
// would suggest. It goes at most halfway, and less for a cell that was expected to have few trips.
pub inline fn Lent.adjust(self, means: Floats, usual: Usual, place: Place) -> Floats {
  @counts.prefetch(place.cell + 16 * width)
  (counts, totals) = (@counts[place.cell..][..width], products(@totals, place))
  var adjusted = zeros
  for lane in 0..width {
    half = 0.5 * means[lane]
    expected = usual.pairing(lane).mul_add(totals[lane], 0.5)
    adjusted[lane] = ((F32(counts[lane]) + 0.5) * half).mul_add(rough_reciprocal(expected), half)
  }

  adjusted
}

// For each lane's cell, a sum over the rest of its row, the rest of its column, and the block from
// there to the table's last cell. All three include the cell.
data Rest { row: Floats, column: Floats, block: Floats }

// Those sums, part of the way backward through a grid. Each row has its own block.
type Sums { margins: Margins, blocks: List<F32> }

fn Sums.new(stations: Size) -> Sums {
  Sums { margins: Margins.zero(stations), blocks: List.filled(stations + width, F32(0)) }
}

inline fn Sums.at(self, place: Place) -> Rest {
  Rest {
    row: load(@margins.rows, place.row),
    column: load(@margins.columns, place.column),
    block: load(@blocks, place.row),
  }
}

inline fn load(numbers: [F32], at: Int) -> Floats {
  part = numbers[at..][..width]
  var vector = zeros
  for lane in 0..width { vector[lane] = part[lane] }
  vector
}

inline fn store(edit numbers: [F32], at: Int, vector: Floats) {
  edit part = numbers[at..][..width]
  for lane in 0..width { part[lane] = vector[lane] }
}

inline fn Sums.set(edit self, place: Place, rest: Rest) {
  store(edit @margins.rows, place.row, rest.row)
  store(edit @margins.columns, place.column, rest.column)
  store(edit @blocks, place.row, rest.block)
}

inline fn Sums.add(edit self, place: Place, cells: Floats) -> Rest {
  var rest = @at(place)
  for lane in 0..width {
    rest.row[lane] += cells[lane]
    rest.column[lane] += cells[lane]
    rest.block[lane] += rest.column[lane]
  }

  @set(place, rest)
  rest
}
