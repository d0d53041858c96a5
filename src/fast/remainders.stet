// What's left of a dense table's totals, part of the way through its diagonals.
//
// These are integers, since the prover can't tell that sums of whole floats are exact. Nothing here
// wraps, as proofs/remainders.stet shows, and checking that as it runs would be slower.

part proofs/remainders

import ../compact { Totals }
import ./diagonals { Place }
import ./vectors { Floats, reciprocal, width, zeros }

pub type Counts = [i32; width]

// The rows and the columns are laid out as a Margins' are. Each row also has a block, which is the
// trips from its next cell to the table's last: that column and the later ones, from that row down.
pub type Remainders { rows: List<i32>, columns: List<i32>, blocks: List<i32> }

pub fn Remainders.new(totals: Totals) -> Remainders {
  claim result.is_at_start(totals, totals.origins.size)

  stations = totals.origins.size
  var rows = List.filled(stations + width, i32(0)), columns = copy rows, blocks = copy rows
  var left = i32(totals.trips)
  for at, total in totals.origins {
    (rows[at], blocks[at]) = (i32(total), left)
    columns[at] = i32(totals.destinations[stations - 1 - at])
    left -= i32(total)
  }

  Remainders { rows, columns, blocks }
}

inline fn load(numbers: [i32], at: Int) -> Counts {
  claim 0 <= at <= numbers.size - width
    and every lane in 0..width { result[lane] == numbers[at + lane] }

  part = numbers[at..][..width]
  var vector = [i32(0); width]
  for lane in 0..width { vector[lane] = part[lane] }
  vector
}

inline fn store(edit numbers: [i32], at: Int, vector: Counts) {
  claim numbers.size == (old numbers).size and every index, number in numbers {
    number == if at <= index < at + width { vector[index - at] } else { (old numbers)[index] }
  }

  edit part = numbers[at..][..width]
  for lane in 0..width { part[lane] = vector[lane] }
}

pub inline fn Remainders.remove(edit self, place: Place, counts: Counts) {
  claim @has_lost(old self, place, counts)

  var rows = load(@rows, place.row), columns = load(@columns, place.column)
  var blocks = load(@blocks, place.row)
  for lane in 0..width {
    blocks[lane] = blocks[lane] -% columns[lane]
    rows[lane] = rows[lane] -% counts[lane]
    columns[lane] = columns[lane] -% counts[lane]
  }

  store(edit @rows, place.row, rows)
  store(edit @columns, place.column, columns)
  store(edit @blocks, place.row, blocks)
}

// What the remaining totals say of each lane's cell: its bounds, and its mean if no pair stood out.
pub data Rooms { low: Floats = zeros, high: Floats = zeros, size: Floats = zeros }

pub inline fn Remainders.rooms(self, place: Place) -> Rooms {
  claim @has_place(place) and every lane in 0..width {
    result.has_bounds(
      lane,
      @rows[place.row + lane],
      @columns[place.column + lane],
      @blocks[place.row + lane],
    )
  }

  (rows, columns) = (load(@rows, place.row), load(@columns, place.column))
  blocks = load(@blocks, place.row)
  var rooms = Rooms {}
  for lane in 0..width {
    invariant every done in 0..lane {
      rooms.has_bounds(done, rows[done], columns[done], blocks[done])
    }

    (row, column, block) = (rows[lane], columns[lane], blocks[lane])
    high = min(row, column)
    rooms.high[lane] = F32(high)

    // Only a padding cell's could be above its high.
    rooms.low[lane] = F32(min(max(row +% column -% block, 0), high))
    rooms.size[lane] = F32(row) * F32(column) * reciprocal(F32(max(block, 1)))
  }

  rooms
}
