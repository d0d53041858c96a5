// The trips that are left in each column of a table, with running sums that are quick to search and
// to update.

import masks

pub const block_size = 32
type Sums = [u32; block_size]

// `left` is padded to whole blocks. `within` has the trips before each column in its block, and
// `blocks` those before each block.
pub type Columns {
  pub readonly left: List<u32>,
  pub readonly total: u32,
  within: List<Sums>,
  blocks: List<Sums>,
}

pub fn Columns.new(totals: [u32]) -> Columns {
  claim every column, trips in result.left { trips == (totals.get(column) else 0) }
  claim result.left.size >= totals.size

  var within = List.filled(totals.size.ceil_div(block_size), [u32(0); block_size])
  var blocks = List.filled(within.size.ceil_div(block_size), [u32(0); block_size]), total: u32 = 0
  for block in 0..blocks.size * block_size {
    blocks[block / block_size][block % block_size] = total
    if block >= within.size { continue }
    part = totals.chunk_up_to(block, block_size)
    var sum: u32 = 0
    for at, edit before in within[block] {
      before = sum
      if at < part.size { sum += part[at] }
    }

    total += sum
  }

  var left = copy totals
  left.grow_to(within.size * block_size, 0)
  Columns { left, total, within, blocks }
}

// Returns the trips that are left in the columns before this one.
pub inline fn Columns.before(self, column: u16) -> u32 {
  block = column / block_size
  @blocks[block / block_size][block % block_size] + @within[block][column % block_size]
}

// With the trips that are left numbered from zero, returns the column that has this one.
pub inline fn Columns.holding(self, trip: u32) -> u16 {
  require trip < @total

  var block = -1
  for sums in @blocks { block += count_up_to(sums, trip) }
  rest = trip - @blocks[block / block_size][block % block_size]
  u16(block * block_size + count_up_to(@within[block], rest) - 1)
}

inline fn count_up_to(sums: Sums, limit: u32) -> Int {
  masks.bitmask_x32(at => sums[at] <= limit).count_ones()
}

pub inline fn Columns.remove(edit self, column: u16, trips: u32) {
  claim column < @left.size and @left.size == (old @left).size
  claim every other, left in @left {
    left == (old @left)[other] - if other == column { trips } else { 0 }
  }

  @left[column] -= trips
  @total -= trips
  block = i32(column / block_size)
  lower_after(edit @within[block], i32(column % block_size), trips)
  for at, edit sums in @blocks { lower_after(edit sums, block - i32(at * block_size), trips) }
}

inline fn lower_after(edit sums: Sums, after: i32, trips: u32) {
  for at in 0..block_size {
    sums[at] -= if i32(at) > after { trips } else { 0 }
  }
}

test "the sums follow what's left" (removed: List<u16>) {
  var left = List.filled_by(each(1, 32, 1100), column => u32((column + 2) % 3))
  var columns = Columns(left)
  for number in removed {
    column = u16(number % left.size)
    columns.remove(column, min(left[column], 1))
    left[column] -= min(left[column], 1)
  }

  var sum: u32 = 0
  for column, trips in left {
    expect columns.before(u16(column)) == sum
    for trip in 0..trips { expect columns.holding(sum + u32(trip)) == column }
    sum += trips
  }

  expect columns.left[..left.size] == left and columns.total == sum
}
