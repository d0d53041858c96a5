import random
import ../compact { Table }
import ../rivals { Puzzle }

// A real table only uses up the tags after eight million partners.
test "a row's partners each get one position, even when the tags run out and start again" (
  seed: u32,
) {
  var rng = random.new(seed), familiar = Familiar(40)
  seen = Puzzle.uneven(40, edit rng)
  table = Table.from_wide(seen.table(), 40)
  familiar.report(table.rows)
  var walk = Walk<1>(Memory(familiar), table.totals)
  walk.first_tag = (1 << 31) - 256 * u32(1 + rng.below(table.rows.cells.size))
  for origin in 0..40 {
    walk.start_row(u16(origin), 1, [MarkedRows { mark: 1, rows: table.rows }])
    for column in u16(0)..40 {
      has_trips = seen.counts[origin * 40 + column] + seen.counts[column * 40 + origin] > 0
      position = walk.position_of(column)
      expect (position >= 40) == has_trips and position < walk.cursor
      expect walk.column_at(position) == column
    }
  }
}
