import ../compact { Table }
import ../samples { patterned }

// Its claim is only about calls that return.
test "the walk that's proved gets to the end of a table" {
  stations = each(1, 16, 35)
  wide = patterned(8, 1, stations)
  counts = wide.cells.chunks(stations).map(row => row.map(each => u16(each.trips)))
  expect bounds_follow_the_table(counts, Table.from_wide(wide, stations).totals) succeeds
}
