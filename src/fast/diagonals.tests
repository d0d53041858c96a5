import ../compact { Table }
import ../samples { patterned, turned_around }
import ../day

fn holed(size: Size) -> day.Table {
  var table = patterned(8, size, size)
  table.cells.retain(cell => cell.trips % 3 > 0)
  table
}

fn grid_of(layout: Layout, rows: Rows, is_reversed: Bool) -> List<u32> {
  layout.lay_out(rows, is_reversed).map(trips => u32(trips))
}

test "a table comes back from its grid, and from a reversed one it comes back turned around" {
  size = each(1, 2, 15, 16, 17, 33)
  layout = Layout(size)
  rows = Table.from_wide(holed(size), size).rows
  expect layout.rows_of(grid_of(layout, rows, false)) == rows.value
  expect layout.rows_of(grid_of(layout, rows, true))
    == Table.from_wide(turned_around(holed(size)), size).rows.value
}

test "adding a grid both ways adds its table and the reverse" {
  size = each(1, 16, 35)
  layout = Layout(size)
  var sums = List.filled(layout.size, F32(0)), expected = List.filled(size * size, 0)
  grid = grid_of(layout, Table.from_wide(holed(size), size).rows, false)
  layout.add_both_ways(grid, edit sums, trips => F32(trips))
  for cell in holed(size).cells {
    expected[cell.origin * size + cell.destination] += cell.trips
    expected[cell.destination * size + cell.origin] += cell.trips
  }

  for at, trips in expected {
    expect sums[layout.bases[at / size + at % size] + at / size] == F32(trips)
  }
}
