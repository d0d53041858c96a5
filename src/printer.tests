import ./day { Cell, Table }
import ./samples { monday, printed }

// The wide form is printed by plain code.
fn expect_same_as_wide(name_sizes: [Int], counts: [u16]) {
  size = name_sizes.size
  stations = List.filled_by(size, at => "{at.zero_pad(3)}{"name, ".repeat(60)[..name_sizes[at]]}")
  var cells = List<Cell>()
  for at, trips in counts.first_items(size * size) {
    if trips > 0 {
      cells.push(Cell { origin: u32(at / size), destination: u32(at % size), trips })
    }
  }

  tables: List<Table> = [Table(9, cells), Table(10, cells)]
  day = Day(monday, stations, tables)
  expect day.tables is :compact(_)
  expect printed(day) == printed(Day { ..day, tables: :wide(tables) })
}

test "a compact day prints as a wide one does" (name_sizes: [u8; 5], counts: List<u16>) {
  expect_same_as_wide(name_sizes.map(size => Int(size)), counts)
}

test "a compact day of many pieces prints as a wide one does, with names of up to three blocks" {
  expect_same_as_wide(
    List.filled_by(95, size => size),
    List.filled_by(95 * 95, at => u16(at % 1100)),
  )
}
