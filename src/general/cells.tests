import ../day { Table }
import ./grid { Totals }
import ../range_coder { Encoder, Share }

// Makes a table of three stations from its counts, a row at a time.
fn table_of(counts: [Int]) -> Table {
  var cells = List<Cell>()
  for at, trips in counts {
    if trips > 0 {
      cells.push(Cell { origin: u32(at / 3), destination: u32(at % 3), trips })
    }
  }

  Table(0, cells)
}

fn plain_estimates(grid: Grid) -> List<F32> {
  grid.estimates(List.filled(grid.cell_count(), F32(1)))
}

fn write_table<S: Sink>(table: Table, edit sink: S) {
  grid = Grid(Totals.of(table, 3))
  var spreads = Spreads.new()
  write(grid.counts_of(table), grid, plain_estimates(grid), edit spreads, edit sink)
}

type Count = Int where 0 <= it <= 100_000_000_000_000_000

test "every cell comes back" (counts: [Count; 9]) {
  table = table_of(counts.map(count => Int(count)))
  if table.cells.is_empty() { return }
  var encoder = Encoder.new()
  write_table(table, edit encoder)
  bytes = encoder.finish()

  grid = Grid(Totals.of(table, 3))
  var decoder = Decoder.new(bytes), spreads = Spreads.new()
  restored = read(grid, plain_estimates(grid), edit spreads, edit decoder)
  decoder.finish()
  expect Table(0, restored) == table
}

data StepCounter { steps: Int = 0 }

StepCounter is Sink {
  fn put(edit self, _share: Share) { @steps += 1 }
}

// The model knows nothing of bounds. A cell is open if another table has the same totals and the
// same cells before it, but a different count there.
test "a cell takes a step exactly if the totals leave it open, in every table of up to 6 trips" {
  var counts: List<List<Int>> = [[]]
  for _ in 0..9 {
    counts = counts.flat_map(start => List.filled_by(7 - start.sum(), trips => start + [trips]))
  }

  var groups = Map<List<Trips>, List<Table>>()
  for table in counts[1..].map(each => table_of(each)) {
    totals = Totals.of(table, 3)
    groups.get_or_insert(totals.origins + totals.destinations, []).push(table)
  }

  for _, tables in groups {
    grid = Grid(Totals.of(tables[0], 3))
    rivals = tables.map(table => grid.counts_of(table))
    for index, own in rivals {
      var open = 0, counter = StepCounter {}
      for at in 0..own.size {
        open += Int(rivals.any(rival => rival[..at] == own[..at] and rival[at] != own[at]))
      }

      write_table(tables[index], edit counter)
      expect counter.steps == open
    }
  }
}
