import ../day { Table }
import ./grid { Totals }
import ../range_coder { Encoder, Share }
import ../samples { each_small_table, table_of }

fn plain_estimates(grid: Grid) -> List<F32> {
  grid.estimates(List.filled(grid.cell_count(), F32(1)))
}

fn write_table<S: Sink>(table: Table, edit sink: S) {
  grid = Grid(Totals.of(table, 3))
  var spreads = Spreads.new()
  write(grid.counts_of(table), grid, plain_estimates(grid), edit spreads, edit sink)
}

type Count = Int where 0 <= it <= 100_000_000_000_000_000

test "every cell comes back" (counts: [Count; 9]) {
  table = table_of(counts.map(count => Int(count)))
  if table.cells.is_empty() { return }
  var encoder = Encoder.new()
  write_table(table, edit encoder)
  bytes = encoder.finish()

  grid = Grid(Totals.of(table, 3))
  var decoder = Decoder.new(bytes), spreads = Spreads.new()
  restored = read(grid, plain_estimates(grid), edit spreads, edit decoder)
  decoder.finish()
  expect Table(0, restored) == table
}

data StepCounter { steps: Int = 0 }

StepCounter is Sink {
  fn put(edit self, _share: Share) { @steps += 1 }
}

// The model knows nothing of bounds. A cell is open if another table has the same totals and the
// same cells before it, but a different count there.
test "a cell takes a step exactly if the totals leave it open, in every table of up to 6 trips" {
  each_small_table((counts, others) => {
    grid = Grid(Totals.of(table_of(counts), 3))
    own = grid.counts_of(table_of(counts))
    rivals = others.map(other => grid.counts_of(table_of(other)))
    var open = 0, counter = StepCounter {}
    for at in 0..own.size {
      open += Int(rivals.any(rival => rival[..at] == own[..at] and rival[at] != own[at]))
    }

    write_table(table_of(counts), edit counter)
    expect counter.steps == open
  })
}
