// A model of what a table's totals fix, for tables that are too large to list all their rivals.
//
// A rival has the same totals, and the same cells that are known so far. The model knows nothing of
// bounds. It finds a rival by moving one trip around a loop of unknown cells, which adds to a cell
// and takes from another in each row and column that it passes.
import random
import ./day { Cell, Table }
import ./samples { each_small_table }

// Both lists have a row at a time.
pub data Puzzle { stations: Size, counts: List<Int>, is_known: List<Bool> }

pub fn Puzzle.new(counts: [Int]) -> Puzzle {
  Puzzle { stations: counts.size.isqrt(), counts, is_known: List.filled(counts.size, false) }
}

// Many of its rows and columns run out early, and some take nearly all of the trips.
pub fn Puzzle.uneven(stations: Size, edit rng: random.Rng) -> Puzzle {
  var counts = List.filled(stations * stations, 0)
  (busy_row, busy_column) = (rng.below(stations), rng.below(stations))
  for _ in 0..1 + rng.below(1 + rng.below(4 * stations)) {
    row = if rng.below(4) == 0 { busy_row } else { rng.below(stations) }
    column = rng.choice([busy_column, stations - 1 - row, rng.below(stations)]) else 0
    counts[row * stations + column] += 1 + rng.below(2)
  }

  Puzzle(counts)
}

pub fn Puzzle.table(self) -> Table {
  cells = List.filled_by(@counts.size, at => {
    Cell { origin: u32(at / @stations), destination: u32(at % @stations), trips: @counts[at] }
  })

  Table(0, cells.filter(cell => cell.trips > 0))
}

// Returns whether a rival has more trips in this cell, for a change of 1, or fewer, for -1.
pub fn Puzzle.can_change(self, at: Int, change: Int) -> Bool {
  @loop_through(at, change) is not none
}

pub fn Puzzle.is_open(self, at: Int) -> Bool { @can_change(at, 1) or @can_change(at, -1) }

// Returns the fewest trips that any rival has in this cell.
pub fn Puzzle.least(self, at: Int) -> Int {
  var rival = copy self
  while rival.loop_through(at, -1) is some(cells) {
    for step, cell in cells {
      rival.counts[cell] += if step % 2 == 0 { -1 } else { 1 }
    }
  }

  rival.counts[at]
}

// Returns a loop that starts with this cell. Its cells change by `change` and its opposite in turn.
fn Puzzle.loop_through(self, at: Int, change: Int) -> List<Int>? {
  if @counts[at] + change < 0 { return none }

  // The search is over lines, which are the rows and then the columns. `entries` has the cell by
  // which each was reached.
  size = @stations
  var entries = List.filled(2 * size, -1), lines: List<Int> = [size + at % size]
  entries[lines[0]] = at
  while lines.pop() is some(line) {
    is_row = line < size
    for across in 0..size {
      cell = if is_row { line * size + across } else { across * size + line - size }
      next = if is_row { size + across } else { across }
      if entries[next] >= 0 or @is_known[cell] or cell == at { continue }
      if @counts[cell] + (if is_row { change } else { -change }) < 0 { continue }
      entries[next] = cell
      lines.push(next)
    }
  }

  if entries[at / size] < 0 { return none }
  var cells: List<Int> = [at], row = at / size
  loop {
    cells.push(entries[row])
    closing = entries[size + entries[row] % size]
    if closing == at { return cells }
    cells.push(closing)
    row = closing / size
  }
}

test "the loops find what a list of all the rivals does, in every table of up to 6 trips" {
  each_small_table((own, all_rivals) => {
    var puzzle = Puzzle(own), rivals = copy all_rivals
    for at, trips in own {
      expect puzzle.can_change(at, 1) == rivals.any(rival => rival[at] > trips)
      expect puzzle.least(at) == rivals.map(rival => rival[at]).min()
      puzzle.is_known[at] = true
      rivals.retain(rival => rival[at] == trips)
    }
  })
}
