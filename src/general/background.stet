// The sum of all the tables in a history. One hour's counts are too few to show much about a quiet
// pair, so a lender only adjusts what the background says.

import ../day { Table }
import ./grid { Grid }

// `pairs` has a row for each station. Like `visits`, it counts each trip in both directions.
pub type Background { pairs: List<F32>, visits: List<F32>, total: F32 = 1.0 }

pub fn Background.new(station_count: Size) -> Background {
  Background {
    pairs: List.filled(station_count * station_count, F32(0)),
    visits: List.filled(station_count, F32(0)),
  }
}

pub fn Background.add(edit self, table: Table) {
  for cell in table.cells {
    trips = F32(cell.trips)
    @pairs[cell.origin * @visits.size + cell.destination] += trips
    @pairs[cell.destination * @visits.size + cell.origin] += trips
    @visits[cell.origin] += trips
    @visits[cell.destination] += trips
  }

  @total += 2.0 * F32(table.trips())
}

// Returns how busy the station has been, where the average is about 1.
pub fn Background.activity(self, station: Int) -> F32 {
  @visits[station] / @total * F32(@visits.size)
}

// Returns how much busier each of the grid's pairs has been than its two stations would suggest.
pub fn Background.pairings(self, grid: Grid) -> List<F32> {
  // A pair is taken to be ordinary until it was expected to have this many trips. Where most pairs
  // have had none, as in a bike share, a single trip says a lot.
  doubt = (@total / F32(@pairs.size)).clamp(0.0625, 2.0)
  shares = grid.columns.stations.map(station => @visits[station] / @total)
  var weights = List<F32>()
  weights.reserve(grid.cell_count())
  for origin in grid.rows.stations {
    seen = @pairs[origin * @visits.size..][..@visits.size]
    for column, destination in grid.columns.stations {
      weights.push((seen[destination] + doubt) / (@visits[origin] * shares[column] + doubt))
    }
  }

  weights
}
