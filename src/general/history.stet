// What earlier tables say about the next one. The encoder and the decoder keep the same history.

import ./background { Background }
import ../day { Cell, Day, Hour, Table }
import ./grid { Grid, Totals, fit }
import ../lenders { Lender, Summary }

// How far a lender's cells are believed. A cell moves the estimate halfway to itself if it was
// expected to have `doubt` trips, and further if more.
pub table Trust | doubt: F32 {
  light         | 24.0
  heavy         | 3.0
}

pub data TrustedLender { lender: Lender, trust: Trust }

data Seen { table: Table, totals: Totals }

pub type History {
  pub readonly station_count: Size,
  background: Background,
  key_day: List<Seen> = [],
  today: List<Seen> = [],
}

pub fn History.new(station_count: Size) -> History {
  History { station_count, background: Background(station_count) }
}

// Returns what's known at the start of a day that has these stations.
pub fn History.at_dawn(stations: [Text], key_day: read Day?) -> History {
  var history = History(stations.size)
  key = key_day else return history
  var by_name = Map<Text, u32>()
  for position, name in stations { by_name[name] = u32(position) }
  positions = key.stations.map(name => copy by_name.get(name))
  for original in key.wide_tables() {
    // A station that's idle today takes its cells with it.
    cells = original.cells.filter_map(cell => {
      origin = try positions[cell.origin]
      destination = try positions[cell.destination]
      Cell { ..cell, origin, destination }
    })

    table = Table { hour: original.hour, cells }
    history.background.add(table)
    history.key_day.push(Seen { totals: Totals.of(table, stations.size), table })
  }

  history
}

pub fn History.add(edit self, take table: Table, take totals: Totals) {
  @background.add(table)
  @today.push(Seen { table, totals })
}

fn History.lenders(self, hour: Hour) -> List<Lender> {
  today = @today.map(seen => {
    Summary { hour: seen.table.hour, trips: seen.totals.origins.sum() }
  })

  lenders.permitted(hour, today, @key_day.map(seen => seen.table.hour))
}

// Returns the ways to predict the next table's totals. The first borrows nothing.
pub fn History.total_options(self, hour: Hour) -> List<Lender?> {
  claim result.has(none) and every lender in @lenders(hour) { result.has(lender) }

  var options: List<Lender?> = [none]
  for lender in @lenders(hour) { options.push(lender) }
  options
}

// Returns the ways to predict the next table's cells. The first borrows nothing.
pub fn History.cell_options(self, hour: Hour) -> List<TrustedLender?> {
  claim result.has(none) and every lender in @lenders(hour) {
    every trust: Trust { result.has(TrustedLender { lender, trust }) }
  }

  var options: List<TrustedLender?> = [none]
  for at, lender in @lenders(hour) {
    invariant options.has(none)
    invariant every done in @lenders(hour)[..at] {
      every trust: Trust { options.has(TrustedLender { lender: done, trust }) }
    }

    for trust in Trust.all { options.push(TrustedLender { lender, trust }) }
  }

  options
}

fn History.find(self, lender: Lender) -> read Seen {
  (tables, hour) = match lender {
    :earlier(at) | :reversed(at) => (@today[..], at)
    :key_day(at) => (@key_day[..], at)
  }

  tables.first_where(seen => seen.table.hour == hour) else panic("a lender is an earlier table")
}

// In trips, what each station is given before anything is known of it, and what the background
// gives an average one. A lender's totals are added to these.
const least_weight: F32 = 0.25
const background_weight: F32 = 8.0

// Positive numbers, in proportion to the totals that are expected.
pub data TotalWeights { origins: List<F32>, destinations: List<F32> }

pub fn History.total_weights(self, option: Lender?) -> TotalWeights {
  usual = List.filled_by(@station_count, station => {
    least_weight + background_weight * @background.activity(station)
  })

  var weights = TotalWeights { origins: usual, destinations: usual }
  lender = option else return weights
  lent = @find(lender).totals
  for station in 0..@station_count {
    weights.origins[station] += F32(lent.origins[station])
    weights.destinations[station] += F32(lent.destinations[station])
  }

  if lender is :reversed(_) { swap(edit weights.origins, edit weights.destinations) }
  weights
}

// Estimates the grid's cells without a lender.
pub fn History.baseline(self, grid: Grid) -> List<F32> {
  grid.estimates(@background.pairings(grid))
}

// Scales each cell of the baseline by how much busier that pair was in the lender than the
// lender's own totals would suggest.
pub fn History.estimates(self, grid: Grid, baseline: [F32], option: TrustedLender?) -> List<F32> {
  trusted = option else return copy baseline
  lent = lay_out(@find(trusted.lender).table, grid, trusted.lender is :reversed(_))
  var weights = copy baseline
  fit(edit weights, lent.row_totals, lent.column_totals)
  reweigh(edit weights, lent.counts, baseline, trusted.trust.doubt)
  grid.estimates(weights)
}

simd fn reweigh(edit expected: [F32], counts: [F32], baseline: [F32], doubt: F32) {
  require counts.size == expected.size, baseline.size == expected.size

  for at in 0..expected.size {
    expected[at] = baseline[at] * ((counts[at] + doubt) / (expected[at] + doubt))
  }
}

// A lender's cells on another table's grid.
data Lent { counts: List<F32>, row_totals: List<F32>, column_totals: List<F32> }

// Fitting divides by sums, so no total may be zero.
const least_total: F32 = 0.01

fn lay_out(table: Table, grid: Grid, is_reversed: Bool) -> Lent {
  var counts = List.filled(grid.cell_count(), F32(0))
  var row_totals = List.filled(grid.height(), least_total)
  var column_totals = List.filled(grid.width(), least_total)
  for cell in table.cells {
    (origin, destination) = if is_reversed {
      (cell.destination, cell.origin)
    } else {
      (cell.origin, cell.destination)
    }

    row = grid.rows.positions[origin] else continue
    column = grid.columns.positions[destination] else continue
    trips = F32(cell.trips)
    counts[row * grid.width() + column] = trips
    row_totals[row] += trips
    column_totals[column] += trips
  }

  Lent { counts, row_totals, column_totals }
}
