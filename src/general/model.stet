// Codes one table after another, each in the cheapest way that the earlier ones offer.
//
// A table has its number of trips, the option that predicts its totals, its row totals, its column
// totals, the option that predicts its cells, and its cells.

import ./cells
import ../day { Hour, Table, Trips }
import ./grid { Grid, Totals }
import ./history { History, TrustedLender }
import ../lenders { Borrowed, Lender }
import ../range_coder { Corrupt, Decoder, Encoder, Meter, Sink }
import ./spreads { Spreads }
import ./totals as totals_coder
import ../uniform

// What both the encoder and the decoder know before each table.
pub type Model {
  history: History,
  total_spreads: Spreads = Spreads.new(),
  cell_spreads: Spreads = Spreads.new(),
}

pub fn Model.new(take history: History) -> Model { Model { history } }

// The options that a table was written with.
pub data Choices { totals: Lender?, cells: TrustedLender? }

pub fn Choices.lenders(self) -> Borrowed { Borrowed { totals: @totals, cells: @cells?.lender } }

// A table's cells, ready to be tried with each option.
data Subject { grid: Grid, counts: List<Trips>, baseline: List<F32> }

pub fn Model.write(edit self, table: Table, edit encoder: Encoder) {
  uniform.write_number(table.trips(), edit encoder)

  totals = Totals.of(table, @history.station_count)
  lenders = @history.total_options(table.hour)
  lender = @cheapest_for_totals(totals, lenders)
  uniform.write_uniform(lender, lenders.size - 1, edit encoder)
  @total_spreads = @write_totals(totals, lenders[lender], edit encoder)

  grid = Grid(totals)
  subject = Subject { counts: grid.counts_of(table), baseline: @history.baseline(grid), grid }
  options = @history.cell_options(table.hour)
  chosen = @cheapest_for_cells(subject, options)
  uniform.write_uniform(chosen, options.size - 1, edit encoder)
  @cell_spreads = @write_cells(subject, options[chosen], edit encoder)

  @history.add(table, totals)
}

pub fn Model.read(edit self, hour: Hour, edit decoder: Decoder) -> (Table, Choices) {
  trips = uniform.read_number(edit decoder)
  if trips == 0 or @history.station_count == 0 { fail Corrupt {} }

  lenders = @history.total_options(hour)
  lender = lenders[uniform.read_uniform(lenders.size - 1, edit decoder)]
  weights = @history.total_weights(lender)
  origins = totals_coder.read(trips, weights.origins, edit @total_spreads, edit decoder)
  destinations = totals_coder.read(trips, weights.destinations, edit @total_spreads, edit decoder)
  totals = Totals { origins, destinations }

  grid = Grid(totals)
  options = @history.cell_options(hour)
  option = options[uniform.read_uniform(options.size - 1, edit decoder)]
  estimates = @history.estimates(grid, @history.baseline(grid), option)
  table = Table(hour, cells.read(grid, estimates, edit @cell_spreads, edit decoder))

  @history.add(table, totals)
  (table, Choices { totals: lender, cells: option })
}

fn Model.cheapest_for_totals(self, totals: Totals, options: [Lender?]) -> Int {
  claim every option in options {
    @totals_cost(totals, options[result]) <= @totals_cost(totals, option)
  }

  options.find_min_by(option => @totals_cost(totals, option)) else panic("there's always an option")
}

fn Model.cheapest_for_cells(self, subject: Subject, options: [TrustedLender?]) -> Int {
  claim every option in options {
    @cells_cost(subject, options[result]) <= @cells_cost(subject, option)
  }

  options.find_min_by(option => @cells_cost(subject, option)) else panic("there's always an option")
}

// An option is priced by the same code that writes it, so the price isn't an approximation.
fn Model.totals_cost(self, totals: Totals, option: Lender?) -> Int {
  var meter = Meter.new()
  _ = @write_totals(totals, option, edit meter)
  meter.cost()
}

fn Model.cells_cost(self, subject: Subject, option: TrustedLender?) -> Int {
  var meter = Meter.new()
  _ = @write_cells(subject, option, edit meter)
  meter.cost()
}

// These two return what they've learned, which the caller keeps unless it's only a trial.
fn Model.write_totals<S: Sink>(self, totals: Totals, option: Lender?, edit sink: S) -> Spreads {
  var spreads = @total_spreads
  weights = @history.total_weights(option)
  totals_coder.write(totals.origins, weights.origins, edit spreads, edit sink)
  totals_coder.write(totals.destinations, weights.destinations, edit spreads, edit sink)
  spreads
}

fn Model.write_cells<S: Sink>(
  self,
  subject: Subject,
  option: TrustedLender?,
  edit sink: S,
) -> Spreads {
  var spreads = @cell_spreads
  estimates = @history.estimates(subject.grid, subject.baseline, option)
  cells.write(subject.counts, subject.grid, estimates, edit spreads, edit sink)
  spreads
}
