// Codes the cells of tables in which many pairs have trips, a diagonal at a time.
//
// A table has its spread, the option that predicts its cells, and then the cells.

import ../compact { Rows, Table, Totals, max_count }
import ../day { Hour }
import ../lenders { Lender }
import ../range_coder { Corrupt }
import ../uniform { read_uniform, write_uniform }
import ./curve { Curve, slope_for }
import ./diagonals { Layout, Margins, Place }
import ./estimates { Baseline, Lent, Remainders, Rest, mean_of }
import ./history { History, cheapest }
import ./lanes { Forecast, Forecasts, Meter, Outcomes, Reader, Writer }
import ./spread { Evidence, Spread }
import ./vectors { Floats, width, zeros }

// What both the encoder and the decoder know before each table. `lent` saves laying a lender out
// again, and `lifts` is scratch space.
pub type Model {
  layout: Layout,
  background: List<F32>,
  lent: Map<Lender?, Lent> = Map(),
  lifts: List<Floats> = [],
}

pub fn Model.new(stations: Size, key_day: [Table]) -> Model {
  layout = Layout(stations)
  Model { background: estimates.background_of(key_day, layout), layout }
}

pub fn Model.write(
  edit self,
  table: Table,
  options: [Lender?],
  history: History,
  edit writer: Writer,
) {
  @lend(options, options, history)
  grid = @layout.lay_out(table.rows, false)
  subject = Subject {
    layout: @layout,
    baseline: Baseline(@background, history.visits, table.totals),
  }

  lent = options.map(option => Loan { lent: @lent.get(option) else panic("it was just laid out") })
  spread = subject.measure_spread(grid, lent[min(1, lent.size - 1)].lent)
  chosen = cheapest(subject.costs(grid, lent, spread))

  spread.write(edit writer.side)
  write_uniform(chosen, options.size - 1, edit writer.side)
  subject.find_lifts(lent[chosen].lent, edit @lifts)
  write_cells(
    grid,
    Plan { layout: @layout, totals: table.totals, lifts: @lifts, spread },
    edit writer,
  )
  @add(table.hour, grid, table.totals)
}

pub fn Model.read(
  edit self,
  hour: Hour,
  totals: Totals,
  options: [Lender?],
  history: History,
  edit reader: Reader,
) -> (Rows, Lender?) {
  spread = Spread.read(edit reader.side)
  option = options[read_uniform(options.size - 1, edit reader.side)]
  @lend([option], options, history)
  subject = Subject { layout: @layout, baseline: Baseline(@background, history.visits, totals) }
  subject.find_lifts(@lent.get(option) else panic("it was just laid out"), edit @lifts)
  grid = read_cells(Plan { layout: @layout, totals, lifts: @lifts, spread }, edit reader)
  rows = @layout.rows_of(grid)
  @add(hour, grid, totals)
  (rows, option)
}

// Lays out the lenders that are wanted, and forgets those that are no longer permitted.
fn Model.lend(edit self, wanted: [Lender?], permitted: [Lender?], history: History) {
  @lent.retain((option, _) => permitted.has(option))
  for option in wanted {
    if not @lent.has(option) { @lent[option] = lay_out(option, history, @layout) }
  }
}

fn lay_out(option: Lender?, history: History, layout: Layout) -> Lent {
  lender = option else return Lent {
    counts: List.filled(layout.size, u16(0)),
    totals: Margins.zero(layout.stations),
  }

  totals = history.lent_totals(lender)
  Lent {
    counts: layout.lay_out(history.find(lender).rows, lender is :reversed(_)),
    totals: Margins(totals.origins, totals.destinations, totals.trips),
  }
}

simd fn Model.add(edit self, hour: Hour, take counts: List<u16>, totals: Totals) {
  @layout.add_both_ways(counts, edit @background, trips => F32(trips))
  @lent[:earlier(hour)] = Lent {
    counts,
    totals: Margins(totals.origins, totals.destinations, totals.trips),
  }
}

data Subject { layout: read Layout, baseline: Baseline }
data Loan { lent: read Lent }

// Visits the vectors of the last few diagonals, from the end of the grid.
inline fn Subject.sweep_back(self, diagonals: Int, visit: fn(Place)) {
  for sum in reverse max(@layout.diagonal_count() - diagonals, 0)..@layout.diagonal_count() {
    diagonal = @layout.diagonal(sum)
    for vector in 0..diagonal.vectors() { visit(diagonal.place(vector)) }
  }
}

inline fn counts_at(grid: [u16], place: Place) -> Floats {
  part = grid[place.cell..][..width]
  var counts = zeros
  for lane in 0..width { counts[lane] = F32(part[lane]) }
  counts
}

// A corner of the table is enough to measure with.
simd fn Subject.measure_spread(self, grid: [u16], lent: Lent) -> Spread {
  var trips = Remainders.at_end(@layout.stations), weights = Remainders.at_end(@layout.stations)
  var evidence = Evidence.new()
  @sweep_back(24 + @layout.stations / 5, place => {
    counts = counts_at(grid, place)
    rest = trips.add(place, counts)
    lifts = weights.lifts(place, lent.adjust(@baseline.at(place), place))
    for lane in 0..width {
      room = rest.room(lane)
      evidence.add(lane, counts[lane], mean_of(room.size, room.high, lifts[lane]), room.size)
    }
  })

  evidence.spread()
}

data Trial { weights: Remainders, lifts: Floats = zeros, meter: Meter = Meter.new() }

// Prices every cell against the very curve that each lender would have it written with.
simd fn Subject.costs(self, grid: [u16], loans: [Loan], spread: Spread) -> List<Int> {
  var trips = Remainders.at_end(@layout.stations), outcomes = Outcomes.new()
  var trials = List.filled(loans.size, Trial { weights: trips })
  @sweep_back(@layout.diagonal_count(), place => {
    usual = @baseline.at(place)
    for at, edit trial in trials {
      trial.lifts = trial.weights.lifts(place, loans[at].lent.adjust(usual, place))
    }

    counts = counts_at(grid, place)
    rest = trips.add(place, counts)
    var sizes = zeros, highs = zeros, slopes = zeros
    for lane in 0..width {
      room = rest.room(lane)
      outcomes.set(lane, counts[lane], room.low, room.high)
      (sizes[lane], highs[lane], slopes[lane]) =
        (room.size, room.high, slope_for(spread, room.size))
    }

    for edit trial in trials {
      for lane in 0..width {
        mean = mean_of(sizes[lane], highs[lane], trial.lifts[lane])
        trial.meter.add(lane, Curve(mean, slopes[lane], spread), outcomes)
      }
    }
  })

  trials.map(trial => trial.meter.cost())
}

simd fn Subject.find_lifts(self, lent: Lent, edit lifts: List<Floats>) {
  var weights = Remainders.at_end(@layout.stations)
  lifts.grow_to(@layout.size / width, zeros)
  @sweep_back(@layout.diagonal_count(), place => {
    lifts[place.cell / width] = weights.lifts(place, lent.adjust(@baseline.at(place), place))
  })
}

// All that's needed to forecast a table's cells.
data Plan { layout: read Layout, totals: read Totals, lifts: [Floats], spread: Spread }

// Writing and reading share this walk, so that they always make the same forecasts. It gives `code`
// a diagonal's start in the grid and its forecasts, to fill in the counts.
inline fn Plan.walk<E>(self, code: fn(Int, [Forecasts], edit [Floats]) fails E) {
  var left = Remainders.at_start(@totals)
  var all_forecasts = List.filled(@layout.most_vectors(), Forecasts.new())
  var all_counts = List.filled(@layout.most_vectors(), zeros)
  for sum in 0..@layout.diagonal_count() {
    diagonal = @layout.diagonal(sum)
    edit forecasts = all_forecasts[..diagonal.vectors()]
    for vector, edit lanes in forecasts {
      place = diagonal.place(vector)
      (rest, lifts) = (left.at(place), @lifts[place.cell / width])
      for lane in 0..width {
        room = rest.room(lane)
        mean = mean_of(room.size, room.high, lifts[lane])
        curve = Curve(mean, slope_for(@spread, room.size), @spread)
        lanes.set(lane, Forecast { low: room.low, high: room.high, curve })
      }
    }

    edit counts = all_counts[..diagonal.vectors()]
    code(diagonal.first.cell, forecasts, edit counts)
    for vector, lanes in counts { left.remove(diagonal.place(vector), lanes) }
  }
}

simd fn write_cells(grid: [u16], plan: Plan, edit writer: Writer) {
  plan.walk((start, forecasts, edit counts) => {
    for vector, edit lanes in counts {
      part = grid[start + vector * width..][..width]
      for lane in 0..width { lanes[lane] = F32(part[lane]) }
    }

    writer.write(forecasts, counts)
  })
}

simd fn read_cells(plan: Plan, edit reader: Reader) -> List<u16> {
  var grid = List.filled(plan.layout.size, u16(0)), greatest = zeros
  plan.walk((start, forecasts, edit counts) => {
    reader.read(forecasts, edit counts)
    for vector, lanes in counts {
      edit part = grid[start + vector * width..][..width]
      for lane in 0..width { greatest[lane] = max(greatest[lane], lanes[lane]) }
      for lane in 0..width { part[lane] = u16(lanes[lane].to_int_clamped(0, max_count)) }
    }
  })

  if greatest.any(count => count > F32(max_count)) { fail Corrupt {} }
  grid
}
