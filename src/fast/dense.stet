// Codes the cells of tables in which many pairs have trips, a diagonal at a time.
//
// A table has its spread, the option that predicts its cells, and then the cells.

import masks
import ../compact { Rows, Table, Totals, max_count }
import ../day { Hour }
import ../lenders { Lender }
import ../range_coder { Corrupt }
import ../uniform { read_uniform, write_uniform }
import ./diagonals { Diagonal, Layout, Margins, Place }
import ./estimates { Lent, Remainders, Rooms, Usual, find_usual }
import ./history { History, cheapest }
import ./lanes { Forecasts, Reader, Writer, shape_curves }
import ./meter { Meter }
import ./spread { Evidence, Spread }
import ./vectors { Floats, greater, width, zeros }

// What both the encoder and the decoder know before each table. `lent` saves laying a lender out
// again, and `usual` is scratch space.
pub type Model {
  layout: Layout,
  background: List<F32>,
  lent: Map<Lender?, Lent> = Map(),
  usual: List<Usual> = [],
}

pub fn Model.new(stations: Size, key_day: [Table]) -> Model {
  layout = Layout(stations)
  Model { background: estimates.background_of(key_day, layout), layout }
}

pub fn Model.write(
  edit self,
  table: Table,
  options: [Lender?],
  history: History,
  edit writer: Writer,
) {
  @lend(options, options, history)
  grid = @layout.lay_out(table.rows, false)
  find_usual(table.totals, @background, history.visits, @layout, edit @usual)
  subject = Subject { layout: @layout, totals: table.totals, usual: @usual }
  loans = options.map(option => Loan { lent: @lent_by(option) })
  spread = subject.measure_spread(grid, loans[min(1, loans.size - 1)].lent)
  chosen = cheapest(subject.costs(grid, loans, spread))

  spread.write(edit writer.side)
  write_uniform(chosen, options.size - 1, edit writer.side)
  subject.write(grid, loans[chosen].lent, spread, edit writer)
  @add(table.hour, grid, table.totals)
}

pub fn Model.read(
  edit self,
  hour: Hour,
  totals: Totals,
  options: [Lender?],
  history: History,
  edit reader: Reader,
) -> (Rows, Lender?) {
  spread = Spread.read(edit reader.side)
  option = options[read_uniform(options.size - 1, edit reader.side)]
  @lend([option], options, history)
  find_usual(totals, @background, history.visits, @layout, edit @usual)
  grid =
    Subject { layout: @layout, totals, usual: @usual }.read(@lent_by(option), spread, edit reader)
  rows = @layout.rows_of(grid)
  @add(hour, grid, totals)
  (rows, option)
}

// Lays out the lenders that are wanted, and forgets those that are no longer permitted.
fn Model.lend(edit self, wanted: [Lender?], permitted: [Lender?], history: History) {
  @lent.retain((option, _) => permitted.has(option))
  for option in wanted {
    if not @lent.has(option) { @lent[option] = lay_out(option, history, @layout) }
  }
}

fn Model.lent_by(self, option: Lender?) -> read Lent {
  @lent.get(option) else panic("a lender is laid out before it's used")
}

fn lay_out(option: Lender?, history: History, layout: Layout) -> Lent {
  lender = option else return Lent {
    counts: List.filled(layout.size, u16(0)),
    totals: Margins.zero(layout.stations),
  }

  totals = history.lent_totals(lender)
  Lent {
    counts: layout.lay_out(history.find(lender).rows, lender is :reversed(_)),
    totals: Margins(totals.origins, totals.destinations, totals.trips),
  }
}

simd fn Model.add(edit self, hour: Hour, take counts: List<u16>, totals: Totals) {
  @layout.add_both_ways(counts, edit @background, trips => F32(trips))
  @lent[:earlier(hour)] = Lent {
    counts,
    totals: Margins(totals.origins, totals.destinations, totals.trips),
  }
}

// A table's cells, ready to be tried with each option.
data Subject { layout: read Layout, totals: read Totals, usual: [Usual] }
data Loan { lent: read Lent }

inline fn counts_at(grid: [u16], place: Place) -> Floats {
  part = grid[place.cell..][..width]
  var counts = zeros
  for lane in 0..width { counts[lane] = F32(part[lane]) }
  counts
}

// Visits the vectors of a grid's first few diagonals, with their counts.
inline fn Subject.sweep(self, grid: [u16], diagonals: Int, visit: fn(Place, Floats, Rooms, Usual)) {
  var left = Remainders.at_start(@totals)
  for sum in 0..min(diagonals, @layout.diagonal_count()) {
    diagonal = @layout.diagonal(sum)
    for vector in 0..diagonal.vectors() {
      place = diagonal.place(vector)
      (counts, rooms) = (counts_at(grid, place), left.rooms(place))
      left.remove(place, counts)
      visit(place, counts, rooms, @usual[place.cell / width])
    }
  }
}

// A corner of the table is enough to measure with.
simd fn Subject.measure_spread(self, grid: [u16], lent: Lent) -> Spread {
  var evidence = Evidence.new()
  @sweep(grid, 24 + @layout.stations / 5, (place, counts, rooms, usual) => {
    means = lent.adjust(usual.means(rooms), usual, place)
    for lane in 0..width {
      evidence.add(lane, counts[lane], means[lane], rooms.size[lane])
    }
  })

  evidence.spread()
}

// Prices every cell against the very curve that each lender would have it written with.
simd fn Subject.costs(self, grid: [u16], loans: [Loan], spread: Spread) -> List<Int> {
  var meter = Meter(loans.size, spread)
  @sweep(grid, @layout.diagonal_count(), (place, counts, rooms, usual) => {
    if masks.bitmask_x16(lane => rooms.low[lane] < rooms.high[lane]) == 0 { return }
    for lane in 0..width {
      meter.set(lane, counts[lane], rooms.low[lane], rooms.high[lane], rooms.size[lane])
    }

    means = usual.means(rooms)
    meter.add(option => loans[option].lent.adjust(means, usual, place))
  })

  meter.costs()
}

// Writing and reading share this walk, so that they always make the same forecasts. It gives `code`
// each diagonal's forecasts, to fill in the counts.
inline fn Subject.walk<E>(
  self,
  lent: Lent,
  spread: Spread,
  code: fn(Diagonal, [Forecasts], edit [Floats]) fails E,
) {
  var left = Remainders.at_start(@totals)
  var all_forecasts = List.filled(@layout.most_vectors(), Forecasts.new())
  var all_counts = List.filled(@layout.most_vectors(), zeros)
  for sum in 0..@layout.diagonal_count() {
    diagonal = @layout.diagonal(sum)
    edit forecasts = all_forecasts[..diagonal.vectors()]
    for vector, edit lanes in forecasts {
      place = diagonal.place(vector)
      (rooms, usual) = (left.rooms(place), @usual[place.cell / width])
      means = lent.adjust(usual.means(rooms), usual, place)
      for lane in 0..width {
        lanes.set(lane, rooms.low[lane], rooms.high[lane], means[lane], rooms.size[lane])
      }
    }

    shape_curves(edit forecasts, spread)
    edit counts = all_counts[..diagonal.vectors()]
    code(diagonal, forecasts, edit counts)
    for vector, lanes in counts { left.remove(diagonal.place(vector), lanes) }
  }
}

simd fn Subject.write(self, grid: [u16], lent: Lent, spread: Spread, edit writer: Writer) {
  @walk(lent, spread, (diagonal, forecasts, edit counts) => {
    for vector, edit lanes in counts { lanes = counts_at(grid, diagonal.place(vector)) }
    writer.write(forecasts, counts)
  })
}

simd fn Subject.read(self, lent: Lent, spread: Spread, edit reader: Reader) -> List<u16> {
  var grid = List.filled(@layout.size, u16(0)), greatest = zeros
  @walk(lent, spread, (diagonal, forecasts, edit counts) => {
    reader.read(forecasts, edit counts)
    for vector, lanes in counts {
      edit part = grid[diagonal.place(vector).cell..][..width]
      for lane in 0..width { greatest[lane] = greater(greatest[lane], lanes[lane]) }
      for lane in 0..width { part[lane] = u16(lanes[lane].to_int_clamped(0, max_count)) }
    }
  })

  if greatest.any(count => count > F32(max_count)) { fail Corrupt {} }
  grid
}
