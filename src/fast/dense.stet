// Codes the cells of tables in which many pairs have trips, a diagonal at a time.
//
// A table has its spread, the option that predicts its cells, and then the cells.

import masks
import ../compact { Rows, Table, Totals, max_count }
import ../lenders { Lender }
import ../range_coder { Corrupt }
import ../uniform { read_uniform, write_uniform }
import ./diagonals { Diagonal, Layout, Margins, Place }
import ./estimates { Lent, Usual, find_usual }
import ./history { History, cheapest }
import ./lanes { Forecasts, Reader, Writer, shape_curves }
import ./meter { Meter }
import ./remainders { Counts, Remainders, Rooms }
import ./spread { Evidence, Spread }
import ./vectors { Floats, greater, whole, width, zeros }

// What both the encoder and the decoder know before each table. `background` is the sum of the
// earlier tables on a grid, counting each trip in both directions. `lent` saves laying a lender out
// again, and `usual` is scratch space.
pub type Model {
  layout: Layout,
  background: List<F32>,
  lent: Map<Lender?, Lent> = Map(),
  usual: List<u32>,
}

pub fn Model.new(stations: Size) -> Model {
  layout = Layout(stations)
  Model {
    background: List.filled(layout.size, F32(0)),
    usual: List.filled(layout.size, u32(0)),
    layout,
  }
}

pub simd fn Model.add_key_table(edit self, table: Table) {
  counts = @layout.lay_out(table.rows, false)
  @layout.add_both_ways(counts, edit @background, trips => F32(trips))
  @keep(:key_day(table.hour), counts, table.totals)
}

fn Model.keep(edit self, lender: Lender, take counts: List<u16>, totals: Totals) {
  @lent[lender] = Lent {
    counts,
    totals: Margins(totals.origins, totals.destinations, totals.trips),
  }
}

pub fn Model.write(
  edit self,
  table: Table,
  options: [Lender?],
  history: History,
  edit writer: Writer,
) {
  @lend(options, options, history)
  grid = @layout.lay_out(table.rows, false)
  find_usual(table.totals, @background, history.visits, @layout, edit @usual)
  subject = Subject { layout: @layout, totals: table.totals, usual: @usual }
  var offers = List<read Lent>()
  for option in options { offers.push(lent_by(@lent, option)) }
  spread = subject.measure_spread(grid, offers[min(1, offers.size - 1)])
  chosen = cheapest(subject.costs(grid, offers, spread))

  spread.write(edit writer.side)
  write_uniform(chosen, options.size - 1, edit writer.side)
  plan = Plan {
    layout: @layout,
    totals: table.totals,
    lent: lent_by(@lent, options[chosen]),
    spread,
  }

  write_cells(plan, grid, edit @usual, edit writer)
  add_to_background(@usual, @layout, edit @background)
  @keep(:earlier(table.hour), grid, table.totals)
}

pub fn Model.read(
  edit self,
  totals: Totals,
  options: [Lender?],
  history: History,
  edit reader: Reader,
) -> (Rows, Lender?) {
  spread = Spread.read(edit reader.side)
  option = options[read_uniform(options.size - 1, edit reader.side)]
  @lend([option], options, history)
  find_usual(totals, @background, history.visits, @layout, edit @usual)
  read_cells(
    Plan { layout: @layout, totals, lent: lent_by(@lent, option), spread },
    edit @usual,
    edit reader,
  )
  add_to_background(@usual, @layout, edit @background)
  (@layout.rows_of(@usual), option)
}

// Lays out the lenders that are wanted, and forgets those that won't be permitted again.
fn Model.lend(edit self, wanted: [Lender?], permitted: [Lender?], history: History) {
  upcoming = history.key_day.last().map(table => Lender.key_day(table.hour))
  @lent.retain((option, _) => permitted.has(option) or option == upcoming)
  for option in wanted {
    if not @lent.has(option) { @lent[option] = lay_out(option, history, @layout) }
  }
}

fn lent_by(laid_out: Map<Lender?, Lent>, option: Lender?) -> read Lent {
  laid_out.get(option) else panic("a lender is laid out before it's used")
}

fn lay_out(option: Lender?, history: History, layout: Layout) -> Lent {
  lender = option else return Lent {
    counts: List.filled(layout.size, u16(0)),
    totals: Margins.zero(layout.stations),
  }

  totals = history.lent_totals(lender)
  Lent {
    counts: layout.lay_out(history.find(lender).rows, lender is :reversed(_)),
    totals: Margins(totals.origins, totals.destinations, totals.trips),
  }
}

simd fn add_to_background(counts: [u32], layout: Layout, edit background: [F32]) {
  layout.add_both_ways(counts, edit background, trips => F32(trips))
}

// A table's cells, ready to be tried with each option.
data Subject { layout: read Layout, totals: read Totals, usual: [u32] }

inline fn counts_at(grid: [u16], place: Place) -> Floats {
  part = grid[place.cell..][..width]
  var counts = zeros
  for lane in 0..width { counts[lane] = F32(part[lane]) }
  counts
}

// Visits the vectors of a grid's first few diagonals, with their counts.
inline fn Subject.sweep(self, grid: [u16], diagonals: Int, visit: fn(Place, Floats, Rooms, Usual)) {
  var left = Remainders(@totals)
  for sum in 0..min(diagonals, @layout.diagonal_count()) {
    diagonal = @layout.diagonal(sum)
    for vector in 0..diagonal.vectors() {
      place = diagonal.place(vector)
      (part, rooms) = (grid[place.cell..][..width], left.rooms(place))
      var counts: Counts = [0; width]
      for lane in 0..width { counts[lane] = part[lane] }
      left.remove(place, counts)
      visit(place, counts_at(grid, place), rooms, Usual.at(@usual, place))
    }
  }
}

// A corner of the table is enough to measure with.
simd fn Subject.measure_spread(self, grid: [u16], lent: Lent) -> Spread {
  var evidence = Evidence.new()
  @sweep(grid, 24 + @layout.stations / 5, (place, counts, rooms, usual) => {
    means = lent.adjust(usual.means(rooms), usual, place)
    for lane in 0..width {
      evidence.add(lane, counts[lane], means[lane], rooms.size[lane])
    }
  })

  evidence.spread()
}

// Prices every cell against the very curve that each lender would have it written with.
simd fn Subject.costs(self, grid: [u16], offers: [read Lent], spread: Spread) -> List<Int> {
  var meter = Meter(offers.size, spread)
  @sweep(grid, @layout.diagonal_count(), (place, counts, rooms, usual) => {
    if masks.bitmask_x16(lane => rooms.low[lane] < rooms.high[lane]) == 0 { return }
    for lane in 0..width {
      meter.set(lane, counts[lane], rooms.low[lane], rooms.high[lane], rooms.size[lane])
    }

    means = usual.means(rooms)
    meter.add(option => offers[option].adjust(means, usual, place))
  })

  meter.costs()
}

// How a table's cells are forecast.
data Plan { layout: read Layout, totals: read Totals, lent: read Lent, spread: Spread }

// Writing and reading share this walk, so that they always make the same forecasts. It gives `code`
// each diagonal's forecasts, to fill in the counts. The grid starts with what's usual, and ends
// with the counts, which saves a second one's room in the cache.
inline fn Plan.walk<E>(
  self,
  edit grid: [u32],
  code: fn(Diagonal, [Forecasts], edit [Floats]) fails E,
) {
  var left = Remainders(@totals)
  var all_forecasts = List.filled(@layout.most_vectors(), Forecasts.new())
  var all_counts = List.filled(@layout.most_vectors(), zeros)
  for sum in 0..@layout.diagonal_count() {
    diagonal = @layout.diagonal(sum)
    edit forecasts = all_forecasts[..diagonal.vectors()]
    for vector, edit lanes in forecasts {
      place = diagonal.place(vector)
      (rooms, usual) = (left.rooms(place), Usual.at(grid, place))
      means = @lent.adjust(usual.means(rooms), usual, place)
      for lane in 0..width {
        lanes.set(lane, rooms.low[lane], rooms.high[lane], means[lane], rooms.size[lane])
      }
    }

    shape_curves(edit forecasts, @spread)
    edit counts = all_counts[..diagonal.vectors()]
    code(diagonal, forecasts, edit counts)
    for vector, lanes in counts {
      place = diagonal.place(vector)
      var found: Counts = [0; width]
      for lane in 0..width { found[lane] = i32.wrap(whole(lanes[lane])) }
      left.remove(place, found)
      edit part = grid[place.cell..][..width]
      for lane in 0..width { part[lane] = u32.wrap(found[lane]) }
    }
  }
}

simd fn write_cells(plan: Plan, own: [u16], edit grid: [u32], edit writer: Writer) {
  plan.walk(edit grid, (diagonal, forecasts, edit counts) => {
    for vector, edit lanes in counts { lanes = counts_at(own, diagonal.place(vector)) }
    writer.write(forecasts, counts)
  })
}

simd fn read_cells(plan: Plan, edit grid: [u32], edit reader: Reader) {
  var greatest = zeros
  plan.walk(edit grid, (_, forecasts, edit counts) => {
    reader.read(forecasts, edit counts)
    for lanes in counts {
      for lane in 0..width { greatest[lane] = greater(greatest[lane], lanes[lane]) }
    }
  })

  if greatest.any(count => count > F32(max_count)) { fail Corrupt {} }
}
