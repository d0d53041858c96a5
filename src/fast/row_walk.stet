// Goes through a sparse table from one cell that has trips to the next, and forecasts each move.
//
// A row's cells lie along a line. Its *positions* are first every column, and then the row's
// familiar partners, whose cells are only ever found at those later positions. A position has a
// *mass*, which is its cell's estimate: what's left of the column's total, times more if the pair
// is familiar, and more again if the lender has it. The walk starts at the far end, and moves down.
//
// The encoder walks with a lane for each option, and the decoder with one.

import ../compact { Rows, Totals, destination_of, trips_of }
import ../range_coder { Corrupt }
import ./columns { Columns }
import ./familiar { Familiar }

// How much likelier a pair is for having had trips in the lender. With `most_sightings`, it keeps a
// row's mass within 31 bits.
const lender_boost: u32 = 8

// Every step shares out this many points, apart from the last, which is an escape.
pub const all_points = 1 << 24
pub const escape_point = all_points - 1

// What carries over from one table to the next.
pub type Memory { familiar: Familiar, parties: [Tally; 4] = [Tally {}; 4], cells: Tally = Tally {} }

pub fn Memory.new(take familiar: Familiar) -> Memory { Memory { familiar } }

data Tally { hits: F32 = 1.0, tries: F32 = 2.0 }

inline fn Tally.rate(self) -> F32 { @hits / @tries }

// - `pulls` has each column's trips that are left, for each lane.
// - `sums` has the mass before each partner of this row, without the gain.
// - `slots` has each partner's place in the row, plus `first_slot`. Less than that is out of date.
// - `gains` is how much likelier a familiar pair is, and is learned as `for_gain / against_gain`.
// - Nothing is fixed while the cursor is at or after `roomy_from`.
pub type Walk<lanes> {
  memory: Memory,
  columns: Columns,
  pulls: List<[u32; lanes]>,
  sums: List<[u32; lanes]>,
  slots: List<u32>,
  first_slot: u32 = 1,
  for_gain: [F32; lanes] = [2.0; lanes],
  against_gain: [F32; lanes] = [0.5; lanes],
  gains: [F32; lanes] = [0.0; lanes],
  origin: u16 = 0,
  partner_count: u32 = 0,
  roomy_from: u32 = 0,
  cells_per_trip: F32 = 0.0,
  pub readonly cursor: u32 = 0,
  pub readonly row_left: u32 = 0,
}

pub fn Walk.new<lanes>(take memory: Memory, totals: Totals) -> Walk<lanes> {
  stations = totals.destinations.size
  Walk {
    memory,
    columns: Columns(totals.destinations),
    pulls: totals.destinations.map(total => [total; lanes]),
    sums: List.filled(stations + 1, [u32(0); lanes]),
    slots: List.filled(stations, u32(0)),
  }
}

pub fn Walk.finish<lanes>(take self) -> Memory { @memory }

inline fn Walk.stations<lanes>(self) -> u32 { u32(@slots.size) }

// `lent` has the lenders' tables, for the first few lanes.
pub inline fn Walk.start_row<lanes>(edit self, origin: u16, total: u32, lent: [Loan]) {
  for loan in lent {
    for each in loan.rows.from(origin) { @pulls[destination_of(each)][loan.lane] *= lender_boost }
  }

  partners = @memory.familiar.partners_of(origin)
  @first_slot += @partner_count
  sum_masses(partners, @pulls, @first_slot, edit @sums[1..][..partners.size], edit @slots)
  for loan in lent {
    for each in loan.rows.from(origin) { @pulls[destination_of(each)][loan.lane] /= lender_boost }
  }

  for lane in 0..lanes { @gains[lane] = @for_gain[lane] / @against_gain[lane] }
  @origin = origin
  @partner_count = u32(partners.size)
  @cursor = @stations() + @partner_count
  @row_left = total
  @cells_per_trip = @memory.cells.rate()
  @roomy_from = @room_before(@cursor).end
}

pub data Loan { lane: Size, rows: read Rows }

inline fn sum_masses<lanes>(
  partners: [compact.Cell],
  pulls: [[u32; lanes]],
  first_slot: u32,
  edit sums: [[u32; lanes]],
  edit slots: [u32],
) {
  require sums.size == partners.size, slots.size == pulls.size

  var sum = [u32(0); lanes]
  for slot, partner in partners {
    pull = pulls[destination_of(partner)]
    for lane in 0..lanes {
      sum[lane] = sum[lane] +% pull[lane] *% u32(trips_of(partner))
    }

    sums[slot] = sum
    slots[destination_of(partner)] = first_slot +% u32.wrap(slot)
  }
}

// What the cells before a position could hold, and the last that could hold any. Counting stops at
// `end` if they're roomy, which means that the row could do without that one. If they aren't, `end`
// is past the position.
data Room { trips: u32, last: u32, end: u32 }

fn Walk.room_before<lanes>(self, limit: u32) -> Room {
  var trips: u32 = 0, last: u32 = 0
  for position in u32(0)..limit {
    left = @left_at(position)
    if (trips >= @row_left) & (left > 0) {
      return Room { trips, last: position, end: position + 1 }
    }

    trips += left
    last = max(last, position * u32(Int(left > 0)))
  }

  Room { trips, last, end: limit + 1 }
}

inline fn Walk.is_familiar<lanes>(self, column: u16) -> Bool { @slots[column] >= @first_slot }

inline fn Walk.column_at<lanes>(self, position: u32) -> u16 {
  if position < @stations() { return u16(position) }
  destination_of(@memory.familiar.partners_of(@origin)[position - @stations()])
}

// Returns the most trips that could be found at a position.
inline fn Walk.left_at<lanes>(self, position: u32) -> u32 {
  column = @column_at(position)
  @columns.left[column] * u32(Int((position >= @stations()) | (not @is_familiar(column))))
}

pub inline fn Walk.position_of<lanes>(self, column: u16) -> u32 {
  if @is_familiar(column) { @stations() + (@slots[column] - @first_slot) } else { column }
}

// Returns the next position that has trips, if the totals leave no choice.
pub inline fn Walk.forced_position<lanes>(self) -> u32? {
  if @cursor >= @roomy_from { return none }
  room = @room_before(@cursor)
  if room.end > @cursor { room.last } else { none }
}

inline fn Walk.mass_before<lanes>(self, position: u32) -> [F32; lanes] {
  if position < @stations() { return [F32(@columns.before(u16(position))); lanes] }
  sums = @sums[position - @stations()]
  var masses = [F32(@columns.total); lanes]
  for lane in 0..lanes { masses[lane] += F32(i32.wrap(sums[lane])) * @gains[lane] }
  masses
}

// How many more cells of this row are likely to have trips.
inline fn Walk.cells_to_come<lanes>(self) -> F32 { 1.0 + F32(@row_left - 1) * @cells_per_trip }

// Returns the chance, in points, that all of those come before a position. That's its share of the
// mass to the power of their number, with a float's bits standing in for its logarithm.
pub inline fn Walk.points_before<lanes>(self, position: u32) -> [u32; lanes] {
  (masses, all) = (@mass_before(position), @mass_before(@cursor))
  var points = [u32(0); lanes]
  for lane in 0..lanes {
    fall = F32(i32.wrap(all[lane].bits() -% masses[lane].bits())) * @cells_to_come()
    bits = F32(escape_point).bits() -% u32(fall.to_int_clamped(0, 25 << 23))
    points[lane] = u32(F32.from_bits(bits).to_int_clamped(0, escape_point))
  }

  points
}

// Returns the position that has a point. Rounding may put it a little off.
pub inline fn Walk.guess<lanes>(self, point: Int) -> u32 {
  fall = F32(i32.wrap(F32(escape_point).bits() -% F32(point + 1).bits())) / @cells_to_come()
  mass = F32.from_bits(@mass_before(@cursor)[0].bits() -% u32(fall.to_int_clamped(1, 25 << 23)))
  if mass < F32(@columns.total) {
    return @columns.holding(u32(mass.to_int_clamped(0, all_points)))
  }

  wanted = u32(((mass - F32(@columns.total)) / @gains[0]).to_int_clamped(0, 1 << 31))
  var position = @stations()
  for sum in @sums[1..][..@partner_count] { position = position +% u32(Int(sum[0] <= wanted)) }
  position
}

// A cell that's known to have trips. `shares` is its part of the mass that's left, for each lane.
pub data Stop<lanes> { column: u16, low: u32, high: u32, shares: [F32; lanes] }

// Fails if the totals don't allow the next trips to be there.
pub inline fn Walk.move_to<lanes>(edit self, position: u32) -> Stop<lanes> {
  high = min(@row_left, @left_at(position))
  var low: u32 = 1
  if position < @roomy_from {
    low = max(@row_left.saturating_sub(@room_before(position).trips), 1)
  }

  if low > high { fail Corrupt {} }

  (before, through) = (@mass_before(position), @mass_before(position + 1))
  var shares = [F32(0); lanes]
  for lane in 0..lanes { shares[lane] = 1.0 - before[lane] / through[lane] }
  @cursor = position
  Stop { column: @column_at(position), low, high, shares }
}

// Riders travel in parties. Another is likelier if there's been a second, or would use up a total.
inline fn Stop.party_kind<lanes>(self, count: u32) -> Int {
  2 * Int(count > 1) + Int(count + 1 == @high)
}

// Returns the chance, in points, that a cell that has this count so far has another trip.
pub inline fn Walk.points_for_more<lanes>(self, stop: Stop<lanes>, count: u32) -> [u32; lanes] {
  next = F32(count + 1)
  party = @memory.parties[stop.party_kind(count)].rate() * next
  var points = [u32(0); lanes]
  for lane in 0..lanes {
    strangers = F32(@row_left - count) * stop.shares[lane]
    chance = (strangers + party) / (strangers + next)
    points[lane] = u32((chance * F32(all_points)).to_int_clamped(1024, all_points - 1024))
  }

  points
}

pub inline fn Walk.learn_more<lanes>(edit self, stop: Stop<lanes>, count: u32, has_more: Bool) {
  edit tally = @memory.parties[stop.party_kind(count)]
  tally = Tally { hits: tally.hits + F32(Int(has_more)), tries: tally.tries + 1.0 }
}

// Takes the trips that were found at the cursor out of the totals.
pub inline fn Walk.remove<lanes>(edit self, column: u16, trips: u32) {
  is_familiar = @cursor >= @stations()
  unfamiliar = F32(@columns.total)
  sums = @sums[@partner_count]
  for lane in 0..lanes {
    familiar = F32(i32.wrap(sums[lane]))
    weight = 1.0 / (unfamiliar + familiar * @gains[lane])
    @for_gain[lane] += unfamiliar * weight * F32(Int(is_familiar))
    @against_gain[lane] += familiar * weight * F32(Int(not is_familiar))
  }

  if is_familiar {
    @memory.familiar.see_again(@origin, @cursor - @stations())
  } else {
    @memory.familiar.introduce(@origin, column)
  }

  @memory.cells = Tally { hits: @memory.cells.hits + 1.0, tries: @memory.cells.tries + F32(trips) }
  @row_left -= trips
  @columns.remove(column, trips)
  @pulls[column] = [@columns.left[column]; lanes]
}
