// Goes through a sparse table from one cell that has trips to the next, and forecasts each move.
//
// A row's cells lie along a line. Its *positions* are first every column, and then the row's
// familiar partners, whose cells are only ever found at those later positions. A position has a
// *mass*, which is its cell's estimate: what's left of the column's total, times more if the pair
// is familiar, and more again if the lender has it. The walk starts at the far end, and moves down.
//
// The encoder walks with a lane for each option, and the decoder with one.

part proofs/row_walk

import masks
import ../compact { Rows, Totals, destination_of, trips_of }
import ../range_coder { Corrupt }
import ./columns { Columns, block_size }
import ./familiar { Familiar }

// A pair is this many times likelier for having had trips in the lender. With `most_sightings`,
// that keeps a row's mass within 30 bits.
const boost: u32 = 8

// Every step shares out this many points, apart from the last, which is an escape.
pub const all_points = 1 << 24
pub const escape_point = all_points - 1

// What carries over from one table to the next.
pub type Memory {
  pub familiar: Familiar,
  parties: [Tally; 4] = [Tally {}; 4],
  cells: Tally = Tally {},
}

pub fn Memory.new(take familiar: Familiar) -> Memory { Memory { familiar } }

data Tally { hits: F32 = 1.0, tries: F32 = 2.0 }

inline fn Tally.rate(self) -> F32 { @hits / @tries }

// - `sums` has the mass before each partner of this row, for each lane, without the gain.
// - `tags` has each partner's place in the row, counted in steps of 256 from `first_tag`. Less than
//   that is out of date. While a row is being started, the low bits mark the lenders that have it.
// - `gains` is how much likelier a familiar pair is, and is learned as `for_gain / against_gain`.
// - `mass_left` is the mass before the cursor, as a float's bits.
// - Nothing is fixed while the cursor is at or after `roomy_from`. Below that, `rooms` has the room
//   before each position that the cursor could be at.
pub type Walk<lanes> {
  memory: Memory,
  stations: u32,
  columns: Columns,
  sums: List<u32>,
  tags: List<u32>,
  rooms: List<Room>,
  first_tag: u32 = 256,
  for_gain: [F32; lanes] = [2.0; lanes],
  against_gain: [F32; lanes] = [0.5; lanes],
  gains: [F32; lanes] = [0.0; lanes],
  unfamiliar_mass: F32 = 0.0,
  mass_left: [u32; lanes] = [0; lanes],
  origin: u16 = 0,
  partner_count: u32 = 0,
  roomy_from: u32 = 0,
  cells_per_trip: u32 = 0,
  pub readonly cursor: u32 = 0,
  pub readonly row_left: u32 = 0,
}
  claim every column in Int(@stations)..@columns.left.size { @columns.left[column] == 0 }

pub fn Walk.new<lanes>(take memory: Memory, totals: Totals) -> Walk<lanes> {
  claim result.columns.left.starts_with(totals.destinations)

  (stations, columns) = (totals.destinations.size, Columns(totals.destinations))
  Walk {
    memory,
    stations: u32(stations),
    sums: List.filled((stations + 1) * lanes + block_size, u32(0)),
    tags: List.filled(stations.round_up(block_size), u32(0)),
    rooms: List.filled(2 * stations + 1, Room {}),
    columns,
  }
}

pub fn Walk.finish<lanes>(take self) -> Memory { @memory }

pub inline fn Walk.start_row<lanes>(edit self, origin: u16, total: u32, lent: [MarkedRows]) {
  claim @row_left == total and @columns.left == old @columns.left and @knows_its_room()

  @memory.familiar.prefetch(Int(origin) + 1)
  @first_tag += 256 * @partner_count
  if @first_tag >= 1 << 31 {
    @tags.fill(0)
    @first_tag = 256
  }

  for marked in lent {
    for each in marked.rows.from(origin) { @tags[destination_of(each)] |= marked.mark }
  }

  @origin = origin
  known = @memory.familiar.partners_of(origin).size
  @sum_partners(0)
  @memory.familiar.admit_reported(origin, (column, free) => {
    // A tag that's out of date wraps around, to more than any slot.
    tag = @tags[column]
    slot = min((tag -% @first_tag) / 256, free)
    @tags[column] = @first_tag + 256 * slot + tag % 256
    slot
  })

  @sum_partners(known)
  for lane in 0..lanes { @gains[lane] = @for_gain[lane] / @against_gain[lane] }
  @partner_count = u32(@memory.familiar.partners_of(origin).size)
  @unfamiliar_mass = F32(@columns.total)
  @set_cursor(@stations + @partner_count, @mass_before(@stations + @partner_count))
  @row_left = total
  @cells_per_trip = u32((256.0 * @memory.cells.rate()).to_int_clamped(0, 256))
  var rooms = @rooms.take()
  @roomy_from = @count_rooms(edit rooms)
  @rooms = rooms
}

// A lender's table. Its mark has the bit for its lane.
pub data MarkedRows { mark: u32, rows: read Rows }

// Fills in the sums and the tags of the row's partners, from this slot on.
inline fn Walk.sum_partners<lanes>(edit self, first: Size) {
  partners = @memory.familiar.partners_of(@origin)[first..]
  edit sums = @sums[first * lanes..][..(partners.size + 1) * lanes]
  sum_masses<lanes>(partners, @columns.left, @first_tag + 256 * u32(first), edit sums, edit @tags)
}

inline fn sum_masses<lanes>(
  partners: [compact.Cell],
  left: [u32],
  first_tag: u32,
  edit sums: [u32],
  edit tags: [u32],
) {
  require sums.size == (partners.size + 1) * lanes, tags.size == left.size

  var sum = [u32(0); lanes], tag = first_tag
  for lane in 0..lanes { sum[lane] = sums[lane] }
  for slot, partner in partners {
    column = destination_of(partner)
    (mass, marks) = (left[column] * u32(trips_of(partner)), tags[column])
    boosted = boost * mass
    for lane in 0..lanes {
      sum[lane] += if marks & (u32(1) << lane) == 0 { mass } else { boosted }
    }

    for lane in 0..lanes { sums[(slot + 1) * lanes + lane] = sum[lane] }
    tags[column] = tag
    tag += 256
  }
}

// What the cells before a position could hold, and the last that could hold any.
data Room { trips: u32 = 0, last: u32 = 0 }

// Notes the room before each position that has space, as far as one that the row could do without,
// and returns the position after that. If there's none, it ends with the room before the cursor.
// It's done once for the row, since counting again at each cell would take a long row's square.
simd fn Walk.count_rooms<lanes>(self, edit rooms: [Room]) -> u32 {
  claim @has_counted(rooms, result)
  claim if result > @cursor {
    result == @cursor + 1 and @is_room_before(rooms[@cursor], @cursor)
  } else {
    @is_roomy(result)
  }

  spec var done = 0
  var room = Room {}
  for first in 0..min(@cursor, @stations) by block_size {
    invariant done == first and @is_room_before(room, done) and @has_counted(rooms, done)

    (left, tags) = (@columns.left[first..][..block_size], @tags[first..][..block_size])
    var open: u64 = masks.bitmask_x32(at => (left[at] > 0) & (tags[at] < @first_tag))
    open &= (u64(1) << min(@cursor - first, block_size)) - 1
    spec block_end = min(first + block_size, min(@cursor, @stations))
    while open != 0 {
      invariant first <= done <= block_end
      invariant @is_room_before(room, done) and @has_counted(rooms, done)
      invariant every k in 0..64 {
        has_bit(open, k) == (done <= first + k < block_end and @space_at(first + k) > 0)
      }

      at = masks.first_set_bit(open)
      position = u32(first + at)
      proof skip_empty(self, room, done, position)
      rooms[position] = room
      if room.trips >= @row_left { return position + 1 }
      room = Room { trips: room.trips + left[at], last: position }
      open = masks.clear_first_set_bit(open)
      spec done = position + 1
    }

    proof skip_empty(self, room, done, block_end)
    spec done = block_end
  }

  for position in @stations..@cursor {
    invariant @is_room_before(room, min(position, @cursor))
    invariant @has_counted(rooms, min(position, @cursor))

    if @left_at(position) == 0 { continue }
    rooms[position] = room
    if room.trips >= @row_left { return position + 1 }
    room = Room { trips: room.trips + @left_at(position), last: position }
  }

  rooms[@cursor] = room
  @cursor + 1
}

inline fn Walk.is_familiar<lanes>(self, column: u16) -> Bool { @tags[column] >= @first_tag }

inline fn Walk.column_at<lanes>(self, position: u32) -> u16 {
  if position < @stations { return u16(position) }
  destination_of(@memory.familiar.partners_of(@origin)[position - @stations])
}

// Returns the most trips that could be found at a position.
inline fn Walk.left_at<lanes>(self, position: u32) -> u32 {
  claim result == @space_at(position)

  column = @column_at(position)
  @columns.left[column] * u32(Int((position >= @stations) | (not @is_familiar(column))))
}

pub inline fn Walk.position_of<lanes>(self, column: u16) -> u32 {
  if @is_familiar(column) { @stations + (@tags[column] - @first_tag) / 256 } else { column }
}

// Returns the next position that has trips, if the totals leave no choice.
pub inline fn Walk.forced_position<lanes>(self) -> u32? {
  claim if @knows_its_room() and 0 < @row_left <= @space_before(@cursor) {
    if result is some(forced) { not @has_choice() and @may_be_next(forced) } else { @has_choice() }
  }

  if @cursor >= @roomy_from { return none }
  room = @rooms[@cursor]
  if room.trips < @row_left + @left_at(room.last) { room.last } else { none }
}

inline fn Walk.mass_before<lanes>(self, position: u32) -> [F32; lanes] {
  if position < @stations { return [F32(@columns.before(u16(position))); lanes] }
  sums = @sums.chunk(position - @stations, lanes)
  var masses = [@unfamiliar_mass; lanes]
  for lane in 0..lanes { masses[lane] += F32(sums[lane]) * @gains[lane] }
  masses
}

// A position, with the mass before it and before the next one.
pub data Span<lanes> { position: u32, start: [F32; lanes], end: [F32; lanes] }

pub inline fn Walk.span_of<lanes>(self, position: u32) -> Span<lanes> {
  Span { position, start: @mass_before(position), end: @mass_before(position + 1) }
}

// How many more cells of this row are likely to have trips, in 256ths.
inline fn Walk.cells_to_come<lanes>(self) -> u32 { 256 + (@row_left - 1) * @cells_per_trip }

// Returns the chance, in points, that all of those cells are within some of the mass. That's its
// share to the power of their number, with a float's bits standing in for its logarithm.
pub inline fn Walk.points_within<lanes>(self, masses: [F32; lanes]) -> [u32; lanes] {
  power = @cells_to_come()
  var points = [u32(0); lanes]
  for lane in 0..lanes {
    fall = u64(@mass_left[lane] - masses[lane].bits()) * u64(power) / 256
    bits = F32(escape_point).bits() - u32(min(fall, 25 << 23))

    // This is the whole part of the float that has those bits, and is quicker than converting it.
    points[lane] = ((bits & 0x7f_ffff) | 0x80_0000) >> (150 - (bits >> 23))
  }

  points
}

// Returns the position that has a point. Rounding may put it a little off.
pub inline fn Walk.guess<lanes>(self, point: Int) -> u32 {
  require lanes == 1

  inverse = (u64(256) << 32) / u64(@cells_to_come())
  fall = (u64(F32(escape_point).bits() - F32(point + 1).bits()) * inverse) >> 32
  mass = F32.from_bits(@mass_left[0] - u32(fall) - 1)
  if mass < @unfamiliar_mass {
    return @columns.holding(min(u32(mass.to_int_clamped(0, all_points)), @columns.total - 1))
  }

  wanted = u32(((mass - @unfamiliar_mass) * (1.0 / @gains[0])).to_int_clamped(0, 1 << 30))

  // A long row is halved until what's left is quick to scan.
  var position = @stations, end = @cursor
  while end > position + 8 * block_size {
    middle = (position + end) / 2
    if @sums[middle - @stations] <= wanted { position = middle } else { end = middle }
  }

  while position < end {
    sums = @sums[position - @stations + 1..][..block_size]
    passed = masks.bitmask_x32(at => sums[at] > wanted).trailing_zeros()
    position += u32(passed)
    if passed < block_size { break }
  }

  position
}

// A cell that's known to have trips. `shares` is its part of the mass that's left, for each lane.
pub data Stop<lanes> { column: u16, low: u32, high: u32, shares: [F32; lanes] }

// Fails if the totals don't allow the next trips to be there.
pub inline fn Walk.move_to<lanes>(edit self, span: Span<lanes>) -> Stop<lanes> {
  // The bounds allow a count exactly if it fits its column, and the rest of the row fits further
  // on.
  claim if (old self).knows_its_room() and span.position < old @cursor {
    succeeds == ((old self).may_be_next(span.position) and old @row_left > 0)
      and if succeeds {
        @knows_its_room() and every count: u32 {
          (result.low <= count <= result.high)
            == (1 <= count <= (old self).space_at(span.position)
              and 0 <= old @row_left - count <= (old self).space_before(span.position))
        }
      }
  }

  claim if succeeds { 1 <= result.low <= result.high }
  claim @row_left == old @row_left and @columns.left == old @columns.left

  position = span.position
  high = min(@row_left, @left_at(position))
  var low: u32 = 1
  if position < @roomy_from {
    low = max(@row_left.saturating_sub(@rooms[position].trips), 1)
  }

  if low > high { fail Corrupt {} }

  var shares = [F32(0); lanes]
  for lane in 0..lanes { shares[lane] = 1.0 - span.start[lane] / span.end[lane] }
  @set_cursor(position, span.start)
  Stop { column: @column_at(position), low, high, shares }
}

inline fn Walk.set_cursor<lanes>(edit self, position: u32, masses: [F32; lanes]) {
  @cursor = position
  for lane in 0..lanes { @mass_left[lane] = masses[lane].bits() }
}

// Riders travel in parties. Another is likelier if there's been a second, or would use up a total.
inline fn Stop.party_kind<lanes>(self, count: u32) -> Int {
  2 * Int(count > 1) + Int(count + 1 == @high)
}

// Returns the chance, in points, that a cell that has this count so far has another trip.
pub inline fn Walk.points_for_more<lanes>(self, stop: Stop<lanes>, count: u32) -> [u32; lanes] {
  next = F32(count + 1)
  party = @memory.parties[stop.party_kind(count)].rate() * next
  var points = [u32(0); lanes]
  for lane in 0..lanes {
    strangers = F32(@row_left - count) * stop.shares[lane]
    chance = (strangers + party) / (strangers + next)
    points[lane] = u32((chance * F32(all_points)).to_int_clamped(1024, all_points - 1024))
  }

  points
}

pub inline fn Walk.learn_more<lanes>(edit self, stop: Stop<lanes>, count: u32, has_more: Bool) {
  edit tally = @memory.parties[stop.party_kind(count)]
  tally = Tally { hits: tally.hits + F32(Int(has_more)), tries: tally.tries + 1.0 }
}

// Takes the trips that were found at the cursor out of the totals.
pub inline fn Walk.remove<lanes>(edit self, column: u16, trips: u32) {
  claim @row_left == old @row_left - trips
  claim @columns.left.size == (old @columns.left).size and every other, left in @columns.left {
    left == (old @columns.left)[other] - if other == column { trips } else { 0 }
  }

  // The rest of the row has the same space as before.
  claim if (old self).is_only_place_for(column) {
    @cursor == old @cursor
      and @space_before(@cursor) == (old self).space_before(@cursor)
      and if (old self).knows_its_room() { @knows_its_room() }
  }

  spec before = self
  is_familiar = @cursor >= @stations
  sums = @sums.chunk(@partner_count, lanes)
  for lane in 0..lanes {
    familiar = F32(sums[lane])
    weight = 1.0 / (@unfamiliar_mass + familiar * @gains[lane])
    @for_gain[lane] += @unfamiliar_mass * weight * F32(Int(is_familiar))
    @against_gain[lane] += familiar * weight * F32(Int(not is_familiar))
  }

  if is_familiar {
    @memory.familiar.see_again(@origin, @cursor - @stations)
  } else {
    @memory.familiar.introduce(@origin, column)
  }

  @memory.cells = Tally { hits: @memory.cells.hits + 1.0, tries: @memory.cells.tries + F32(trips) }
  @row_left -= trips
  @columns.remove(column, trips)
  prove if before.is_only_place_for(column) {
    every position in 0..Int(@cursor) { @space_at(position) == before.space_at(position) }
  }

  proof same_space(before, self, @cursor)
}
