// Puts a day's rows in order, once they've all been read.

import masks
import time { Date }
import ../compact { Rows, cell, destination_of, trips_of }
import ../day { Cell, Day, Hour, Table, Trips, hours_per_day }
import ../rows { refuse_duplicates }
import ./scanner { Part }

pub data Draft {
  date: Date,
  parts: List<Part> = [],
  totals: [Trips; hours_per_day] = [0; hours_per_day],
}

// Numbers the stations in order of their names, and drops the zeros.
pub fn Draft.finish(self) -> Day {
  numbering = Numbering(@parts)
  @compact_day(numbering) else @any_day(numbering)
}

// The day's names in order, and for each part, where its own names are among those.
data Numbering { names: List<Text> = [], positions: List<List<u32>> }

fn Numbering.new(parts: [Part]) -> Numbering {
  var numbers = Map<Text, u32>()
  var positions = parts.map(part => {
    part.names.map(name => copy numbers.get_or_insert(name, u32(numbers.size)))
  })

  entries = numbers.entry_list().sorted_by(entry => entry.key[..])
  var ranks = List.filled(entries.size, u32(0))
  for rank, entry in entries { ranks[entry.value] = u32(rank) }
  for edit list in positions {
    for edit position in list { position = ranks[position] }
  }

  Numbering { names: entries.map(entry => copy entry.key), positions }
}

// The quick way. It returns none if the day is too large for it, or has a duplicate.
fn Draft.compact_day(self, numbering: Numbering) -> Day? {
  // The fast coders keep stations and counts in 16 bits, and add up an hour's trips in floats.
  claim if succeeds and result is some(day) {
    day.stations.size < 1 << 16
      and @totals.all(total => total < 1 << 23)
      and @parts.all(part => part.large.is_empty())
  }

  if numbering.names.size > compact.max_stations { return none }
  if @totals.any(total => total > compact.max_table_trips) { return none }
  if @parts.any(part => not part.large.is_empty()) { return none }

  var hours = @rows_by_hour(numbering), tables = List<compact.Table>()
  for hour, edit rows in hours {
    if rows.cells.is_empty() { continue }
    if not sort_rows(edit rows) { return none }
    drop_zeros(edit rows)
    if @totals[hour] > 0 {
      tables.push(compact.Table(hour, replace(edit rows, Rows { starts: [], cells: [] })))
    }
  }

  without_idle_stations(@date, numbering.names, tables)
}

// Each origin's cells are left in their input's order.
fn Draft.rows_by_hour(self, numbering: Numbering) -> List<Rows> {
  var hours = List.filled(hours_per_day, Rows {
    starts: List.filled(numbering.names.size + 1, u32(0)),
    cells: [],
  })

  @each_run_backward(numbering, (hour, origin, cells, _) => {
    hours[hour].starts[origin] += u32(cells.size)
  })

  // Each start is its row's end for now, and moves back as the row is filled.
  for edit rows in hours {
    for at in 1..rows.starts.size { rows.starts[at] += rows.starts[at - 1] }
    rows.cells = List.filled(rows.starts[numbering.names.size], u32(0))
  }

  @each_run_backward(numbering, (hour, origin, cells, positions) => {
    edit rows = hours[hour]
    rows.starts[origin] -= u32(cells.size)
    for at, edit place in rows.cells[rows.starts[origin]..][..cells.size] {
      place = cell(u16(positions[destination_of(cells[at])]), trips_of(cells[at]))
    }
  })

  hours
}

inline fn Draft.each_run_backward(
  self,
  numbering: Numbering,
  visit: fn(u8, u32, [compact.Cell], [u32]),
) {
  for index, part in reverse @parts {
    positions = numbering.positions[index]
    for at, run in reverse part.runs {
      visit(run.hour, positions[run.origin], part.cells_in(at), positions)
    }
  }
}

// Returns false if a row has the same destination twice.
simd fn sort_rows(edit rows: Rows) -> Bool {
  if is_sorted(rows) { return true }
  var by_destination = List<[compact.Cell; 64]>(), present = List<u64>()
  for origin in 0..rows.station_count() {
    edit cells = rows.cells[rows.starts[origin]..rows.starts[origin + 1]]
    if count_falls(cells) == 0 { continue }

    // Dealing the cells out is quicker than comparing them, unless they're few.
    words = rows.starts.size.ceil_div(64)
    if cells.size < words {
      cells.sort()
      if count_falls(cells) == 0 { continue } else { return false }
    }

    by_destination.grow_to(words, [0; 64])
    present.grow_to(words, 0)
    if deal_and_gather(edit cells, edit by_destination, edit present) < cells.size { return false }
  }

  true
}

// The destinations may only fall where a row starts. Counting is quicker than a loop for each row.
inline fn is_sorted(rows: Rows) -> Bool {
  var allowed = 0
  for origin in 1..rows.starts.size {
    start = rows.starts[origin]
    if rows.starts[origin - 1] < start < rows.cells.size {
      allowed += Int(falls_at(rows.cells, start))
    }
  }

  count_falls(rows.cells) == allowed
}

inline fn falls_at(cells: [compact.Cell], at: Int) -> Bool {
  destination_of(cells[at - 1]) >= destination_of(cells[at])
}

inline fn count_falls(cells: [compact.Cell]) -> Int {
  var falls = 0
  for at in 1..cells.size { falls += Int(falls_at(cells, at)) }
  falls
}

// Sorts the cells, and returns how many are different. `present` is all zeros, before and after.
inline fn deal_and_gather(
  edit cells: [compact.Cell],
  edit by_destination: [[compact.Cell; 64]],
  edit present: [u64],
) -> Size {
  for each in cells {
    by_destination[destination_of(each) / 64][destination_of(each) % 64] = each
    present[destination_of(each) / 64] |= u64(1) << (destination_of(each) % 64)
  }

  var count: Size = 0
  for word, edit mask in present {
    while mask != 0 {
      cells[count] = by_destination[word][masks.first_set_bit(mask)]
      count += 1
      mask = masks.clear_first_set_bit(mask)
    }
  }

  count
}

simd fn drop_zeros(edit rows: Rows) {
  var least = u16(1)
  for each in rows.cells { least = min(least, trips_of(each)) }
  if least > 0 { return }

  var kept: u32 = 0
  for origin in 0..rows.station_count() {
    start = replace(edit rows.starts[origin], kept)
    for at in start..rows.starts[origin + 1] {
      rows.cells[kept] = rows.cells[at]
      kept += u32(Int(trips_of(rows.cells[at]) > 0))
    }
  }

  rows.starts[rows.station_count()] = kept
  rows.cells.truncate(kept)
}

fn without_idle_stations(date: Date, names: [Text], take tables: List<compact.Table>) -> Day {
  claim result.stations.size <= names.size

  var stations = List<Text>(), positions = List<u16?>()
  for at, name in names {
    is_idle = tables.all(table => table.totals.origins[at] + table.totals.destinations[at] == 0)
    positions.push(if is_idle { none } else { u16(stations.size) })
    if not is_idle { stations.push(name) }
  }

  if stations.size < names.size {
    for edit table in tables { table = table.renumbered(positions, stations.size) }
  }

  Day { date, stations, tables: :compact(tables) }
}

// The plain way, which takes any day.
fn Draft.any_day(self, numbering: Numbering) -> Day {
  names = numbering.names
  var hours = List.filled(hours_per_day, List<Cell>()), is_idle = List.filled(names.size, true)
  for index, part in @parts {
    part.each_row((_, hour, row) => {
      each = row.renumbered(numbering.positions[index])
      hours[hour].push(each)
      if each.trips > 0 {
        (is_idle[each.origin], is_idle[each.destination]) = (false, false)
      }
    })
  }

  // Idle stations go last, so that they can be dropped once their rows have been checked.
  order = List.filled_by(names.size, number => number).sorted_by(number => is_idle[number])
  var stations = order.map(number => copy names[number])
  var positions = List.filled(order.size, u32(0)), tables = List<Table>()
  for position, number in order { positions[number] = u32(position) }
  for hour, cells in hours {
    var table = Table(hour, cells.map(each => each.renumbered(positions)))
    refuse_duplicates(@date, table, stations)
    table.cells.retain(each => each.trips > 0)
    if not table.cells.is_empty() { tables.push(table) }
  }

  stations.truncate(is_idle.count(idle => not idle))
  Day(@date, stations, tables)
}
