// The plain way to read rows, a line at a time. The real one is compared with it.
import csv
import time { Date }
import ../day { Cell, Day, Hour, Table, Trips, hours_per_day }
import ../rows { Duplicate, Problem }

// Gathers rows into days. The dates have to be in order, but a day's rows needn't be.
pub type Reader { today: Draft? = none }

pub fn Reader.new() -> Reader { Reader {} }

data Fields { date: [u8], hour: [u8], origin: [u8], destination: [u8], trips: [u8] }

// Takes a line without its ending. If that starts a new day, it returns the day before.
pub fn Reader.add_line(edit self, line: [u8], may_be_header: Bool) -> Day? {
  if line.is_empty() { return none }
  if not line.has('"') { return @add(split_plain(line), may_be_header) }

  text = line.utf8() else fail Problem.not_utf8
  parsed = csv.rows(text, ',') catch _ { fail Problem.bad_quotes }
  [[date, hour, origin, destination, trips]] = parsed else fail Problem.not_five_fields
  @add(Fields { date, hour, origin, destination, trips }, may_be_header)
}

// Returns the day that's being read, if there is one.
pub fn Reader.end_day(edit self) -> Day? { (try @today.take()).finish() }

fn split_plain(line: [u8]) -> Fields {
  (date, some(after_date)) = line.cut(',') else fail Problem.not_five_fields
  (hour, some(after_hour)) = after_date.cut(',') else fail Problem.not_five_fields
  (origin, some(after_origin)) = after_hour.cut(',') else fail Problem.not_five_fields
  (destination, some(trips)) = after_origin.cut(',') else fail Problem.not_five_fields
  if trips.has(',') { fail Problem.not_five_fields }
  Fields { date, hour, origin, destination, trips }
}

// A row with a mistake in it still has some digits, so it isn't taken for a header.
fn Fields.is_header(self) -> Bool {
  [@date, @hour, @trips].all(field => not field.any(byte => byte.is_digit()))
}

fn Reader.add(edit self, fields: Fields, may_be_header: Bool) -> Day? {
  if edit @today is some(today) and today.date_field == fields.date {
    today.add(fields)
    return none
  }

  if may_be_header and fields.is_header() { return none }
  date = Date.parse(fields.date) else fail Problem.bad_date
  if @today is some(today) and date < today.date { fail Problem.out_of_order }
  finished = @end_day()
  var next = Draft { date, date_field: fields.date }
  next.add(fields)
  @today = next
  finished
}

// A day that's still being read. Its stations are numbered as they first appear.
type Draft {
  date: Date,
  date_field: List<u8>,
  stations: List<Text> = [],
  numbers: Map<List<u8>, u32> = Map(),
  cells: List<List<Cell>> = List.filled(hours_per_day, List<Cell>()),
  totals: [Trips; hours_per_day] = [0; hours_per_day],
}

fn Draft.add(edit self, fields: Fields) {
  hour = Hour.of(fields.hour.parse_digits(10) else fail Problem.bad_hour) else fail Problem.bad_hour
  number = fields.trips.parse_digits(10) else fail Problem.bad_trips
  trips = Trips.of(number) else fail Problem.bad_trips
  @totals[hour] = Trips.of(@totals[hour] + trips) else fail Problem.too_many_trips
  origin = @station(fields.origin)
  destination = @station(fields.destination)
  @cells[hour].push(Cell { origin, destination, trips })
}

fn Draft.station(edit self, name: [u8]) -> u32 {
  if @numbers.get(name) is some(known) { return known }
  if name.is_empty() { fail Problem.no_station }
  number = u32(@stations.size)
  @stations.push(name.utf8() else fail Problem.not_utf8)
  @numbers[copy name] = number
  number
}

// Renumbers the stations in order of their names, and drops the zeros.
fn Draft.finish(take self) -> Day {
  var is_idle = List.filled(@stations.size, true)
  for cells in @cells {
    for cell in cells {
      if cell.trips == 0 { continue }
      is_idle[cell.origin] = false
      is_idle[cell.destination] = false
    }
  }

  // Idle stations go last, so that they can be dropped once their rows have been checked.
  order = List
    .filled_by(@stations.size, number => number)
    .sorted_by(number => (is_idle[number], @stations[number][..]))
  var stations = order.map(number => copy @stations[number])
  var positions = List.filled(order.size, u32(0)), tables = List<Table>()
  for position, number in order { positions[number] = u32(position) }
  for hour, cells in @cells {
    var table = Table(hour, cells.map(cell => renumbered(cell, positions)))
    refuse_duplicates(@date, table, stations)
    table.cells.retain(cell => cell.trips > 0)
    if not table.cells.is_empty() { tables.push(table) }
  }

  stations.truncate(is_idle.count(idle => not idle))
  Day(@date, stations, tables)
}

fn renumbered(cell: Cell, positions: [u32]) -> Cell {
  Cell { ..cell, origin: positions[cell.origin], destination: positions[cell.destination] }
}

fn refuse_duplicates(date: Date, table: Table, stations: [Text]) {
  for at in 1..table.cells.size {
    cell = table.cells[at]
    if cell.pair() == table.cells[at - 1].pair() {
      (origin, destination) = (stations[cell.origin], stations[cell.destination])
      fail Duplicate { date, hour: table.hour, origin, destination }
    }
  }
}
