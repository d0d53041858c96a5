// Reads a piece of an input into parts of days. Pieces don't depend on each other, so several can
// be read at once.
//
// Most rows are like those before them, and go through `skim`. It stops at anything else, and that
// line is then read in full, with every check.

import hint
import masks
import time { Date }
import ../compact { Cell, cell, max_count, trips_of }
import ../day { Hour, Trips, hours_per_day }
import ../rows { Fields, Problem }
import ./stations { SpellingSize, Stations, window_bytes }

// Adjacent lines that have the same hour and origin. Lines are counted from the piece's start.
pub data Run { first_cell: u32, first_line: u32, origin: u16, hour: u8 }

// Adjacent rows of one date, in their input's order. `large` has the true count of each cell that
// can't hold it, by the cell's position.
pub data Part {
  date: Date,
  first_line: Size,
  names: List<Text> = [],
  runs: List<Run> = [],
  cells: List<Cell> = [],
  large: Map<Int, Trips> = Map(),
  totals: [i128; hours_per_day] = [0; hours_per_day],
}

pub inline fn Part.cells_in(self, run: Int) -> [Cell] {
  end = if run + 1 < @runs.size { Int(@runs[run + 1].first_cell) } else { @cells.size }
  @cells[@runs[run].first_cell..end]
}

// Visits each row's line, hour and cell. Its stations are positions in `names`.
pub fn Part.each_row<E>(self, visit: fn(Int, Hour, day.Cell) fails E) {
  for at, run in @runs {
    for offset, each in @cells_in(at) {
      trips = @large.get(run.first_cell + offset) else trips_of(each)
      row = day.Cell { origin: run.origin, destination: compact.destination_of(each), trips }
      visit(run.first_line + offset, run.hour, row)
    }
  }
}

// If there's a problem, it's on the line after those that were counted. `lacks_ending` is about the
// last line.
pub data Scanned { parts: List<Part>, line_count: Size, lacks_ending: Bool, problem: Problem? }

// `stations` and `date_field` are the last part's.
pub type Scanner {
  starts_input: Bool,
  parts: List<Part> = [],
  stations: Stations = Stations.new(),
  date_field: List<u8> = [],
  line_count: Size = 0,
  lacks_ending: Bool = false,
  pub readonly problem: Problem? = none,
}

pub fn Scanner.new(starts_input: Bool) -> Scanner { Scanner { starts_input } }

// Takes whole lines. Only an input's last may lack an ending.
pub fn Scanner.add(edit self, text: [u8]) {
  var at: Size = 0
  while at < text.size and @problem is none {
    if edit @parts.last() is some(part) {
      rows_before = part.cells.size
      at += skim(text[at..], @date_field, @stations, @line_count - rows_before, edit part)
      @line_count += part.cells.size - rows_before
    }

    (line, rest) = text[at..].cut('\n')
    at += line.size + 1
    @lacks_ending = rest is none
    @add_line(if rest is none { line } else { line.strip_suffix("\r") else line }) catch problem {
      @problem = problem
      return
    }

    @line_count += 1
  }
}

pub fn Scanner.finish(take self) -> Scanned {
  @end_part()
  Scanned { parts: @parts, line_count: @line_count, lacks_ending: @lacks_ending, problem: @problem }
}

fn Scanner.end_part(edit self) {
  edit part = @parts.last() else return
  part.cells.shrink_to_fit()
  part.runs.shrink_to_fit()
  part.names = replace(edit @stations, Stations.new()).names
}

fn Scanner.add_line(edit self, text: [u8]) {
  is_first = @starts_input and @line_count == 0
  line = if is_first { text.strip_prefix("\u{feff}") else text } else { text }
  if line.is_empty() { return }
  rows.with_fields(line, fields => if not (is_first and fields.is_header()) {
    @add_row(fields, line)
  })
}

// A row's date and its trips are recorded before its names are checked, since a date that's out of
// order or a total that's too large is the first thing to report.
fn Scanner.add_row(edit self, fields: Fields, line: [u8]) {
  if @parts.is_empty() or fields.date != @date_field or not @stations.has_room_for_row() {
    date = Date.parse(fields.date) else fail Problem.bad_date
    @end_part()
    @parts.push(Part { date, first_line: @line_count })
    @date_field = fields.date
  }

  hour = Hour.of(fields.hour.parse_digits(10) else fail Problem.bad_hour) else fail Problem.bad_hour
  number = fields.trips.parse_digits(10) else fail Problem.bad_trips
  trips = Trips.of(number) else fail Problem.bad_trips
  edit part = @parts[@parts.size - 1]
  part.totals[hour] += trips
  origin = @stations.number(fields.origin, line)
  destination = @stations.number(fields.destination, line)
  part.start_run(hour, origin, @line_count)
  if trips > max_count { part.large[part.cells.size] = trips }
  part.cells.push(cell(destination, u16(min(trips, max_count))))
}

inline fn Part.start_run(edit self, hour: Hour, origin: u16, line: Int) {
  @runs.push(Run { first_cell: u32(@cells.size), first_line: u32(line), origin, hour: u8(hour) })
}

// Skimming looks this far into a line, so it leaves the last few of any text.
const skim_bytes = 2 * window_bytes

const date_bytes = 10

// Adds rows for as long as they have the part's date, known names and short numbers. Returns how
// many bytes they took. A row's line is its position in the part plus `line_offset`.
simd fn skim(
  text: [u8],
  date: [u8],
  stations: Stations,
  line_offset: Int,
  edit part: Part,
) -> Size {
  require date.size == date_bytes

  var at: Size = 0, cells = [u32(0); most_run_cells]
  while at + skim_bytes < text.size {
    opening = skim_opening(text[at..][..skim_bytes], date, stations) else break
    (count, trips, size) = skim_run(text[at..], opening.size, stations, edit cells)
    if count == 0 { break }
    part.start_run(opening.hour, opening.origin, line_offset + part.cells.size)
    part.cells.extend(cells[..count])
    part.totals[opening.hour] += trips
    at += size
  }

  at
}

const most_run_cells = 256

// Reads the lines that have the first one's opening. Returns how many there are, their trips and
// their size.
simd fn skim_run(
  text: [u8],
  opening_size: OpeningSize,
  stations: Stations,
  edit cells: [Cell; most_run_cells],
) -> (Size, Int, Size) {
  require text.size > skim_bytes

  hint.no_inline()
  var at: Size = 0, trips = 0
  for count in 0..most_run_cells {
    if at + skim_bytes >= text.size { return (count, trips, at) }
    line = text[at..][..skim_bytes]
    same = masks.first_set_bit(masks.bitmask_x64(k => line[k] != text[k]))
    if same < opening_size { return (count, trips, at) }
    ending = skim_ending(line, opening_size, stations) else return (count, trips, at)
    cells[count] = ending.cell
    trips += trips_of(ending.cell)
    at += ending.line_size
  }

  (most_run_cells, trips, at)
}

// A row's first three fields, and their commas.
data Opening { hour: Hour, origin: u16, size: OpeningSize }
type OpeningSize = Int where date_bytes < it <= window_bytes

inline fn skim_opening(line: [u8], date: [u8], stations: Stations) -> Opening? {
  require line.size == skim_bytes, date.size == date_bytes

  if line.load_le64(0) != date.load_le64(0) or line.load_le16(8) != date.load_le16(8) {
    return none
  }

  if line[date_bytes] != ',' or not line[date_bytes + 1].is_digit() { return none }
  var hour = Int(line[date_bytes + 1] - '0'), start = date_bytes + 3
  if line[date_bytes + 2].is_digit() {
    hour = hour * 10 + Int(line[date_bytes + 2] - '0')
    start += 1
  }

  if line[start - 1] != ',' { return none }
  window = line[start..][..window_bytes]
  var commas = masks.bitmask_x64(k => window[k] == ',')
  if window[0] == '"' { commas &= masks.bitmask_x64(k => window[k] == '"') <<% 1 }
  size = try SpellingSize.of(masks.first_set_bit(commas) + 1)
  origin = try stations.recognize(window, size)
  Opening { hour: try Hour.of(hour), origin, size: try OpeningSize.of(start + size) }
}

data Ending { cell: Cell, line_size: u8 }

// Reads a row's last two fields, if its trips have up to four digits.
inline fn skim_ending(line: [u8], start: OpeningSize, stations: Stations) -> Ending? {
  require line.size == skim_bytes

  window = line[start..][..window_bytes]
  feed = start + masks.first_set_bit(masks.bitmask_x64(k => window[k] == '\n'))
  if feed == start + window_bytes { return none }
  end = feed - Int(line[feed - 1] == '\r')

  // Each of the last four bytes becomes its digit's value, and then has its top bit set if it's no
  // digit.
  values = line.load_le32(end - 4) ^ 0x3030_3030
  digit_count = (((values +% 0x7676_7676) | values) & 0x8080_8080).leading_zeros() / 8
  if digit_count == 0 { return none }
  digits = values & (u32(0xffff_ffff) <<% (32 - 8 * digit_count))
  pairs = ((digits *% 2561) >> 8) & 0x00ff_00ff
  trips = u16((pairs *% 6_553_601) >> 16)

  destination = try stations.recognize(window, try SpellingSize.of(end - digit_count - start))
  Ending { cell: cell(destination, trips), line_size: u8(feed + 1) }
}
