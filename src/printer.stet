// Turns days into CSV rows, in order of hour, origin and destination.

import csv
import time { Date }
import ./compact { destination_of, trips_of }
import ./day { Day }

// Output is passed on in pieces of about this size, which stay in the processor's cache.
const piece_bytes = 256 * 1024

// Text is copied in whole blocks, and the next copy overwrites whatever was too much.
const block_bytes = 32
type Block = [u8; block_bytes]

// `fields` are those of `stations`, which seldom change from one day to the next.
pub type Printer {
  stations: List<Text> = [],
  fields: StationFields = StationFields {},
  tables_printed: Size = 0,
  buffer: List<u8> = [],
  used: Size = 0,
}

pub fn Printer.new() -> Printer { Printer {} }

// To print some of a day's tables early, call this and then `print_table` for each.
pub fn Printer.start_day(edit self, stations: [Text]) {
  if stations == @stations { return }
  @stations = stations
  @fields = StationFields(stations.map(name => field_with_comma(name)))
}

// Prints whichever of the day's tables haven't been.
pub fn Printer.finish_day<E>(edit self, day: Day, emit: fn([u8]) fails E) {
  match day.tables {
    :compact(tables) => {
      @start_day(day.stations)
      for table in tables[@tables_printed..] { @print_table(day.date, table, emit) }
      @tables_printed = 0
      @flush(emit)
    }
    :wide(tables) => {
      names = day.stations.map(name => field_with_comma(name))
      for table in tables { emit(wide_rows("{day.date},{table.hour},", table, names)) }
    }
  }
}

fn Printer.flush<E>(edit self, emit: fn([u8]) fails E) {
  emit(@buffer[..@used])
  @used = 0
}

fn field_with_comma(name: Text) -> Text {
  var line = ""
  csv.add_exact_row(edit line, [name, ""], ',', :lf)
  line.trim_suffix("\n")
}

fn wide_rows(time: Str, table: day.Table, names: [Text]) -> List<u8> {
  var out = List<u8>()
  for cell in table.cells {
    out.extend(time)
    out.extend(names[cell.origin])
    out.extend(names[cell.destination])
    out.extend_number(cell.trips, 10)
    out.push('\n')
  }

  out
}

// Each station's name and comma. What doesn't fit in a field's `head` is in `tails`.
data StationFields { list: List<Field> = [], tails: List<Block> = [], total_size: Size = 0 }
data Field { head: Block, size: u32, first_tail: u32 }

fn StationFields.new(names: [Text]) -> StationFields {
  var fields = StationFields {}
  for name in names {
    first_tail = u32(fields.tails.size)
    fields.list.push(Field { head: first_block(name), size: u32(name.size), first_tail })
    for start in block_bytes..name.size by block_bytes {
      fields.tails.push(first_block(name.bytes[start..]))
    }

    fields.total_size += name.size
  }

  fields
}

fn first_block(bytes: [u8]) -> Block {
  var block = [u8(0); block_bytes]
  block.first_items(bytes.size).copy_from(bytes.first_items(block_bytes))
  block
}

pub fn Printer.print_table<E>(edit self, date: Date, table: compact.Table, emit: fn([u8]) fails E) {
  time = "{date},{table.hour},"
  start = Field { head: first_block(time), size: u32(time.size), first_tail: 0 }
  for origin in 0..@stations.size {
    cells = table.rows.from(origin)
    if cells.is_empty() { continue }
    name = @fields.list[origin]
    most =
      cells.size * (time.size + name.size + ending_bytes) + @fields.total_size + short_line_bytes
    @buffer.grow_to(@used + most, 0)
    @used += write_lines(start, name, cells, @fields, edit @buffer[@used..])
    if @used >= piece_bytes { @flush(emit) }
  }

  @tables_printed += 1
}

// Most lines have names of one block each, and a common ending.
const time_bytes = 16
const short_line_bytes = time_bytes + 2 * block_bytes + ending_bytes

// Returns how many bytes the lines take.
simd fn write_lines(
  time: Field,
  origin: Field,
  cells: [compact.Cell],
  fields: StationFields,
  edit out: [u8],
) -> Size {
  require time.size <= time_bytes

  opening_size = Int(time.size) + origin.size
  var at: Size = 0
  for cell in cells {
    destination = fields.list[destination_of(cell)]
    trips = trips_of(cell)
    if origin.size <= block_bytes
        and destination.size <= block_bytes
        and trips < common_endings.size {
      edit line = out[at..][..short_line_bytes]
      line[..time_bytes].copy_from(time.head[..time_bytes])
      line[time.size..][..block_bytes].copy_from(origin.head)
      line[opening_size..][..block_bytes].copy_from(destination.head)
      line.store_le64(opening_size + destination.size, common_endings[trips])
      at += opening_size + destination.size + Int(common_endings[trips] >> 56)
    } else {
      write_field(time, fields.tails, edit out, edit at)
      write_field(origin, fields.tails, edit out, edit at)
      write_field(destination, fields.tails, edit out, edit at)
      out.store_le64(at, ending_of(trips))
      at += Int(ending_of(trips) >> 56)
    }
  }

  at
}

inline fn write_field(field: Field, tails: [Block], edit out: [u8], edit at: Size) {
  out[at..][..block_bytes].copy_from(field.head)
  var done: Size = block_bytes
  while done < field.size {
    out[at + done..][..block_bytes].copy_from(tails[field.first_tail + done / block_bytes - 1])
    done += block_bytes
  }

  at += field.size
}

const ending_bytes = 8
const common_endings: List<u64> = List.filled_by(1024, trips => ending_of(u16(trips)))

// Returns the digits and a line feed in little-endian order, with their size in the top byte.
inline fn ending_of(trips: u16) -> u64 {
  var text = u64('\n'), size: u64 = 1, rest = trips
  loop {
    text = (text << 8) | u64('0' + rest % 10)
    size += 1
    rest /= 10
    if rest == 0 { return text | (size << 56) }
  }
}
