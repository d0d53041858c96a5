// Turns days into CSV rows, in order of hour, origin and destination.

import csv
import ./compact { destination_of, trips_of }
import ./day { Day }

// Output is passed on in pieces of about this size, which stay in the processor's cache.
const piece_bytes = 256 * 1024

// Text is copied in whole blocks, and the next copy overwrites whatever was too much.
const block_bytes = 32
type Block = [u8; block_bytes]

pub type Printer { buffer: List<u8> = [], used: Size = 0 }

pub fn Printer.new() -> Printer { Printer {} }

pub fn Printer.print<E>(edit self, day: Day, emit: fn([u8]) fails E) {
  names = day.stations.map(name => field_with_comma(name))
  match day.tables {
    :compact(tables) => {
      fields = Fields(names)
      for table in tables {
        @print_rows("{day.date},{table.hour},", table.rows, fields, emit)
      }

      @flush(emit)
    }
    :wide(tables) => for table in tables {
      emit(wide_rows("{day.date},{table.hour},", table, names))
    }
  }
}

fn Printer.flush<E>(edit self, emit: fn([u8]) fails E) {
  emit(@buffer[..@used])
  @used = 0
}

fn field_with_comma(name: Text) -> Text {
  var line = ""
  csv.add_exact_row(edit line, [name, ""], ',', :lf)
  line.trim_suffix("\n")
}

fn wide_rows(time: Str, table: day.Table, names: [Text]) -> List<u8> {
  var out = List<u8>()
  for cell in table.cells {
    out.extend(time)
    out.extend(names[cell.origin])
    out.extend(names[cell.destination])
    out.extend_number(cell.trips, 10)
    out.push('\n')
  }

  out
}

// Each station's name and comma. What doesn't fit in a field's `head` is in `tails`.
data Fields { list: List<Field> = [], tails: List<Block> = [], total_size: Size = 0 }
data Field { head: Block, size: u32, first_tail: u32 }

fn Fields.new(names: [Text]) -> Fields {
  var fields = Fields {}
  for name in names {
    first_tail = u32(fields.tails.size)
    fields.list.push(Field { head: first_block(name), size: u32(name.size), first_tail })
    for start in block_bytes..name.size by block_bytes {
      fields.tails.push(first_block(name.bytes[start..]))
    }

    fields.total_size += name.size
  }

  fields
}

fn first_block(bytes: [u8]) -> Block {
  var block = [u8(0); block_bytes]
  block.first_items(bytes.size).copy_from(bytes.first_items(block_bytes))
  block
}

fn Printer.print_rows<E>(
  edit self,
  time: Str,
  rows: compact.Rows,
  fields: Fields,
  emit: fn([u8]) fails E,
) {
  start = Field { head: first_block(time), size: u32(time.size), first_tail: 0 }
  for origin, name in fields.list {
    cells = rows.from(origin)
    if cells.is_empty() { continue }
    most = cells.size * (time.size + name.size + ending_bytes) + fields.total_size + block_bytes
    @buffer.grow_to(@used + most, 0)
    @used += write_lines(start, name, cells, fields, edit @buffer[@used..])
    if @used >= piece_bytes { @flush(emit) }
  }
}

// Returns how many bytes the lines take.
simd fn write_lines(
  time: Field,
  origin: Field,
  cells: [compact.Cell],
  fields: Fields,
  edit out: [u8],
) -> Size {
  var at: Size = 0
  for cell in cells {
    write_field(time, fields.tails, edit out, edit at)
    write_field(origin, fields.tails, edit out, edit at)
    write_field(fields.list[destination_of(cell)], fields.tails, edit out, edit at)
    trips = trips_of(cell)
    ending = if trips < common_endings.size { common_endings[trips] } else { ending_of(trips) }
    out.store_le64(at, ending)
    at += Int(ending >> 56)
  }

  at
}

inline fn write_field(field: Field, tails: [Block], edit out: [u8], edit at: Size) {
  out[at..][..block_bytes].copy_from(field.head)
  var done: Size = block_bytes
  while done < field.size {
    out[at + done..][..block_bytes].copy_from(tails[field.first_tail + done / block_bytes - 1])
    done += block_bytes
  }

  at += field.size
}

const ending_bytes = 8
const common_endings: List<u64> = List.filled_by(1024, trips => ending_of(u16(trips)))

// Returns the digits and a line feed in little-endian order, with their size in the top byte.
inline fn ending_of(trips: u16) -> u64 {
  var text = u64('\n'), size: u64 = 1, rest = trips
  loop {
    text = (text << 8) | u64('0' + rest % 10)
    size += 1
    rest /= 10
    if rest == 0 { return text | (size << 56) }
  }
}
