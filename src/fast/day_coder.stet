// Codes a day of compact tables: the hours that have one, and then each table's totals and cells.
//
// Each function here takes `next_key`, which gives the key day's tables in turn. They have to be on
// the day's own stations.

import ../compact { Table }
import ../day { Hour }
import ../hours { read_hours, write_hours }
import ../lenders { Borrowed }
import ./dense
import ./history { History, Visits }
import ./lanes { Reader, Writer }
import ./sparse
import ./totals as totals_coder

// What both the encoder and the decoder know before each table, apart from the day's own tables.
pub type Knowledge { visits: Visits, model: Model, key_day: List<Table> = [] }

type Model = dense(dense.Model) | sparse(sparse.Model)

pub fn Knowledge.dense(stations: Size) -> Knowledge {
  Knowledge { visits: Visits(stations), model: :dense(dense.Model(stations)) }
}

pub fn Knowledge.sparse(stations: Size) -> Knowledge {
  Knowledge { visits: Visits(stations), model: :sparse(sparse.Model(stations)) }
}

// Learns from the key day, as far as its first table after this hour. Its later tables would save
// about 1% more, but this way a day can be decoded at the same time as its key day.
fn Knowledge.catch_up<E>(edit self, hour: Hour, next_key: fn() -> Table? fails E) {
  while (@key_day.last()?.hour else hour) <= hour and next_key() is some(table) {
    @visits.add(table.totals)
    match edit @model {
      :dense(model) => model.add_key_table(table)
      :sparse(model) => model.add_key_table(table)
    }

    @key_day.push(table)
  }
}

pub fn encode(tables: [Table], take known: Knowledge, next_key: fn() -> Table?) -> List<u8> {
  var writer = Writer.new()
  write_hours(tables.map(table => table.hour), edit writer.side)
  for at, table in tables {
    known.catch_up(table.hour, next_key)
    known.write_table(table, tables[..at], edit writer)
  }

  writer.finish()
}

// Returns the tables, and what each one borrowed. `preview` gets each as soon as it's decoded.
pub fn decode<E>(
  bytes: [u8],
  take known: Knowledge,
  next_key: fn() -> Table? fails E,
  preview: fn(Table),
) -> (List<Table>, List<Borrowed>) {
  var reader = Reader.new(bytes), tables = List<Table>(), borrowings = List<Borrowed>()
  for hour in read_hours(edit reader.side) {
    known.catch_up(hour, next_key)
    (table, borrowed) = known.read_table(hour, tables, edit reader)
    preview(table)
    tables.push(table)
    borrowings.push(borrowed)
  }

  reader.finish()
  (tables, borrowings)
}

// Returns whether `decode` would give these tables, without keeping a second copy of them.
pub fn reads_back(
  bytes: [u8],
  tables: [Table],
  take known: Knowledge,
  next_key: fn() -> Table?,
) -> Bool {
  // It only says so if it decoded just these tables, and that used up the bytes.
  claim if succeeds and result {
    Reader.finish returned _ and every at, table in tables {
      any Knowledge.read_table(today: before) returned (decoded, _) {
        before == tables[..at] and decoded == table
      }
    }
  }

  var reader = Reader.new(bytes)
  hours = read_hours(edit reader.side)
  if hours.size != tables.size { return false }
  for at, hour in hours {
    known.catch_up(hour, next_key)
    (table, _) = known.read_table(hour, tables[..at], edit reader)
    if table != tables[at] { return false }
  }

  reader.finish()
  true
}

fn Knowledge.write_table(edit self, table: Table, today: [Table], edit writer: Writer) {
  history = History { key_day: @key_day, today, visits: @visits }
  options = history.options(table.hour)
  totals_coder.write(table.totals, options, history, edit writer)
  match edit @model {
    :dense(model) => model.write(table, options, history, edit writer)
    :sparse(model) => model.write(table, options, history, edit writer.side)
  }

  @visits.add(table.totals)
}

fn Knowledge.read_table(
  edit self,
  hour: Hour,
  today: [Table],
  edit reader: Reader,
) -> (Table, Borrowed) {
  history = History { key_day: @key_day, today, visits: @visits }
  options = history.options(hour)
  (totals, for_totals) = totals_coder.read(options, history, edit reader)
  (rows, for_cells) = match edit @model {
    :dense(model) => model.read(totals, options, history, edit reader)
    :sparse(model) => model.read(totals, options, history, edit reader.side)
  }

  @visits.add(totals)
  (Table { hour, rows: Frozen.of(rows), totals }, Borrowed { totals: for_totals, cells: for_cells })
}
