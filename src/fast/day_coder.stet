// Codes a day of compact tables: a bit for each hour that has one, and then each table's totals and
// cells.

import ../compact { Table }
import ../day { Hour, hours_per_day }
import ../lenders { Borrowed }
import ../uniform { read_uniform, write_uniform }
import ./dense
import ./history { History, Visits }
import ./lanes { Reader, Writer }
import ./sparse
import ./totals as totals_coder

const all_hours = (1 << hours_per_day) - 1

// What's known at the start of a day. Wherever a key day is passed here, its tables have to be on
// the day's own stations.
pub type Dawn { visits: Visits, model: Model }

type Model = dense(dense.Model) | sparse(sparse.Model)

pub fn Dawn.dense(stations: Size, key_day: [Table]) -> Dawn {
  Dawn { visits: visits_of(key_day, stations), model: :dense(dense.Model(stations, key_day)) }
}

pub fn Dawn.sparse(stations: Size, key_day: [Table]) -> Dawn {
  Dawn { visits: visits_of(key_day, stations), model: :sparse(sparse.Model(stations, key_day)) }
}

fn visits_of(key_day: [Table], stations: Size) -> Visits {
  var visits = Visits(stations)
  for table in key_day { visits.add(table.totals) }
  visits
}

pub fn encode(tables: [Table], key_day: [Table], take known: Dawn) -> List<u8> {
  var writer = Writer.new()
  write_uniform(tables.sum(table => 1 << table.hour), all_hours, edit writer.side)
  for at, table in tables {
    history = History { key_day, today: tables[..at], visits: known.visits }
    options = history.options(table.hour)
    totals_coder.write(table.totals, options, history, edit writer)
    match edit known.model {
      :dense(model) => model.write(table, options, history, edit writer)
      :sparse(model) => model.write(table, options, history, edit writer.side)
    }

    known.visits.add(table.totals)
  }

  writer.finish()
}

// Returns the tables, and what each one borrowed.
pub fn decode(
  bytes: [u8],
  key_day: [Table],
  take known: Dawn,
  preview: fn(Table),
) -> (List<Table>, List<Borrowed>) {
  var reader = Reader.new(bytes), tables = List<Table>(), borrowings = List<Borrowed>()
  for hour in read_hours(edit reader) {
    (table, borrowed) = known.read_table(hour, key_day, tables, edit reader)
    preview(table)
    tables.push(table)
    borrowings.push(borrowed)
  }

  reader.finish()
  (tables, borrowings)
}

// Returns whether `decode` would give these tables, without keeping a second copy of them.
pub fn reads_back(bytes: [u8], tables: [Table], key_day: [Table], take known: Dawn) -> Bool {
  var reader = Reader.new(bytes)
  hours = read_hours(edit reader)
  if hours.size != tables.size { return false }
  for at, hour in hours {
    (table, _) = known.read_table(hour, key_day, tables[..at], edit reader)
    if table != tables[at] { return false }
  }

  reader.finish()
  true
}

fn read_hours(edit reader: Reader) -> List<Hour> {
  bits = read_uniform(all_hours, edit reader.side)
  List.filled_by(hours_per_day, hour => Hour(hour)).filter(hour => (bits >> hour) & 1 == 1)
}

fn Dawn.read_table(
  edit self,
  hour: Hour,
  key_day: [Table],
  today: [Table],
  edit reader: Reader,
) -> (Table, Borrowed) {
  history = History { key_day, today, visits: @visits }
  options = history.options(hour)
  (totals, for_totals) = totals_coder.read(options, history, edit reader)
  (rows, for_cells) = match edit @model {
    :dense(model) => model.read(totals, options, history, edit reader)
    :sparse(model) => model.read(totals, options, history, edit reader.side)
  }

  @visits.add(totals)
  (Table { hour, rows, totals }, Borrowed { totals: for_totals, cells: for_cells })
}
