// Codes a day of compact tables: a bit for each hour that has one, and then each table's totals and
// cells.

import ../compact { Table }
import ../day { hours_per_day }
import ../lenders { Borrowed }
import ../uniform { read_uniform, write_uniform }
import ./dense
import ./history { History, Visits }
import ./lanes { Reader, Writer }
import ./totals as totals_coder

const all_hours = (1 << hours_per_day) - 1

// What's known at the start of a day. Wherever a key day is passed here, its tables have to be on
// the day's own stations.
pub type Dawn { visits: Visits, model: dense.Model }

pub fn Dawn.new(stations: Size, key_day: [Table]) -> Dawn {
  var visits = Visits(stations)
  for table in key_day { visits.add(table.totals) }
  Dawn { visits, model: dense.Model(stations, key_day) }
}

pub fn encode(tables: [Table], key_day: [Table], take known: Dawn) -> List<u8> {
  var writer = Writer.new()
  write_uniform(tables.sum(table => 1 << table.hour), all_hours, edit writer.side)
  for at, table in tables {
    history = History { key_day, today: tables[..at], visits: known.visits }
    options = history.options(table.hour)
    totals_coder.write(table.totals, options, history, edit writer)
    known.model.write(table, options, history, edit writer)
    known.visits.add(table.totals)
  }

  writer.finish()
}

// Returns the tables, and what each one borrowed.
pub fn decode(bytes: [u8], key_day: [Table], take known: Dawn) -> (List<Table>, List<Borrowed>) {
  var reader = Reader.new(bytes), tables = List<Table>(), borrowings = List<Borrowed>()
  hours = read_uniform(all_hours, edit reader.side)
  for hour in 0..hours_per_day {
    if (hours >> hour) & 1 == 0 { continue }
    history = History { key_day, today: tables, visits: known.visits }
    options = history.options(hour)
    (totals, for_totals) = totals_coder.read(options, history, edit reader)
    (rows, for_cells) = known.model.read(hour, totals, options, history, edit reader)
    known.visits.add(totals)
    tables.push(Table { hour, rows, totals })
    borrowings.push(Borrowed { totals: for_totals, cells: for_cells })
  }

  reader.finish()
  (tables, borrowings)
}
