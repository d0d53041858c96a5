// Codes a day's tables as one range-coded stream.
//
// The stream starts with a bit for each hour that has a table. Each table then has its number of
// trips, its row totals, its column totals and its cells.

import ./cells
import ./day { Table, hours_per_day }
import ./forecast { read_number, read_uniform, write_number, write_uniform }
import ./grid { Grid, Totals }
import ./range_coder { Corrupt, Decoder, Encoder }
import ./spreads { Spreads }
import ./totals as totals_coder

const all_hours = (1 << hours_per_day) - 1

// What both the encoder and the decoder know before each table.
type Model {
  station_count: Size,
  total_spreads: Spreads = Spreads.new(),
  cell_spreads: Spreads = Spreads.new(),
}

pub fn encode(tables: [Table], station_count: Size) -> List<u8> {
  var encoder = Encoder.new(), model = Model { station_count }
  write_uniform(tables.sum(table => 1 << table.hour), all_hours, edit encoder)
  for table in tables { model.write(table, edit encoder) }
  encoder.finish()
}

pub fn decode(bytes: [u8], station_count: Size) -> List<Table> {
  var decoder = Decoder.new(bytes), model = Model { station_count }, tables = List<Table>()
  hours = read_uniform(all_hours, edit decoder)
  for hour in 0..hours_per_day {
    if (hours >> hour) & 1 == 1 { tables.push(model.read(hour, edit decoder)) }
  }

  decoder.finish()
  tables
}

fn Model.write(edit self, table: Table, edit encoder: Encoder) {
  write_number(table.trips(), edit encoder)
  totals = Totals.of(table, @station_count)
  weights = List.filled(@station_count, F32(1))
  totals_coder.write(totals.origins, weights, edit @total_spreads, edit encoder)
  totals_coder.write(totals.destinations, weights, edit @total_spreads, edit encoder)

  grid = Grid(totals)
  estimates = grid.estimates(List.filled(grid.cell_count(), F32(1)))
  cells.write(grid.counts_of(table), grid, estimates, edit @cell_spreads, edit encoder)
}

fn Model.read(edit self, hour: Int, edit decoder: Decoder) -> Table {
  trips = read_number(edit decoder)
  if trips == 0 or @station_count == 0 { fail Corrupt {} }
  weights = List.filled(@station_count, F32(1))
  origins = totals_coder.read(trips, weights, edit @total_spreads, edit decoder)
  destinations = totals_coder.read(trips, weights, edit @total_spreads, edit decoder)

  grid = Grid(Totals { origins, destinations })
  estimates = grid.estimates(List.filled(grid.cell_count(), F32(1)))
  Table(hour, cells.read(grid, estimates, edit @cell_spreads, edit decoder))
}
