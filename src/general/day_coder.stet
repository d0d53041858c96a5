// Codes a day as one range-coded stream: the hours that have a table, and then the tables.

import ../day { Table }
import ../hours { read_hours, write_hours }
import ./history { History }
import ./model { Choices, Model }
import ../range_coder { Decoder, Encoder }

pub fn encode(tables: [Table], take history: History) -> List<u8> {
  var encoder = Encoder.new(), model = Model(history)
  write_hours(tables.map(table => table.hour), edit encoder)
  for table in tables { model.write(table, edit encoder) }
  encoder.finish()
}

// Returns the tables, and the options that each was written with.
pub fn decode(bytes: [u8], take history: History) -> (List<Table>, List<Choices>) {
  var decoder = Decoder.new(bytes), model = Model(history)
  var tables = List<Table>(), choices = List<Choices>()
  for hour in read_hours(edit decoder) {
    (table, chosen) = model.read(hour, edit decoder)
    tables.push(table)
    choices.push(chosen)
  }

  decoder.finish()
  (tables, choices)
}
