// Codes a day as one range-coded stream: a bit for each hour that has a table, and then the tables.

import ../day { Table, hours_per_day }
import ./history { History }
import ./model { Choices, Model }
import ../range_coder { Decoder, Encoder }
import ../uniform

const all_hours = (1 << hours_per_day) - 1

pub fn encode(tables: [Table], take history: History) -> List<u8> {
  var encoder = Encoder.new(), model = Model(history)
  uniform.write_uniform(tables.sum(table => 1 << table.hour), all_hours, edit encoder)
  for table in tables { model.write(table, edit encoder) }
  encoder.finish()
}

// Returns the tables, and the options that each was written with.
pub fn decode(bytes: [u8], take history: History) -> (List<Table>, List<Choices>) {
  var decoder = Decoder.new(bytes), model = Model(history)
  var tables = List<Table>(), choices = List<Choices>()
  hours = uniform.read_uniform(all_hours, edit decoder)
  for hour in 0..hours_per_day {
    if (hours >> hour) & 1 == 0 { continue }
    (table, chosen) = model.read(hour, edit decoder)
    tables.push(table)
    choices.push(chosen)
  }

  decoder.finish()
  (tables, choices)
}
