// Codes which hours of a day have a table, with a bit for each. Every coder starts a day this way.

import ./day { Hour, hours_per_day }
import ./range_coder { Decoder, Encoder }
import ./uniform { read_uniform, write_uniform }

const all_hours = (1 << hours_per_day) - 1

// No hour may be given twice.
pub fn write_hours(hours: [Hour], edit encoder: Encoder) {
  write_uniform(hours.sum(hour => 1 << hour), all_hours, edit encoder)
}

// Returns them in order.
pub fn read_hours(edit decoder: Decoder) -> List<Hour> {
  bits = read_uniform(all_hours, edit decoder)
  List.filled_by(hours_per_day, hour => Hour(hour)).filter(hour => (bits >> hour) & 1 == 1)
}

test "any hours come back, in order" (hours: Set<Hour>) {
  var encoder = Encoder.new()
  write_hours(hours.keys(), edit encoder)
  bytes = encoder.finish()
  var decoder = Decoder.new(bytes)
  restored = read_hours(edit decoder)
  expect restored == hours.keys().sorted()
}
