// Days for the other tests to use.
import ./day { Day }
import ./rows

pub fn parse(text: [u8]) -> List<Day> {
  var reader = rows.Reader.new(), days = List<Day>()
  for index, line in text.split('\n').list() {
    if reader.add_line(line, index == 0) is some(day) { days.push(day) }
  }

  if reader.end_day() is some(day) { days.push(day) }
  days
}
