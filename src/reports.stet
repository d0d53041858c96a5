// Describes an archive, as CSV without a final line ending.

import ./changes { Changes }
import ./coders { Restored }
import ./index { Index }
import ./lenders { Lender }

pub fn days(index: Index) -> Text {
  var report = "date,bytes,key day"
  for entry in index.entries {
    report.add("\n{entry.date},{entry.size},")
    if entry.key is some(key) { report.add("{index.entries[key].date}") }
  }

  report
}

pub fn date_changes(changes: Changes) -> Text {
  var report = "date,change"
  for date, change in changes { report.add("\n{date},{change.name}") }
  report
}

pub fn borrowings(restored: Restored) -> Text {
  var report = "hour,pairs,trips,totals borrow from,cells borrow from"
  for at, table in restored.day.wide_tables() {
    borrowed = restored.borrowings[at]
    report.add("\n{table.hour},{table.cells.size},{table.trips()},")
    report.add("{describe(borrowed.totals)},{describe(borrowed.cells)}")
  }

  report
}

fn describe(option: Lender?) -> Text {
  lender = option else return "nothing"
  match lender {
    :earlier(hour) => "hour {hour}"
    :reversed(hour) => "hour {hour} reversed"
    :key_day(hour) => "hour {hour} of the key day"
  }
}
