// Joins scanned pieces into days, and makes the checks that need more than one piece.

import ../day { Trips, max_trips }
import ../rows { Problem }
import ./draft { Draft }
import ./scanner { Part, Scanned }

pub data BadRow { file: Text, line_number: Int, problem: Problem }

// An input's last line, which has no line feed and so may have been cut short.
pub data OpenLine { file: Text, line_number: Int }

// `ended` has the days that are complete, for the caller to take.
pub type Gatherer {
  pub ended: List<Draft> = [],
  pub readonly open_lines: List<OpenLine> = [],
  today: Draft? = none,
  file: Text = "",
  lines_before: Int = 0,
}

pub fn Gatherer.new() -> Gatherer { Gatherer {} }

pub fn Gatherer.start_file(edit self, name: Str) { (@file, @lines_before) = (name, 0) }

// The pieces have to come in order. If it fails, the days before the bad row have still ended.
pub fn Gatherer.add(edit self, take piece: Scanned) {
  for part in take piece.parts {
    if @today is some(today) and part.date < today.date {
      fail @bad_row(part.first_line, :out_of_order)
    }

    if @today?.date != part.date { @end_day() }
    var today = @today.take() else Draft { date: part.date }
    var totals = today.totals
    for hour, edit total in totals {
      if total + part.totals[hour] > max_trips {
        fail @bad_row(line_with_too_many(part, today.totals) else piece.line_count, :too_many_trips)
      }

      total += Int(part.totals[hour])
    }

    today.totals = totals
    today.parts.push(part)
    @today = today
  }

  if piece.problem is some(problem) { fail @bad_row(piece.line_count, problem) }
  @lines_before += piece.line_count
  if piece.lacks_ending {
    @open_lines.push(OpenLine { file: @file, line_number: @lines_before })
  }
}

pub fn Gatherer.end_day(edit self) {
  if @today.take() is some(today) { @ended.push(today) }
}

fn Gatherer.bad_row(self, line: Int, problem: Problem) -> BadRow {
  BadRow { file: @file, line_number: @lines_before + line + 1, problem }
}

// Returns none if it's the line that stopped the scanner, which has no cell.
fn line_with_too_many(part: Part, before: [Trips]) -> Int? {
  var totals = before.map(total => i128(total)), found: Int? = none
  part.each_row((line, hour, cell) => {
    totals[hour] += cell.trips
    if totals[hour] > max_trips and found is none { found = line }
  })

  found
}
