// A CSV row of `date,hour,origin,destination,trips`, and what can be wrong with one.

import csv
import time { Date }
import ./day { Hour, Table }

pub table Problem | message: Str {
  not_utf8        | "the text isn't UTF-8"
  bad_quotes      | "a quote is misplaced, or isn't closed on its line"
  not_five_fields | "expected date,hour,origin,destination,trips"
  bad_date        | "expected a date such as 2026-03-31"
  bad_hour        | "expected an hour from 0 to 23"
  no_station      | "a station's name is empty"
  bad_trips       | "expected a whole number of trips, from 0 to 10^18"
  too_many_trips  | "this hour has more than 10^18 trips"
  out_of_order    | "the date is earlier than the one before it, so sort the rows first"
}

// Returns none unless a row could have this name, in quotes if need be.
pub fn station_name(bytes: [u8]) -> Str? {
  if bytes.is_empty() or bytes.has('\n') { none } else { bytes.utf8() }
}

pub data Duplicate { date: Date, hour: Hour, origin: Text, destination: Text }

pub Duplicate is Shown {
  fn text(self) -> Text {
    "{@date} hour {@hour} has more than one row from {@origin} to {@destination}"
  }
}

// The cells have to be in order.
pub fn refuse_duplicates(date: Date, table: Table, stations: [Text]) {
  claim succeeds
    == every at in 1..table.cells.size { table.cells[at - 1].pair() != table.cells[at].pair() }

  for at in 1..table.cells.size {
    each = table.cells[at]
    if each.pair() == table.cells[at - 1].pair() {
      (origin, destination) = (stations[each.origin], stations[each.destination])
      fail Duplicate { date, hour: table.hour, origin, destination }
    }
  }
}

pub data Fields { date: [u8], hour: [u8], origin: [u8], destination: [u8], trips: [u8] }

// Takes a line without its ending.
pub fn with_fields<E>(line: [u8], visit: fn(Fields) fails E) {
  if not line.has('"') { return visit(split_plain(line)) }

  text = line.utf8() else fail Problem.not_utf8
  parsed = csv.rows(text, ',') catch _ { fail Problem.bad_quotes }
  [[date, hour, origin, destination, trips]] = parsed else fail Problem.not_five_fields
  visit(Fields { date, hour, origin, destination, trips })
}

fn split_plain(line: [u8]) -> Fields {
  (date, some(after_date)) = line.cut(',') else fail Problem.not_five_fields
  (hour, some(after_hour)) = after_date.cut(',') else fail Problem.not_five_fields
  (origin, some(after_origin)) = after_hour.cut(',') else fail Problem.not_five_fields
  (destination, some(trips)) = after_origin.cut(',') else fail Problem.not_five_fields
  if trips.has(',') { fail Problem.not_five_fields }
  Fields { date, hour, origin, destination, trips }
}

// A row with a mistake in it still has some digits, so it isn't taken for a header.
pub fn Fields.is_header(self) -> Bool {
  [@date, @hour, @trips].all(field => not field.any(byte => byte.is_digit()))
}
