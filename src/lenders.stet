// Which earlier tables a table may borrow from.

import time { Date }
import ./day { Hour, Trips }

pub type Lender = earlier(Hour) | reversed(Hour) | key_day(Hour)

// What a table borrowed from, for each of its parts.
pub data Borrowed { totals: Lender?, cells: Lender? }

const noon = 12

// Each lender is tried in full, so packing takes longer for every one. A quiet hour has too few
// trips to say much about who rides back.
const reversed_count = 4

pub data Summary { hour: Hour, trips: Trips }

// `today` has the day's tables so far. The next may borrow from the last of them, or from one of
// the busiest before noon with its directions reversed, or from its own hour on the key day.
pub fn permitted(hour: Hour, today: [Summary], key_hours: [Hour]) -> List<Lender> {
  // A table never borrows from one that the decoder doesn't have yet.
  claim every lender in result {
    match lender {
      :earlier(at) | :reversed(at) => today.any(table => table.hour == at)
      :key_day(at) => key_hours.has(at)
    }
  }

  // Once there's been a morning table, the busiest is offered in reverse, or one that's as busy.
  claim every table in today {
    if table.hour < 12 {
      today.any(
        other => other.trips >= table.trips
          and other.hour < 12
          and result.has(:reversed(other.hour))
      )
    }
  }

  claim if key_hours.has(hour) { result.has(:key_day(hour)) }
  claim if today.last() is some(previous) { result.has(:earlier(previous.hour)) }

  // With the option of none, they fit the sparse coder's eight lanes.
  claim result.size < 8

  var lenders = List<Lender>()
  if key_hours.has(hour) { lenders.push(:key_day(hour)) }
  if today.last() is some(previous) { lenders.push(:earlier(previous.hour)) }
  morning = today.filter(table => table.hour < noon).sorted_by(table => -table.trips)
  for table in morning.first_items(reversed_count) { lenders.push(:reversed(table.hour)) }
  lenders
}

// A family is the weekdays, or the weekend days, of four weeks. Its first day in an archive is the
// key day of the rest.
pub data Family { period: Int, is_weekend: Bool }

pub fn family_of(date: Date) -> Family {
  // Day 0 was a Thursday. Periods start on a Tuesday, since Mondays are often holidays.
  Family { period: (date.day_number() + 2).floor_div(28), is_weekend: date.weekday() >= 6 }
}

test "the key day's hour, the previous table and the morning's four busiest are permitted" {
  today = [(5, 1), (6, 20), (7, 30), (8, 40), (11, 10), (12, 99)].map(((hour, trips)) => {
    Summary { hour, trips }
  })

  expect permitted(17, today, [16, 17])
    == [:key_day(17), :earlier(12), :reversed(8), :reversed(7), :reversed(6), :reversed(11)]
  expect permitted(17, [], [16]).is_empty()
}
