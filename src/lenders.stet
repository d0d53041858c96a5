// Which earlier tables a table may borrow from.

import ./day { Hour }
import ./forecast { Trips }

pub type Lender = earlier(Hour) | reversed(Hour)

const noon = 12

// Each lender is tried in full, so packing takes longer for every one. A quiet hour has too few
// trips to say much about who rides back.
const reversed_count = 4

pub data Summary { hour: Hour, trips: Trips }

// `today` has the day's tables so far. The next may borrow from the last of them, or from one of
// the busiest before noon with its directions reversed.
pub fn permitted(today: [Summary]) -> List<Lender> {
  var lenders = List<Lender>()
  if today.last() is some(previous) { lenders.push(:earlier(previous.hour)) }
  morning = today.filter(table => table.hour < noon).sorted_by(table => -table.trips)
  for table in morning.first_items(reversed_count) { lenders.push(:reversed(table.hour)) }
  lenders
}

test "the previous table is permitted, and the morning's four busiest are in reverse" {
  today = [(5, 1), (6, 20), (7, 30), (8, 40), (11, 10), (12, 99)].map(((hour, trips)) => {
    Summary { hour, trips }
  })

  expect permitted(today) == [:earlier(12), :reversed(8), :reversed(7), :reversed(6), :reversed(11)]
  expect permitted([]).is_empty()
}
