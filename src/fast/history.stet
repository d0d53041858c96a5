// The earlier tables, as the fast coders see them.

import ../compact { Table, Totals }
import ../day { Hour }
import ../lenders { Lender, Summary }

pub data History { key_day: [Table], today: [Table], visits: read Visits }

// Returns what the next table may borrow from. The first option is to borrow nothing.
pub fn History.options(self, hour: Hour) -> List<Lender?> {
  claim result.has(none)
  claim any lenders.permitted(its_hour, _, _) returned permitted {
    its_hour == hour and permitted.all(lender => result.has(lender))
  }

  today = @today.map(table => Summary { hour: table.hour, trips: table.totals.trips })
  var options: List<Lender?> = [none]
  for lender in lenders.permitted(hour, today, @key_day.map(table => table.hour)) {
    options.push(lender)
  }

  options
}

// The caller has to turn a reversed lender's table around.
pub fn History.find(self, lender: Lender) -> read Table {
  (tables, hour) = match lender {
    :earlier(at) | :reversed(at) => (@today, at)
    :key_day(at) => (@key_day, at)
  }

  tables.first_where(table => table.hour == hour) else panic("a lender is an earlier table")
}

pub data LentTotals { trips: Int, origins: [u32], destinations: [u32] }

pub fn History.lent_totals(self, lender: Lender) -> LentTotals {
  Totals { trips, origins, destinations } = @find(lender).totals
  if lender is :reversed(_) {
    LentTotals { trips, origins: destinations, destinations: origins }
  } else {
    LentTotals { trips, origins, destinations }
  }
}

// How many trips have begun or ended at each station.
pub type Visits { pub readonly by_station: List<u32>, pub readonly total: Int = 0 }

pub fn Visits.new(station_count: Size) -> Visits {
  Visits { by_station: List.filled(station_count, u32(0)) }
}

pub simd fn Visits.add(edit self, totals: Totals) {
  require totals.origins.size == @by_station.size, totals.destinations.size == @by_station.size

  for station, edit visits in @by_station {
    visits += totals.origins[station] + totals.destinations[station]
  }

  @total += 2 * totals.trips
}

// Returns the position of the lowest cost.
pub fn cheapest(costs: [Int]) -> Int {
  claim every cost in costs { costs[result] <= cost }

  costs.find_min_by(cost => cost) else panic("there's always an option")
}
