// Gives a station another name. The coders number a day's stations in order of their names, so each
// day that has it is coded again.

import cores
import time { Date }
import ./archive { Archive, Restorer }
import ./day { Cell, Day, Table }
import ./index { Unreadable }
import ./lenders { family_of }
import ./packer { Packer }
import ./rows { refuse_duplicates }

// The old name may be any bytes, though only UTF-8 can be a station's.
pub data Renaming { old_name: List<u8>, new_name: Text }

pub data NoSuchStation {}

// Returns the days that change, packed on their own, or none if the names are the same. Only a few
// are decoded at a time, so that years of them fit in memory.
pub fn Renaming.changed_days(self, stored: Archive) -> Archive? {
  claim if succeeds {
    any Archive.lost_dates(_) returned lost { lost.is_empty() }
  }

  claim if succeeds {
    any entry in stored.index.entries { stored.has_station(entry, @old_name) }
  }

  claim if succeeds and @old_name == @new_name { result is none }

  if stored.lost_dates().keys().first() is some(date) { fail Unreadable.bad_day(date) }
  served = stored.index.entries.filter(entry => stored.has_station(entry, @old_name))
  if served.is_empty() { fail NoSuchStation {} }
  if @old_name == @new_name { return none }

  var packer = Packer.new()
  for period in served.chunks_by(entry => family_of(entry.date).period) {
    days = Restorer(stored, period)
    for batch in period.chunks(cores.count()) {
      for day in take cores.map(batch, entry => @apply(days.day(entry))) {
        // Its roster has a station, so only damage can have left it with no trips.
        if not day.has_trips() { fail Unreadable.bad_day(day.date) }
        packer.add_sorted(day)
      }
    }
  }

  packer.into_archive()
}

fn Renaming.name_for(self, name: Text) -> Text {
  if name == @old_name { @new_name } else { name }
}

fn Renaming.apply(self, day: Day) -> Day {
  (stations, positions) = @numbering(day.stations)
  Day(
    day.date,
    stations,
    day.wide_tables().map(table => renumbered(day.date, table, positions, stations)),
  )
}

// Returns a day's new stations, and where each of its old ones is among those. If it has both
// names, they become one station.
fn Renaming.numbering(self, names: [Text]) -> (List<Text>, List<u32>) {
  // The station with exactly the old name gets the new one, and every other keeps its own.
  claim result.1.size == names.size and every at, name in names {
    result.0[result.1[at]] == if name == @old_name { @new_name } else { name }
  }

  // They're in order, so none is listed twice.
  claim every at in 1..result.0.size { result.0[at - 1] < result.0[at] }

  var stations = names.map(name => @name_for(name))
  stations.sort()
  stations.dedup()
  positions = names.map(name => position_in(stations, @name_for(name)))
  (stations, positions)
}

fn position_in(stations: [Text], name: Text) -> u32 {
  proved require stations.is_sorted() and stations.has(name)
  claim result < stations.size and stations[result] == name

  u32(stations.partition_point(other => other < name))
}

// Two rows that meet aren't added up, since they may be the same trips, given once under each name.
// It fails with a Duplicate.
fn renumbered(date: Date, table: Table, positions: [u32], stations: [Text]) -> Table {
  // Every count is kept in its hour, and none is made up.
  claim if succeeds {
    result.hour == table.hour
      and result.cells.size == table.cells.size
      and every cell in table.cells {
        result.cells.has(Cell {
          origin: positions[cell.origin],
          destination: positions[cell.destination],
          trips: cell.trips,
        })
      }
  }

  // No pair has two rows.
  claim if succeeds {
    every at in 1..result.cells.size { result.cells[at - 1].pair() < result.cells[at].pair() }
  }

  moved = Table(table.hour, table.cells.map(cell => cell.renumbered(positions)))
  refuse_duplicates(date, moved, stations)
  moved
}
