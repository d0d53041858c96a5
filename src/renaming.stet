// Gives a station another name. The coders number a day's stations in order of their names, so each
// day that has it is coded again.

import cores
import ./archive { Archive, Restorer }
import ./day { Day, Table }
import ./index { Unreadable }
import ./lenders { family_of }
import ./packer { Packer }
import ./rows { refuse_duplicates }

// The old name may be any bytes, though only UTF-8 can be a station's.
pub data Renaming { old_name: List<u8>, new_name: Text }

pub data NoSuchStation {}

// Returns the days that change, packed on their own, for the merger. Only a few are decoded at a
// time, so that years of them fit in memory.
pub fn Renaming.changed_days(self, stored: Archive) -> Archive {
  if stored.lost_dates().keys().first() is some(date) { fail Unreadable.bad_day(date) }
  served = stored.index.entries.filter(entry => stored.has_station(entry, @old_name))
  if served.is_empty() { fail NoSuchStation {} }

  var packer = Packer.new()
  if @old_name == @new_name { return packer.into_archive() }
  for period in served.chunks_by(entry => family_of(entry.date).period) {
    days = Restorer(stored, period)
    for batch in period.chunks(cores.count()) {
      for day in take cores.map(batch, entry => @apply(days.day(entry))) {
        // Its roster said that it had.
        if not day.has_trips() { fail Unreadable.bad_day(day.date) }
        packer.add_sorted(day)
      }
    }
  }

  packer.into_archive()
}

fn Renaming.name_for(self, name: Text) -> Text {
  if name == @old_name { @new_name } else { name }
}

// The day may have both names, and then they become one station. Two rows that meet aren't added
// up, since they may be the same trips, given once under each name. It fails with a Duplicate.
fn Renaming.apply(self, day: Day) -> Day {
  var stations = day.stations.map(name => @name_for(name))
  stations.sort()
  stations.dedup()
  positions = day.stations.map(name => position_in(stations, @name_for(name)))
  tables = day.wide_tables().map(table => renumbered(table, positions))
  for table in tables { refuse_duplicates(day.date, table, stations) }
  Day(day.date, stations, tables)
}

fn position_in(stations: [Text], name: Text) -> u32 {
  u32(stations.partition_point(other => other < name))
}

fn renumbered(table: Table, positions: [u32]) -> Table {
  Table(table.hour, table.cells.map(cell => cell.renumbered(positions)))
}
