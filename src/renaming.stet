// Gives a station another name on one day.

import ./day { Day, Table }
import ./rows { refuse_duplicates }

pub data Renaming { old_name: Text, new_name: Text }

fn Renaming.name_for(self, name: Text) -> Text {
  if name == @old_name { @new_name } else { name }
}

// The day may have both names, and then they become one station. Two rows that meet aren't added
// up, since they may be the same trips, given once under each name. It fails with a Duplicate.
pub fn Renaming.apply(self, day: Day) -> Day {
  var stations = day.stations.map(name => @name_for(name))
  stations.sort()
  stations.dedup()
  positions = day.stations.map(name => position_in(stations, @name_for(name)))
  tables = day.wide_tables().map(table => renumbered(table, positions))
  for table in tables { refuse_duplicates(day.date, table, stations) }
  Day(day.date, stations, tables)
}

fn position_in(stations: [Text], name: Text) -> u32 {
  u32(stations.partition_point(other => other < name))
}

fn renumbered(table: Table, positions: [u32]) -> Table {
  Table(table.hour, table.cells.map(cell => cell.renumbered(positions)))
}
