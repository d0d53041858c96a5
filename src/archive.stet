// An archive in memory.

import cores
import time { Date }
import ./body { Parts }
import ./day { Day }
import ./index { Entry, Index, Unreadable }

// `bodies` may be damaged or cut short.
pub data Archive { index: Index, bodies: List<u8> }

pub fn Archive.dates(self) -> Set<Date> { Set.of(@index.entries.map(entry => entry.date)) }

fn Archive.body_of(self, entry: Entry) -> [u8] {
  @bodies.slice(entry.offset, entry.offset + entry.size) else fail Unreadable.bad_day(entry.date)
}

pub fn Archive.parts(self, entry: Entry) -> Parts {
  body.split(@body_of(entry), entry, @index.stations.size)
}

// The day mustn't be among the `lost_dates`.
pub fn Archive.has_trips(self, entry: Entry) -> Bool { body.has_trips(@body_of(entry)) }

// It goes by the day's roster, which has only the stations where its trips start or end.
pub fn Archive.has_station(self, entry: Entry, name: [u8]) -> Bool {
  @parts(entry).numbers.any(number => @index.stations[number] == name)
}

// Returns the days that are damaged or cut short, or whose key day is, in order. It goes by their
// checksums and rosters, and decodes no table.
pub fn Archive.lost_dates(self) -> Set<Date> {
  var lost = Set<Date>()
  for entry in @index.entries {
    if lost.has(@index.key_or_self(entry).date) or not @is_whole(entry) { _ = lost.add(entry.date) }
  }

  lost
}

fn Archive.is_whole(self, entry: Entry) -> Bool {
  _ = @parts(entry) catch _ { return false }
  true
}

fn Archive.decode(self, entry: Entry, key: read Day?) -> Day {
  body.decode(@body_of(entry), entry, key, @index.stations).day
}

// Restores some of an archive's days, on any cores. It holds their key days, or none for one that
// couldn't be decoded.
pub type Restorer { archive: read Archive, keys: Map<Date, Day?> }

pub fn Restorer.new(archive: Archive, wanted: [Entry]) -> Restorer {
  var needed = List<Entry>()
  for entry in wanted { needed.push_unique(archive.index.key_or_self(entry)) }
  decoded = cores.map(needed, key => {
    day: Day? = archive.decode(key, none) catch _ { none }
    (key.date, day)
  })

  Restorer { archive, keys: Map.of_pairs(decoded) }
}

pub fn Restorer.day(self, entry: Entry) -> Day {
  key_date = @archive.index.key_or_self(entry).date
  held = @keys.get(key_date) else panic("the day was wanted")
  key = held else fail Unreadable.bad_day(key_date)
  if entry.key is none { key } else { @archive.decode(entry, key) }
}
