// Puts an archive together, a day at a time and in order.

import crc
import time { Date }
import ./archive { Archive }
import ./body { Coded }
import ./index { Coder, Entry, Index, Unreadable }

// Most days have the same stations as the day before.
data Roster { stations: List<Text>, bytes: List<u8> }

// The index lists the stations by the day that they first appear, and then by name. `numbers` has
// each one's position there.
pub type Builder {
  index: Index = Index.new(),
  numbers: Map<Text, Size> = Map(),
  roster: Roster? = none,
  bodies: List<u8> = [],
}

pub fn Builder.new() -> Builder { Builder {} }

pub fn Builder.day_count(self) -> Size { @index.entries.size }

// `key` is the position of the key day that it was coded with.
pub fn Builder.add(edit self, date: Date, key: Size?, take coded: Coded) {
  roster = @roster_of(take coded.stations)
  @store(date, key, coded.coder, roster.bytes, coded.tables)
  @roster = roster
}

fn Builder.roster_of(edit self, take stations: List<Text>) -> Roster {
  if @roster.take() is some(last) and last.stations == stations { return last }
  for name in stations { _ = @number_of(name) }
  Roster { bytes: body.roster(stations, @index.stations), stations }
}

// An archive that one builder copies days from. `numbers` has that builder's number for each of its
// stations, once a day has needed it. Looking up every day's names would take longer than copying.
pub type Source { archive: read Archive, numbers: List<Size?> }

pub fn Source.new(archive: Archive) -> Source {
  Source { archive, numbers: List<Size?>.filled(archive.index.stations.size, none) }
}

// Adds a day without decoding it. `key` has to have the counts of the key day that it had there.
pub fn Builder.copy_day(edit self, edit source: Source, entry: Entry, key: Size?) {
  parts = source.archive.parts(entry)
  names = source.archive.index.stations
  unnumbered = parts.numbers.filter(number => source.numbers[number] is none)
  for number in unnumbered.sorted_by(number => names[number][..]) {
    source.numbers[number] = @number_of(names[number])
  }

  var numbers = parts.numbers.map(number => source.numbers[number] else panic("it has one now"))
  numbers.sort_by_int(number => number)
  numbers.dedup()
  if numbers.size < parts.numbers.size { fail Unreadable.bad_index }  // It has a name twice.
  roster = body.numbered_roster(numbers, @index.stations.size)
  @store(entry.date, key, entry.coder, roster, parts.tables)
}

fn Builder.number_of(edit self, name: Str) -> Size {
  if @numbers.get(name) is some(known) { return known }
  number = @index.stations.size
  @numbers[name] = number
  @index.stations.push(name)
  number
}

fn Builder.store(edit self, date: Date, key: Size?, coder: Coder, roster: [u8], tables: [u8]) {
  start = @bodies.size
  @bodies.extend(roster)
  @bodies.extend(tables)

  bytes = @bodies[start..]
  if not @index.add(date, key, bytes.size, crc.crc32(0, bytes), coder) {
    panic("the days are in order, and a key day has no key day")
  }
}

pub fn Builder.finish(take self) -> Archive { Archive { index: @index, bodies: @bodies } }
