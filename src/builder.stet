// Builds an archive's index, a day at a time and in order, and gives each day its body.

import crc
import time { Date }
import ./body { Coded, Parts }
import ./index { Coder, Index, Unreadable }

// Most days have the same stations as the day before.
data Roster { stations: List<Text>, bytes: List<u8> }

// The index lists the stations by the day that they first appear, and then by name. `numbers` has
// each one's position there.
pub type Builder {
  index: Index = Index.new(),
  numbers: Map<Text, Size> = Map(),
  roster: Roster? = none,
}

pub fn Builder.new() -> Builder { Builder {} }

pub fn Builder.day_count(self) -> Size { @index.entries.size }

// Returns the day's body. `key` is the position of the key day that it was coded with.
pub fn Builder.add(edit self, date: Date, key: Size?, take coded: Coded) -> List<u8> {
  roster = @roster_of(take coded.stations)
  bytes = roster.bytes + coded.tables
  @roster = roster
  @list(date, key, bytes.size, crc.crc32(0, bytes), coded.coder)
  bytes
}

fn Builder.roster_of(edit self, take stations: List<Text>) -> Roster {
  if @roster.take() is some(last) and last.stations == stations { return last }
  for name in stations { _ = @number_of(name) }
  Roster { bytes: body.roster(stations, @index.stations), stations }
}

// The stations of an archive that one builder copies days from. `numbers` has that builder's number
// for each, once a day has needed it. Looking up every day's names would take longer than copying.
pub type Source { names: [Text], numbers: List<Size?> }

pub fn Source.new(index: Index) -> Source {
  Source { names: index.stations, numbers: List<Size?>.filled(index.stations.size, none) }
}

// Adds one of the source's days without decoding it, and returns the roster to put before its
// tables. `key` has to have the counts of the key day that it had there.
pub fn Builder.copy_day(edit self, edit source: Source, parts: Parts, key: Size?) -> List<u8> {
  unnumbered = parts.numbers.filter(number => source.numbers[number] is none)
  for number in unnumbered.sorted_by(number => source.names[number][..]) {
    source.numbers[number] = @number_of(source.names[number])
  }

  var numbers = parts.numbers.map(number => source.numbers[number] else panic("it has one now"))
  numbers.sort_by_int(number => number)
  numbers.dedup()
  if numbers.size < parts.numbers.size { fail Unreadable.bad_index }  // It has a name twice.
  roster = body.numbered_roster(numbers, @index.stations.size)
  size = roster.size + parts.tables.size
  @list(parts.entry.date, key, size, parts.checksum_with(roster), parts.entry.coder)
  roster
}

fn Builder.number_of(edit self, name: Str) -> Size {
  if @numbers.get(name) is some(known) { return known }
  number = @index.stations.size
  @numbers[name] = number
  @index.stations.push(name)
  number
}

fn Builder.list(edit self, date: Date, key: Size?, size: Size, checksum: u32, coder: Coder) {
  if not @index.add(date, key, size, checksum, coder) {
    panic("the days are in order, and a key day has no key day")
  }
}

pub fn Builder.finish(take self) -> Index { @index }
