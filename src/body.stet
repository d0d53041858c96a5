// A day's part of an archive: its roster of stations, and then its coded tables.
//
// The roster picks from the index's stations. It has a number of runs, and for each run, how many
// stations to skip and how many to take. These numbers are LEB128.

import crc
import cursor { Cursor }
import leb128
import ./coders { Restored }
import ./compact
import ./day { Day }
import ./index { Coder, Entry, Unreadable }
import ./range_coder { Corrupt }

// A day's tables, and the stations for the roster that goes before them. Only `encode` makes one,
// so the packer can't store a day that hasn't been read back.
pub type Coded {
  pub readonly coder: Coder,
  pub stations: List<Text>,
  pub readonly tables: List<u8>,
}

// The user may delete the CSV afterward, so a bug has to show now, and not when it's unpacked. So
// this and `roster` both read back what they've written.
pub fn encode(day: Day, key: read Day?) -> Coded {
  // Every day that's stored has at least one trip.
  proved require day.has_trips()

  claim coders.reads_back(result.tables, day, result.coder, key) returned true
  claim result.stations == day.stations

  coder = coders.choose(day, key)
  tables = coders.encode(day, coder, key)
  is_same = coders.reads_back(tables, day, coder, key) catch _ {
    panic("a packed day can't be read")
  }

  if not is_same { panic("a packed day reads back differently") }
  Coded { coder, stations: day.stations, tables }
}

// `known` is the index's stations, which include these.
pub fn roster(stations: [Text], known: [Text]) -> List<u8> {
  // It's the roster of numbers that give back just these stations.
  claim any numbered_roster(numbers, _) returned bytes {
    bytes == result and names_of(numbers, known) == stations
  }

  numbers = numbers_of(stations, known)
  if names_of(numbers, known) != stations { panic("a roster reads back differently") }
  numbered_roster(numbers, known.size)
}

// A station's number is its position among the index's. They have to be in order.
pub fn numbered_roster(numbers: [Size], known_count: Size) -> List<u8> {
  claim any read_numbers(_, _) returned restored { restored == numbers }

  bytes = write_numbers(numbers)
  var input = cursor.new(bytes)
  restored = read_numbers(edit input, known_count) catch _ { panic("a roster can't be read") }
  if restored != numbers or not input.is_at_end() { panic("a roster reads back differently") }
  bytes
}

// A stored day. Only `split` makes one, so its checksum has matched. The tables don't depend on its
// stations' `numbers`, so they can go into another archive as they are.
pub type Parts {
  pub readonly entry: Entry,
  pub readonly numbers: List<Size>,
  roster: [u8],
  pub readonly tables: [u8],
}

pub fn split(body: [u8], entry: Entry, known_count: Size) -> Parts {
  claim if crc.crc32(0, body) != entry.checksum { fails }

  if crc.crc32(0, body) != entry.checksum { fail Unreadable.bad_day(entry.date) }
  var input = cursor.new(body)
  numbers = read_numbers(edit input, known_count) catch _ { fail Unreadable.bad_day(entry.date) }
  Parts { entry, numbers, roster: body[..body.size - input.rest.size], tables: input.rest }
}

// Returns the checksum of a body that has this roster before the same tables.
pub fn Parts.checksum_with(self, roster: [u8]) -> u32 {
  if roster == @roster { @entry.checksum } else { crc.crc32(crc.crc32(0, roster), @tables) }
}

// Only an old archive has a day of zeros, and its roster has no runs.
pub fn has_trips(body: [u8]) -> Bool { body.first() != 0 }

// Decodes a day whose key day, if it has one, is already whole.
pub fn decode(body: [u8], entry: Entry, key: read Day?, known: [Text]) -> Restored {
  claim if crc.crc32(0, body) != entry.checksum { fails }

  decode_by_table(body, entry, key, known, more_of_key: () => none, preview: (_, _) => {})
}

// Lets a day be decoded while its key day still is, and be printed before it's finished.
// `coders.decode` describes the last two parameters.
pub fn decode_by_table<E>(
  body: [u8],
  entry: Entry,
  key: read Day?,
  known: [Text],
  more_of_key: fn() -> compact.Table? fails E,
  preview: fn([Text], compact.Table),
) -> Restored {
  claim if crc.crc32(0, body) != entry.checksum { fails }

  // Tables may be printed as they're decoded, so failing afterward would be too late.
  claim before coders.decode(_, _, _, _, _, _) { crc.crc32(0, body) == entry.checksum }

  parts = split(body, entry, known.size)
  stations = names_of(parts.numbers, known)
  coders.decode(parts.tables, entry, stations, key, more_of_key, preview) catch _ {
    fail Unreadable.bad_day(entry.date)
  }
}

fn numbers_of(stations: [Text], known: [Text]) -> List<Size> {
  present = Set.of(stations)
  var numbers = List<Size>()
  for number, name in known {
    if present.has(name) { numbers.push(number) }
  }

  numbers
}

// A day has its stations in order of name, which the index may not.
fn names_of(numbers: [Size], known: [Text]) -> List<Text> {
  var stations = numbers.map(number => copy known[number])
  stations.sort()
  stations
}

data Run { skipped: Size = 0, taken: Size = 0 }

fn write_numbers(numbers: [Size]) -> List<u8> {
  var runs = List<Run>(), end = 0
  for number in numbers {
    if number != end or runs.is_empty() { runs.push(Run { skipped: number - end }) }
    runs[runs.size - 1].taken += 1
    end = number + 1
  }

  var bytes = List<u8>()
  leb128.put(edit bytes, u64(runs.size))
  for run in runs {
    leb128.put(edit bytes, u64(run.skipped))
    leb128.put(edit bytes, u64(run.taken))
  }

  bytes
}

fn read_numbers(edit input: Cursor, known_count: Size) -> List<Size> {
  var numbers = List<Size>(), end = 0
  for _ in 0..input.varint_size() {
    start = end + input.varint_size()
    end = start + input.varint_size()
    if end > known_count { fail Corrupt {} }
    for number in start..end { numbers.push(number) }
  }

  numbers
}

type Letter = a | b | c | d | e

test "a roster comes back, in order of name" (picked: List<Letter>) {
  known: List<Text> = ["d", "a", "b", "e", "c"]
  stations = known.filter(name => picked.any(letter => letter.name == name)).sorted()
  bytes = write_numbers(numbers_of(stations, known))
  var input = cursor.new(bytes)
  restored = names_of(read_numbers(edit input, known.size), known)
  expect restored == stations and input.is_at_end()
}
