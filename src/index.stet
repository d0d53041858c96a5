// The front of an archive, which says where each day is. The days' bodies follow it, in order.
//
//   8 bytes   "PAIRPACK"
//   1 byte    the format's version
//   4 bytes   the size of the listing, little-endian
//   4 bytes   the listing's CRC-32
//   listing   the number of stations, and each one's name after its length. Then for each day:
//             how many dates were skipped before it, how many entries back its key day is or else
//             0, its coder, its body's size, and its body's CRC-32
//
// The listing's numbers are LEB128, apart from the checksums. Version 1 lists no coders, since it
// only had the general one.

// This reads an archive's bytes, so no bytes may crash it.
must only panic explicitly

import crc
import cursor { Cursor }
import leb128
import time { Date, DayNumber }

pub const magic = "PAIRPACK"
const version: u8 = 2
pub const header_size = 17

const first_day_number = Date { year: 0, month: 1, day: 1 }.day_number()

pub type Unreadable =
  | not_an_archive
  | other_version
  | bad_index
  | extra_bytes
  | bad_day(Date)
  | cut_short(Date)

pub Unreadable is Shown {
  fn text(self) -> Text {
    match self {
      :not_an_archive => "this isn't a pairpack archive"
      :other_version => "the archive is in another version of the format"
      :bad_index => "the archive's index is damaged or cut short"
      :extra_bytes => "the archive has extra bytes at its end"
      :bad_day(date) => "the archive's data for {date} is damaged or cut short"
      :cut_short(date) => "the archive is cut short, and its first incomplete day is {date}"
    }
  }
}

// Their order is part of the format.
pub type Coder = general | dense | sparse

// `offset` counts from the start of the first body. `key` is the position of the one other day
// that's needed to restore this one.
pub data Entry { date: Date, key: Size?, offset: Size, size: Size, checksum: u32, coder: Coder }

pub type Index { pub stations: List<Text> = [], pub readonly entries: List<Entry> = [] }
  // A key day comes earlier and needs no other day, so there's never a chain to follow.
  claim every position, entry in @entries {
    if entry.key is some(key) { key < position and @entries[key].key is none }
  }

  // The days are in order, so none is listed twice.
  claim every later, entry in @entries {
    every earlier in 0..later { @entries[earlier].date < entry.date }
  }

pub fn Index.new() -> Index { Index {} }

pub fn Index.bodies_size(self) -> Int {
  last = @entries.last() else return 0
  last.offset + last.size
}

pub fn Index.find(self, date: Date) -> Entry? {
  claim (result is none) == every entry in @entries { entry.date != date }
  claim if result is some(found) { found.date == date and @entries.has(found) }

  entry = try @entries.get(@entries.partition_point(other => other.date < date))
  if entry.date == date { entry } else { none }
}

// Returns the day's key day, or the day itself if it has none.
pub fn Index.key_or_self(self, entry: Entry) -> Entry {
  @entries.get(entry.key else return entry) else panic("the entry is from this index")
}

// Returns false if the day can't come next.
pub fn Index.add(
  edit self,
  date: Date,
  key: Size?,
  size: Size,
  checksum: u32,
  coder: Coder,
) -> Bool {
  if @entries.last() is some(last) and date <= last.date { return false }
  if key is some(at) and (at >= @entries.size or @entries[at].key is not none) { return false }
  offset = Size.of(@bodies_size()) else return false
  @entries.push(Entry { date, key, offset, size, checksum, coder })
  true
}

// Returns the header and the listing.
pub fn Index.encode(self) -> List<u8> {
  var listing = List<u8>(), next_day: Int = first_day_number
  leb128.put(edit listing, u64(@stations.size))
  for name in @stations { cursor.put_length_prefixed(edit listing, name) }
  for position, entry in @entries {
    skipped = u64.of(entry.date.day_number() - next_day) else panic("the dates are in order")
    leb128.put(edit listing, skipped)
    leb128.put(edit listing, u64(position - (entry.key else position)))
    leb128.put(edit listing, u64(Int(entry.coder)))
    leb128.put(edit listing, u64(entry.size))
    listing.put_le32(entry.checksum)
    next_day = entry.date.day_number() + 1
  }

  var header = magic.bytes + [version]
  header.put_le32(u32.of(listing.size) else panic("the stations' names take under 4 GB"))
  header.put_le32(crc.crc32(0, listing))
  header + listing
}

pub data Header { lists_coders: Bool, listing_size: u32, checksum: u32 }

// Takes an archive's first `header_size` bytes, or all of it if it's shorter.
pub fn Header.decode(bytes: [u8]) -> Header fails Unreadable {
  claim never panics

  rest = bytes.strip_prefix(magic) else fail :not_an_archive
  its_version = rest.first() else fail :bad_index
  if not (1 <= its_version <= version) { fail :other_version }
  Header {
    lists_coders: its_version > 1,
    listing_size: rest.le32(1) else fail :bad_index,
    checksum: rest.le32(5) else fail :bad_index,
  }
}

pub fn Index.decode(header: Header, listing: [u8]) -> Index fails Unreadable {
  claim never panics
  claim if succeeds { crc.crc32(0, listing) == header.checksum }

  if crc.crc32(0, listing) != header.checksum { fail :bad_index }
  read_listing(cursor.new(listing), header) catch _ { fail :bad_index }
}

fn read_listing(take input: Cursor, header: Header) -> Index {
  var index = Index.new(), next_day: Int = first_day_number
  for _ in 0..input.varint_size() {
    index.stations.push(input.length_prefixed().utf8() else fail Unreadable.bad_index)
  }

  while not input.is_at_end() {
    day_number = DayNumber.of(next_day + input.varint_size()) else fail Unreadable.bad_index
    back = input.varint_size()
    if back > index.entries.size { fail Unreadable.bad_index }
    key: Size? = if back > 0 { index.entries.size - back } else { none }
    coder_number = if header.lists_coders { input.varint_size() } else { 0 }
    coder = Coder.all.get(coder_number) else fail Unreadable.bad_index
    size = input.varint_size()
    checksum = input.le32()
    if not index.add(Date.from_day_number(day_number), key, size, checksum, coder) {
      fail Unreadable.bad_index
    }

    next_day = day_number + 1
  }

  index
}
