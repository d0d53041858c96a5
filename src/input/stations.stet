// Numbers stations as they first appear, and recognizes them again straight from a row's bytes.

import masks
import ../rows { Problem }

// How much text is compared at once.
pub const window_bytes = 64

// A spelling is a name's field as CSV has it, with any quotes and the comma after it.
pub const max_spelling = window_bytes - 3
pub type SpellingSize = Int where 1 <= it <= max_spelling

// A spelling, then padding, its size in one byte, and its station's number in two.
type Entry = [u8; window_bytes]

// `slots` is a hash table of positions in `entries`, whose first is blank. It's only a cache, so a
// spelling that finds no slot within a few tries is left out.
pub type Stations {
  pub readonly names: List<Text> = [],
  numbers: Map<List<u8>, u16> = Map(),
  entries: List<Entry> = [[0; window_bytes]],
  slots: List<u16> = List.filled(2048, u16(0)),
}

const most_tries = 4

// A second try is mispredicted, so the table is kept nearly empty.
const slots_per_entry = 16

pub fn Stations.new() -> Stations { Stations {} }

pub fn Stations.has_room_for_row(self) -> Bool { @names.size + 2 <= 1 << 16 }

// Checks the name if it's new. `may_be_quoted` says that it came from a line that has quotes.
pub fn Stations.number(edit self, name: [u8], may_be_quoted: Bool) -> u16 {
  number = copy @numbers.get(name) else @add(name)
  if name.has('\r') { return number }
  if not name.has('"') and not name.has(',') { @remember(name + [','], number) }
  if may_be_quoted {
    @remember(concat([`"`, name.replace(`"`, `""`), `",`]), number)
  }

  number
}

fn Stations.add(edit self, name: [u8]) -> u16 {
  if name.is_empty() { fail Problem.no_station }
  number = u16(@names.size)
  @names.push(name.utf8() else fail Problem.not_utf8)
  @numbers[copy name] = number
  number
}

fn Stations.remember(edit self, spelling: [u8], number: u16) {
  size = SpellingSize.of(spelling.size) else return
  var entry = [u8(0); window_bytes]
  entry[..size].copy_from(spelling)
  entry[max_spelling] = u8(size)
  entry.store_le16(max_spelling + 1, number)
  if @entries.size > 0xffff or @recognize(entry, size) is not none { return }

  if @entries.size * slots_per_entry > @slots.size {
    @slots = List.filled(@slots.size * 4, u16(0))
    for at in 1..@entries.size { _ = occupy(edit @slots, @entries[at], u16(at)) }
  }

  if occupy(edit @slots, entry, u16(@entries.size)) { @entries.push(entry) }
}

fn occupy(edit slots: [u16], entry: Entry, position: u16) -> Bool {
  first = hash(entry, entry[max_spelling])
  for slot in first..first + most_tries {
    if slots[slot & (slots.size - 1)] > 0 { continue }
    slots[slot & (slots.size - 1)] = position
    return true
  }

  false
}

// Returns the station whose spelling is the window's first `size` bytes, if it's been remembered.
pub inline fn Stations.recognize(self, window: [u8], size: SpellingSize) -> u16? {
  require window.size == window_bytes

  first = hash(window, size)
  for slot in first..first + most_tries {
    entry = @entries[@slots[slot & (@slots.size - 1)]]
    same = masks.first_set_bit(masks.bitmask_x64(at => window[at] != entry[at]))
    if same >= size and entry[max_spelling] == size { return entry.load_le16(max_spelling + 1) }
  }

  none
}

// Goes by the first, the middle and the last 8 bytes.
inline fn hash(window: [u8], size: SpellingSize) -> Int {
  require window.size == window_bytes

  last = max(size - 8, 0)
  mixed = window.load_le64(0) *% 0x9e37_79b9_7f4a_7c15
    +% window.load_le64(last / 2) *% 0xc2b2_ae3d_27d4_eb4f
    +% window.load_le64(last)

  // Bytes after a short spelling only reach the bits that this drops.
  kept = mixed <<% (8 * (last + 8 - size))
  Int(((kept ^ (kept >> 32)) *% 0xd6e8_feb8_6659_fd93) >> 40)
}

fn window_of(text: Str) -> List<u8> { text.pad_end(window_bytes, 'x').bytes }

test "a name is recognized only as CSV spells it" {
  var stations = Stations.new()
  numbers = ["Elm", "Elm, North", `"E"`].map(name => stations.number(name, true))
  expect numbers == [0, 1, 2]
  spellings = [
    "Elm,",
    `"Elm",`,
    `"Elm, North",`,
    `"""E""",`,
    "Elm, North,",
    `"Elm,`,
    `"E",`,
    "El",
    "Elm",
  ]
  expect spellings.map(text => stations.recognize(window_of(text), text.size))
    == [0, 0, 1, 2, none, none, none, none, none]
}

test "names keep their numbers, even if they all have the same hash" {
  var stations = Stations.new()
  ending = each("", " and the corner of Main Street")
  names = List.filled_by(300, at => "Broadway{at.zero_pad(3)}{ending}")
  for at, name in names + names {
    number = stations.number(name, false)
    expect number == at % 300
    expect (stations.recognize(window_of("{name},"), name.size + 1) else number) == number
  }
}
