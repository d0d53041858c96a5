// Numbers stations as they first appear, and recognizes them again straight from a row's bytes.

import masks
import ../rows { Problem }

// How much text is compared at once.
pub const window_bytes = 64

// A spelling is a name's field as CSV has it, with any quotes and the comma after it.
pub type SpellingSize = Int where 1 <= it <= window_bytes

// Each name's first spelling is kept, padded, in `spellings`. `slots` is a hash table of those.
// It's only a cache, so one that finds no slot within a few tries is left out.
pub type Stations {
  pub readonly names: List<Text> = [],
  numbers: Map<List<u8>, u16> = Map(),
  spellings: List<[u8; window_bytes]> = [],
  slot_bits: SlotBits = 11,
  slots: List<Slot> = empty_slots(11),
}

data Slot { number: u16 = 0, size: u16 = 0 }
type SlotBits = Int where 11 <= it <= 21

const most_tries = 4

// A second try is mispredicted, so the table is kept nearly empty.
const slots_per_name = 16

fn empty_slots(bits: SlotBits) -> List<Slot> { List.filled((1 << bits) + most_tries, Slot {}) }

pub fn Stations.new() -> Stations { Stations {} }

pub fn Stations.has_room_for_row(self) -> Bool { @names.size + 2 <= 1 << 16 }

// Checks the name if it's new, and then looks in its line to see whether it's quoted.
pub fn Stations.number(edit self, name: [u8], line: [u8]) -> u16 {
  if @numbers.get(name) is some(known) { return known }
  if name.is_empty() { fail Problem.no_station }
  number = u16(@names.size)
  @names.push(name.utf8() else fail Problem.not_utf8)
  @numbers[copy name] = number
  @spellings.push([0; window_bytes])

  // A carriage return means different things in lines with and without quotes.
  if not name.has('\r') { @remember(spelling_in(line, name), number) }
  number
}

fn spelling_in(line: [u8], name: [u8]) -> List<u8> {
  if line.has('"') {
    quoted = concat([`"`, name.replace(`"`, `""`), `",`])
    if name.has('"') or name.has(',') or line.contains(quoted) { return quoted }
  }

  name + [',']
}

fn Stations.remember(edit self, spelling: [u8], number: u16) {
  size = SpellingSize.of(spelling.size) else return
  @spellings[number][..size].copy_from(spelling)
  if @names.size * slots_per_name > @slots.size {
    @slot_bits += 2
    for slot in replace(edit @slots, empty_slots(@slot_bits)) {
      if slot.size > 0 { @occupy(slot) }
    }
  }

  @occupy(Slot { number, size: u16(size) })
}

fn Stations.occupy(edit self, slot: Slot) {
  first = @hash(@spellings[slot.number], slot.size)
  if edit @slots[first..][..most_tries].first_where(other => other.size == 0) is some(free) {
    free = slot
  }
}

// Returns the station whose spelling is the window's first `size` bytes, if it's been remembered.
pub inline fn Stations.recognize(self, window: [u8], size: SpellingSize) -> u16? {
  require window.size == window_bytes

  first = @hash(window, size)
  for at in first..first + most_tries {
    slot = @slots[at]
    if slot.size != size { continue }
    spelling = @spellings[slot.number]
    if masks.first_set_bit(masks.bitmask_x64(k => window[k] != spelling[k])) >= size {
      return slot.number
    }
  }

  none
}

// Goes by the first, the middle and the last 8 bytes.
inline fn Stations.hash(self, window: [u8], size: SpellingSize) -> Size {
  require window.size == window_bytes

  last = max(size - 8, 0)
  mixed = window.load_le64(0) *% 0x9e37_79b9_7f4a_7c15
    +% window.load_le64(last / 2) *% 0xc2b2_ae3d_27d4_eb4f
    +% window.load_le64(last) *% 0xd6e8_feb8_6659_fd93

  // Bytes after a short spelling only reach the bits that this drops.
  Int((mixed <<% (8 * (last + 8 - size))) >> (64 - @slot_bits))
}

fn window_of(text: Str) -> List<u8> { text.pad_end(window_bytes, 'x').bytes }

test "a name is recognized only as its line spelled it" {
  var stations = Stations.new()
  line = `Elm,"Oak","Elm, North","""E""",`
  numbers = ["Elm", "Oak", "Elm, North", `"E"`].map(name => stations.number(name, line))
  spellings = ["Elm,", `"Oak",`, `"Elm, North",`, `"""E""",`]
  expect numbers == [0, 1, 2, 3]
  for at, text in spellings {
    expect stations.recognize(window_of(text), text.size) == numbers[at]
  }

  for text in ["Elm, North,", `"Elm,`, `"E",`, "El", "Elm"] {
    expect stations.recognize(window_of(text), text.size) is none
  }
}

test "names keep their numbers, even if they all have the same hash" {
  var stations = Stations.new()
  ending = each("", " and the corner of Main Street")
  names = List.filled_by(300, at => "Broadway{at.zero_pad(3)}{ending}")
  for at, name in names + names {
    number = stations.number(name, name)
    expect number == at % 300
    expect (stations.recognize(window_of("{name},"), name.size + 1) else number) == number
  }
}
