// Cuts an input into pieces of whole lines.

import io

const piece_bytes = 1 << 20

// Returns none at the end of the input.
pub fn read_piece(edit input: io.Reader) -> List<u8>? {
  var text = List<u8>()
  while input.fill(1) > 0 {
    more = input.buffered()
    end = if text.size + more.size >= piece_bytes { more.find_last('\n') } else { none }
    size = end.map(at => at + 1) else more.size
    text.extend(more[..size])
    input.skip(size)
    if end is not none { break }
  }

  if text.is_empty() { none } else { text }
}
