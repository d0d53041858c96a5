// An archive on disk. Opening it reads only its index.

import io
import ./archive { Archive }
import ./index { Entry, Header, Index, Unreadable, header_size }

pub type ArchiveFile { pub readonly index: Index, file: io.File, bodies_start: Int }

pub fn ArchiveFile.open(path: Path) -> ArchiveFile {
  file = io.open(path)
  (index, bodies_start) = read_index(file)
  ArchiveFile { index, file, bodies_start }
}

// It also returns where the days start.
fn read_index(file: io.File) -> (Index, Int) {
  front = file.read_exact(0, min(file.size(), header_size)) else fail Unreadable.bad_index
  header = Header.decode(front)
  bodies_start = header_size + Int(header.listing_size)
  if bodies_start > file.size() { fail Unreadable.bad_index }
  listing = file.read_exact(header_size, header.listing_size) else fail Unreadable.bad_index
  index = Index.decode(header, listing)

  // Two archives that were joined mustn't pass for the first. One that was cut short is accepted,
  // so that the days before the cut can still be restored.
  if file.size() > bodies_start + index.bodies_size() { fail Unreadable.extra_bytes }
  (index, bodies_start)
}

pub fn ArchiveFile.read_body(self, entry: Entry) -> List<u8> {
  @file.read_exact(@bodies_start + entry.offset, entry.size)
    else fail Unreadable.bad_day(entry.date)
}

// Reads all of the days, or as much of them as the file has.
pub fn load(file: io.File) -> Archive {
  (index, bodies_start) = read_index(file)
  size = max(file.size() - bodies_start, 0)
  bodies = file.read_exact(bodies_start, size) else fail file.error(:changed)
  Archive { index, bodies }
}

// Fails if the file ends before one of its days does. It reads none of them.
pub fn ArchiveFile.check_size(self) {
  present = @file.size() - @bodies_start
  if @index.entries.first_where(entry => entry.offset + entry.size > present) is some(entry) {
    fail Unreadable.cut_short(entry.date)
  }
}
