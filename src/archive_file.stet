// An archive on disk. Opening it reads only its index.

import io
import ./archive { Archive }
import ./index { Entry, Header, Index, Unreadable, header_size, magic }

pub type ArchiveFile { pub readonly index: Index, file: io.File, bodies_start: Int }

pub fn ArchiveFile.open(path: Path) -> ArchiveFile {
  file = io.open(path)
  (index, bodies_start) = read_index(file)
  ArchiveFile { index, file, bodies_start }
}

// It also returns where the days start.
fn read_index(file: io.File) -> (Index, Int) {
  front = file.read_exact(0, min(file.size(), header_size)) else fail Unreadable.bad_index
  header = Header.decode(front)
  bodies_start = header_size + Int(header.listing_size)
  if bodies_start > file.size() { fail Unreadable.bad_index }
  listing = file.read_exact(header_size, header.listing_size) else fail Unreadable.bad_index
  index = Index.decode(header, listing)

  // Two archives that were joined mustn't pass for the first. One that was cut short is accepted,
  // so that the days before the cut can still be restored.
  if file.size() > bodies_start + index.bodies_size() { fail Unreadable.extra_bytes }
  (index, bodies_start)
}

pub fn ArchiveFile.read_body(self, entry: Entry) -> List<u8> {
  @file.read_exact(@bodies_start + entry.offset, entry.size)
    else fail Unreadable.bad_day(entry.date)
}

// Reads all of the days, or as much of them as the file has.
pub fn load(file: io.File) -> Archive {
  (index, bodies_start) = read_index(file)
  size = max(file.size() - bodies_start, 0)
  bodies = file.read_exact(bodies_start, size) else fail file.error(:changed)
  Archive { index, bodies }
}

// Fails if the file ends before one of its days does. It reads none of them.
pub fn ArchiveFile.check_size(self) {
  present = @file.size() - @bodies_start
  if @index.entries.first_where(entry => entry.offset + entry.size > present) is some(entry) {
    fail Unreadable.cut_short(entry.date)
  }
}

pub data NotAnArchive { name: Text }

// Fails if the path leads to a regular file that has something in it, and doesn't start as an
// archive does. Damage further on makes no difference.
pub fn refuse_other_file(path: Path) {
  claim never uses files except [files.read]
  claim every contents: List<u8> {
    if succeeds and io.holds(path.display(), contents) {
      any io.stat(looked_at) returned found {
        looked_at == path
          and (found?.kind != :file or contents.is_empty() or contents.starts_with("PAIRPACK"))
      }
    }
  }

  front = front_of(path)
  if not front.is_empty() and front != magic.bytes { fail NotAnArchive { name: path.display() } }
}

pub data IsAnArchive { name: Text }

// Fails if the path leads to a regular file that starts as an archive does, however damaged.
pub fn refuse_archive(path: Path) {
  claim never uses files except [files.read]
  claim every contents: List<u8> {
    if succeeds and io.holds(path.display(), contents) {
      any io.stat(looked_at) returned found {
        looked_at == path and (found?.kind != :file or not contents.starts_with("PAIRPACK"))
      }
    }
  }

  if front_of(path) == magic.bytes { fail IsAnArchive { name: path.display() } }
}

// Reads the bytes that would mark an archive. Anything but a regular file has none.
inline fn front_of(path: Path) -> List<u8> {
  if io.stat(path)?.kind != :file { return [] }
  var front = [u8(0); magic.size]
  size = io.open(path).read_at(0, edit front)
  front[..size]
}
