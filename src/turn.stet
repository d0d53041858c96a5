// An archive that `add` or `rename` has to itself. Another run waits until this is saved or
// dropped.

import file_changes
import io
import ./archive { Archive }
import ./archive_file { ArchiveFile }
import ./index { Unreadable }
import ./merger { Merged }
import ./output { with_output }

// `seen` is how the file looked when the turn began.
pub type Turn { path: Path, file: ArchiveFile, seen: io.Stat }

pub data NothingToChange { name: Text }

// The lock is on the archive itself, so it holds by any name, and a kill leaves nothing behind.
pub fn Turn.wait_for(path: Path) -> Turn {
  loop {
    if io.stat(path) is some(found) and found.kind != :file {
      fail NothingToChange { name: path.display() }
    }

    locked = open_locked(path)

    // The run before may have saved, which puts another file at the path.
    seen = locked.stat()
    if io.stat(path) is some(now) and now.is_same_file(seen) {
      file = ArchiveFile.from_file(locked) catch Unreadable.not_an_archive {
        fail NothingToChange { name: path.display() }
      }

      return Turn { path, file, seen }
    }
  }
}

// Nothing is written through the file, but only one that's open for writing can be locked for
// oneself. A read-only archive can't be saved, and may still turn out to need no change.
fn open_locked(path: Path) -> io.File {
  file = io.open_to_write(path, create: false) catch io.Error { reason: :denied | :read_only, .. } {
    read_only = io.open(path)
    read_only.lock(shared: true)
    return read_only
  }

  file.lock()
  file
}

pub fn Turn.load(self) -> Archive { @file.load() }

pub fn Turn.save(take self, merged: Merged) {
  with_output(@path, _ => file_changes.save_by_writer(@path, writer => {
    writer.add(merged.index.encode())
    for body in merged.bodies {
      writer.add(body.new_bytes)
      writer.add(body.copied_tables)
    }

    // `pack` doesn't take turns. Syncing first leaves it only an instant to come after this look.
    writer.sync()
    if io.stat(@path) != @seen { fail io.error(@path, :changed) }
  }))
}

// The run that last saved it may have been stopped before it synced the folder.
pub fn Turn.leave_as_it_is(take self) { io.sync_parent(@path) }
