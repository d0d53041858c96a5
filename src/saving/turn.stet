// Runs of `pack`, `add` and `rename` take turns at an archive.

import io
import ../archive { Archive }
import ../archive_file
import ../index { Unreadable }
import ../merger { Merged }
import ./save { guard_save, save_after_look }

// An archive that `add` or `rename` has to itself. `seen` is how it looked when the turn began.
pub type Turn { path: Path, seen: io.Stat, has_tried_saving: Bool = false }

pub data NotAnArchive { name: Text }

// Waits for a turn, passes the archive to `work`, and returns whether that saved. If another
// program changes the file meanwhile, it fails with `changed`, whatever `work` made of the old one.
pub fn with_turn<E>(
  path: Path,
  work: fn(edit Turn, Archive) fails E | Unreadable | io.Error,
) -> Bool {
  (locked, seen) = lock(path) else fail NotAnArchive { name: path.display() }
  var turn = Turn { path, seen }
  work(edit turn, load(locked)) catch failure {
    if not turn.has_tried_saving { turn.refuse_change() }
    fail failure
  }

  if turn.has_tried_saving { return true }

  // The run that last saved it may have been stopped before it synced the folder.
  io.sync_parent(path)
  turn.refuse_change()
  false
}

// Whether it has locked the file, and has read an archive.
pub spec fn has_turn(path: Path) -> Bool { lock(path) returned some(_) and load returned _ }

fn load(file: io.File) -> Archive {
  archive_file.load(file) catch Unreadable.not_an_archive { fail NotAnArchive { name: file.name } }
}

fn Turn.refuse_change(self) {
  if io.stat(@path) != @seen { fail io.error(@path, :changed) }
}

pub fn Turn.save(edit self, merged: Merged) {
  @has_tried_saving = true
  guard_save(@path, () => save_after_look(@path, () => @refuse_change(), add => merged.write(add)))
}

// The lock is on the archive itself, so it holds by any name, and a kill leaves nothing behind.
// Returns none if something other than a regular file is there.
internal fn lock(path: Path) -> (io.File, io.Stat)? {
  loop {
    if io.stat(path) is some(found) and found.kind != :file { return none }
    locked = open_locked(path)

    // The run before may have saved, which puts another file at the path.
    seen = locked.stat()
    if io.stat(path) is some(now) and now.is_same_file(seen) { return (locked, seen) }
  }
}

// Nothing is written through the file, but only one that's open for writing can be locked for
// oneself. A read-only archive can't be saved, and may still turn out to need no change.
fn open_locked(path: Path) -> io.File {
  file = io.open_to_write(path, create: false) catch io.Error { reason: :denied | :read_only, .. } {
    read_only = io.open(path)
    read_only.lock(shared: true)
    return read_only
  }

  file.lock()
  file
}
