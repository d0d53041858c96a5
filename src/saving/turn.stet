// Runs of `pack`, `add` and `rename` take turns at an archive.

import file_changes { Snapshot }
import io
import ../archive { Archive }
import ../archive_file
import ../index { Unreadable }
import ../merger { Merged }
import ./overwrites { refuse_other_file }
import ./save { guard_save, save_after_look }

// An archive that `add` or `rename` has to itself. `seen` is how it looked when the turn began.
pub type Turn { path: Path, seen: io.Stat, has_tried_saving: Bool = false }

pub data NotAnArchive { name: Text }

// Waits for a turn, passes the archive to `work`, and returns whether that saved. If another
// program changes the file meanwhile, it fails with `changed`, whatever `work` made of the old one.
pub fn with_turn<E>(
  path: Path,
  work: fn(edit Turn, Archive) fails E | Unreadable | io.Error,
) -> Bool {
  (locked, seen) = lock(path) else fail NotAnArchive { name: path.display() }
  var turn = Turn { path, seen }
  work(edit turn, load(locked)) catch failure {
    if not turn.has_tried_saving { turn.refuse_change() }
    fail failure
  }

  if turn.has_tried_saving { return true }

  // The run that last saved it may have been stopped before it synced the folder.
  io.sync_parent(path)
  turn.refuse_change()
  false
}

// Whether it has locked the file, and has read an archive.
pub spec fn has_turn(path: Path) -> Bool { lock(path) returned some(_) and load returned _ }

fn load(file: io.File) -> Archive {
  archive_file.load(file) catch Unreadable.not_an_archive { fail NotAnArchive { name: file.name } }
}

fn Turn.refuse_change(self) {
  if io.stat(@path) != @seen { fail io.error(@path, :changed) }
}

pub fn Turn.save(edit self, merged: Merged) {
  @has_tried_saving = true
  guard_save(@path, () => save_after_look(@path, () => @refuse_change(), add => merged.write(add)))
}

// The lock is on the archive itself, so it holds by any name, and a kill leaves nothing behind.
// Returns none if something other than a regular file is there.
fn lock(path: Path) -> (io.File, io.Stat)? {
  loop {
    if io.stat(path) is some(found) and found.kind != :file { return none }
    locked = open_locked(path)

    // The run before may have saved, which puts another file at the path.
    seen = locked.stat()
    if io.stat(path) is some(now) and now.is_same_file(seen) { return (locked, seen) }
  }
}

// Nothing is written through the file, but only one that's open for writing can be locked for
// oneself. A read-only archive can't be saved, and may still turn out to need no change.
fn open_locked(path: Path) -> io.File {
  file = io.open_to_write(path, create: false) catch io.Error { reason: :denied | :read_only, .. } {
    read_only = io.open(path)
    read_only.lock(shared: true)
    return read_only
  }

  file.lock()
  file
}

// Saves what `pack` has made, in a turn of its own. The archive that it replaces may be damaged.
pub fn save_packed(path: Path, archive: [u8]) {
  loop {
    blank = blank_at(path)
    _locked = if blank is not none {
      none
    } else {
      lock(path) catch error {
        if error.reason == :missing { continue }
        if error.reason != :unsupported { fail error }
        none  // Where there are no locks, `add` and `rename` can't run.
      }
    }

    // Reading a pipe, or waiting, can take long enough for another file to have been put there.
    refuse_other_file(path)
    guard_save(
      path,
      () => save_over(blank, path, archive),
    ) catch io.Error { reason: :changed, .. } {
      continue
    }

    return
  }
}

// Returns none unless the file is missing or empty.
fn blank_at(path: Path) -> Snapshot? {
  found = io.stat(path) else return Snapshot { bytes: none }
  if found.kind == :file and found.size == 0 { Snapshot { bytes: List<u8>() } } else { none }
}

// With no archive to lock, it fails with `changed` if another run has saved something first.
fn save_over(blank: Snapshot?, path: Path, archive: [u8]) {
  if blank is some(expected) {
    expected.replace_if_unchanged(path, archive) catch io.Error { reason: :invalid, .. } {
      io.save(path, archive)  // It's a descriptor, such as /dev/stdout.
    }
  } else {
    io.save(path, archive) catch io.Error { reason: :busy, .. } {
      // This waits for a `pack` that has yet to notice that there's an archive now.
      file_changes.snapshot(path).replace_if_unchanged(path, archive)
    }
  }
}
