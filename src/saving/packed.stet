// Saves what `pack` has made. An archive that's already there is replaced in a turn, even if it's
// damaged. With no archive there's nothing to lock, so it saves only if that's still so.

import file_changes { Snapshot }
import io
import ./overwrites { refuse_other_file }
import ./save { guard_save }
import ./turn { lock }

// An attempt is overtaken if something else saves or removes the file first.
type Attempt = saved | overtaken

pub fn save_packed(path: Path, archive: [u8]) {
  loop {
    attempt = match blank_at(path) {
      some(blank) => attempt_save(path, () => fill_blank(blank, path, archive))
      none => attempt_in_turn(path, archive)
    }

    if attempt == :saved { return }
  }
}

// Returns none unless the file is missing or empty.
fn blank_at(path: Path) -> Snapshot? {
  found = io.stat(path) else return Snapshot { bytes: none }
  if found.kind == :file and found.size == 0 { Snapshot { bytes: List<u8>() } } else { none }
}

fn attempt_in_turn(path: Path, archive: [u8]) -> Attempt {
  _locked = lock(path) catch error {
    match error.reason {
      :missing => return :overtaken
      :unsupported => none  // Where there are no locks, `add` and `rename` can't run.
      else => fail error
    }
  }

  attempt_save(path, () => replace_locked(path, archive))
}

fn attempt_save(path: Path, save: fn() fails io.Error) -> Attempt {
  // Reading a pipe, or waiting, can take long enough for another file to have been put there.
  refuse_other_file(path)
  guard_save(path, save) catch io.Error { reason: :changed, .. } { return :overtaken }
  :saved
}

fn fill_blank(blank: Snapshot, path: Path, archive: [u8]) {
  blank.replace_if_unchanged(path, archive) catch io.Error { reason: :invalid, .. } {
    io.save(path, archive)  // It's a descriptor, such as /dev/stdout.
  }
}

fn replace_locked(path: Path, archive: [u8]) {
  io.save(path, archive) catch io.Error { reason: :busy, .. } {
    // This waits for a `pack` that's in `fill_blank`, and has yet to notice the archive.
    file_changes.snapshot(path).replace_if_unchanged(path, archive)
  }
}
