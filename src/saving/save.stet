// What every save shares. A file is saved by way of a hidden temporary one, which a signal would
// leave behind. So while it's being saved, a signal cancels the save, and then ends the program.

import file_changes
import io
import sockets
import tasks
import unix { SignalKind }

internal const stop_signals: List<SignalKind> = [:int, :term, :hup]

// A sync can't be canceled, and a large file's may be slow. A second Ctrl-C doesn't wait for it.
const grace = 1m

// Runs `save`, which writes to the path. Unless that's a stream, a signal leaves nothing behind,
// and a failure says if the new file is in place.
internal fn guard_save<E>(path: Path, save: fn() fails E | io.Error) {
  found = io.stat(path)
  if is_stream(found) { save() } else { guard_file(path, found, save) }
}

// A pipe or a device is written as the bytes come. A file is saved whole or not at all.
internal fn is_stream(found: io.Stat?) -> Bool { found?.kind is not none | some(:file) }

// The same as `guard_save`, for a caller that has already looked, and found a file or nothing.
internal fn guard_file<E>(path: Path, old_file: io.Stat?, save: fn() fails E | io.Error) {
  (is_written, received) = sockets.until_signal(stop_signals, grace, () => {
    (save() catch io.Error(cause) { fail_save(path, old_file, cause) }) catch failure {
      if tasks.is_canceled() { return false }
      fail failure
    }

    true
  })

  // The caller mustn't go on as if the file had been saved.
  if received is some(signal) { end_by(signal) }
  if not is_written { panic("only a signal cancels a save") }
}

internal fn end_by(signal: SignalKind) {
  Signals.exit_with_signal(signal)
  tasks.quit(signal.exit_code())
}

pub data SavedButNotSynced { cause: io.Error }
pub data PerhapsSaved { cause: io.Error }

// A save's last step is to sync the folder, with the new file already in place. Whatever goes wrong
// then has the reason `other`. An earlier step can have it too, so this looks at the file.
fn fail_save(path: Path, old_file: io.Stat?, cause: io.Error) {
  claim fails

  if cause.reason != :other { fail cause }
  found = (io.stat(path) catch _ { fail PerhapsSaved { cause } }) else fail cause
  if old_file is some(seen) and found.is_same_file(seen) { fail cause }
  fail SavedButNotSynced { cause }
}

// Replaces the file with what `fill` adds, unless `last_look` fails. Syncing can be most of the
// wait, so it comes first, which leaves another program only an instant to come after the look.
internal fn save_after_look<E>(
  path: Path,
  last_look: fn() fails E | io.Error,
  fill: fn(fn([u8]) fails io.Error) fails E | io.Error,
) {
  file_changes.save_by_writer(path, writer => {
    fill(bytes => writer.add(bytes))
    writer.sync()
    last_look()
  })
}
