// Where a command writes. A file is saved by way of a hidden temporary one, which a signal would
// leave behind. So while it's being saved, a signal cancels the save, and then ends the program.

import file_changes
import io
import sockets { SignalQueue }
import tasks
import unix { SignalKind }

const stop_signals: List<SignalKind> = [:int, :term, :hup]

// A sync can't be canceled, and a large file's may be slow. A second Ctrl-C doesn't wait for it.
const grace = 1m

// It's standard output if there's no path. A stream has no `signals`, since they aren't caught.
pub type Output { pub readonly path: Path?, signals: read SignalQueue? }

// A file is saved whole or not at all. A pipe or a device is written as the bytes come.
pub fn Output.is_file(self) -> Bool { @signals is not none }

pub fn with_output<E>(path: Path?, write: fn(Output) fails E | io.Error) {
  named = path else return write(Output { path, signals: none })
  old_file = io.stat(named)
  if old_file?.kind is not none | some(:file) { return write(Output { path, signals: none }) }

  (is_written, received) = sockets.until_signal(stop_signals, grace, () => {
    sockets.receive_signals(stop_signals, signals => {
      write(Output { path, signals }) catch io.Error(cause) { fail_save(named, old_file, cause) }
    }) catch failure {
      if tasks.is_canceled() { return false }
      fail failure
    }

    true
  })

  // The caller mustn't go on as if the file had been saved.
  if received is some(signal) { end_by(signal) }
  if not is_written { panic("only a signal cancels a save") }
}

pub data SavedButNotSynced { cause: io.Error }
pub data PerhapsSaved { cause: io.Error }

// A save's last step is to sync the folder, with the new file already in place. Whatever goes wrong
// then has the reason `other`. An earlier step can have it too, so this looks at the file.
fn fail_save(path: Path, old_file: io.Stat?, cause: io.Error) {
  claim fails

  if cause.reason != :other { fail cause }
  found = (io.stat(path) catch _ { fail PerhapsSaved { cause } }) else fail cause
  if old_file is some(seen) and found.is_same_file(seen) { fail cause }
  fail SavedButNotSynced { cause }
}

// Writes what `fill` adds, as `io.save_or_print` does. A file is left alone if `last_look` fails.
pub fn Output.write<E>(
  self,
  last_look: fn(Path) fails E | io.Error,
  fill: fn(fn([u8]) fails io.Error) fails E | io.Error,
) {
  path = @path else return io.with_stdout(fill)

  // A link may lead to a descriptor, as /dev/stdout does, and that can't have a Writer.
  if not @is_file() or io.stat_no_follow(path)?.kind == :link {
    return io.save_or_print(path, add => {
      fill(add)
      last_look(path)
    })
  }

  file_changes.save_by_writer(path, writer => {
    fill(bytes => writer.add(bytes))
    writer.sync()  // This can be most of the wait, so it comes first.
    last_look(path)
  })
}

fn end_by(signal: SignalKind) {
  Signals.exit_with_signal(signal)
  tasks.quit(signal.exit_code())
}

// Ends the program now if a signal has canceled the save, without waiting for any other threads.
// Call it once the save has failed.
pub fn Output.quit_if_canceled(self) {
  signals = @signals else return
  if tasks.is_canceled() and as_cleanup(() => signals.next(wait: 0s)) is some(signal) {
    end_by(signal)
  }
}
