// Where `unpack` writes its rows: a file, a stream that `-o` names, or standard output.

import io
import sockets { SignalQueue }
import tasks
import ./overwrites { refuse_archive }
import ./save { end_by, guard_file, is_stream, save_after_look, stop_signals }

// It's standard output if there's no path. A stream has no `signals`, since they aren't caught.
pub type Output { pub readonly path: Path?, signals: read SignalQueue? }

pub fn Output.is_file(self) -> Bool { @signals is not none }

pub fn with_output<E>(path: Path?, write: fn(Output) fails E | io.Error) {
  named = path else return write(Output { path, signals: none })
  found = io.stat(named)
  if is_stream(found) { return write(Output { path, signals: none }) }
  guard_file(named, found, () => {
    sockets.receive_signals(stop_signals, signals => write(Output { path, signals }))
  })
}

// Writes what `fill` adds. A file is left alone if an archive has been put there meanwhile.
pub fn Output.write<E>(self, fill: fn(fn([u8]) fails io.Error) fails E | io.Error) {
  path = @path else return io.with_stdout(fill)

  // A link may lead to a descriptor, as /dev/stdout does, and that can't have a Writer.
  if not @is_file() or io.stat_no_follow(path)?.kind == :link {
    return io.save_or_print(path, add => {
      fill(add)
      refuse_archive(path)
    })
  }

  save_after_look(path, () => refuse_archive(path), fill)
}

// Ends the program now if a signal has canceled the save, without waiting for any other threads.
// Call it once the save has failed.
pub fn Output.quit_if_canceled(self) {
  signals = @signals else return
  if tasks.is_canceled() and as_cleanup(() => signals.next(wait: 0s)) is some(signal) {
    end_by(signal)
  }
}
