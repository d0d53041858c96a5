// Decides which files a command may overwrite. Nothing here writes.

import io
import ../index { magic }

pub type WouldOverwrite = input | other_file(name: Text) | archive(name: Text)

pub WouldOverwrite is Shown {
  fn text(self) -> Text {
    match self {
      :input => "the output would overwrite an input"
      :other_file(name) => "the output would overwrite {name}, which is not an archive"
      :archive(name) => "the output would overwrite {name}, which is an archive"
    }
  }
}

// Fails if the path leads to this input, by any name. An input with no path is standard input.
pub fn refuse_input(path: Path, input: Path?) {
  is_same = if input is some(named) { io.is_same_file(named, path) } else { is_stdin(path) }
  if is_same { fail WouldOverwrite.input }
}

fn is_stdin(path: Path) -> Bool {
  Stdin.stat_file() is :ok(redirected)
    and io.stat(path) is some(found)
    and found.is_same_file(redirected)
}

// Fails if the path leads to a regular file that has something in it, and doesn't start as an
// archive does. Damage further on makes no difference.
pub fn refuse_other_file(path: Path) {
  claim never uses files except [files.read]
  claim every contents: List<u8> {
    if succeeds and io.holds(path.display(), contents) {
      any io.stat(looked_at) returned found {
        looked_at == path
          and (found?.kind != :file or contents.is_empty() or contents.starts_with("PAIRPACK"))
      }
    }
  }

  front = front_of(path)
  if not front.is_empty() and front != magic.bytes {
    fail WouldOverwrite.other_file(path.display())
  }
}

// Fails if the path leads to a regular file that starts as an archive does, however damaged.
pub fn refuse_archive(path: Path) {
  claim never uses files except [files.read]
  claim every contents: List<u8> {
    if succeeds and io.holds(path.display(), contents) {
      any io.stat(looked_at) returned found {
        looked_at == path and (found?.kind != :file or not contents.starts_with("PAIRPACK"))
      }
    }
  }

  if front_of(path) == magic.bytes { fail WouldOverwrite.archive(path.display()) }
}

// Reads the bytes that would mark an archive. Anything but a regular file has none.
inline fn front_of(path: Path) -> List<u8> {
  if io.stat(path)?.kind != :file { return [] }
  var front = [u8(0); magic.size]
  size = io.open(path).read_at(0, edit front)
  front[..size]
}
