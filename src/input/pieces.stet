// Cuts an input into pieces of whole lines, for several cores to scan.

import io
import ./scanner { Scanned, Scanner }

const piece_bytes = 2 << 20

// A stream's pieces are in memory, so fewer are taken at once.
const file_batch = 12
const stream_batch = 8

// A file is read this much at a time, which stays in the processor's cache.
const read_bytes = 128 << 10

// A large file's pieces are read by the cores that scan them. Any other input is read in order.
pub data Input { file: LargeFile?, cutter: Cutter }
pub type LargeFile { file: io.File, size: Size }
pub type Cutter { stream: io.Reader?, size: Size = 0, at: Size = 0 }

// A span has the lines that start in it.
pub type Piece = span(from: Size, to: Size) | text(List<u8>, starts_input: Bool)

// Opens standard input if there's no path.
pub fn open(path: Path?) -> Input {
  if path is none and io.open_stdin() is some(file) { return in_spans(file) }
  stream = io.reader_or_stdin(path)
  if path is some(named) and (stream.size() else 0) > piece_bytes {
    return in_spans(io.open(named))
  }

  Input { file: none, cutter: Cutter { stream } }
}

fn in_spans(take file: io.File) -> Input {
  size = file.size()
  Input { file: LargeFile { file, size }, cutter: Cutter { stream: none, size } }
}

// Returns an empty list at the end of the input.
pub fn Cutter.next_batch(edit self) -> List<Piece> {
  var batch = List<Piece>()
  if edit @stream is some(stream) {
    while batch.size < stream_batch and read_lines(edit stream, piece_bytes) is some(text) {
      starts_input = @at == 0
      @at += text.size
      batch.push(:text(text, starts_input))
    }
  } else {
    while batch.size < file_batch and @at < @size {
      from = replace(edit @at, min(@at + piece_bytes, @size))
      batch.push(:span(from, @at))
    }
  }

  batch
}

// Reads about `wanted` bytes, or returns none at the end.
fn read_lines(edit stream: io.Reader, wanted: Size) -> List<u8>? {
  var text = List<u8>()
  while stream.fill(1) > 0 {
    more = stream.buffered()
    end = if text.size + more.size >= wanted { more.find_last('\n') } else { none }
    size = end.map(at => at + 1) else more.size
    text.extend(more[..size])
    stream.skip(size)
    if end is not none { break }
  }

  if text.is_empty() { none } else { text }
}

pub fn Piece.scan(self, file: read LargeFile?) -> Scanned {
  match self {
    :span(from, to) => (file else panic("only a file has spans")).scan(from, to, read_bytes)
    :text(text, starts_input) => {
      var scanner = Scanner(starts_input)
      scanner.add(text)
      scanner.finish()
    }
  }
}

fn LargeFile.scan(self, from: Size, to: Size, buffer_size: Size) -> Scanned {
  var scanner = Scanner(from == 0), buffer = List.filled(buffer_size, u8(0))
  var at = @line_start(from, to)
  end = if at < to { @line_start(to, @size) } else { at }
  while at < end and scanner.problem is none {
    edit text = buffer.first_items(end - at)
    @read(at, edit text)
    size = if at + text.size == end { text.size } else { (text.find_last('\n') else -1) + 1 }
    scanner.add(text[..size])
    at += size
    if size == 0 { buffer.grow_by(buffer.size, 0) }
  }

  scanner.finish()
}

// Returns the first place in `from..limit` where a line starts, or else `limit`.
fn LargeFile.line_start(self, from: Size, limit: Size) -> Size {
  if from == 0 { return 0 }
  var buffer = [u8(0); 512]
  for at in from - 1..limit by buffer.size {
    edit text = buffer.first_items(limit - at)
    @read(at, edit text)
    if text.find('\n') is some(feed) { return at + feed + 1 }
  }

  limit
}

// Like a stream's reader, it fails if the file has become shorter.
fn LargeFile.read(self, at: Size, edit into: [u8]) {
  if @file.read_at(at, edit into) < into.size { fail @file.error(:busy) }
}
