import system { FakeDisk }
import ../samples { parse }
import ./gatherer { BadRow, Gatherer }

const text =
  "\u{feff}date,hour,a,b,n\r\n2026-01-05,8,a,b,1\n\n2026-01-05,8,b,a,2\r\n2026-01-06,8,a,a,3"

fn disk_with_rows() -> FakeDisk {
  var disk = FakeDisk.new()
  disk.files["good"] = text.bytes
  disk.files["bad"] = concat([text, "\n\nx\n"])
  disk
}

with Fs, Disk, FileInfo, FileControl = disk_with_rows()

fn gather_spans(path: Path, span: Size, buffer_size: Size) -> Gatherer {
  file = in_spans(io.open(path)).file else panic("it has spans")
  var gatherer = Gatherer.new()
  for from in 0..file.size by span {
    gatherer.add(file.scan(from, min(from + span, file.size), buffer_size))
  }

  gatherer.end_day()
  gatherer
}

test "every line is read once, wherever a file is cut" {
  (span, buffer_size) = (each(1..=text.size), each(1, 30, 500))
  expect gather_spans("good", span, buffer_size).ended.map(draft => draft.finish()) == parse(text)
  expect gather_spans("bad", span, buffer_size) fails BadRow { line_number: 7, .. }
}

test "a file that has become shorter is refused" {
  file = LargeFile { file: io.open("good"), size: text.size + 1 }
  expect file.scan(0, file.size, 30) fails io.Error { reason: :busy, .. }
}
