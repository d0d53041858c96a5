import ./archive { Archive }
import ./samples { Row, archive_of, text_of }

// The days that are copied mustn't have had a key day that's left out.
fn copied(archive: Archive, first: Size) -> Archive {
  var builder = Builder.new(), source = Source(archive.index), bodies = List<u8>()
  for entry in archive.index.entries[first..] {
    parts = archive.parts(entry)
    bodies.extend(builder.copy_day(edit source, parts, entry.key.map(key => Size(key - first))))
    bodies.extend(parts.tables)
  }

  Archive { index: builder.finish(), bodies }
}

// The earlier day is no other's key day, and gives the stations other numbers than they'd have had.
test "copied days are as they'd have been packed, whatever their stations' numbers were" (
  generated: List<Row>,
) {
  pair = each("s3,s1", "s2,gone", "a,s3")
  text = text_of(generated)
  expect copied(archive_of("2025-01-05,8,{pair},1\n{text}"), 1) == archive_of(text)
}

test "a day that's damaged or cut short isn't copied under a new checksum" {
  archive = archive_of("2026-01-05,8,a,b,1\n2026-01-06,8,a,c,2\n")
  for at in 0..archive.bodies.size {
    var damaged = copy archive
    damaged.bodies[at] ^= 1
    expect copied(damaged, 0) fails :bad_day(_)
    damaged.bodies.truncate(at)
    expect copied(damaged, 0) fails :bad_day(_)
  }
}

test "a day isn't copied if its index has lost one of its stations, or lists one twice" {
  var archive = archive_of("2026-01-05,8,a,b,1\n")
  archive.index.stations = ["a"]
  expect copied(archive, 0) fails :bad_day(_)
  archive.index.stations = ["a", "a"]
  expect copied(archive, 0) fails :bad_index
}
