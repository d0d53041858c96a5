import ./index { Header, header_size }
import ./packer { Packer }
import ./samples { Row, monday, parse, text_of, tidy_text_of }

fn pack(text: Str) -> List<u8> {
  var packer = Packer.new()
  for day in parse(text) { packer.add(day) }
  packer.finish()
}

data Unpacked { text: Text = "", dates_read: List<Date> = [] }

fn unpacked(archive: List<u8>, period: Period) -> Unpacked {
  header = Header.decode(archive[..header_size])
  start = header_size + Int(header.listing_size)
  var text = "", dates_read = List<Date>()
  unpack(
    Index.decode(header, archive[header_size..start]),
    period,
    entry => {
      dates_read.push(entry.date)
      copy archive[start + entry.offset..][..entry.size]
    },
    piece => text.add(piece.utf8_lossy()),
  )

  Unpacked { text, dates_read }
}

test "every count comes back" (generated: List<Row>) {
  expect unpacked(pack(text_of(generated)), Period {}).text == tidy_text_of(generated)
}

test "a period gives just its own days" (generated: List<Row>) {
  first = each(0, 2)
  last = each(2, 6, 40)
  period = Period { from: monday.plus_days(first), to: monday.plus_days(last) }
  expect unpacked(pack(text_of(generated)), period).text
    == tidy_text_of(generated.filter(row => first <= row.day <= last))
}
