fn decode_front(bytes: [u8]) -> Index {
  header = Header.decode(bytes.first_items(header_size))
  listing =
    bytes.slice(header_size, header_size + Int(header.listing_size)) else fail Unreadable.bad_index
  Index.decode(header, listing)
}

fn sample() -> Index {
  var index = Index { stations: ["a", "é"] }
  expect index.add(Date { year: 0, month: 1, day: 1 }, none, 300, 7, :general)
  expect index.add(Date { year: 9999, month: 12, day: 31 }, 0, 5, 8, :dense)
  index
}

test "an index comes back" (stations: List<Text>, days: List<(Date, u8, u32, u32, Coder)>) {
  var index = Index { stations }
  for (date, key, size, checksum, coder) in days.sorted_by(day => day.0) {
    _ = index.add(date, Size.of(Int(key % 3) - 1), size, checksum, coder)
  }

  expect decode_front(index.encode()) == index
}

test "each body starts where the last one ended" {
  expect decode_front(sample().encode()).entries.map(entry => entry.offset) == [0, 300]
}

test "a date can't be listed twice" {
  var index = sample()
  expect not index.add(Date { year: 9999, month: 12, day: 31 }, 0, 5, 8, :dense)
}

test "a key day has to be there already, and have no key day itself" {
  var index = Index.new()
  expect index.add(Date.from_day_number(0), none, 1, 0, :general)
  expect index.add(Date.from_day_number(1), 0, 1, 0, :general)
  expect not index.add(Date.from_day_number(2), Size(each(1, 2)), 1, 0, :general)
}

test "any flipped bit or missing end is refused" {
  bytes = sample().encode()
  for at in 0..bytes.size {
    expect decode_front(bytes[..at]) fails _
    for bit in 0..8 {
      var damaged = copy bytes
      damaged[at] ^= u8(1) << bit
      expect decode_front(damaged) fails _
    }
  }
}

// A checksum would catch these first, unless someone had forged it.
test "a listing that breaks a rule is refused, though its checksum matches" {
  day = [u8(0), 0, 0, 5, 1, 2, 3, 4]  // The next date, with no key day and a body of five bytes.
  keyed = [u8(0), 1, 0, 5, 1, 2, 3, 4]
  expect decode_listing(concat([[1, 1, 'a'], day, keyed])).entries[1].key == 0

  not_utf8 = concat([[1, 1, 0xff], day])
  key_before_the_first = concat([[0], keyed])
  key_with_a_key = concat([[0], day, keyed, keyed])
  unknown_coder = concat([[0], [0, 0, 3, 5, 1, 2, 3, 4]])
  date_too_late = concat([[0], [0xff, 0xff, 0xff, 0x7f], day[1..]])
  cut_short = concat([[0], day[..7]])
  listing =
    each(not_utf8, key_before_the_first, key_with_a_key, unknown_coder, date_too_late, cut_short)
  expect decode_listing(listing) fails :bad_index
}

fn decode_listing(listing: [u8]) -> Index {
  checksum = crc.crc32(0, listing)
  Index.decode(Header { lists_coders: true, listing_size: u32(listing.size), checksum }, listing)
}
