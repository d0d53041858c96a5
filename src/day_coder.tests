import ./samples { Row, parse, text_of }

test "every table comes back" (generated: List<Row>) {
  for day in parse(text_of(generated)) {
    expect decode(encode(day.tables, day.stations.size), day.stations.size) == day.tables
  }
}

test "the largest hour comes back" {
  day = parse("2026-01-05,8,a,b,999999999999999999\n2026-01-05,8,b,a,1")[0]
  expect decode(encode(day.tables, 2), 2) == day.tables
}

test "any bytes are either refused or give tables that have trips" (bytes: List<u8>, stations: u8) {
  tables = decode(bytes + List.filled(each(0, 6, 400), u8(0)), stations % 6) catch _ { return }
  expect tables.all(table => table.trips() > 0)
}
