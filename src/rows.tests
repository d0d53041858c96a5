import ./samples { parse, printed }

fn tidied(text: [u8]) -> Text { parse(text).flat_map(day => printed(day)).utf8_lossy() }

test "a day's rows are put in order, without the header or the zeros" {
  text = """
    date,hour,from,to,riders
    2026-01-05,17,b,a,4
    2026-01-05,08,b,a,2

    2026-01-05,8,a,b,7
    2026-01-05,9,a,unused,0
    2026-01-07,0,c,c,1
    """
  expect tidied(text)
    == "2026-01-05,8,a,b,7\n2026-01-05,8,b,a,2\n2026-01-05,17,b,a,4\n2026-01-07,0,c,c,1\n"
  expect parse(text).map(day => day.stations.join(" ")) == ["a b", "c"]
}

test "names keep their commas, quotes and spaces" {
  row = `2026-01-05,8,"Times Sq (N,Q)"," Gare ""Nord"" é",3` + "\n"
  expect tidied(row) == row
}

fn problem(text: [u8]) -> Problem? {
  _ = parse(text) catch Problem(found) { return found }
  none
}

test problem {
  "2026-01-05,8,a,b"                            => :not_five_fields
  "2026-01-05,8,a,b,1,2"                        => :not_five_fields
  `2026-01-05,8,"a,b",1`                        => :not_five_fields
  `2026-01-05,8,"a,b,1`                         => :bad_quotes
  "2026-02-30,8,a,b,1"                          => :bad_date
  "Monday,8,a,b,1"                              => :bad_date
  "2026-01-05,8,a,b,1\ndate,hour,from,to,trips" => :bad_date
  "2026-01-05,24,a,b,1"                         => :bad_hour
  "2026-01-05,8,,b,1"                           => :no_station
  "2026-01-05,8,a,b,-1"                         => :bad_trips
  "2026-01-05,8,a,b,1.5"                        => :bad_trips
  "2026-01-05,8,a,b,1000000000000000001"        => :bad_trips
  "2026-01-05,8,a,b,1000000000000000000\n2026-01-05,8,b,b,1" => :too_many_trips
  "2026-01-05,8,a,b,1\n2026-01-04,8,a,b,1"      => :out_of_order
}

test "a name has to be UTF-8" {
  expect problem(concat(["2026-01-05,8,", [0xff], ",b,1"])) == :not_utf8
}

test "two rows for one cell are refused, even if one is zero" {
  text = "2026-01-05,8,a,b,1\n2026-01-05,8,b,a,1\n2026-01-05,8,a,b,{each(0, 1)}"
  expect parse(text) fails Duplicate { hour: 8, origin: "a", destination: "b", .. }
}

type NamePiece = Int where 0 <= it < 10

test "a station may have just the names that a row may" (picked: List<NamePiece>) {
  pieces: [u8; 10] = ['a', ' ', ',', '"', '\r', '\n', '\t', 0, 0xc3, 0xa9]
  name = picked.first_items(4).map(at => pieces[at])
  row = concat([`2026-01-05,8,"`, name.replace(`"`, `""`), `","`, name.replace(`"`, `""`), `",1`])
  packed: Text? = (copy parse(row)[0].stations[0]) catch _ { none }
  expect station_name(name) == packed
}
