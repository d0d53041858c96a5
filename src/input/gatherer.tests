import random
import ../day { Day }
import ./plain_reader
import ./scanner { Scanner }

// The days, or else the first thing that's wrong.
type Outcome = days(List<Day>) | bad_row(Int, Problem) | duplicate(rows.Duplicate)

fn read_plainly(lines: [[u8]]) -> Outcome {
  var reader = plain_reader.Reader.new(), days = List<Day>(), line_number = 0
  {
    for line in lines {
      line_number += 1
      bare = line.strip_suffix("\r\n") else line.strip_suffix("\n") else line
      if reader.add_line(bare, line_number == 1) is some(day) { days.push(day) }
    }

    if reader.end_day() is some(day) { days.push(day) }
  } catch failure {
    return match failure {
      Problem(problem) => :bad_row(line_number, problem)
      rows.Duplicate(duplicate) => :duplicate(duplicate)
    }
  }

  :days(days)
}

fn read_in_pieces(lines: [[u8]], piece_lines: Int) -> Outcome {
  var gatherer = Gatherer.new(), bad: BadRow? = none
  {
    for at, piece in lines.chunks(piece_lines).list() {
      var scanner = Scanner(at == 0)
      scanner.add(concat(piece))
      gatherer.add(scanner.finish())
    }

    gatherer.end_day()
  } catch row {
    bad = row
  }

  days = gatherer.ended.map(draft => draft.finish()) catch twice { return :duplicate(twice) }
  if bad is some(row) { :bad_row(row.line_number, row.problem) } else { :days(days) }
}

fn read_both_ways(text: [u8], piece_lines: Int) -> Outcome {
  lines = text.split_inclusive('\n')
  outcome = read_plainly(lines)
  expect read_in_pieces(lines, piece_lines) == outcome
  outcome
}

const spellings: List<Text> = [
  "a",
  "Elm",
  "Elm 2",
  "12",
  "Gare de l'Est é",
  `"Oak"`,
  `"Oak,1"`,
  `","`,
  `"A ""B"", C"`,
  "x".repeat(49),
  "x".repeat(50),
  "x".repeat(58),
  "x".repeat(70),
]

// Valid rows, in each of the ways that they can be written.
fn any_rows(edit rng: random.Rng) -> List<u8> {
  names = spellings.filter(_ => rng.below(3) == 0)
  ending = if rng.below(4) == 0 { "\r\n" } else { "\n" }
  most = rng.choice([2, 30, 20_000, 100_000, max_trips / 8]) else 1
  var text = if rng.below(2) == 0 { "date,hour,from,to,trips{ending}" } else { "" }
  for date in ["2026-01-05", "2026-01-06"] {
    var lines = List<Text>()
    for hour in ["0", "08", "23"] {
      for origin in names {
        for destination in names.filter(_ => rng.below(4) > 0) {
          lines.push(
            "{date},{hour},{origin},{destination},{rng.below(most).zero_pad(rng.below(3))}{ending}"
          )
        }
      }
    }

    lines.insert(rng.below(lines.size + 1), ending)
    if rng.below(3) == 0 { rng.shuffle(edit lines) }
    text.add(lines.join(""))
  }

  text.into_bytes()
}

test "rows give the plain reader's days, and damaged ones its problem and line" (seed: u32) {
  var rng = random.new(seed)
  var text = any_rows(edit rng)
  for _ in 0..rng.below(3) {
    at = rng.below(text.size)
    byte = rng.choice(concat([",,\"\r\n0169x/:", [0xff]])) else 0
    if rng.below(2) == 0 { text[at] = byte } else { text.insert(at, byte) }
  }

  _ = read_both_ways(text, 1 + rng.below(200))
}

test "any one change to a row that would have been skimmed gives the plain reader's answer" {
  lines = List.filled_by(16, at => "2026-01-05,{9 + at / 4},s{at / 2 % 2},s{at % 2},1{at}\n")
  var text = lines.join("").into_bytes()
  text[lines[..4].join("").size + each(0..46)] = each(concat([",\"\r\n0159/:s", [0x8a]]))
  _ = read_both_ways(text, 100)
}

test "a day is compact up to 65,535 stations, and can have more than a part or a compact table can" {
  set_time_limit(120s)
  stations = each(65_535, 65_536, 65_600)
  lines = List.filled_by(stations.ceil_div(2), at => {
    "2026-01-05,8,s{2 * at},s{min(2 * at + 1, stations - 1)},1\n"
  })

  :days([day]) = read_both_ways(lines.join(""), 40_000) else panic("the rows are valid")
  expect day.stations.size == stations
  expect (day.tables is :compact(_)) == (stations == 65_535)
}

// Counts of four digits are skimmed, and longer ones are read in full.
test "a day is compact up to 65,535 trips in a cell and 8,388,607 in an hour, however it's cut up" {
  extra = each(0, 1)
  counts: List<Int> = each(
    [1, 65_535 + extra],
    List.filled(128, 65_535) + [127 + extra],
    List.filled(1024, 8191) + [1023 + extra],
  )

  lines = List.filled_by(counts.size, at => "2026-01-05,8,s{at / 32},s{at % 32},{counts[at]}\n")
  outcome = read_both_ways(lines.join("") + "2026-01-05,9,s0,s0,1\n", each(1, 100, 2000))
  :days([day]) = outcome else panic("the rows are valid")
  expect (day.tables is :compact(_)) == (extra == 0)
}

// These rows are too few to be dealt out, so they're sorted another way.
test "a few rows among many stations are put in order, and a duplicate among them is found" {
  others = List.filled_by(300, at => "2026-01-05,7,s{at},s{at},1\n").join("")
  last = each("s1", "s5", "s9")
  text = others + ["s9", "s3", last].map(name => "2026-01-05,8,s0,{name},2\n").join("")
  expect (read_both_ways(text, 1000) is :duplicate(_)) == (last == "s9")
}
