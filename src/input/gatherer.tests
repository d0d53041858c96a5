import random
import ../day { Day }
import ./plain_reader
import ./scanner { Scanner }

// The days, or else the first thing that's wrong.
type Outcome = days(List<Day>) | bad_row(Int, Problem) | duplicate(rows.Duplicate)

fn read_plainly(lines: [[u8]]) -> Outcome {
  var reader = plain_reader.Reader.new(), days = List<Day>(), line_number = 0
  {
    for line in lines {
      line_number += 1
      bare = line.strip_suffix("\r\n") else line.strip_suffix("\n") else line
      if reader.add_line(bare, line_number == 1) is some(day) { days.push(day) }
    }

    if reader.end_day() is some(day) { days.push(day) }
  } catch failure {
    return match failure {
      Problem(problem) => :bad_row(line_number, problem)
      rows.Duplicate(duplicate) => :duplicate(duplicate)
    }
  }

  :days(days)
}

fn read_in_pieces(lines: [[u8]], piece_lines: Int) -> Outcome {
  var gatherer = Gatherer.new(), bad: BadRow? = none
  {
    for at, piece in lines.chunks(piece_lines).list() {
      var scanner = Scanner(at == 0)
      scanner.add(concat(piece))
      gatherer.add(scanner.finish())
    }

    gatherer.end_day()
  } catch row {
    bad = row
  }

  days = gatherer.ended.map(draft => draft.finish()) catch twice { return :duplicate(twice) }
  if bad is some(row) { :bad_row(row.line_number, row.problem) } else { :days(days) }
}

fn read_both_ways(text: [u8], piece_lines: Int) -> Outcome {
  lines = text.split_inclusive('\n')
  outcome = read_plainly(lines)
  expect read_in_pieces(lines, piece_lines) == outcome
  outcome
}

const spellings: List<Text> = [
  "a",
  "Elm",
  "Elm 2",
  "12",
  "Gare de l'Est é",
  `"Oak"`,
  `"Oak,1"`,
  `","`,
  `"A ""B"", C"`,
  "x".repeat(49),
  "x".repeat(50),
  "x".repeat(58),
  "x".repeat(70),
]

// Valid rows, in each of the ways that they can be written.
fn any_rows(edit rng: random.Rng) -> List<u8> {
  names = spellings.filter(_ => rng.below(3) == 0)
  ending = if rng.below(4) == 0 { "\r\n" } else { "\n" }
  most = rng.choice([2, 30, 20_000, 100_000, max_trips / 8]) else 1
  var text = if rng.below(2) == 0 { "date,hour,from,to,trips{ending}" } else { "" }
  for date in ["2026-01-05", "2026-01-06"] {
    var lines = List<Text>()
    for hour in ["0", "08", "23"] {
      for origin in names {
        for destination in names.filter(_ => rng.below(4) > 0) {
          lines.push(
            "{date},{hour},{origin},{destination},{rng.below(most).zero_pad(rng.below(3))}{ending}"
          )
        }
      }
    }

    lines.insert(rng.below(lines.size + 1), ending)
    if rng.below(3) == 0 { rng.shuffle(edit lines) }
    text.add(lines.join(""))
  }

  text.into_bytes()
}

test "rows give the plain reader's days, and damaged ones its problem and line" (seed: u32) {
  var rng = random.new(seed)
  var text = any_rows(edit rng)
  for _ in 0..rng.below(3) {
    at = rng.below(text.size)
    byte = rng.choice(concat([",,\"\r\n0169x/:", [0xff]])) else 0
    if rng.below(2) == 0 { text[at] = byte } else { text.insert(at, byte) }
  }

  _ = read_both_ways(text, 1 + rng.below(200))
}

test "so does any one change to a row that would have been skimmed" {
  lines = List.filled_by(16, at => "2026-01-05,{9 + at / 4},s{at / 2 % 2},s{at % 2},1{at}\n")
  var text = lines.join("").into_bytes()
  text[lines[..4].join("").size + each(0..46)] = each(concat([",\"\r\n0159/:s", [0x8a]]))
  _ = read_both_ways(text, 100)
}

test "a day can have more stations than a part or a compact table can" {
  set_time_limit(120s)
  text = List.filled_by(32_800, at => "2026-01-05,8,a{at},b{at},1\n").join("")
  expect read_both_ways(text, 40_000) is :days([day]) and day.stations.size == 65_600
}
