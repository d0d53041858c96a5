// Every command reports damage, `unpack` gives what it can first, and `add --replace` repairs it.

import server/scenarios { CommandResult, read_file, read_file_bytes, run_command, write_file }
import ../main { play }
import ./helpers { changed, expect_packed, failure, files_on_disk, monday, with_archive, with_tool }

fn damaged_day(date: Str) -> CommandResult {
  failure(1, "the archive's data for {date} is damaged or cut short")
}

fn cut_short_at(date: Str) -> CommandResult {
  failure(1, "the archive is cut short, and its first incomplete day is {date}")
}

// Returns each day's size, from what `list` printed.
fn sizes_in(listed: Str) -> List<Int> {
  listed.lines()[1..].map(line => line.split(',').get(1)?.to_int() else panic("no size"))
}

// The key days are Wednesday the 7th and Saturday the 10th, and then Tuesday the 13th.
const week: List<Text> = [
  "2026-01-07", "2026-01-08", "2026-01-10", "2026-01-11", "2026-01-12", "2026-01-13",
]

fn rows_for(dates: [Text], trips: Int = 4) -> Text {
  dates.map(date => "{date},8,Elm,s{date.last_bytes(2)},{trips}\n").join("")
}

// Packs the week as "a", and flips a bit in one day or cuts the file there.
fn harm_week(day: Size, is_cut: Bool) {
  expect run_command("pack - -o a", input: rows_for(week)) == CommandResult {}
  var bytes = read_file_bytes("a") else panic("it was just packed")
  sizes = sizes_in(run_command("list a").stdout)
  at = bytes.size - sizes[day..].sum() + sizes[day] / 2
  if is_cut { bytes.truncate(at) } else { bytes[at] ^= 4 }
  write_file("a", bytes)
}

test "a damaged archive is reported, and its intact days can still be restored" with scenarios {
  with_archive(() => {
    bytes = read_file_bytes("a") else panic("it was just packed")
    write_file("cut", bytes[..bytes.size - 1])
    expect run_command("unpack cut -o b")
      == failure(1, "the archive's data for 2026-01-06 is damaged or cut short")
    expect read_file("b") is none
    expect run_command("unpack cut --day 2026-01-05") == CommandResult { stdout: monday }

    write_file("joined", bytes + bytes)
    expect run_command("unpack joined") == failure(1, "the archive has extra bytes at its end")
    expect run_command("unpack mon") == failure(1, "this isn't a pairpack archive")
  })
}

test "an archive that's cut short gives the days before the cut, and list reports it"
    with scenarios {
  with_archive(() => {
    bytes = read_file_bytes("a") else panic("it was just packed")
    write_file("cut", bytes[..bytes.size - 1])
    expect run_command("unpack cut")
      == CommandResult { ..damaged_day("2026-01-06"), stdout: monday }
    expect run_command("list cut")
      == CommandResult { ..cut_short_at("2026-01-06"), stdout: run_command("list a").stdout }
    expect run_command("explain cut 2026-01-05") == run_command("explain a 2026-01-05")
  })
}

// The days run into a weekend and past it, so a later day may have an earlier key day.
test "wherever the cut is, and on any number of cores, each whole day comes back" with scenarios {
  set_time_limit(120s)
  cores = each(1, 3, 64)
  dates = List.filled_by(10, offset => "2026-01-{(7 + offset).zero_pad(2)}")
  days = dates.map(date => "{date},8,Elm,Oak,{date.last_bytes(2).trim_prefix("0")}\n")
  play(settings: ["STET_CORES={cores}"], () => {
    expect run_command("pack - -o a", input: days.join("")) == CommandResult {}
    bytes = read_file_bytes("a") else panic("it was just packed")
    listed = run_command("list a").stdout
    sizes = sizes_in(listed)
    for at, date in dates {
      start = bytes.size - sizes[at..].sum()
      for kept in [0, 1, sizes[at] - 1] {
        write_file("cut", bytes[..start + kept])
        expect run_command("list cut") == CommandResult { ..cut_short_at(date), stdout: listed }
        expect run_command("unpack cut")
          == CommandResult { ..damaged_day(date), stdout: days[..at].join("") }
        if at == 0 { continue }
        expect run_command("unpack cut --to {dates[at - 1]}")
          == CommandResult { stdout: days[..at].join("") }
      }
    }
  })
}

// The header has no checksum of its own, so a changed version has to show some other way.
test "an archive that's cut anywhere, or has another version, is reported" with scenarios {
  with_archive(() => {
    bytes = read_file_bytes("a") else panic("it was just packed")
    var damaged = List.filled_by(bytes.size, size => copy bytes[..size])
    for version in [0, 1, 3, 255] { damaged.push(bytes[..8] + [u8(version)] + bytes[9..]) }
    for archive in damaged {
      write_file("damaged", archive)
      result = run_command("unpack damaged")
      expect result.exit_code == 1
      expect result.stdout == if result.stderr.contains("2026-01-06") { monday } else { "" }
    }
  })
}

test "add reports damage anywhere, unless --replace is given every day that's lost" with scenarios {
  set_time_limit(120s)
  (day, is_cut) = (Size(each(0..6)), each(false, true))
  with_tool(() => {
    harm_week(day, is_cut)
    lost = week.filter(date => run_command("unpack a --day {date}").exit_code == 1)
    damage = CommandResult { ..run_command("unpack a"), stdout: "" }
    expect damage == damaged_day(week[day])

    before = files_on_disk()
    for input in [rows_for(["2027-06-01"]), rows_for(["2027-06-01"], 0), rows_for(week, 9)] {
      expect run_command("add a -", input: input) == damage
    }

    for lacking in lost {
      hint = "pairpack: {lacking} can't be restored either, and isn't in the input\n"
      expect run_command("add a - --replace", input: rows_for(week.filter(date => date != lacking)))
        == CommandResult {
          ..damage,
          stderr: damage.stderr + if lacking == lost[0] { "" } else { hint },
        }
    }

    expect files_on_disk() == before

    // The first is withdrawn, and the rest come back with the counts that they had.
    expect run_command(
      "add a - --replace",
      input: rows_for(lost[..1], 0) + rows_for(lost[1..]) + rows_for(["2027-06-01"]),
    )
      == changed(
        ["{lost[0]},removed"] + lost[1..].map(date => "{date},replaced") + ["2027-06-01,added"]
      )
    expect_packed("a", rows_for(week.filter(date => date != lost[0]) + ["2027-06-01"]))
  })
}

test "rename reports damage anywhere, whichever days have the station" with scenarios {
  set_time_limit(120s)
  (day, is_cut) = (Size(each(0..6)), each(false, true))
  with_tool(() => {
    harm_week(day, is_cut)
    before = files_on_disk()
    for names in ["Elm Fir", "s13 Fir", "s07 s07", "Fir Elm"] {
      expect run_command("rename a {names}") == damaged_day(week[day])
    }

    expect files_on_disk() == before
  })
}

test "add and rename refuse an archive that has a damaged index or extra bytes" with scenarios {
  with_archive(() => {
    bytes = read_file_bytes("a") else panic("it was just packed")
    for damaged in [
      copy bytes[..8],
      copy bytes[..20],
      bytes[..8] + [u8(3)] + bytes[9..],
      bytes[..20] + [bytes[20] ^ 1] + bytes[21..],
      bytes + bytes,
    ] {
      write_file("a", damaged)
      result = run_command("add a mon tue --replace")
      expect result.exit_code == 1 and result == run_command("unpack a")
      expect run_command("rename a Elm Fir") == result
      expect read_file_bytes("a") == damaged
    }
  })
}
