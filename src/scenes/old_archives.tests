// Archives that earlier releases wrote still open, and can be changed.

import server/scenarios { CommandResult, read_file_bytes, run_command, write_file }
import ./helpers {
  already_has, changed, expect_packed, failure, monday, no_such_station, none_left, rename_command,
  thursday, tuesday, with_tool,
}

// The number is the version of the format.
const day_of_zeros1: [u8] = embed "../../test/golden/day_of_zeros1.pp"
const day_of_zeros2: [u8] = embed "../../test/golden/day_of_zeros2.pp"
const no_days1: [u8] = embed "../../test/golden/no_days1.pp"
const no_days2: [u8] = embed "../../test/golden/no_days2.pp"
const version1: [u8] = embed "../../test/golden/version1.pp"

// The only row of the archives that have a day of zeros.
const old_wednesday = "2026-01-07,8,Elm,Oak,12\n"

test "an old archive opens, though a day of zeros is its key day" with scenarios {
  archive = each(day_of_zeros1, day_of_zeros2)
  with_tool(() => {
    write_file("old", archive)
    expect run_command("list old")
      == CommandResult { stdout: "date,bytes,key day\n2026-01-06,9,\n2026-01-07,14,2026-01-06\n" }
    expect run_command("unpack old --day 2026-01-06") == CommandResult {}
    for command in ["unpack old", "unpack old --day 2026-01-07"] {
      expect run_command(command) == CommandResult { stdout: "2026-01-07,8,Elm,Oak,12\n" }
    }
  })
}

test "an old archive loses its day of zeros once it's changed, and not before" with scenarios {
  archive = each(day_of_zeros1, day_of_zeros2)
  with_tool(() => {
    write_file("old", archive)
    expect run_command("add old -", input: "2026-01-06,8,Elm,Oak,0\n{old_wednesday}")
      == changed(["2026-01-06,unchanged", "2026-01-07,unchanged"])
    expect run_command("add old tue") == already_has("2026-01-06")
    expect run_command("add old - --replace", input: "2026-01-07,8,Elm,Oak,0\n")
      == failure(1, none_left)
    expect read_file_bytes("old") == archive

    expect run_command("add old -", input: thursday) == changed(["2026-01-08,added"])
    expect_packed("old", old_wednesday + thursday)

    write_file("old", archive)
    expect run_command("add old tue --replace") == changed(["2026-01-06,replaced"])
    expect_packed("old", tuesday + old_wednesday)
  })
}

test "an old archive loses its day of zeros once a station is renamed, and not before"
    with scenarios {
  archive = each(day_of_zeros1, day_of_zeros2)
  with_tool(() => {
    write_file("old", archive)
    expect run_command("rename old Elm Elm") == CommandResult {}
    expect run_command("rename old Fir Elm") == failure(1, no_such_station)
    expect read_file_bytes("old") == archive

    expect run_command("rename old Elm Pine") == CommandResult {}
    expect_packed("old", old_wednesday.replace("Elm", "Pine"))
  })
}

test "an old archive opens, though it has no days" with scenarios {
  archive = each(no_days1, no_days2)
  with_tool(() => {
    write_file("old", archive)
    expect run_command("list old") == CommandResult { stdout: "date,bytes,key day\n" }
    expect run_command("unpack old") == CommandResult {}
  })
}

test "an old archive that has no days takes some" with scenarios {
  archive = each(no_days1, no_days2)
  with_tool(() => {
    write_file("old", archive)
    expect run_command("add old -", input: "2026-01-06,8,Elm,Oak,0\n") == failure(1, none_left)
    expect run_command("add old mon tue") == changed(["2026-01-05,added", "2026-01-06,added"])
    expect_packed("old", monday + tuesday)
  })
}

test "an old archive that has no days has no stations" with scenarios {
  archive = each(no_days1, no_days2)
  with_tool(() => {
    write_file("old", archive)
    expect run_command("rename old Elm {each("Elm", "Fir")}") == failure(1, no_such_station)
    expect read_file_bytes("old") == archive
  })
}

// Its days are large enough that `pack` would now give them to a fast coder.
test "an archive in the first version keeps its counts, whichever of its days changes"
    with scenarios {
  set_time_limit(120s)
  date = each("2023-12-31", "2024-01-01", "2024-01-02", "2024-01-03", "2024-01-04")
  row = "{date},8,Elm,Oak,1"
  with_tool(() => {
    write_file("old", version1)
    before = run_command("unpack old").stdout
    expect run_command("add old -", input: before)
      == changed(["2024-01-01,unchanged", "2024-01-02,unchanged", "2024-01-03,unchanged"])
    expect read_file_bytes("old") == version1

    expect run_command("add old - --replace", input: "{row}\n")
      == changed(["{date},{if before.contains(date) { "replaced" } else { "added" }}"])
    lines = before.lines().filter(line => not line.starts_with(date)) + [row[..]]
    expect run_command("unpack old").stdout.lines() == lines.sorted_by(line => line[..10])
    expect read_file_bytes("old")?.get(8) == 2
  })
}

test "an archive in the first version keeps its counts when a station is renamed" with scenarios {
  set_time_limit(120s)
  with_tool(() => {
    write_file("a", version1)
    before = run_command("unpack a").stdout
    name = before.split(',').get(2) else panic("it has rows")
    expect run_command(rename_command(name, name)) == CommandResult {}
    expect read_file_bytes("a") == version1

    expect run_command(rename_command(name, "Zoo")) == CommandResult {}
    rows = before.lines().map(line => {
      line.split(',').map(field => if field == name { "Zoo" } else { field }).join(",")
    })

    expect_packed("a", rows.join("\n") + "\n")
  })
}
