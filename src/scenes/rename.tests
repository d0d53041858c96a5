// What `rename` changes and refuses.

import server/scenarios { CommandResult, run_command, set_disk_fault, write_file }
import ./helpers {
  change_disk, changed, expect_packed, failure, files_on_disk, monday, no_such_station,
  rename_command, tuesday, with_archive, with_tool,
}

const bad_new_name = "the new name has to be UTF-8, not empty, and on one line"

test "a station is renamed on every day, and a later add takes its names as given" with scenarios {
  base = """
    2026-01-05,8,Ash,Elm,12
    2026-01-05,8,Elm,Elm,1
    2026-01-05,17,Elm,Oak,11
    2026-01-05,17,Oak,Elmwood,2
    2026-01-06,8,Ash,Oak,4
    2026-01-07,8,Ash,Elm Park,9
    2026-01-07,9,Pine,Ash,0
    """
  later = `2026-01-06,8,Ash,"Oak, ""North""",4` + "\n2026-01-08,8,Ash,Elm,5\n"
  final_rows = [
    "2026-01-05,8,Ash,Elm Park,12",
    "2026-01-05,8,Elm Park,Elm Park,1",
    `2026-01-05,17,Elm Park,"Oak, ""North""",11`,
    `2026-01-05,17,"Oak, ""North""",Elmwood,2`,
    `2026-01-06,8,Ash,"Oak, ""North""",4`,
    "2026-01-07,8,Ash,Elm Park,9",
    "2026-01-08,8,Ash,Elm,5",
  ].join("\n")

  with_tool(() => {
    expect run_command("pack - -o a", input: "{base}\n") == CommandResult {}
    expect run_command("rename a Elm 'Elm Park'") == CommandResult {}
    expect run_command(`rename a Oak 'Oak, "North"'`) == CommandResult {}
    expect run_command("rename a Pine Poplar") == failure(1, no_such_station)
    expect run_command("rename a Ash ''") == failure(2, bad_new_name)
    expect run_command("rename a Ash Ash") == CommandResult {}
    expect run_command("add a -", input: later)
      == changed(["2026-01-06,unchanged", "2026-01-08,added"])
    expect run_command("unpack a") == CommandResult { stdout: "{final_rows}\n" }
    expect_packed("a", "{final_rows}\n")
  })
}

// U+10FEFF is how an argument's byte 0xff is escaped.
test "rename takes names as they are, and they may follow --" with scenarios {
  name = each("-", "--", "--help", "-x", " Elm ", "elm", `"Elm"`, "a,b", "a\r", "É", "\u{10feff}")
  field = `"` + name.replace(`"`, `""`) + `"`
  with_archive(() => {
    expect run_command(rename_command(name, "Fir")) == failure(1, no_such_station)
    expect run_command(rename_command("Elm", name)) == CommandResult {}
    expect_packed("a", (monday + tuesday).replace("Elm", field))
    expect run_command(rename_command([0xff], "Fir")) == failure(1, no_such_station)
    expect run_command(rename_command(name, [0xff])) == failure(2, bad_new_name)
    expect run_command(rename_command(name, "Elm")) == CommandResult {}
    expect_packed("a", monday + tuesday)
  })
}

test "a rename that's refused says why, and leaves the files alone" with scenarios {
  with_archive(() => {
    write_file("empty", "")
    write_file("short", "PAIRPAC")
    before = files_on_disk()
    for (command, result) in [
      ("rename a Elm ''", failure(2, bad_new_name)),
      ("rename a Elm 'Elm\nPark'", failure(2, bad_new_name)),
      ("rename a '' ''", failure(2, bad_new_name)),
      ("rename b Fir ''", failure(2, bad_new_name)),
      ("rename a Ash Fir", failure(1, no_such_station)),
      ("rename a '' Fir", failure(1, no_such_station)),
      ("rename a Fir Fir", failure(1, no_such_station)),
      (
        "rename a Oak 'Ash, North'",
        failure(
          1,
          "can't rename, because then 2026-01-06 hour 8 has more than one row from Elm to Ash, North",
        ),
      ),
      ("rename b Elm Fir", failure(2, "\"b\": no such file or folder")),
      ("rename mon Elm Fir", failure(2, "mon is not an archive")),
      ("rename empty Elm Fir", failure(2, "empty is not an archive")),
      ("rename short Elm Elm", failure(2, "short is not an archive")),
    ] {
      expect run_command(command) == result
      expect files_on_disk() == before
    }

    for command in ["rename a Elm", "rename a Elm -x", "rename a Elm Elm Park"] {
      expect run_command(command).exit_code == 2 and files_on_disk() == before
    }
  })
}

test "renaming a station to its own name writes nothing" with scenarios {
  with_archive(() => {
    set_disk_fault(:full, optional: true)
    expect run_command("rename a Elm Elm") == CommandResult {}
  })
}

test "a read-only archive can't have a station renamed, except to its own name" with scenarios {
  with_archive(() => {
    change_disk(:set_mode("a", 0o444))
    expect run_command("rename a Elm Elm") == CommandResult {}
    expect run_command("rename a Elm Fir") == failure(2, "\"a\": access is denied")
    expect_packed("a", monday + tuesday)
  })
}
