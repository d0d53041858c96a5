// What `add` changes, prints and refuses.

import server/scenarios { CommandResult, run_command, set_disk_fault, write_file }
import ../main { play }
import ./helpers {
  already_has, change_disk, changed, expect_packed, failure, files_on_disk, none_left, wednesday,
  with_archive,
}

test "late, repeated, corrected and withdrawn days are added to an archive" with scenarios {
  base = """
    2026-01-07,8,Elm,Oak,12
    2026-01-07,17,Oak,Elm,11
    2026-01-08,8,Elm,Oak,9
    2026-01-08,17,Oak,Elm,8
    2026-01-09,8,Elm,Oak,7
    2026-01-10,10,Oak,Pine,4
    """
  late = """
    date,hour,origin,destination,trips
    2026-01-06,8,Elm,Ash,3
    2026-01-06,8,Elm,Oak,10
    2026-01-08,17,Oak,Elm,8
    2026-01-08,9,Elm,Ash,0
    2026-01-08,8,Elm,Oak,9
    2026-01-11,8,Elm,Oak,0
    2026-01-13,8,Elm,Oak,6
    """
  clash = "2026-01-05,8,Elm,Oak,2\n2026-01-07,8,Elm,Oak,12\n2026-01-09,8,Elm,Oak,70\n"
  corrected = """
    2026-01-06,8,Elm,Oak,0
    2026-01-07,8,Elm,Oak,15
    2026-01-09,8,Elm,Oak,7
    2026-01-12,8,Birch,Oak,5
    """
  zeros = [7, 8, 9, 10, 12, 13].map(day => "2026-01-{day.zero_pad(2)},8,Elm,Oak,0\n").join("")
  final_rows = """
    2026-01-07,8,Elm,Oak,15
    2026-01-08,8,Elm,Oak,9
    2026-01-08,17,Oak,Elm,8
    2026-01-09,8,Elm,Oak,7
    2026-01-10,10,Oak,Pine,4
    2026-01-12,8,Birch,Oak,5
    2026-01-13,8,Elm,Oak,6
    """

  play(files: [("base", "{base}\n"), ("late", "{late}\n"), ("clash", clash)], () => {
    expect run_command("pack base -o a") == CommandResult {}
    expect run_command("add a late") == changed([
      "2026-01-06,added", "2026-01-08,unchanged", "2026-01-11,unchanged", "2026-01-13,added",
    ])
    expect run_command("add a clash") == already_has("2026-01-07")
    expect run_command("add a - --replace", input: "{corrected}\n") == changed([
      "2026-01-06,removed", "2026-01-07,replaced", "2026-01-09,unchanged", "2026-01-12,added",
    ])
    expect run_command("add a - --replace", input: zeros) == failure(1, none_left)
    expect run_command("unpack a") == CommandResult { stdout: "{final_rows}\n" }
    expect run_command("list a").stdout.lines() == [
      "date,bytes,key day",
      "2026-01-07,15,",
      "2026-01-08,16,2026-01-07",
      "2026-01-09,14,2026-01-07",
      "2026-01-10,13,",
      "2026-01-12,16,2026-01-07",
      "2026-01-13,14,",
    ]
    expect run_command("add base late") == failure(2, "base is not an archive")
    expect_packed("a", "{final_rows}\n")
  })
}

test "an add that's refused says why, and leaves the files alone" with scenarios {
  with_archive(() => {
    write_file("empty", "")
    write_file("short", "PAIRPAC")
    before = files_on_disk()
    for (command, input, result) in [
      (
        "add a wed mon",
        "",
        failure(1, "mon:1: the date is earlier than the one before it, so sort the rows first"),
      ),
      ("add a wed wed", "", failure(1, "2026-01-07 hour 8 has more than one row from Elm to Pine")),
      ("add a wed -", "1,2,3\n", failure(1, "-:1: expected date,hour,origin,destination,trips")),
      ("add a wed x", "", failure(2, "\"x\": no such file or folder")),
      (
        "add a empty -",
        "date,hour,origin,destination,trips\n",
        failure(1, "the input has no trips"),
      ),
      ("add a - wed", "2026-01-06,8,Elm,Oak,0\n", already_has("2026-01-06")),
      ("add b wed", "", failure(2, "\"b\": no such file or folder")),
      ("add a wed a", "", failure(2, "the output would overwrite an input")),
      ("add mon -", "1,2,3\n", failure(2, "mon is not an archive")),
      ("add empty -", "1,2,3\n", failure(2, "empty is not an archive")),
      ("add short -", "1,2,3\n", failure(2, "short is not an archive")),
    ] {
      expect run_command(command, input: input) == result
      expect files_on_disk() == before
    }
  })
}

test "an add that changes nothing writes nothing" with scenarios {
  with_archive(() => {
    set_disk_fault(:full, optional: true)
    expect run_command("add a tue - {each("", "--replace")}", input: "2026-01-07,8,Elm,Oak,0\n")
      == changed(["2026-01-06,unchanged", "2026-01-07,unchanged"])
  })
}

test "a read-only archive can't take a day, but may have it already" with scenarios {
  with_archive(() => {
    for name in ["a", "mon"] { change_disk(:set_mode("./{name}", 0o444)) }
    expect run_command("add a tue") == changed(["2026-01-06,unchanged"])
    expect run_command("add a -", input: wednesday) == failure(2, "\"a\": access is denied")
    expect run_command("add mon tue") == failure(2, "mon is not an archive")
  })
}
