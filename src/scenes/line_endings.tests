// `pack` and `add` warn of an input whose last line has no ending.

import server/scenarios { CommandResult, run_command, write_file }
import ./helpers { changed, thursday, wednesday, with_archive, with_tool }

// The place is an input's name and its last line's number.
fn no_ending(place: Str) -> Text {
  "pairpack: {place}: warning: no line ending, so the input may have been cut short\n"
}

test "a count that may have been cut short is stored, with a warning" with scenarios {
  with_tool(() => {
    write_file("base.csv", "2026-01-05,8,Elm,Oak,12\n2026-01-06,8,Elm,Oak,9\n")
    write_file("cut.csv", "2026-01-07,8,Elm,Oak,1")
    write_file("old.csv", "2025-06-02,8,Ash,Yew,3\n")
    expect run_command("pack base.csv -o a.pp") == CommandResult {}
    expect run_command("pack - -o b.pp", input: "2025-12-31,8,Ash,Yew,1")
      == CommandResult { stderr: no_ending("-:1") }
    expect run_command("unpack b.pp -o old.csv") == CommandResult {}
    lines = changed([
      "2025-12-31,added", "2026-01-05,unchanged", "2026-01-06,unchanged", "2026-01-07,added",
    ])
    expect run_command("add a.pp old.csv base.csv cut.csv")
      == CommandResult { ..lines, stderr: no_ending("cut.csv:1") }
  })
}

test "wherever its inputs are cut, a run that succeeds warns of each that ends inside a line" (
  cuts: (u8, u8),
  is_add: Bool,
) with scenarios {
  whole_file = "\u{feff}date,hour,from,to,trips\r\n\n{wednesday}2026-01-07,9,Elm,Oak,1234567\n"
  whole_input = "{thursday}2026-01-08,9,Elm,Oak,123456789012345678\n"
  file = whole_file.first_bytes(cuts.0 % (whole_file.size + 1))
  input = whole_input.first_bytes(cuts.1 % (whole_input.size + 1))
  var warnings = ""
  for (name, text) in [("cut", file), ("-", input)] {
    if text != "" and not text.ends_with("\n") {
      warnings += no_ending("{name}:{text.count("\n") + 1}")
    }
  }

  with_archive(() => {
    write_file("cut", file)
    result = run_command("{if is_add { "add" } else { "pack -o" }} a mon cut -", input: input)
    if result.exit_code == 0 {
      expect result.stderr == warnings
    } else {
      expect result.exit_code == 1 and not result.stderr.contains("no line ending")
    }
  })
}
