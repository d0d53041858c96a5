// Which rows `pack` takes, and what `unpack`, `list` and `explain` then show.

import server/scenarios { CommandResult, read_file, read_file_bytes, run_command, write_file }
import ./helpers { failure, monday, tuesday, with_archive, with_tool }

test "an archive gives back all of its days, or some" with scenarios {
  with_archive(() => {
    expect run_command("unpack a") == CommandResult { stdout: monday + tuesday }
    expect run_command("unpack a --day 2026-01-06") == CommandResult { stdout: tuesday }
    expect run_command("unpack a --from 2026-01-06") == CommandResult { stdout: tuesday }
    expect run_command("unpack a --to 2026-01-05 -o b") == CommandResult {}
    expect read_file("b") == monday
    expect run_command("unpack a --day 2026-01-07") == failure(1, "the archive has no such day")
  })
}

test "list and explain show how the days were packed" with scenarios {
  // The trips go one way around a ring, which only a lender can predict.
  morning = ",8,Ash,Elm,900\n,8,Elm,Oak,300\n,8,Oak,Ash,50\n"
  evening = ",17,Elm,Ash,900\n,17,Oak,Elm,300\n,17,Ash,Oak,50\n"
  input = morning.replace(",8,", "2026-01-05,8,")
    + morning.replace(",8,", "2026-01-06,8,")
    + evening.replace(",17,", "2026-01-06,17,")
  with_tool(() => {
    expect run_command("pack - -o a", input: input) == CommandResult {}
    expect run_command("list a").stdout.lines()
      == ["date,bytes,key day", "2026-01-05,30,", "2026-01-06,24,2026-01-05"]
    expect run_command("explain a 2026-01-06").stdout.lines() == [
      "hour,pairs,trips,totals borrow from,cells borrow from",
      "8,3,1250,hour 8 of the key day,hour 8 of the key day",
      "17,3,1250,hour 8 reversed,hour 8 reversed",
    ]
    expect run_command("explain a 2026-01-07") == failure(1, "the archive has no such day")
  })
}

test "standard input may have a header, and CR LF endings" with scenarios {
  with_tool(() => {
    input = "\u{feff}Date,Hour,From,To,Trips\r\n" + monday.replace("\n", "\r\n")
    expect run_command("pack - -o a", input: input) == CommandResult {}
    expect run_command("unpack a") == CommandResult { stdout: monday }
  })
}

test "inputs that have no trips are refused, and nothing is written" with scenarios {
  header = "date,hour,origin,destination,trips\n"
  zeros = "2026-03-02,8,Elm,Oak,0\n2026-03-03,8,Elm,Oak,0\n"
  input = each("", "\n", header, zeros, header + zeros)
  with_archive(() => {
    write_file("none", "")
    for command in ["pack - -o a", "pack none - none -o a", "pack - -o b"] {
      expect run_command(command, input: input) == failure(1, "the input has no trips")
    }

    expect run_command("unpack a") == CommandResult { stdout: monday + tuesday }
    expect read_file_bytes("b") is none

    expect run_command("pack none mon - -o a", input: input) == CommandResult {}
    expect run_command("unpack a") == CommandResult { stdout: monday }
  })
}

test "a day of zeros isn't stored, but its rows are still checked" with scenarios {
  zero = "2026-01-06,8,Elm,Oak,0\n"
  trips = "2026-01-07,8,Elm,Oak,12\n2026-01-08,8,Elm,Oak,9\n"
  with_tool(() => {
    write_file("none", "")
    write_file("jan", "date,hour,origin,destination,trips\n{zero}{trips}2026-01-09,17,Oak,Elm,0\n")
    expect run_command("pack none jan -o a") == CommandResult {}
    expect run_command("list a")
      == CommandResult { stdout: "date,bytes,key day\n2026-01-07,14,\n2026-01-08,14,2026-01-07\n" }
    expect run_command("unpack a") == CommandResult { stdout: trips }
    for command in ["unpack a --day 2026-01-06", "explain a 2026-01-06"] {
      expect run_command(command) == failure(1, "the archive has no such day")
    }

    expect run_command("pack - -o b", input: zero + zero + trips)
      == failure(1, "2026-01-06 hour 8 has more than one row from Elm to Oak")
    for (input, line) in [(trips + zero, 3), (zero + monday, 2)] {
      expect run_command("pack - -o b", input: input) == failure(
        1,
        "-:{line}: the date is earlier than the one before it, so sort the rows first",
      )
    }
  })
}

test "a pack that's refused says why, and leaves the files alone" with scenarios {
  with_archive(() => {
    expect run_command("pack tue mon -o a")
      == failure(1, "mon:1: the date is earlier than the one before it, so sort the rows first")
    expect run_command("pack mon mon -o a")
      == failure(1, "2026-01-05 hour 8 has more than one row from Elm to Oak")
    expect run_command("pack mon x -o a") == failure(2, "\"x\": no such file or folder")
    expect run_command("pack mon -o mon") == failure(2, "the output would overwrite an input")
    expect run_command("unpack a -o a") == failure(2, "the output would overwrite an input")
    expect run_command("unpack a --day 2026-01-05 --to 2026-01-06").exit_code == 2
    expect run_command("unpack a") == CommandResult { stdout: monday + tuesday }
    expect read_file("mon") == monday
  })
}
