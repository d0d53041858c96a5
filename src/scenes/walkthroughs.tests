// Several commands in a row, as a user would run them.

import server/scenarios { CommandResult, run_command, write_file }
import ./helpers { failure, with_tool }

test "the example in README.md restores its day" with scenarios {
  trips = """
    date,hour,origin,destination,trips
    2026-01-05,8,Ash,Elm,900
    2026-01-05,8,Elm,Oak,300
    2026-01-05,17,Elm,Ash,880
    2026-01-06,8,Elm,Oak,310
    2026-01-06,8,Ash,Elm,905
    """

  with_tool(() => {
    write_file("trips.csv", "{trips}\n")
    expect run_command("pack trips.csv -o trips.pp") == CommandResult {}
    expect run_command("unpack trips.pp --day 2026-01-06")
      == CommandResult { stdout: "2026-01-06,8,Ash,Elm,905\n2026-01-06,8,Elm,Oak,310\n" }
  })
}

test "untidy rows in two files come back tidy, after a series of refusals" with scenarios {
  one = "\u{feff}Date,Hour,From,To,Trips\r\n2026-01-05,17,Elm,Ash,900\r\n"
    + "2026-01-05,08,Oak,Ash,50\r\n\r\n2026-01-05,17,Oak,Elm,300\r\n"
  two = """
    2026-01-05,8,Ash,Elm,900
    2026-01-05,8,Elm,Oak,300
    2026-01-05,17,Ash,Oak,50
    2026-01-06,23,elm,Oak,007
    2026-01-06,0,Zoo,Zoo,1000000000000000000
    2026-01-06,23,Elm,Oak,2
    2026-01-09,8,Ash,Elm,1
    """
  first_day = """
    2026-01-05,8,Ash,Elm,900
    2026-01-05,8,Elm,Oak,300
    2026-01-05,8,Oak,Ash,50
    2026-01-05,17,Ash,Oak,50
    2026-01-05,17,Elm,Ash,900
    2026-01-05,17,Oak,Elm,300
    """
  second_day = """
    2026-01-06,0,Zoo,Zoo,1000000000000000000
    2026-01-06,23,Elm,Oak,2
    2026-01-06,23,elm,Oak,7
    """
  explained = """
    hour,pairs,trips,totals borrow from,cells borrow from
    8,3,1250,nothing,nothing
    17,3,1250,hour 8 reversed,hour 8 reversed
    """

  with_tool(() => {
    write_file("one.csv", one)
    write_file("two.csv", "{two}\n")
    write_file("bad.csv", "2026-01-12,8,Elm,Oak,1\n\n2026-01-12,24,Elm,Oak,1\n")
    expect run_command("pack one.csv two.csv -o a.pp") == CommandResult {}
    expect run_command("unpack a.pp --from 2026-01-06 --to 2026-01-08")
      == CommandResult { stdout: "{second_day}\n" }
    expect run_command("explain a.pp 2026-01-05") == CommandResult { stdout: "{explained}\n" }

    expect run_command("rename a.pp elm Elm") == failure(
      1,
      "can't rename, because then 2026-01-06 hour 23 has more than one row from Elm to Oak",
    )
    expect run_command("add a.pp bad.csv") == failure(1, "bad.csv:3: expected an hour from 0 to 23")
    expect run_command("pack - -o a.pp", input: "2026-01-13,8,Elm,Oak,1\n2026-01-12,8,Elm,Oak,1\n")
      == failure(1, "-:2: the date is earlier than the one before it, so sort the rows first")
    expect run_command("unpack a.pp -o a.pp") == failure(2, "the output would overwrite an input")

    expect run_command("unpack a.pp -o -")
      == CommandResult { stdout: "{first_day}\n{second_day}\n2026-01-09,8,Ash,Elm,1\n" }
  })
}
