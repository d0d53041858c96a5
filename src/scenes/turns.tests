// Runs of `pack`, `add` and `rename` on one archive take turns, and readers never wait.

import sim
import server/scenarios {
  CommandResult, check_concurrent, main_host, run_command, start_command, write_file,
}
import ./helpers {
  Found, change_disk, expect_packed, failure, files_on_disk, monday, thursday, tuesday, wednesday,
  with_archive, with_found,
}

test "a pack acts as if it ran before or after an unpack or another pack" with scenarios {
  first = each("unpack a", "pack tue -o a")
  with_archive(() => check_concurrent(first, "pack mon -o a", reads: ["unpack a"]))
}

test "a pack isn't lost to a rename that's saving" with scenarios {
  set_time_limit(120s)
  with_archive(() => check_concurrent("rename a Elm Fir", "pack tue -o a", reads: ["unpack a"]))
}

test "a pack acts as if it ran before or after any other command that saves" with scenarios {
  set_time_limit(300s)
  (found, other) = each(
    (Found.whole, "add a wed"),
    (:whole, "add a tue"),
    (:whole, "rename a Oak Yew"),
    (:damaged, "pack wed -o a"),
    (:empty, "pack wed -o a"),
    (:empty, "unpack other -o a"),
    (:missing, "pack wed -o a"),
    (:missing, "add a wed"),
    (:missing, "unpack other -o a"),
    (:dangling_link, "unpack other -o a"),
  )

  (first, second) = each(("pack mon -o a", other), (other, "pack mon -o a"))

  // `unpack` never waits, so it may give way.
  busy: List<Text> = if other.starts_with("unpack") { ["busy"] } else { [] }
  with_found(found, () => check_concurrent(first, second, reads: ["unpack a"], busy: busy))
}

test "an add acts as if it ran before or after another command" with scenarios {
  set_time_limit(120s)
  other = each("add a thu", "add a wed", "add a - --replace", "unpack a")
  with_archive(() => {
    write_file("thu", thursday)
    check_concurrent("add a wed", other, reads: ["unpack a"], second_input: "2026-01-07,8,a,b,1\n")
  })
}

test "a rename acts as if it ran before or after another command" with scenarios {
  set_time_limit(120s)
  rename = "rename a Elm Fir"
  (first, second) = each(
    (rename, "add a wed"),
    ("add a wed", rename),
    (rename, rename),
    (rename, "rename a Oak Yew"),
    (rename, "rename a Fir Yew"),
    (rename, "unpack a"),
  )

  with_archive(() => { check_concurrent(first, second, reads: ["unpack a"]) })
}

test "adds wait their turns, however many there are, and keep each other's days" with scenarios {
  days = [wednesday, thursday, "2026-01-09,8,Ash,Ash,1\n", "2026-01-10,8,Elm,Ash,2\n"]
  with_archive(() => {
    first = start_command("add a -")
    expect first.wait_for_exit(1s) is none
    others = days[1..].map(text => start_command("add a -", piped_input: text))
    expect others.all(other => other.wait_for_exit(1s) is none)
    expect run_command("unpack a") == CommandResult { stdout: monday + tuesday }

    first.type_text(days[0])
    first.close_input()
    expect ([first] + others).all(process => process.wait_for_exit(1m) == 0)
    expect_packed("a", monday + tuesday + days.join(""))
  })
}

test "renames and adds wait their turns, and keep each other's changes" with scenarios {
  with_archive(() => {
    first = start_command("add a -")
    expect first.wait_for_exit(1s) is none
    write_file("fri", "2026-01-09,8,Ash,Ash,1\n")
    others = ["rename a Elm Fir", "add a fri", "rename a Pine Yew"].map(line => start_command(line))
    stopped = start_command("rename a Oak Lost")
    expect (others + [stopped]).all(other => other.wait_for_exit(1s) is none)
    stopped.signal(:int)
    expect stopped.wait_for_exit(1s) == 130 and stopped.stderr() == ""

    // Pine only comes with this day.
    first.type_text(wednesday)
    first.close_input()
    expect ([first] + others).all(process => process.wait_for_exit(1m) == 0)
    renamed = (monday + tuesday + wednesday).replace("Elm", "Fir").replace("Pine", "Yew")
    expect_packed("a", renamed + "2026-01-09,8,Ash,Ash,1\n")
  })
}

test "a pack reads its rows, and then waits its turn, but readers never wait" with scenarios {
  with_archive(() => {
    packing = start_command("pack - -o a")
    packing.type_text(thursday)
    expect packing.wait_for_exit(1s) is none
    expect run_command("rename a Elm Fir") == CommandResult {}

    adding = start_command("add a -")
    expect adding.wait_for_exit(1s) is none
    before = files_on_disk()
    packing.close_input()
    stopped = start_command("pack mon -o a")
    expect [packing, stopped].all(process => process.wait_for_exit(1s) is none)
    stopped.signal(:int)
    expect stopped.wait_for_exit(1s) == 130 and stopped.stderr() == ""
    expect run_command("pack - -o a") == failure(1, "the input has no trips")
    for reader in ["unpack a", "list a", "explain a 2026-01-05"] {
      expect run_command(reader).exit_code == 0
    }

    expect files_on_disk() == before
    adding.type_text(wednesday)
    adding.close_input()
    expect [adding, packing].all(process => process.wait_for_exit(1m) == 0)
    expect_packed("a", thursday)
  })
}

test "a pack that found no archive still waits, if one has been made since" with scenarios {
  set_time_limit(120s)
  (found, operation) = (each(Found.empty, :missing, :dangling_link), each(1..=80))
  is_moved_in = each(false, true)
  with_found(found, () => {
    (packed, others) = sim.pause_at_file_operation(
      operation,
      2s,
      () => run_command("pack mon -o a"),
      _ => {
        if is_moved_in {
          change_disk(:move("other", if found == :dangling_link { "target" } else { "a" }))
        }

        expect run_command("pack tue -o a") == CommandResult {}
        adding = start_command("add a -")
        expect adding.wait_for_exit(4s) is none
        adding.type_text(wednesday)
        adding.close_input()
        adding.wait_for_exit(1s)
      },
    )

    if operation == 80 { expect others is none }  // So no operation was left out.
    expect packed == CommandResult {}
    if others is some(exit_code) { expect exit_code == 0 }
    expect [monday, monday + wednesday, tuesday + wednesday].has(run_command("unpack a").stdout)
  })
}

test "pack needs no turn on a disk that has no locks, where nothing else can take one"
    with scenarios {
  with_archive(() => {
    main_host().edit_disk(disk => { disk.has_flock = false })
    expect run_command("rename a Elm Fir").exit_code == 2
    expect run_command("pack tue -o a") == CommandResult {}
    expect_packed("a", tuesday)
  })
}
