// A failure, a kill or a signal leaves the old file or the finished one, and a message says which.

import unix
import server/scenarios {
  CommandResult, check_all_or_nothing, main_host, read_file_bytes, run_command, set_disk_fault,
  start_command,
}
import ./helpers {
  Found, changed, expect_packed, failure, files_on_disk, monday, no_such_station, thursday, tuesday,
  wednesday, with_archive, with_found,
}

test "whatever fails, a pack leaves the old archive or the finished one" with scenarios {
  with_archive(() => check_all_or_nothing("pack mon -o a", reads: ["unpack a"]))
}

test "whatever fails, an add leaves the old archive or the finished one" with scenarios {
  with_archive(() => {
    check_all_or_nothing("add a - --replace", input: "2026-01-05,8,Elm,Oak,0\n{wednesday}", reads: [
      "unpack a",
    ])
  })
}

test "whatever fails, a rename leaves the old archive or the finished one" with scenarios {
  with_archive(() => check_all_or_nothing("rename a Elm Pine", reads: ["unpack a"]))
}

test "a pack whose last sync fails says that the archive was saved" with scenarios {
  with_archive(() => {
    set_disk_fault(:error_after(1))
    expect run_command("pack tue -o a") == failure(
      2,
      "the file was saved, but may not survive a power cut: \"a\": the system reported an error",
    )
    set_disk_fault(:ok)
    expect_packed("a", tuesday)
  })
}

test "if only the printing fails, add says that the archive was saved" with scenarios {
  with_archive(() => {
    for is_saved in [true, false] {
      adding = start_command("add a -", has_piped_output: true)
      adding.close_output()
      adding.type_text(wednesday)
      adding.close_input()
      expect adding.wait_for_exit(1s) == 2
      expect adding.stderr().contains("the archive was saved") == is_saved
      expect_packed("a", monday + tuesday + wednesday)
    }
  })
}

test "whichever call fails, a command says that its file was saved just if it was" with scenarios {
  set_time_limit(300s)
  (found, command) = each(
    (Found.whole, "pack wed -o a"),
    (:empty, "pack wed -o a"),
    (:missing, "pack wed -o a"),
    (:whole, "add a wed"),
    (:whole, "add a tue"),
    (:whole, "rename a Elm Fir"),
    (:empty, "unpack other -o a"),
    (:missing, "unpack other -o a"),
    (:dangling_link, "unpack other -o a"),
  )

  name = if found == :dangling_link { "target" } else { "a" }
  stays_broken = each(false, true)
  var calls_before = 0, has_met_fault = true
  while has_met_fault {
    with_found(found, () => {
      before = read_file_bytes(name)
      faults = [calls_before] + List.filled(if stays_broken { 100 } else { 0 }, 0)
      main_host().edit_disk(disk => { disk.failing_calls = faults })
      result = run_command(command)
      has_met_fault = main_host().edit_disk(disk => disk.failing_calls.take()).size < faults.size

      is_saved = read_file_bytes(name) != before
      if result.exit_code == 0 {
        expect is_saved == (command != "add a tue")
      } else {
        expect result.exit_code == 2
        expect result.stderr.contains("was saved") == is_saved
          or (stays_broken and result.stderr.contains("can't tell whether the file was saved"))
      }
    })

    calls_before += 1
  }
}

// What a command answers, given whether an earlier run of it has already saved.
fn answer_to(command: Str, is_repeat: Bool) -> CommandResult {
  match command {
    "add a wed" => changed(["2026-01-07,{if is_repeat { "unchanged" } else { "added" }}"])
    "rename a Elm Fir" if is_repeat => failure(1, no_such_station)
    else => CommandResult {}
  }
}

test "a signal at any time leaves every file as it was, or as it would have been" with scenarios {
  stored = monday + tuesday
  (command, final_rows) = each(
    ("pack mon -o a", copy monday),
    ("pack mon -o b", stored),
    ("unpack a -o b", stored),
    ("unpack a -o tue", stored),
    ("add a wed", stored + wednesday),
    ("rename a Elm Fir", stored.replace("Elm", "Fir")),
  )

  (signal, number) = each((unix.SignalKind.int, 2), (:term, 15), (:hup, 1))
  delay = 50ms * each(0..5)
  with_archive(() => {
    before = files_on_disk()
    set_disk_fault(:slow(100ms), optional: true)
    process = start_command(command)
    if process.wait_for_exit(delay) is none {
      process.signal(signal)
      expect process.wait_for_exit(1s) == 128 + number and process.stderr() == ""

      // `add` mustn't list changes that the signal kept it from saving.
      expect process.stdout() == "" or files_on_disk() != before
    }

    after = files_on_disk()
    expect run_command(command) == answer_to(command, after != before)
    expect after == before or after == files_on_disk()
    expect_packed("a", final_rows)
  })
}

test "a signal ends an add that's waiting for its turn, or for its rows" with scenarios {
  with_archive(() => {
    before = files_on_disk()
    reading = start_command("add a -")
    expect reading.wait_for_exit(1s) is none
    waiting = start_command("add a -", piped_input: thursday)
    for process in [waiting, reading] {
      expect process.wait_for_exit(1s) is none
      process.signal(:int)
      expect process.wait_for_exit(1s) == 130 and process.stderr() == ""
    }

    expect files_on_disk() == before
  })
}
