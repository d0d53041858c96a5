// `add` and `rename` fail if another program changes the archive during their turn.

import sim
import server/scenarios { CommandResult, run_command, set_disk_fault, start_command, write_file }
import ./helpers {
  change_disk, expect_packed, failure, files_on_disk, is_locked, monday, tuesday, wednesday,
  with_archive, with_found,
}

const has_changed = "\"a\": it has changed since it was read"

type Meddling = moved_over | overwritten | moved_away

fn meddle(meddling: Meddling) {
  match meddling {
    :moved_over => change_disk(:move("other", "a"))
    :overwritten => write_file("a", "PAIRPACK and then damage")
    :moved_away => change_disk(:move("a", "b"))
  }
}

test "an add doesn't undo what was put there while it ran" with scenarios {
  is_moved = each(true, false)
  with_archive(() => {
    adding = start_command("add a -")
    adding.type_text(wednesday)
    expect adding.wait_for_exit(1s) is none
    if is_moved {
      expect run_command("pack tue -o b") == CommandResult {}
      change_disk(:move("b", "a"))
    } else {
      write_file("a", monday)
    }

    before = files_on_disk()
    adding.close_input()
    expect adding.wait_for_exit(1s) == 2 and adding.stderr().contains("changed")
    expect files_on_disk() == before
  })
}

test "add doesn't call a day unchanged that went while it waited for rows" with scenarios {
  with_archive(() => {
    expect run_command("pack tue -o b") == CommandResult {}
    adding = start_command("add a -")
    expect adding.wait_for_exit(1s) is none
    change_disk(:move("b", "a"))
    adding.type_text(monday)
    adding.close_input()
    expect adding.wait_for_exit(1s) == 2
    expect adding.stdout() == "" and adding.stderr() == failure(2, has_changed).stderr
    expect_packed("a", tuesday)
  })
}

test "an add doesn't take another program's archive for the one that it was saving" with scenarios {
  with_found(:whole, () => {
    set_disk_fault(:slow(100ms))
    adding = start_command("add a wed")
    expect adding.wait_for_exit(50ms) is none
    meddle(:moved_over)
    expect adding.wait_for_exit(1s) == 2 and adding.stderr() == failure(2, has_changed).stderr
    expect_packed("a", monday)
  })
}

test "whatever a turn would have ended in, a change by another program makes it fail"
    with scenarios {
  set_time_limit(300s)
  command = each(
    "add a wed",
    "add a tue",
    "add a -",
    "add a tue mon",
    "rename a Elm Fir",
    "rename a Elm Elm",
    "rename a Fir Elm",
    "rename a Oak 'Ash, North'",
  )

  // Once it has the lock, a run makes sure of its turn by two operations. The next few read.
  meddling = each(Meddling.all)
  var operation = 0, with_lock = 0
  while with_lock < 6 {
    operation += 1
    with_found(:whole, () => {
      (result, meddled) = sim.pause_at_file_operation(
        operation,
        1m,
        () => run_command(command, input: "2026-01-06,8,Elm,Oak,1\n"),
        _ => {
          has_lock = is_locked("a")
          meddle(meddling)
          (has_lock, files_on_disk())
        },
      )

      (has_lock, files) = meddled else panic("it was paused")
      if has_lock { with_lock += 1 }
      if with_lock > 2 {
        expect result == failure(2, has_changed) and files_on_disk() == files
      }
    })
  }
}
