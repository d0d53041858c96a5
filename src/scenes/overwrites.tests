// Which files `pack -o` and `unpack -o` may replace.

import server/scenarios {
  CommandResult, read_file, read_file_bytes, run_command, set_disk_fault, start_command, write_file,
}
import ./helpers { change_disk, failure, files_on_disk, monday, tuesday, with_archive, with_tool }

fn not_an_archive(name: Str) -> CommandResult {
  failure(2, "the output would overwrite {name}, which is not an archive")
}

fn is_an_archive(name: Str) -> CommandResult {
  failure(2, "the output would overwrite {name}, which is an archive")
}

test "forgetting the archive's name doesn't lose a CSV" with scenarios {
  with_tool(() => {
    expect run_command("pack -o mon tue") == not_an_archive("mon")

    // It's refused before any row is read.
    expect run_command("pack -o mon -", input: "1,2,3\n") == not_an_archive("mon")
    expect read_file("mon") == monday
  })
}

test "pack replaces a file only if it's empty or starts as an archive does" (rest: List<u8>)
    with scenarios {
  contents = concat(["PAIRPACK".first_bytes(each(0, 1, 7, 8)), rest])
  with_tool(() => {
    write_file("old", contents)
    result = run_command("pack mon -o old")
    if contents.is_empty() or contents.starts_with("PAIRPACK") {
      expect result == CommandResult {} and run_command("unpack old").stdout == monday
    } else {
      expect result == not_an_archive("old") and read_file_bytes("old") == contents
    }
  })
}

test "pack doesn't replace a file that was written while the rows were being read" with scenarios {
  with_tool(() => {
    packing = start_command("pack - -o new")
    packing.type_text(monday)
    expect packing.wait_for_exit(1s) is none
    write_file("new", tuesday)
    packing.close_input()
    expect packing.wait_for_exit(1s) == 2 and packing.stderr() == not_an_archive("new").stderr
    expect read_file("new") == tuesday
  })
}

test "forgetting the CSV's name doesn't lose an archive" with scenarios {
  with_archive(() => {
    expect run_command("pack tue -o b") == CommandResult {}
    write_file("broken", "PAIRPACK and then damage")
    before = files_on_disk()
    expect run_command("unpack -o a b") == is_an_archive("a")
    expect run_command("unpack a -o broken") == is_an_archive("broken")
    expect run_command("unpack mon -o a") == is_an_archive("a")
    expect files_on_disk() == before

    expect run_command("unpack b -o mon") == CommandResult {} and read_file("mon") == tuesday
  })
}

test "unpack replaces a file only if it doesn't start as an archive does" (rest: List<u8>)
    with scenarios {
  contents = concat(["PAIRPACK".first_bytes(each(0, 7, 8)), rest])
  name = each("old", "link")
  with_archive(() => {
    write_file("old", contents)
    change_disk(:link("link", "old"))
    result = run_command("unpack a -o {name}")
    if contents.starts_with("PAIRPACK") {
      expect result == is_an_archive(name) and read_file_bytes("old") == contents
    } else {
      expect result == CommandResult {} and read_file("old") == monday + tuesday
    }
  })
}

test "unpack doesn't replace an archive that was put there while the rows were being synced"
    with scenarios {
  name = each("new", "mon")
  with_archive(() => {
    set_disk_fault(:slow(100ms))
    unpacking = start_command("unpack a -o {name}")
    expect unpacking.wait_for_exit(50ms) is none
    write_file(name, "PAIRPACK")
    expect unpacking.wait_for_exit(1s) == 2 and unpacking.stderr() == is_an_archive(name).stderr
    expect read_file(name) == "PAIRPACK"
  })
}

test "a file that may not be read is never replaced" with scenarios {
  command = each("pack mon", "unpack a")
  with_archive(() => {
    change_disk(:set_mode("tue", 0o200))
    expect run_command("{command} -o tue") == failure(2, "\"tue\": access is denied")
    expect files_on_disk().get("tue") == tuesday.bytes
  })
}
