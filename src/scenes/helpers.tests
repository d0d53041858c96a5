// What the scenes share: rows, machines to start from, ways to change the disk, and answers.

import file_details
import io
import shlex
import system
import server/scenarios { CommandResult, main_host, read_file_bytes, run_command, write_file }
import ../main { play }

// Rows

pub const monday = "2026-01-05,8,Elm,Oak,12\n2026-01-05,8,Oak,Elm,3\n2026-01-05,17,Oak,Elm,11\n"
pub const tuesday = "2026-01-06,8,Elm,\"Ash, North\",2\n2026-01-06,8,Elm,Oak,14\n"
pub const wednesday = "2026-01-07,8,Elm,Pine,5\n"
pub const thursday = "2026-01-08,8,Oak,Ash,6\n"

// Machines and commands

// The disk starts with the files "mon", "tue" and "wed".
pub fn with_tool(scene: fn()) {
  play(files: [("mon", monday), ("tue", tuesday), ("wed", wednesday)], scene)
}

// It also has Monday and Tuesday packed as "a".
pub fn with_archive(scene: fn()) {
  with_tool(() => {
    expect run_command("pack mon tue -o a") == CommandResult {}
    scene()
  })
}

// "a" is left as it is, or is damaged, emptied, removed, or made a link to a missing file.
pub type Found = whole | damaged | empty | missing | dangling_link

// It also has Monday packed as "other".
pub fn with_found(found: Found, scene: fn()) {
  with_tool(() => {
    expect run_command("pack mon -o other") == CommandResult {}
    match found {
      :whole => expect run_command("pack mon tue -o a") == CommandResult {}
      :damaged => write_file("a", "PAIRPACK and then damage")
      :empty => write_file("a", "")
      :missing => {}
      :dangling_link => change_disk(:link("a", "target"))
    }

    scene()
  })
}

// A command line that renames a station in "a". The names may be any bytes.
pub fn rename_command(old_name: [u8], new_name: [u8]) -> Text {
  (from, to) = (system.decode_file_name(old_name), system.decode_file_name(new_name))
  shlex.join(["rename", "a", "--", from, to])
}

// The disk

pub type DiskChange =
  | link(name: Path, target: Path)
  | set_mode(Path, mode: Int)
  | move(from: Path, to: Path)

// A `with` doesn't reach into a closure that's passed in, so the change comes as data.
pub fn change_disk(change: DiskChange) {
  main_host().edit_disk(disk => {
    with Fs, Disk, FileInfo, FileControl = edit disk {
      match change {
        :link(name, target) => file_details.make_symlink(target, name)
        :set_mode(path, mode) => file_details.chmod(path, mode)
        :move(from, to) => expect Fs.rename(:path(from), :path(to)) is :done
      }
    }
  })
}

pub fn is_locked(path: Path) -> Bool {
  main_host().edit_disk(disk => {
    with Fs, Disk, FileInfo, FileControl = edit disk {
      file = io.open(path)
      FileControl.flock(file.handle, :shared) is :failed(:busy)
    }
  })
}

// The fake disk lists a file that was replaced while it was open, under a key that's no file's
// name.
pub fn files_on_disk() -> Map<Text, List<u8>> {
  var files = main_host().edit_disk(disk => copy disk.files)
  files.retain((name, _) => not name.starts_with("\0"))
  files
}

// Expects the archive to be, byte for byte, what `pack` makes of these rows.
pub fn expect_packed(path: Str, text: Str) {
  expect run_command("pack - -o packed", input: text) == CommandResult {}
  expect read_file_bytes(path) == read_file_bytes("packed")
}

// Answers

pub fn failure(exit_code: u8, message: Str) -> CommandResult {
  CommandResult { exit_code, stderr: "pairpack: {message}\n" }
}

// What `add` prints.
pub fn changed(lines: [Text]) -> CommandResult {
  CommandResult { stdout: "date,change\n{lines.join("\n")}\n" }
}

pub fn already_has(date: Str) -> CommandResult {
  failure(1, "the archive already has other counts for {date}, and --replace wasn't given")
}

pub const none_left = "the archive would be left with no trips"
pub const no_such_station = "the archive has no such station"
