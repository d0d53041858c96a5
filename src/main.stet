// The pairpack command: its arguments, files and messages.

import cli
import cores
import file_changes
import io
import system
import time { Date }
import ./archive_file { ArchiveFile }
import ./builder
import ./changes { AlreadyHas, Feed, PartlyRepaired }
import ./decoders { Canceled, Crew, DecodingJob, ForPrinter, FromLeader, new_queue }
import ./index { Unreadable }
import ./input/gatherer { BadRow, Gatherer, OpenLine }
import ./intake
import ./merger { NoTripsLeft }
import ./packer { NoTrips, Packer }
import ./renaming { NoSuchStation, Renaming }
import ./reports
import ./rows
import ./saving/output { Output, with_output }
import ./saving/overwrites { WouldOverwrite, refuse_archive, refuse_input, refuse_other_file }
import ./saving/packed { save_packed }
import ./saving/save { PerhapsSaved, SavedButNotSynced }
import ./saving/turn { NotAnArchive, has_turn, with_turn }
import ./unpacker { Period }

// Packs hourly tables of trips between stations. A row is date,hour,origin,destination,trips.
type Command =
  | pack(files: Files, PackOptions)                   // pack CSV files, or - for standard input
  | add(archive: cli.File, files: Files, AddOptions)  // add new or corrected days to an archive
  | rename(archive: cli.File, old: Text, new: Text)   // give a station another name on every day
  | unpack(archive: cli.File, UnpackOptions)          // restore the rows of every day, or of some
  | list(archive: cli.File)                           // show each day's size and key day
  | explain(archive: cli.File, day: Date)             // show what each of a day's tables borrowed

Command is cli.Cli

type Files = List<cli.FileOrDash> where it.size > 0

data PackOptions {
  out: cli.File,  // the archive to write
}

PackOptions is cli.Cli { out as "-o --out ARCHIVE" }

data AddOptions {
  replace: Bool,  // replace or remove the stored days that differ, or are damaged
}

data UnpackOptions {
  day: Date?,            // only this day
  from: Date?,           // start with this day
  to: Date?,             // end with this day
  out: cli.FileOrDash?,  // write here, and not to standard output
} where day is none or (from is none and to is none), "--day can't go with --from or --to"

UnpackOptions is cli.Cli { out as "-o --out" }

data NoSuchDay {}
data BadNewName {}
data RowsWouldMeet { duplicate: rows.Duplicate }
data SavedButNotPrinted { cause: io.Error }

fn pack(files: [cli.FileOrDash], out: Path) {
  // The archive is saved whole, after every input has been read, and is otherwise only locked.
  claim never uses files except [
    files.read,
    io.open_to_write,
    io.File.lock,
    io.save,
    file_changes.Snapshot.replace_if_unchanged,
  ]
  claim before io.save(_, saved) {
    any Packer.finish(_) returned archive { saved == archive }
  }

  claim before file_changes.Snapshot.replace_if_unchanged(_, _, saved) {
    any Packer.finish(_) returned archive { saved == archive }
  }

  // A slow input keeps no other run waiting.
  claim before io.File.lock(_) { Packer.finish returned _ }

  // Every day is coded afresh, and so read back.
  claim builder.Builder.copy_day never called

  // No row is read, and nothing is saved, unless the output may be replaced.
  claim before intake.read(_, _, _) { refuse_other_file(out) returned _ }
  claim before io.save(path, _) { last refuse_other_file(path) returned _ }
  claim before file_changes.Snapshot.replace_if_unchanged(_, path, _) {
    last refuse_other_file(path) returned _
  }

  for file in files { refuse_input(out, file.path()) }
  refuse_other_file(out)
  var open_lines = List<OpenLine>()
  save_packed(out, read_rows(files, edit open_lines).finish())
  warn_of(open_lines)
}

fn add_days(path: Path, files: [cli.FileOrDash], may_replace: Bool) {
  // The archive is saved once at most, after every refusal, and is otherwise only locked or synced.
  claim never uses files except [
    files.read,
    io.open_to_write,
    io.File.lock,
    io.sync_parent,
    file_changes.save_by_writer,
    file_changes.Writer.add,
    file_changes.Writer.sync,
  ]
  claim file_changes.save_by_writer.calls.size <= 1
  claim before file_changes.save_by_writer(_, _, _) {
    changes.find(_, _, may_replace) returned _ and merger.merge returned some(_)
  }

  // The days that it changes are just those in its plan.
  claim before merger.merge(_, _, changed) {
    any changes.find(_, _, _) returned plan { changes.changed_dates(plan) returned changed }
  }

  // Changes are only printed once they've been saved.
  claim before io.write_stdout(_) {
    file_changes.save_by_writer returned _ or merger.merge returned none
  }

  // No row is read until it has its turn at a file that starts as an archive does.
  claim before intake.read(_, _, _) { has_turn(path) }

  for file in files { refuse_input(path, file.path()) }
  var found = changes.Changes(), open_lines = List<OpenLine>()
  is_saved = with_turn(path, (edit turn, stored) => {
    feed = Feed(read_rows(files, edit open_lines))
    if feed.dates.is_empty() { fail NoTrips {} }
    found = changes.find(stored, feed, may_replace)
    turn.save(merger.merge(stored, feed.archive, changes.changed_dates(found)) else return)
  })

  // Unlike `print`, this also fails if the pipe is closed.
  io.write_stdout("{reports.date_changes(found)}\n") catch cause {
    if is_saved { fail SavedButNotPrinted { cause } } else { fail cause }
  }

  warn_of(open_lines)
}

// The names are as they were typed, and so may not be UTF-8.
fn rename_station(path: Path, old_name: [u8], new_name: [u8]) {
  // The archive is saved once at most, after every refusal, and is otherwise only locked or synced.
  claim never uses files except [
    files.read,
    io.open_to_write,
    io.File.lock,
    io.sync_parent,
    file_changes.save_by_writer,
    file_changes.Writer.add,
    file_changes.Writer.sync,
  ]
  claim file_changes.save_by_writer.calls.size <= 1
  claim before file_changes.save_by_writer(_, _, _) {
    has_turn(path) and Renaming.changed_days returned _ and merger.merge returned some(_)
  }

  // It never saves a name that would break a row, or a rename that changes nothing.
  claim if new_name.is_empty() or new_name.has('\n') or new_name == old_name {
    file_changes.save_by_writer never called
  }

  renaming = Renaming { old_name, new_name: rows.station_name(new_name) else fail BadNewName {} }
  _ = with_turn(path, (edit turn, stored) => {
    renamed = renaming.changed_days(stored) catch rows.Duplicate(duplicate) {
      fail RowsWouldMeet { duplicate }
    }

    given = renamed else return
    turn.save(merger.merge(stored, given, given.dates()) else panic("a day has the station"))
  })
}

fn read_rows(files: [cli.FileOrDash], edit open_lines: List<OpenLine>) -> Packer {
  var gatherer = Gatherer.new(), packer = Packer.new()
  for file in files {
    gatherer.start_file(file.text())
    intake.read(file.path(), edit gatherer, edit packer)
  }

  gatherer.end_day()
  intake.hand_over(edit gatherer, edit packer)
  open_lines.extend(gatherer.open_lines)
  packer
}

fn warn_of(open_lines: [OpenLine]) {
  for line in open_lines {
    place = system.unquoted_line("{line.file}:{line.line_number}")
    Log.line("pairpack: {place}: warning: no line ending, so the input may have been cut short")
  }
}

fn unpack(path: Path, options: UnpackOptions) {
  // Nothing is written until it has seen that the output isn't an archive.
  claim never uses files except [files.read, Output.write]
  claim before Output.write(output, _) {
    if output.path is some(target) { refuse_archive(target) returned _ }
  }

  out = options.out?.path()
  if out is some(target) {
    refuse_input(target, path)
    refuse_archive(target)
  }

  archive = ArchiveFile.open(path)
  period = Period { from: options.day else options.from, to: options.day else options.to }
  if period != Period {} and not archive.index.entries.any(entry => period.has(entry.date)) {
    fail NoSuchDay {}
  }

  with_output(out, output => {
    with Crew = cores.Crew<DecodingJob>.new(), ForPrinter = new_queue(), FromLeader = new_queue() {
      cores.with_threads(
        Crew,
        () => print_days(archive, period, output),
        job => job.run(archive.index.stations),
      )
    }
  })
}

// Damage leaves a file as it was. A stream gets the rest of what's buffered first.
fn print_days(archive: ArchiveFile, period: Period, output: Output) {
  var damage: Unreadable? = none
  output.write(add => {
    unpacker.unpack(
      archive.index,
      period,
      entry => archive.read_body(entry),
      add,
    ) catch Unreadable(reason) {
      if output.is_file() { fail reason }
      damage = reason
    }
  }) catch failure {
    output.quit_if_canceled()  // The days that are being decoded may take much longer.
    fail failure
  }

  if damage is some(reason) { fail reason }
}

fn list(path: Path) {
  archive = ArchiveFile.open(path)
  print(reports.days(archive.index))
  archive.check_size()
}

fn explain(path: Path, date: Date) {
  archive = ArchiveFile.open(path)
  wanted = archive.index.entries.first_where(entry => entry.date == date) else fail NoSuchDay {}
  restored = unpacker.restore(archive.index, wanted, entry => archive.read_body(entry))
  print(reports.borrowings(restored))
}

// Unlike `Console.print`, it fails if the output can't be written.
fn print(text: Str) { io.with_stdout(add => add("{text}\n")) }

fn run() -> u8 {
  command = cli.read<Command>("pairpack", reject_repeats: true, prints_help: false) catch e {
    if e.reason != :help { return cli.report(e) }
    print(e.help.map(line => "{line}").join("\n"))
    return 0
  }

  match command {
    :pack(files, options) => pack(files, options.out.path())
    :add(archive, files, options) => add_days(archive.path(), files, options.replace)
    :rename(archive, from, to) =>
      rename_station(archive.path(), system.raw_name_bytes(from), system.raw_name_bytes(to))
    :unpack(archive, options) => unpack(archive.path(), options)
    :list(archive) => list(archive.path())
    :explain(archive, date) => explain(archive.path(), date)
  }

  0
}

fn report(exit_code: u8, message: Str) -> u8 {
  io.report(exit_code, "pairpack: {system.unquoted_line(message)}")
}

fn main() -> u8 {
  run() catch failure {
    match failure {
      BadRow(row) => report(1, "{row.file}:{row.line_number}: {row.problem.message}")
      NoTrips(_) => report(1, "the input has no trips")
      NoTripsLeft(_) => report(1, "the archive would be left with no trips")
      AlreadyHas(clash) => report(
        1,
        "the archive already has other counts for {clash.date}, and --replace wasn't given",
      )
      NoSuchDay(_) => report(1, "the archive has no such day")
      NoSuchStation(_) => report(1, "the archive has no such station")
      rows.Duplicate(duplicate) => report(1, duplicate.text())
      RowsWouldMeet(clash) => report(1, "can't rename, because then {clash.duplicate.text()}")
      Unreadable(reason) => report(1, reason.text())
      PartlyRepaired(repair) => {
        _ = report(1, repair.damage.text())
        report(1, "{repair.lacking} can't be restored either, and isn't in the input")
      }
      BadNewName(_) => report(2, "the new name has to be UTF-8, not empty, and on one line")
      WouldOverwrite(file) => report(2, file.text())
      NotAnArchive(file) => report(2, "{file.name} is not an archive")
      SavedButNotPrinted(lost) =>
        report(2, "the archive was saved, but its changes couldn't be printed: {lost.cause}")
      SavedButNotSynced(save) =>
        report(2, "the file was saved, but may not survive a power cut: {save.cause}")
      PerhapsSaved(save) => report(2, "can't tell whether the file was saved: {save.cause}")
      io.Error(error) => report(2, "{error}")
      Canceled(_) => panic("only a signal cancels the printer, and with_output handles that")
    }
  }
}
