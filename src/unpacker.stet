// Restores days from an archive, reading only the bodies that they need.

import cores
import io
import time { Date }
import ./body
import ./coders { Restored }
import ./decoders { Decoded, DecodingJob, Key, Role }
import ./index { Entry, Index, Unreadable }
import ./printer { Printer }

// Both ends are included, and a missing one is no limit.
pub data Period { from: Date? = none, to: Date? = none }

pub fn Period.has(self, date: Date) -> Bool { (@from else date) <= date <= (@to else date) }

// Passes `emit` the CSV of each day in the period, in order, while other threads decode the next
// few. A day that can't be restored only fails it once all those before have been passed on. Call
// it inside `cores.with_threads`, with the ports of decoders.stet.
pub fn unpack(
  index: Index,
  period: Period,
  read_body: fn(Entry) -> List<u8> fails Unreadable | io.Error,
  emit: fn([u8]) fails io.Error,
) {
  var wanted = List.filled_by(index.entries.size, position => Size(position))
  wanted.retain(position => period.has(index.entries[position].date))
  var progress = Progress { index }, printer = Printer.new()
  progress.start_with_key(wanted.first() else return, read_body)
  ahead = cores.count() + 2
  for at, position in wanted {
    // Key days are started sooner, since others have to wait for them.
    keys = wanted[at..].first_items(2 * ahead).map(later => index.entries[later].key else later)
    progress.days.retain((other, _) => other >= position or keys.has(other))
    upcoming = keys + wanted[at..].first_items(ahead)
    loop {
      for next in upcoming {
        progress.start(next, if next == position { :goes_now } else { :goes_later }, read_body)
      }

      if progress.decoded(position) is not none { break }
      match take decoders.receive() {
        :stations(sender, stations) => {
          if sender != position { panic("only the day that's being printed sends its tables") }
          printer.start_day(stations)
        }
        :table(table) => printer.print_table(index.entries[position].date, table, emit)
        :done(finished, decoded) => progress.days[finished] = decoded
      }
    }

    match progress.decoded(position) else panic("it was waited for") {
      :day(day) => printer.finish_day(day.value, emit)
      :damaged(reason) => fail reason
      :unread(error) => fail error
    }
  }
}

// `days` has those that have been started, by their positions. A key day is dropped while no day
// needs it, and may be started again after it's been printed.
data Progress { index: read Index, days: Map<Size, Decoded?> = Map() }

fn Progress.decoded(self, position: Size) -> read Decoded? { try try @days.get(position) }

// If both have fast coders, the first day needn't wait for all of its key day.
fn Progress.start_with_key(
  edit self,
  first: Size,
  read_body: fn(Entry) -> List<u8> fails Unreadable | io.Error,
) {
  key = @index.entries[first].key else return
  if [key, first].any(position => @index.entries[position].coder == :general) { return }
  @launch(key, :not_needed, :leads, read_body)

  // A key day that couldn't be read has no job to follow.
  if @decoded(key) is not none { return }
  @launch(first, :from_leader(@index.entries[key].date), :goes_now, read_body)
}

// Does nothing if the day has been started, or its key day isn't ready.
fn Progress.start(
  edit self,
  position: Size,
  role: Role,
  read_body: fn(Entry) -> List<u8> fails Unreadable | io.Error,
) {
  if @days.has(position) { return }
  key = @index.entries[position].key else return @launch(position, :not_needed, role, read_body)
  match copy @decoded(key) {
    some(:day(day)) => @launch(position, :ready(day), role, read_body)
    some(lost) => @days[position] = lost
    none => {}
  }
}

fn Progress.launch(
  edit self,
  position: Size,
  take key: Key,
  role: Role,
  read_body: fn(Entry) -> List<u8> fails Unreadable | io.Error,
) {
  // Days are read ahead, so a failure has to wait for its day's turn.
  claim succeeds

  entry = @index.entries[position]
  bytes = read_body(entry) catch failure {
    @days[position] = match failure {
      Unreadable(reason) => Decoded.damaged(reason)
      io.Error(error) => Decoded.unread(error)
    }

    return
  }

  DecodingJob { position, entry, bytes, key, role }.start(@index.stations)
  @days[position] = none
}

// Restores one day, along with what each of its tables borrowed.
pub fn restore<E>(
  index: Index,
  entry: Entry,
  read_body: fn(Entry) -> List<u8> fails E,
) -> Restored {
  key_day = entry.key.map(position => {
    key = index.entries[position]
    body.decode(read_body(key), key, none, index.stations).day
  })

  body.decode(read_body(entry), entry, key_day, index.stations)
}
