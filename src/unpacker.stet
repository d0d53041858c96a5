// Restores days from an archive, reading only the bodies that they need.

import cores
import time { Date }
import ./body
import ./coders { Key, Restored }
import ./decoders { Decoded, Job }
import ./index { Entry, Index }
import ./printer { Printer }

// Both ends are included, and a missing one is no limit.
pub data Period { from: Date? = none, to: Date? = none }

pub fn Period.has(self, date: Date) -> Bool { (@from else date) <= date <= (@to else date) }

// Passes `emit` the CSV of each day in the period, in order, while other threads decode the next
// few. Call it inside `cores.with_threads`, with the ports of decoders.stet.
pub fn unpack<E>(
  index: Index,
  period: Period,
  read_body: fn(Entry) -> List<u8> fails E,
  emit: fn([u8]) fails E,
) {
  var wanted = List.filled_by(index.entries.size, position => Size(position))
  wanted.retain(position => period.has(index.entries[position].date))
  var progress = Progress { index, first: wanted.first() else return }, printer = Printer.new()
  ahead = cores.count() + 2
  for at, position in wanted {
    // Key days are started sooner, since others have to wait for them.
    keys = wanted[at..].first_items(2 * ahead).map(later => index.entries[later].key else later)
    progress.days.retain((other, _) => other >= position or keys.has(other))
    upcoming = keys + wanted[at..].first_items(ahead)
    loop {
      for next in upcoming { progress.start(next, read_body) }
      if progress.decoded(position) is not none { break }
      match take decoders.receive() {
        :stations(stations) => printer.start_day(stations)
        :table(table) => printer.print_table(index.entries[position].date, table.value, emit)
        :done(finished, decoded) => progress.days[finished] = decoded
      }
    }

    match progress.decoded(position) else panic("it was waited for") {
      :key(key) => printer.finish_day(key.day, emit)
      :day(day) => printer.finish_day(day.value, emit)
      :damaged(reason) => fail reason
    }
  }
}

// `days` has those that have been started, by their positions. `first` is the first to be printed.
data Progress { index: read Index, first: Size, days: Map<Size, Decoded?> = Map() }

fn Progress.decoded(self, position: Size) -> read Decoded? { try try @days.get(position) }

// Does nothing if the day has been started, or its key day isn't ready.
fn Progress.start<E>(edit self, position: Size, read_body: fn(Entry) -> List<u8> fails E) {
  if @days.has(position) { return }
  entry = @index.entries[position]
  var key: Frozen<Key>? = none
  if entry.key is some(key_position) {
    key_day = copy (@decoded(key_position) else return)
    :key(ready) = key_day else {
      @days[position] = key_day
      return
    }

    key = ready
  }

  job = Job { position, entry, bytes: read_body(entry), key, is_urgent: position == @first }
  @days[position] = none
  job.start(@index.stations)
}

// Restores one day, along with what each of its tables borrowed.
pub fn restore<E>(
  index: Index,
  entry: Entry,
  read_body: fn(Entry) -> List<u8> fails E,
) -> Restored {
  key_day = entry.key.map(key => restore_key_day(index, key, read_body))
  body.decode(read_body(entry), entry, key_day, index.stations, (_, _) => {})
}

fn restore_key_day<E>(index: Index, key: Size, read_body: fn(Entry) -> List<u8> fails E) -> Key {
  entry = index.entries[key]
  Key(body.decode(read_body(entry), entry, none, index.stations, (_, _) => {}).day)
}
