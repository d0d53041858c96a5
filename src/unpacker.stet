// Restores days from an archive, reading only the bodies that they need.

import parallel
import time { Date }
import ./body
import ./coders { Key, Restored }
import ./index { Entry, Index }
import ./printer { Printer }

const batch_days = 16

// Both ends are included, and a missing one is no limit.
pub data Period { from: Date? = none, to: Date? = none }

pub fn Period.has(self, date: Date) -> Bool { (@from else date) <= date <= (@to else date) }

// Passes `emit` the CSV of each day in the period, in order.
pub fn unpack<E>(
  index: Index,
  period: Period,
  read_body: fn(Entry) -> List<u8> fails E,
  emit: fn([u8]) fails E,
) {
  wanted = index.entries.filter(entry => period.has(entry.date))
  var key_days = Map<Size?, Key>(), printer = Printer.new()
  for batch in wanted.chunks(batch_days) {
    key_days.retain((key, _) => batch.any(entry => entry.key == key))
    for entry in batch {
      if entry.key is some(key) and not key_days.has(key) {
        key_days[key] = restore_key_day(index, key, read_body)
      }
    }

    jobs = batch.map(entry => (entry, read_body(entry)))
    days = parallel.map(jobs, ((entry, bytes)) => {
      body.decode(bytes, entry, key_days.get(entry.key), index.stations).day
    })

    for day in days { printer.print(day, emit) }
  }
}

// Restores one day, along with what each of its tables borrowed.
pub fn restore<E>(
  index: Index,
  entry: Entry,
  read_body: fn(Entry) -> List<u8> fails E,
) -> Restored {
  key_day = entry.key.map(key => restore_key_day(index, key, read_body))
  body.decode(read_body(entry), entry, key_day, index.stations)
}

fn restore_key_day<E>(index: Index, key: Size, read_body: fn(Entry) -> List<u8> fails E) -> Key {
  entry = index.entries[key]
  Key(body.decode(read_body(entry), entry, none, index.stations).day)
}
