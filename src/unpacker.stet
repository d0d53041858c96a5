// Restores days from an archive, reading only the bodies that they need.

import parallel
import time { Date }
import ./body
import ./index { Entry, Index }
import ./rows

const batch_days = 16

// Both ends are included, and a missing one is no limit.
pub data Period { from: Date? = none, to: Date? = none }

pub fn Period.has(self, date: Date) -> Bool { (@from else date) <= date <= (@to else date) }

// Passes `emit` the CSV of each day in the period, in order.
pub fn unpack<E>(
  index: Index,
  period: Period,
  read_body: fn(Entry) -> List<u8> fails E,
  emit: fn([u8]) fails E,
) {
  wanted = index.entries.filter(entry => period.has(entry.date))
  for batch in wanted.chunks(batch_days) {
    jobs = batch.map(entry => (entry, read_body(entry)))
    texts = parallel.map(jobs, ((entry, bytes)) => {
      rows.format(body.decode(bytes, entry, index.stations))
    })

    for text in texts { emit(text) }
  }
}
