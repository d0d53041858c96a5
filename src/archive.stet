// An archive in memory.

import ./body { Parts }
import ./index { Entry, Index, Unreadable }

// `bodies` may be damaged or cut short.
pub data Archive { index: Index, bodies: List<u8> }

fn Archive.body_of(self, entry: Entry) -> [u8] {
  @bodies.slice(entry.offset, entry.offset + entry.size) else fail Unreadable.bad_day(entry.date)
}

pub fn Archive.parts(self, entry: Entry) -> Parts {
  body.split(@body_of(entry), entry, @index.stations.size)
}
