// Builds the archive that `add` or `rename` leaves. A day's coded tables depend only on its own
// counts and its key day's. So unless its key day has changed, it's copied from the old archive or
// the input's. For `rename`, the input is the days that it has changed.

import cores
import time { Date }
import ./archive { Archive, Restorer }
import ./body { Coded }
import ./builder { Builder, Source }
import ./day { Day }
import ./index { Entry, Index, Unreadable }
import ./lenders { Family, family_of }

// One of the new archive's days, and the archive that it comes from.
data Pick { side: Side, entry: Entry }
type Side = stored | given

fn Pick.home(self, stored: Archive, given: Archive) -> read Archive {
  if @side == :stored { stored } else { given }
}

// The tables that are copied stay where they are until they're saved.
pub data Merged { index: Index, bodies: List<Body> }
pub data Body { new_bytes: List<u8>, copied_tables: [u8] }

pub fn Merged.write<E>(self, add: fn([u8]) fails E) {
  add(@index.encode())
  for body in @bodies {
    add(body.new_bytes)
    add(body.copied_tables)
  }
}

pub data NoTripsLeft {}

// Each `changed` date gets its day from `given`, or is left out if that has none. Returns none if
// no date has changed.
pub fn merge(stored: Archive, given: Archive, changed: Set<Date>) -> Merged? {
  claim if succeeds and result is some(merged) { merged.index.entries.size > 0 }

  picks = pick_days(stored, given, changed)
  if picks.is_empty() { fail NoTripsLeft {} }
  if changed.is_empty() { return none }

  var recoded = Map<Date, Coded>()
  for _, family in picks.group_by(pick => family_of(pick.entry.date)) {
    for (date, coded) in take recode_stale(family, stored, given) { recoded[date] = coded }
  }

  var builder = Builder.new(), key_days = Map<Family, Size>(), bodies = List<Body>()
  var from_stored = Source(stored.index), from_given = Source(given.index)
  for position, pick in picks {
    first = copy key_days.get_or_insert(family_of(pick.entry.date), position)
    key: Size? = if first == position { none } else { first }
    if recoded.swap_remove(pick.entry.date) is some(coded) {
      bodies.push(Body { new_bytes: builder.add(pick.entry.date, key, coded), copied_tables: [] })
    } else {
      edit source = if pick.side == :stored { from_stored } else { from_given }
      parts = pick.home(stored, given).parts(pick.entry)
      roster = builder.copy_day(edit source, parts, key)
      bodies.push(Body { new_bytes: roster, copied_tables: parts.tables })
    }
  }

  Merged { index: builder.finish(), bodies }
}

fn pick_days(stored: Archive, given: Archive, changed: Set<Date>) -> List<Pick> {
  // A stored day that has trips is kept unless it's to change, and only such a change brings a day
  // from the input.
  claim every entry in stored.index.entries {
    if succeeds and not changed.has(entry.date) and stored.has_trips(entry) {
      result.has(Pick { side: :stored, entry })
    }
  }

  claim if succeeds {
    every pick in result {
      if pick.side == :given {
        changed.has(pick.entry.date) and given.index.entries.has(pick.entry)
      }
    }
  }

  var picks = List<Pick>()
  for entry in stored.index.entries {
    if not changed.has(entry.date) and stored.has_trips(entry) {
      picks.push(Pick { side: :stored, entry })
    }
  }

  for entry in given.index.entries {
    if changed.has(entry.date) { picks.push(Pick { side: :given, entry }) }
  }

  picks.sorted_by(pick => pick.entry.date)
}

// Returns whether a day was coded with other counts than `key`, its family's first day, has now.
// `home` is the archive that it comes from. The input's days are never out of date themselves.
fn Pick.is_stale(self, home: Archive, key: Pick) -> Bool {
  home.index.key_or_self(@entry).date != key.entry.date or (@side == :stored and key.side == :given)
}

fn recode_stale(family: [Pick], stored: Archive, given: Archive) -> List<(Date, Coded)> {
  key = family[0]
  stale = family.filter(pick => pick.is_stale(pick.home(stored, given), key))
  if stale.is_empty() { return [] }

  needed = stale + [key]
  days = Days {
    stored: Restorer(stored, entries_from(:stored, needed)),
    given: Restorer(given, entries_from(:given, needed)),
  }

  key_day = days.restore(key)
  cores.map(stale, pick => {
    day = if pick == key { key_day } else { days.restore(pick) }
    if not day.has_trips() { fail Unreadable.bad_day(day.date) }  // Its roster said that it had.
    (day.date, body.encode(day, if pick == key { none } else { key_day }))
  })
}

fn entries_from(side: Side, picks: [Pick]) -> List<Entry> {
  picks.filter(pick => pick.side == side).map(pick => pick.entry)
}

data Days { stored: Restorer, given: Restorer }

fn Days.restore(self, pick: Pick) -> Day {
  if pick.side == :stored { @stored.day(pick.entry) } else { @given.day(pick.entry) }
}
