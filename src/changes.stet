// What `add` does to each date in its input.

import cores
import time { Date }
import ./archive { Archive, Restorer }
import ./lenders { family_of }
import ./packer { Packer }

// The input is packed on its own first, so that years of it fit in memory. `dates` also has its
// days of zeros, which the archive doesn't.
pub data Feed { dates: List<Date>, archive: Archive }

pub fn Feed.new(take packer: Packer) -> Feed {
  dates = copy packer.dates
  Feed { dates, archive: packer.into_archive() }
}

pub type Change = unchanged | added | replaced | removed

// They're in order of date.
pub type Changes = Map<Date, Change>

// How the stored day compares with the input's.
type Standing = absent | same | different

table change_for(standing: Standing, has_trips: Bool) -> Change {
  :absent    | true  => :added
  :absent    | false => :unchanged
  :same      | _     => :unchanged
  :different | true  => :replaced
  :different | false => :removed
}

pub data AlreadyHas { date: Date }

pub fn find(stored: Archive, feed: Feed, may_replace: Bool) -> Changes {
  var changes = Changes()
  for dates in feed.dates.chunks_by(date => family_of(date).period) {
    for at, standing in compare(stored, feed.archive, dates) {
      date = dates[at]
      if standing == :different and not may_replace { fail AlreadyHas { date } }
      changes[date] = change_for(standing, feed.archive.index.find(date) is not none)
    }
  }

  changes
}

// Only the days that both archives have are decoded.
fn compare(stored: Archive, given: Archive, dates: [Date]) -> List<Standing> {
  in_both = dates.filter_map(date => (try stored.index.find(date), try given.index.find(date)))
  stored_days = Restorer(stored, in_both.map(pair => pair.0))
  given_days = Restorer(given, in_both.map(pair => pair.1))
  cores.map(dates, date => {
    entry = stored.index.find(date) else return Standing.absent
    is_same = match given.index.find(date) {
      some(other) => stored_days.day(entry) == given_days.day(other)
      none => not stored.has_trips(entry)
    }

    if is_same { Standing.same } else { Standing.different }
  })
}
