// What `add` does to each date in its input.

import cores
import time { Date }
import ./archive { Archive, Restorer }
import ./index { Unreadable }
import ./lenders { family_of }
import ./packer { Packer }

// The input is packed on its own first, so that years of it fit in memory. `dates` also has its
// days of zeros, which the archive doesn't.
pub data Feed { dates: List<Date>, archive: Archive }

pub fn Feed.new(take packer: Packer) -> Feed {
  dates = copy packer.draft_dates
  Feed { dates, archive: packer.into_archive() }
}

pub type Change = unchanged | added | replaced | removed

// They're in order of date.
pub type Changes = Map<Date, Change>

pub fn changed_dates(changes: Changes) -> Set<Date> {
  claim every date: Date {
    result.has(date) == (changes.get(date) is some(:added | :replaced | :removed))
  }

  var dates = Set<Date>()
  for date, change in changes {
    if change != :unchanged { _ = dates.add(date) }
  }

  dates
}

// How the stored day compares with the input's. One that can't be restored is different.
type Standing = absent | same | different

table change_for(standing: Standing, has_trips: Bool) -> Change {
  :absent    | true  => :added
  :absent    | false => :unchanged
  :same      | _     => :unchanged
  :different | true  => :replaced
  :different | false => :removed
}

pub data AlreadyHas { date: Date }

// The input gives the first damaged day, but not every day that's lost.
pub data PartlyRepaired { damage: Unreadable, lacking: Date }

pub fn find(stored: Archive, feed: Feed, may_replace: Bool) -> Changes {
  // Only the input's dates change, and without `--replace`, only those that aren't stored.
  claim if succeeds {
    every date, _ in result { feed.dates.has(date) }
  }

  claim if succeeds and not may_replace {
    every date, change in result {
      change == :unchanged or (change == :added and stored.index.find(date) is none)
    }
  }

  // So the merger can't take a day that's removed from the input.
  claim if succeeds {
    every date, change in result {
      if change == :removed { feed.archive.index.find(date) is none }
    }
  }

  lost = stored.lost_dates()
  refuse_damage(lost.keys(), feed.dates, may_replace)

  var changes = Changes()
  for dates in feed.dates.chunks_by(date => family_of(date).period) {
    for at, standing in compare(stored, lost, feed.archive, dates, may_replace) {
      date = dates[at]
      if standing == :different and not may_replace { fail AlreadyHas { date } }
      changes[date] = change_for(standing, feed.archive.index.find(date) is not none)
    }
  }

  changes
}

// The first day that's lost is damaged itself, so it's the one that `unpack` would name.
fn refuse_damage(lost: [Date], given: [Date], may_replace: Bool) {
  claim succeeds == every date in lost { may_replace and given.has(date) }

  first = lost.first() else return
  if not may_replace { fail Unreadable.bad_day(first) }
  is_given = Set.of(given)
  lacking = lost.first_where(date => not is_given.has(date)) else return
  if lacking == first { fail Unreadable.bad_day(first) }
  fail PartlyRepaired { damage: :bad_day(first), lacking }
}

// Only the days that both archives have are decoded.
fn compare(
  stored: Archive,
  lost: Set<Date>,
  given: Archive,
  dates: [Date],
  may_replace: Bool,
) -> List<Standing> {
  claim if succeeds {
    result.size == dates.size
      and every at, date in dates { (result[at] == :absent) == (stored.index.find(date) is none) }
  }

  in_both = dates.filter_map(date => (try stored.index.find(date), try given.index.find(date)))
  stored_days = Restorer(stored, in_both.map(pair => pair.0))
  given_days = Restorer(given, in_both.map(pair => pair.1))
  cores.map(dates, date => {
    entry = stored.index.find(date) else return Standing.absent
    if lost.has(date) { return Standing.different }
    other = given.index.find(date) else {
      return if stored.has_trips(entry) { Standing.different } else { Standing.same }
    }

    // A checksum can miss damage, though only by a rare chance.
    day = stored_days.day(entry) catch damage {
      if may_replace { return Standing.different } else { fail damage }
    }

    if day == given_days.day(other) { Standing.same } else { Standing.different }
  })
}
