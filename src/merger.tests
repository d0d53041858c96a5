import ./changes { AlreadyHas, Change, changed_dates, find }
import ./renaming { NoSuchStation, Renaming }
import ./rows { Duplicate }
import ./samples { Row, archive_of, feed_of, monday, text_of, tidy_text_of }

// The model keeps each stored day's rows, as `unpack` would print them, by its offset from Monday.
type Model = Map<Int, Text>

fn packed(model: Model) -> Archive {
  archive_of(model.keys().sorted().map(offset => copy model.get(offset) else "").join(""))
}

// An empty text is a day of zeros.
fn tidy_days(rows: [Row]) -> Model {
  var days = Model()
  for offset, own in rows.sorted_by(row => row.day).group_by(row => row.day) {
    days[offset] = tidy_text_of(own)
  }

  days
}

fn expected_change(model: Model, offset: Int, text: Str) -> Change {
  if (model.get(offset) else "") == text { return :unchanged }
  if not model.has(offset) { return :added }
  if text == "" { :removed } else { :replaced }
}

// Adds the rows to both the archive and the model, and expects them to agree.
fn add_to_both(
  edit archive: Archive,
  edit model: Model,
  input: Str,
  days: Model,
  may_replace: Bool,
) {
  feed = feed_of(input)
  expected = days.map(
    (offset, text) => (monday.plus_days(offset) else monday, expected_change(model, offset, text))
  )
  if not may_replace
      and expected.first_where(line => line.1 is :replaced | :removed) is some(clash) {
    expect find(archive, feed, may_replace) fails AlreadyHas { date } and date == clash.0
    return
  }

  changes = find(archive, feed, may_replace)
  expect changes.map((date, change) => (date, change)) == expected

  var next = copy model
  for offset, text in days { next[offset] = text }
  next.retain((_, text) => text != "")
  if next.is_empty() {
    expect merge(archive, feed.archive, changed_dates(changes)) fails NoTripsLeft {}
    return
  }

  merged = merge(archive, feed.archive, changed_dates(changes)).map(result => result.to_archive())
  update_both(edit archive, edit model, merged, next)
}

fn Merged.to_archive(self) -> Archive {
  Archive { index: @index, bodies: @bodies.flat_map(body => body.new_bytes + body.copied_tables) }
}

// `merged` is none if the command would have saved nothing.
fn update_both(edit archive: Archive, edit model: Model, merged: Archive?, next: Model) {
  expect (merged is none) == (next == model)
  if merged is some(changed) { archive = changed }
  model = next
  expect archive == packed(model)
}

test "any series of adds leaves what pack makes of the final rows" (
  inputs: List<(List<Row>, Bool)>,
) {
  var archive = archive_of(""), model = Model()
  for (rows, may_replace) in inputs {
    add_to_both(edit archive, edit model, text_of(rows), tidy_days(rows), may_replace)
  }
}

// Each version of a day has its own stations, counts and coder.
type Version = missing | zeros | small | other_stations | dense | sparse | wide

fn day_text(offset: Int, version: Version) -> Text {
  date = Date.from_day_number(monday.day_number() + offset)
  lines = match version {
    :missing => List<Text>()
    :zeros => ["8,s001,s002,0"]
    :small => ["8,s001,s002,{50 + offset}", "8,s002,s001,7", "8,s002,s002,90"]
    :other_stations => ["8,s000,s002,4", "8,s001,s002,50", "8,s002,s001,7", "9,new{offset},s001,1"]
    :dense => List.filled_by(1024, at => "8,{pair(at / 32, at % 32)},{1 + (at + offset) % 3}")
    :sparse => List.filled_by(1000, at => "8,{pair(at / 4, at % 4 * 60 + offset)},{1 + at % 2}")
    :wide => ["8,s001,s002,70000", "8,s002,s001,7"]
  }

  lines.map(line => "{date},{line}\n").join("")
}

fn pair(from: Int, to: Int) -> Text { "s{from.zero_pad(3)},s{to.zero_pad(3)}" }

// The versions are for the days from Tuesday on, which are one family.
fn add_versions(edit archive: Archive, edit model: Model, versions: [Version]) {
  var input = "", days = Model()
  for at, version in versions {
    if version == :missing { continue }
    text = day_text(1 + at, version)
    input.add(text)
    days[1 + at] = if version == :zeros { "" } else { text }
  }

  add_to_both(edit archive, edit model, input, days, true)
}

test "three days of a family come out right, whichever are stored and whichever are given" {
  set_time_limit(120s)
  stored = [0, 1, 2].map(_ => each(Version.missing, Version.small))
  given = [0, 1, 2].map(_ => each(Version.missing, :zeros, :small, :other_stations))
  var archive = archive_of(""), model = Model()
  add_versions(edit archive, edit model, stored)
  add_versions(edit archive, edit model, given)
}

test "a key day may change to any coder, or go, and its family follows" {
  set_time_limit(120s)
  var archive = archive_of(""), model = Model()
  add_versions(edit archive, edit model, [each(Version.missing, :dense, :wide), :sparse, :dense])
  add_versions(edit archive, edit model, [each(Version.all), :missing, :missing, :dense])
}

test "only the days whose key day has changed are coded again" {
  stored = archive_of(List.filled_by(90, offset => day_text(offset, :small)).join(""))

  // The 8th day after Monday is a key day, with 19 other weekdays in its four weeks.
  (offset, version, expected) = each(
    (90, Version.small, 1),
    (9, Version.other_stations, 1),
    (9, Version.zeros, 0),
    (8, Version.other_stations, 19),
    (8, Version.zeros, 19),
    (-30, Version.other_stations, 0),
  )

  feed = feed_of(day_text(offset, version))
  changed = changed_dates(find(stored, feed, true))
  merged = merge(stored, feed.archive, changed) else panic("a day has changed")
  expect merged.bodies.count(body => body.copied_tables.is_empty()) == expected
}

data Line { date: Text, hour: Int, origin: Text, destination: Text, trips: Text }

// The model's names need no quotes.
fn lines_in(text: Str) -> List<Line> {
  text.lines().map(line => {
    [date, hour, origin, destination, trips] = line.split(',').list() else panic("not a row")
    Line { date, hour: hour.to_int() else panic("not an hour"), origin, destination, trips }
  })
}

// Renames a station in both the archive and the model, and expects them to agree.
fn rename_in_both(edit archive: Archive, edit model: Model, old_name: Str, new_name: Str) {
  renaming = Renaming { old_name: old_name.bytes, new_name }
  var next = Model(), is_known = false
  for offset in model.keys().sorted() {
    var rows = Map<(Int, Text, Text), Text>()
    var lines = lines_in(model.get(offset) else "")
    for edit line in lines {
      is_known = is_known or line.origin == old_name or line.destination == old_name
      if line.origin == old_name { line.origin = new_name }
      if line.destination == old_name { line.destination = new_name }
    }

    for line in lines.sorted_by(each => (each.hour, each.origin[..], each.destination[..])) {
      Line { date, hour, origin, destination, trips } = line
      if rows.has((hour, origin, destination)) {
        expect renaming.changed_days(archive) fails Duplicate(found)
          and found.text()
            == "{date} hour {hour} has more than one row from {origin} to {destination}"
        return
      }

      rows[(hour, origin, destination)] = "{date},{hour},{origin},{destination},{trips}\n"
    }

    next[offset] = rows.values().join("")
  }

  if not is_known {
    expect renaming.changed_days(archive) fails NoSuchStation {}
    return
  }

  merged = renaming.changed_days(archive).map(given => {
    merge(archive, given, given.dates())?.to_archive() else panic("a day has changed")
  })

  update_both(edit archive, edit model, merged, next)
}

// Generated rows have the four in the middle.
type Name = a | s0 | s1 | s2 | s3 | s30

test "any series of adds and renames leaves what pack makes of the final rows" (
  steps: List<(List<Row>, Name, Name)>,
) {
  var archive = archive_of(""), model = Model()
  for (rows, from, to) in steps {
    add_to_both(edit archive, edit model, text_of(rows), tidy_days(rows), true)
    rename_in_both(edit archive, edit model, from.name, to.name)
  }
}

// Both days are one family. A day that has only the new name now borrows from the old name's rows.
test "a day follows its key day, whichever of the names each one has" {
  stations = [0, 1].map(_ => each("Ash", "Elm", "Oak"))
  var archive = archive_of(""), model = Model(), days = Model()
  for at, name in stations {
    days[1 + at] = day_text(1 + at, :small).replace("s001", name)
  }

  add_to_both(edit archive, edit model, days.values().join(""), days, false)
  rename_in_both(edit archive, edit model, "Elm", "Oak")
}

test "a station is renamed in each coder's days, with each coder's key day" {
  set_time_limit(120s)

  // Only the sparse days have s240, and only a small key day has new1. The last makes rows meet.
  (from, to) = each(("s001", "t"), ("s240", "a"), ("new1", "s005"), ("s000", "s001"))
  var archive = archive_of(""), model = Model()
  add_versions(edit archive, edit model, [
    each(Version.other_stations, :dense, :sparse, :wide),
    :sparse,
    :dense,
  ])
  rename_in_both(edit archive, edit model, from, to)
}

test "a rename codes again only the days that have the station, or whose key day has" {
  (offset, expected) = each((9, 1), (8, 19))
  texts =
    List.filled_by(90, at => day_text(at, if at == offset { :other_stations } else { :small }))
  stored = archive_of(texts.join(""))
  given =
    Renaming { old_name: "s000", new_name: "t" }.changed_days(stored) else panic("the names differ")
  merged = merge(stored, given, given.dates()) else panic("a day has changed")
  expect given.index.entries.size == 1
  expect merged.bodies.count(body => body.copied_tables.is_empty()) == expected
}
