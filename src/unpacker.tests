import crc
import ./decoders { Crew, ForPrinter, FromLeader, new_queue }
import ./index { Header, header_size }
import ./packer { NoTrips }
import ./samples { Row, monday, packer_of, text_of, tidy_text_of }

fn pack(text: Str) -> List<u8> { packer_of(text).finish() }

fn index_of(archive: [u8]) -> Index {
  header = Header.decode(archive)
  Index.decode(header, archive[header_size..][..header.listing_size])
}

fn bodies_start(archive: [u8]) -> Int { header_size + Int(Header.decode(archive).listing_size) }

data Unpacked { text: Text, dates_read: List<Date>, failure: Failure? }
type Failure = damaged(Unreadable) | other(message: Text)

// What may happen to a day as it's read.
type Harm = flipped_bit | cut_short | bad_sector

// Unpacks on threads, as main does. If that fails, the result still has what was printed.
fn try_unpacking(archive: [u8], period: Period, harms: Map<Date, Harm>) -> Unpacked {
  index = index_of(archive)
  with Crew = cores.Crew<DecodingJob>.new(), ForPrinter = new_queue(), FromLeader = new_queue() {
    cores.with_threads(
      Crew,
      () => collected(index, archive[bodies_start(archive)..], period, harms),
      job => job.run(index.stations),
    )
  }
}

fn collected(index: Index, bodies: [u8], period: Period, harms: Map<Date, Harm>) -> Unpacked {
  var text = List<u8>(), dates_read = List<Date>(), failure: Failure? = none
  unpack(
    index,
    period,
    entry => {
      dates_read.push(entry.date)
      read_harmed(bodies, entry, harms.get(entry.date))
    },
    piece => text.extend(piece),
  ) catch error {
    failure = match error {
      Unreadable(reason) => Failure.damaged(reason)
      else => Failure.other("{error}")
    }
  }

  Unpacked { text: text.into_text_lossy(), dates_read, failure }
}

fn read_harmed(bodies: [u8], entry: Entry, harm: Harm?) -> List<u8> {
  var bytes = copy bodies[entry.offset..][..entry.size]
  match harm else return bytes {
    :flipped_bit => bytes[entry.size / 2] ^= 1
    :cut_short => fail Unreadable.bad_day(entry.date)
    :bad_sector => fail io.error("./{entry.date}", :busy)
  }

  bytes
}

fn unpacked(archive: [u8], period: Period) -> Unpacked {
  result = try_unpacking(archive, period, Map())
  match result.failure else return result {
    :damaged(reason) => fail reason
    :other(message) => panic("only damage can fail it, but {message}")
  }
}

// Returns none if the rows have no trips, which has to be just when they're refused.
fn pack_rows(rows: [Row]) -> List<u8>? {
  if tidy_text_of(rows) != "" { return pack(text_of(rows)) }
  expect pack(text_of(rows)) fails NoTrips {}
  none
}

test "every count comes back" (generated: List<Row>) {
  archive = pack_rows(generated) else return
  expect unpacked(archive, Period {}).text == tidy_text_of(generated)
}

test "a period gives just its own days" (generated: List<Row>) {
  first = each(0, 2)
  last = each(2, 6, 40)
  period = Period { from: monday.plus_days(first), to: monday.plus_days(last) }
  archive = pack_rows(generated) else return
  expect unpacked(archive, period).text
    == tidy_text_of(generated.filter(row => first <= row.day <= last))
}

test "the archive is the same with rows of zero as without them" (generated: List<Row>) {
  zeroed_day = each(0, 1, 5, 40)
  rows = generated.map(row => if row.day == zeroed_day { Row { ..row, trips: 0 } } else { row })
  archive = pack_rows(rows) else return
  expect archive == pack(tidy_text_of(rows))
}

// A station opens every ten days, and the one before it closes.
fn seventy_days() -> List<Text> {
  List.filled_by(70, offset => {
    date = Date.from_day_number(monday.day_number() + offset)
    "{date},8,a,b,{offset + 1}\n{date},8,b,new{offset / 10},5\n{date},17,b,a,{offset + 2}\n"
  })
}

test "any day is restored from itself and at most one key day" {
  days = seventy_days()
  archive = pack(days.join(""))
  expect unpacked(archive, Period {}).text == days.join("")

  var key_dates = List<Text>()
  for offset, text in days {
    date = monday.plus_days(offset)
    result = unpacked(archive, Period { from: date, to: date })
    expect result.text == text and result.dates_read.size <= 2
    key_dates.push_unique("{result.dates_read[0]}".trim_prefix("2026-"))
  }

  expect key_dates.join(" ") == "01-05 01-10 01-13 01-17 02-10 02-14 03-10 03-14"
}

test "a flipped bit in any day is reported" {
  archive = pack(seventy_days()[..3].join(""))
  for at in bodies_start(archive)..archive.size {
    var damaged = copy archive
    damaged[at] ^= u8(1) << (at % 8)
    expect unpacked(damaged, Period {}) fails :bad_day(_)
  }
}

const version1: [u8] = embed "../test/golden/version1.pp"
const version2: [u8] = embed "../test/golden/version2.pp"

// Any change to the estimates changes the format, and needs a new version number. This archive
// holds three simulated days of 12 stations, and the size and checksum are their CSV's.
test "an archive in the first version of the format still unpacks" {
  text = unpacked(version1, Period {}).text
  expect text.size == 126487 and crc.crc32(0, text) == 0x3b7af0ed
}

// This one holds simulated days of 20 stations, around a weekend of 150.
test "an archive in the second version still unpacks, with each of its coders" {
  coders = index_of(version2).entries.map(entry => entry.coder)
  expect coders == [:dense, :dense, :sparse, :sparse, :general]
  text = unpacked(version2, Period {}).text
  expect text.size == 545307 and crc.crc32(0, text) == 0x65ea2e1c
}

// The stream is still a valid one, so only its checksum can tell.
test "damage that moves a table to another hour is reported" {
  var archive = pack("2026-01-05,17,a,b,5")
  other = pack("2026-01-05,16,a,b,5")
  start = bodies_start(archive)
  archive[start..].copy_from(other[start..])
  expect unpacked(archive, Period {}) fails :bad_day(_)
}

// Three weekdays for a fast coder. The second has a station that the others don't.
fn busy_days(coder: index.Coder) -> List<Text> {
  stations = if coder == :dense { 20 } else { 400 }
  List.filled_by(3, offset => {
    var text = ""
    for hour in [8, 9, 17] {
      for at in 0..400 {
        (origin, destination) = (at * stations / 400, at % stations)
        text.add("2026-01-0{5 + offset},{hour},s{origin.zero_pad(3)},s{destination.zero_pad(3)},")
        text.add("{1 + (at * hour + offset) % 5}\n")
      }
    }

    if offset == 1 { text + "2026-01-06,23,new,new,1\n" } else { text }
  })
}

test "a day that's decoded along with its key day comes back, however the threads take turns" {
  set_time_limit(120s)
  coder = each(index.Coder.dense, index.Coder.sparse)
  days = busy_days(coder)
  archive = pack(days.join(""))
  expect index_of(archive).entries.all(entry => entry.coder == coder)
  expect unpacked(archive, Period {}).text == days.join("")
  simulate(() => {
    expect unpacked(archive, Period { from: monday.plus_days(1) }).text == days[1..].join("")
  })
}

test "damage to a key day is reported for a day that's decoded along with it" {
  var archive = pack(busy_days(:dense).join(""))
  archive[bodies_start(archive) + 100] ^= 1
  expect unpacked(archive, Period { from: monday.plus_days(2) }) fails :bad_day(Date { day: 5, .. })
}

// It's just large enough for a fast coder, and its counts are like no other date's.
fn busy_day(date: Date) -> Text {
  var text = ""
  for at in 0..1024 {
    trips = if at == 0 { date.day_number() } else { 1 + at % 3 }
    text.add("{date},8,s{(at / 32).zero_pad(2)},s{(at % 32).zero_pad(2)},{trips}\n")
  }

  text
}

// Four weeks that share their key days start on the Tuesday before.
const saturday = Date { year: 2026, month: 1, day: 17 }

fn four_weeks() -> List<Date> {
  List.filled_by(28, offset => Date.from_day_number(saturday.day_number() + offset))
}

test "two Saturdays come back, with only weekdays in the three weeks between them" {
  dates = copy four_weeks()[..22]
  days = dates
    .filter(date => date.weekday() < 6 or date == dates[0] or date == dates[21])
    .map(date => busy_day(date))
  restored = unpacked(pack(days.join("")), Period {}).text.lines()
  for at, line in days.join("").lines() { expect restored.get(at) == line }
  expect restored.size == 1024 * days.size
}

type Week = weekdays | saturday | whole

// Each week starts on a Saturday, and the fourth runs into the next key days.
test "large days come back under their own dates, whichever days the calendar has" {
  set_time_limit(120s)
  weeks = [each(Week.all), each(Week.all), each(Week.all), each(Week.all)]
  dates = four_weeks().filter(date => {
    match weeks[(date.day_number() - saturday.day_number()) / 7] {
      :weekdays => date.weekday() < 6
      :saturday => date.weekday() == 6
      :whole => true
    }
  })

  days = dates.map(date => busy_day(date))
  archive = pack(days.join(""))
  for first in 0..3 {
    expect unpacked(archive, Period { from: dates[first] }).text == days[first..].join("")
  }
}

// The key days are Saturday's and Monday's. Wednesday is small enough for the general coder.
test "every wanted day is printed, up to the first that needs a harmed one" {
  set_time_limit(120s)
  dates = copy four_weeks()[..9]
  days = dates.map(date => if date.weekday() == 3 { "{date},8,a,b,1\n" } else { busy_day(date) })
  archive = pack(days.join(""))
  harm = each(Harm.all)
  for bad, bad_date in dates {
    for first in [0, 1, 3, 4] {
      lost = List.filled_by(dates.size - first, at => first + at).first_where(at => {
        bad == at or bad == if dates[at].weekday() >= 6 { 0 } else { 2 }
      })

      result =
        try_unpacking(archive, Period { from: dates[first] }, Map.of_pairs([(bad_date, harm)]))
      expect result.text == days[first..(lost else days.size)].join("")
      expect result.failure.map(failure => "{failure}".contains("{bad_date}"))
        == lost.map(_ => true)
    }
  }
}
