import ./rows { Duplicate }
import ./samples { forged_archive_of, monday, parse }

// Each row is `hour,origin,destination,trips`.
fn day_of(rows: [Text]) -> Day { parse(rows.map(row => "{monday},{row}\n").join(""))[0] }

const elm_to_oak = Renaming { old_name: "Elm", new_name: "Oak" }

test "only the whole name changes, as origin and as destination, wherever the new one sorts" {
  name = each("A", "East Market 44", "East Market 5", "east market 4", "Zoo")
  trips = each(3, 70_000)
  rows: List<Text> = [
    "8,@,East Market 45,{trips}",
    "8,@,@,2",
    "8,East Market 45,Elm,1",
    "17,Elm,@,9",
  ]
  before = day_of(rows.map(row => row.replace("@", "East Market 4")))
  expect Renaming { old_name: "East Market 4", new_name: name }.apply(before)
    == day_of(rows.map(row => row.replace("@", name)))
}

test "a day that has both names gets one station, if no two rows meet" {
  expect elm_to_oak.apply(day_of(["8,Elm,Ash,1", "8,Ash,Oak,2", "8,Elm,Oak,3", "9,Oak,Ash,4"]))
    == day_of(["8,Oak,Ash,1", "8,Ash,Oak,2", "8,Oak,Oak,3", "9,Oak,Ash,4"])
}

test "two rows that would meet are refused, and not added up" {
  (first, second, origin, destination) = each(
    ("Elm,Ash", "Oak,Ash", "Oak", "Ash"),
    ("Ash,Elm", "Ash,Oak", "Ash", "Oak"),
    ("Elm,Oak", "Oak,Elm", "Oak", "Oak"),
    ("Elm,Elm", "Oak,Oak", "Oak", "Oak"),
    ("Elm,Elm", "Elm,Oak", "Oak", "Oak"),
  )

  day = day_of(["7,Elm,Ash,1", "8,{first},5", "8,Fir,Fir,1", "8,{second},5"])
  expect elm_to_oak.apply(day) fails Duplicate(found)
    and found == Duplicate { date: monday, hour: 8, origin, destination }
}

test "a day that can't be decoded is reported, though its checksum matches" {
  stored = forged_archive_of("{monday},8,Elm,Ash,12\n")
  expect elm_to_oak.changed_days(stored) fails Unreadable.bad_day(_)
}
