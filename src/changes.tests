import ./samples { archive_of, feed_of, forged_archive_of }

const key_day = "2026-01-07,8,Elm,Oak,12\n"
const thursday = "2026-01-08,8,Elm,Oak,9\n2026-01-08,17,Oak,Elm,8\n"

fn changes_for(input: Str, may_replace: Bool) -> List<Change> {
  find(archive_of(key_day + thursday), feed_of(input), may_replace).values()
}

test "a date that isn't stored is added, unless its rows are all zeros" {
  input = "2026-01-06,8,Elm,Ash,3\n2026-01-09,8,Elm,Oak,0\n2027-01-01,8,Elm,Oak,1\n"
  expect changes_for(input, each(false, true)) == [:added, :unchanged, :added]
}

test "the same counts are unchanged, whatever their order, zeros and key day" {
  shuffled = "2026-01-08,17,Oak,Elm,8\n2026-01-08,9,Elm,Ash,0\n2026-01-08,8,Elm,Oak,9\n"
  before = each("", key_day, "2026-01-06,8,Elm,Oak,900\n")
  expect changes_for(before + shuffled, each(false, true)).last() == :unchanged
}

test "any other counts differ, and need --replace" {
  (input, change) = each(
    (thursday.replace(",9", ",10"), Change.replaced),
    (thursday.replace(",17,", ",18,"), Change.replaced),
    (thursday.replace("Oak", "Oaks"), Change.replaced),
    ("2026-01-08,8,Elm,Oak,9\n", :replaced),
    (thursday + "2026-01-08,17,Oak,Oak,1\n", Change.replaced),
    ("2026-01-08,8,Ash,Ash,0\n", :removed),
  )

  expect changes_for(key_day + input, true) == [:unchanged, change]
  expect changes_for(key_day + input, false) fails AlreadyHas { date: Date { day: 8, .. } }
  expect changes_for("2026-01-07,8,Elm,Oak,0\n{input}", false) fails AlreadyHas {
    date: Date { day: 7, .. },
  }
}

test "a day that can't be decoded counts as damaged, though its checksum matches" {
  stored = forged_archive_of(key_day)
  expect find(stored, feed_of(key_day), false) fails Unreadable.bad_day(_)
  expect find(stored, feed_of(key_day), true).values() == [:replaced]
}
