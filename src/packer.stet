// Builds an archive from days, coding a batch of them at a time on all cores.

import crc
import parallel
import time { Date }
import ./body { Body }
import ./coders { Key }
import ./day { Day }
import ./index { Index }
import ./lenders { Family, family_of }

const batch_days = 16

data KeyDay { position: Size, key: Key }

pub type Packer {
  index: Index = Index.new(),
  known: Set<Text> = Set(),
  key_days: Map<Family, KeyDay> = Map(),
  waiting: List<Day> = [],
  bodies: List<u8> = [],
}

pub fn Packer.new() -> Packer { Packer {} }

// The days have to come in order.
pub fn Packer.add(edit self, take day: Day) {
  @known.extend(day.stations)
  family = family_of(day.date)
  if not @key_days.has(family) {
    @key_days[family] = KeyDay { position: @index.entries.size + @waiting.size, key: Key(day) }
  }

  @waiting.push(day)
  if @waiting.size == batch_days { @code_waiting() }
}

pub fn Packer.finish(take self) -> List<u8> {
  @code_waiting()
  @index.encode() + @bodies
}

// A key day has none of its own.
fn Packer.key_for(self, date: Date) -> read KeyDay? {
  key = try @key_days.get(family_of(date))
  if key.key.day.date == date { none } else { key }
}

fn Packer.code_waiting(edit self) {
  @index.stations = @known.keys()
  coded =
    parallel.map(@waiting, day => { body.encode(day, @key_for(day.date)?.key, @index.stations) })

  for at, Body { coder, bytes } in coded {
    date = @waiting[at].date
    key = @key_for(date)?.position
    if not @index.add(date, key, bytes.size, crc.crc32(0, bytes), coder) {
      panic("the days are in order, and a key day has no key day")
    }

    @bodies.extend(bytes)
  }

  if @waiting.last() is some(latest) {
    @key_days.retain((family, _) => family.period == family_of(latest.date).period)
  }

  @waiting.clear()
}
