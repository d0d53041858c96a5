// Builds an archive from days, coding a batch of them at a time on all cores.

import crc
import parallel
import ./body
import ./day { Day }
import ./index { Index }

const batch_days = 16

pub type Packer {
  index: Index = Index.new(),
  known: Set<Text> = Set(),
  waiting: List<Day> = [],
  bodies: List<u8> = [],
}

pub fn Packer.new() -> Packer { Packer {} }

// The days have to come in order.
pub fn Packer.add(edit self, take day: Day) {
  @known.extend(day.stations)
  @waiting.push(day)
  if @waiting.size == batch_days { @code_waiting() }
}

pub fn Packer.finish(take self) -> List<u8> {
  @code_waiting()
  @index.encode() + @bodies
}

fn Packer.code_waiting(edit self) {
  @index.stations = @known.keys()
  coded = parallel.map(@waiting, day => body.encode(day, @index.stations))
  for at, bytes in coded {
    if not @index.add(@waiting[at].date, bytes.size, crc.crc32(0, bytes)) {
      panic("the days are in order")
    }

    @bodies.extend(bytes)
  }

  @waiting.clear()
}
