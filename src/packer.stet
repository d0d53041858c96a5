// Builds an archive from days. The work is offered as jobs, which may run on any cores.

import crc
import parallel
import time { Date }
import ./body { Coded }
import ./coders { Key }
import ./index { Index }
import ./input/draft { Draft }
import ./lenders { Family, family_of }

// A key day's rows are put in order by a job of their own, since its family has to wait for that.
type Waiting = raw_key(Draft) | key(Date) | other(Draft)

fn Waiting.date(self) -> Date {
  match self {
    :raw_key(draft) | :other(draft) => draft.date
    :key(date) => date
  }
}

data KeyDay { position: Size, prepared: Key? = none }

// Most days have the same stations as the day before.
data Roster { stations: List<Text>, bytes: List<u8> }

pub type Packer {
  index: Index = Index.new(),
  known: Set<Text> = Set(),
  roster: Roster? = none,
  key_days: Map<Family, KeyDay> = Map(),
  waiting: List<Waiting> = [],
  bodies: List<u8> = [],
}

pub fn Packer.new() -> Packer { Packer {} }

// The days have to come in order.
pub fn Packer.add(edit self, take draft: Draft) {
  family = family_of(draft.date)
  if @key_days.has(family) { return @waiting.push(:other(draft)) }
  @key_days[family] = KeyDay { position: @index.entries.size + @waiting.size }
  @waiting.push(:raw_key(draft))
}

pub type Job { waiting: Size }
pub type Done = prepared(Size, Key) | coded(Coded)

// Returns the jobs that are ready. Days are coded in multiples of `at_once`, to keep that many
// cores equally busy. All of the results have to be accepted, in order, before it's called again.
pub fn Packer.jobs(self, at_once: Size) -> List<Job> {
  ready = @waiting.find_where(day => day is :raw_key(_)) else @waiting.size
  var jobs = List.filled_by(ready - ready % at_once, waiting => Job { waiting })

  // These go first, so that they're accepted before the others move the waiting days up.
  for waiting, day in @waiting {
    if day is :raw_key(_) { jobs.insert(0, Job { waiting }) }
  }

  jobs
}

pub fn Packer.run(self, job: Job) -> Done {
  match @waiting[job.waiting] {
    :raw_key(draft) => :prepared(job.waiting, Key(draft.finish()))
    :key(date) => :coded(body.encode(@key_for(date).day, none))
    :other(draft) => :coded(body.encode(draft.finish(), @key_for(draft.date)))
  }
}

fn Packer.key_for(self, date: Date) -> read Key {
  @key_days.get(family_of(date))?.prepared else panic("a day waits for its key day")
}

pub fn Packer.accept(edit self, take done: Done) {
  match take done {
    :prepared(waiting, key) => {
      date = key.day.date
      @waiting[waiting] = :key(date)
      @key_days[family_of(date)] = KeyDay { position: @index.entries.size + waiting, prepared: key }
    }
    :coded(coded) => @store(@waiting.remove(0), coded)
  }
}

fn Packer.store(edit self, day: Waiting, take coded: Coded) {
  start = @bodies.size
  roster = @roster_of(take coded.stations)
  @bodies.extend(roster.bytes)
  @bodies.extend(coded.tables)
  @roster = roster

  family = family_of(day.date())
  key = if day is :other(_) { @key_days.get(family)?.position } else { none }
  bytes = @bodies[start..]
  if not @index.add(day.date(), key, bytes.size, crc.crc32(0, bytes), coded.coder) {
    panic("the days are in order, and a key day has no key day")
  }

  @key_days.retain((other, _) => other.period >= family.period)
}

fn Packer.roster_of(edit self, take stations: List<Text>) -> Roster {
  if @roster.take() is some(last) and last.stations == stations { return last }
  for name in stations {
    if @known.add(name) { @index.stations.push(name) }
  }

  Roster { bytes: body.roster(stations, @index.stations), stations }
}

// Fails with the earliest duplicate among the waiting days. Jobs can come upon them in any order,
// and after a later row was found to be bad.
pub fn Packer.check_waiting(self) {
  for day in @waiting {
    if day is :raw_key(draft) | :other(draft) { _ = draft.finish() }
  }
}

pub fn Packer.finish(take self) -> List<u8> {
  while not @waiting.is_empty() {
    results = parallel.map(@jobs(1), job => @run(job)) catch duplicate {
      @check_waiting()
      fail duplicate
    }

    for done in take results { @accept(done) }
  }

  @bodies.replace_range(0, 0, @index.encode())
  @bodies
}
