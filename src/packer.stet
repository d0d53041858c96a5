// Builds an archive from days. The work is offered as jobs, which may run on any cores.

import cores
import time { Date }
import ./archive { Archive }
import ./body { Coded }
import ./builder { Builder }
import ./day { Day }
import ./index { Index }
import ./input/draft { Draft }
import ./lenders { Family, family_of }

data KeyDay { position: Size, day: Day }

// A day's rows are put in order by one job, and then it's coded by another. `draft_dates` tells
// `add` which dates its input had, since the archive leaves out a day of zeros.
pub type Packer {
  pub readonly draft_dates: List<Date> = [],
  builder: Builder = Builder.new(),
  key_days: Map<Family, KeyDay> = Map(),
  unsorted: Deque<Draft> = Deque(),
  uncoded: Deque<Day> = Deque(),
  bodies: List<u8> = [],
}
  claim every day in @uncoded { day.has_trips() }
  claim every _, key in @key_days { key.day.has_trips() }

pub fn Packer.new() -> Packer { Packer {} }

// The days have to come in order.
pub fn Packer.add(edit self, take draft: Draft) {
  @draft_dates.push(draft.date)
  @unsorted.push_back(draft)
}

// Takes a day whose rows are in order already, in place of a draft. It runs the jobs itself.
pub fn Packer.add_sorted(edit self, take day: Day) {
  proved require day.has_trips()
  require @unsorted.is_empty()

  @queue(day)
  @run_jobs(cores.count())
}

pub type PackingJob = code(Size) | sort(Size)
pub type Done = coded(Coded) | sorted(Day)

// Returns the jobs that are ready, longest first. Days are coded in multiples of `at_once`, to keep
// that many cores equally busy. All of the results have to be accepted, in order, before it's
// called again.
pub fn Packer.jobs(self, at_once: Size) -> List<PackingJob> {
  List.filled_by(@uncoded.size - @uncoded.size % at_once, at => PackingJob.code(at))
    + List.filled_by(@unsorted.size, at => PackingJob.sort(at))
}

pub fn Packer.run(self, job: PackingJob) -> Done {
  match job {
    :sort(at) => :sorted(@unsorted[at].finish())
    :code(at) => :coded(body.encode(@uncoded[at], @key_for(@uncoded[at].date)?.day))
  }
}

// A key day has none of its own.
fn Packer.key_for(self, date: Date) -> read KeyDay? {
  key = try @key_days.get(family_of(date))
  if key.day.date == date { none } else { key }
}

pub fn Packer.accept(edit self, take done: Done) {
  match take done {
    :coded(coded) => @store(coded)
    :sorted(day) => {
      _ = @unsorted.pop_front()

      // A day of zeros gets this far so that its rows are checked for duplicates.
      if day.has_trips() { @queue(day) }
    }
  }
}

fn Packer.queue(edit self, take day: Day) {
  proved require day.has_trips()

  family = family_of(day.date)
  if not @key_days.has(family) {
    @key_days[family] = KeyDay { position: @builder.day_count() + @uncoded.size, day }
  }

  @uncoded.push_back(day)
}

fn Packer.run_jobs(edit self, at_once: Size) {
  for done in take cores.map(@jobs(at_once), job => @run(job)) { @accept(done) }
}

fn Packer.store(edit self, take coded: Coded) {
  date = @uncoded.pop_front()?.date else panic("a day was being coded")
  @bodies.extend(@builder.add(date, @key_for(date)?.position, coded))
  @key_days.retain((other, _) => other.period >= family_of(date).period)
}

// Fails with the earliest duplicate that no job has come to yet.
pub fn Packer.check_unsorted(self) {
  for draft in @unsorted { _ = draft.finish() }
}

pub data NoTrips {}

pub fn Packer.finish(take self) -> List<u8> {
  // An archive has at least one day, and so at least one trip.
  claim if succeeds {
    any Index.encode(index) returned front { index.entries.size > 0 and result.starts_with(front) }
  }

  var archive = @into_archive()
  if archive.index.entries.is_empty() { fail NoTrips {} }
  archive.bodies.replace_range(0, 0, archive.index.encode())
  archive.bodies
}

// Unlike `finish`, it may give an archive that has no days.
pub fn Packer.into_archive(take self) -> Archive {
  // The first round sorts the last days, and the second codes whatever is left.
  for at_once in [cores.count(), 1] { @run_jobs(at_once) }
  Archive { index: @builder.finish(), bodies: @bodies }
}
