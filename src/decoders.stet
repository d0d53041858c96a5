// Decodes days on other threads, which report to the thread that prints them.

import cores
import io
import queue { Queue, Request, Response }
import time { Date }
import ./body
import ./compact { Table }
import ./day { Day }
import ./index { Entry, Unreadable }

// Most jobs wait for their key day, and report when they're done. One that the printer is already
// waiting for `goes_now`, and passes it each table. To restore the first day sooner, its key day
// `leads`, and passes its own tables to that day's job.
pub data DecodingJob { position: Size, entry: Entry, bytes: List<u8>, key: Key, role: Role }
pub type Key = not_needed | ready(Frozen<Day>) | from_leader(Date)
pub type Role = leads | goes_now | goes_later

pub type Decoded = day(Frozen<Day>) | damaged(Unreadable) | unread(io.Error)

// A job sends either all of its tables, after its stations, or else none of them.
pub type News = stations(position: Size, List<Text>) | table(Table) | done(position: Size, Decoded)

pub locked port Crew = cores.Crew<DecodingJob>
pub locked port ForPrinter = Queue<News> { handle }
pub locked port FromLeader = Queue<News> { handle }

fn for_printer(take request: Request<News>) -> Response<News> { ForPrinter.handle(request) }
fn from_leader(take request: Request<News>) -> Response<News> { FromLeader.handle(request) }

// It never fills up, so a job can run on the printing thread if the system refuses it another.
pub fn new_queue() -> Queue<News> { Queue<News>.new(1 << 20) }

// `known` is the index's stations.
pub fn DecodingJob.start(self, known: [Text]) {
  if not Crew.start(self) { @run(known) }
}

// Sending only fails once the printing has, and then nobody is listening.
pub fn DecodingJob.run(self, known: [Text]) {
  decoded = Decoded.day(Frozen.of(@decode(known))) catch reason { Decoded.damaged(reason) }
  if @role == :leads { _ = queue.put(from_leader, :done(@position, decoded)) }
  _ = queue.put(for_printer, :done(@position, decoded))
}

fn DecodingJob.send_early(self, take news: News) {
  _ = if @role == :leads { queue.put(from_leader, news) } else { queue.put(for_printer, news) }
}

fn DecodingJob.decode(self, known: [Text]) -> Day {
  match @key {
    :not_needed => @decode_with(none, known, () => none)
    :ready(day) => @decode_with(day.value, known, () => none)
    :from_leader(date) => @follow_leader(date, known)
  }
}

// The key day is still being decoded. So this starts with just its stations, which the coder needs
// in order to match them with this day's, and waits for each of its tables as that's asked for.
fn DecodingJob.follow_leader(self, key_date: Date, known: [Text]) -> Day {
  // A leader that has no tables has nothing to lend.
  :stations(_, stations) = @hear_leader() else return @decode_with(none, known, () => none)
  key_so_far = Day { date: key_date, stations, tables: :compact([]) }
  var is_done = false
  @decode_with(key_so_far, known, () => {
    if not is_done and @hear_leader() is :table(table) { return table }
    is_done = true
    none
  })
}

fn DecodingJob.decode_with<E>(
  self,
  key: read Day?,
  known: [Text],
  more_of_key: fn() -> Table? fails E,
) -> Day {
  var is_first = true
  restored = body.decode_by_table(@bytes, @entry, key, known, more_of_key, (stations, table) => {
    if @role == :goes_later { return }
    if replace(edit is_first, false) { @send_early(:stations(@position, stations)) }
    @send_early(:table(table))
  })

  restored.day
}

// Fails if the leader has, or if the printing has and so the wait is canceled.
fn DecodingJob.hear_leader(self) -> News {
  :ok(news) = take queue.pop(from_leader) else fail Unreadable.bad_day(@entry.date)
  if news is :done(_, :damaged(reason)) { fail reason }
  news
}

pub data Canceled {}

// A job has to be under way.
pub fn receive() -> News {
  :ok(news) = take queue.pop(for_printer) else fail Canceled {}
  news
}
