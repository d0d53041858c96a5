// Decodes days on other threads, which report to the thread that prints them.

import cores
import queue
import ./body
import ./coders { Key }
import ./compact
import ./day { Day }
import ./index { Entry, Unreadable }

// An urgent job sends its tables as it decodes them, so that they can be printed meanwhile.
pub data Job { position: Size, entry: Entry, bytes: List<u8>, key: Frozen<Key>?, is_urgent: Bool }

pub type Decoded = key(Frozen<Key>) | day(Frozen<Day>) | damaged(Unreadable)

// An urgent job sends either all of its tables, after its stations, or else none of them.
pub type News = stations(List<Text>) | table(Frozen<compact.Table>) | done(position: Size, Decoded)

pub locked port Crew = cores.Crew<Job>
pub locked port Inbox = queue.Queue<News> { handle }

fn inbox(take request: queue.Request<News>) -> queue.Response<News> { Inbox.handle(request) }

// It never fills up, so a job can run on the printing thread if the system refuses it another.
pub fn new_inbox() -> queue.Queue<News> { queue.Queue<News>.new(1 << 20) }

// `known` is the index's stations.
pub fn Job.start(self, known: [Text]) {
  if not Crew.start(self) { @run(known) }
}

pub fn Job.run(self, known: [Text]) {
  send(:done(@position, @decode(known) catch reason { Decoded.damaged(reason) }))
}

fn Job.decode(self, known: [Text]) -> Decoded {
  var is_first = true
  restored = body.decode(@bytes, @entry, @key?.value, known, (stations, table) => {
    if not @is_urgent { return }
    if replace(edit is_first, false) { send(:stations(stations)) }
    send(:table(Frozen.of(table)))
  })

  if @key is none { :key(Frozen.of(Key(restored.day))) } else { :day(Frozen.of(restored.day)) }
}

// This only fails once the printing has, and then nobody is listening.
fn send(take news: News) { _ = queue.put(inbox, news) }

// A job has to be under way.
pub fn receive() -> News {
  :ok(news) = take queue.pop(inbox) else panic("nothing closes the inbox or cancels its reader")
  news
}
