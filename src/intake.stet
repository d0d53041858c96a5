// Reads an input into a packer. It goes in rounds, in which the cores share the next few pieces of
// the input and the days that earlier rounds completed.

import cores
import ./input/gatherer { Gatherer }
import ./input/pieces { Input, Piece }
import ./input/scanner { Scanned }
import ./packer { Done, PackingJob, Packer }

type Work = pack(PackingJob) | scan(Piece)
type Finished = packed(Done) | scanned(Scanned)

// Reads standard input if there's no path. The last day is left open, since the next input may add
// to it.
pub fn read(path: Path?, edit gatherer: Gatherer, edit packer: Packer) {
  read_in_rounds(pieces.open(path), edit gatherer, edit packer) catch failure {
    // A duplicate in an earlier day is the first thing to report.
    hand_over(edit gatherer, edit packer)
    packer.check_unsorted()
    fail failure
  }
}

fn read_in_rounds(take input: Input, edit gatherer: Gatherer, edit packer: Packer) {
  file = take input.file
  loop {
    batch = input.cutter.next_batch()
    if batch.is_empty() { return }

    // The pieces go last, since they're short enough to even out the cores.
    var round = packer.jobs(cores.count()).map(job => Work.pack(job))
    for piece in take batch { round.push(:scan(piece)) }
    results = cores.map(round, work => match work {
      :pack(job) => Finished.packed(packer.run(job))
      :scan(piece) => Finished.scanned(piece.scan(file))
    })

    for result in take results {
      match take result {
        :packed(done) => packer.accept(done)
        :scanned(piece) => gatherer.add(piece)
      }
    }

    hand_over(edit gatherer, edit packer)
  }
}

pub fn hand_over(edit gatherer: Gatherer, edit packer: Packer) {
  for draft in take gatherer.ended.take() { packer.add(draft) }
}
