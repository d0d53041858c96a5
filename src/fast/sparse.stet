// Codes the cells of tables in which most pairs are empty, in time that follows the trips.
//
// A table has the option that predicts its cells. Then each cell that has trips takes one step to
// pass the empty ones before it, and one for each trip that its bounds leave in doubt.

import cpu/simd512
import ../compact { Cell, Rows, Table, Totals, cell, destination_of, trips_of }
import ../lenders { Lender }
import ../range_coder { Corrupt, Decoder, Encoder, Share, Sink }
import ../uniform { read_uniform, write_uniform }
import ./familiar { Familiar }
import ./history { History, cheapest }
import ./row_walk { MarkedRows, Memory, Span, Stop, Walk, all_points, escape_point }

// There's a lane for every option.
const lanes = 8

// What both the encoder and the decoder know before each table. `reversed` saves turning a lender
// around again.
pub type Model { memory: Memory, reversed: Map<Lender, Rows> = Map() }

pub fn Model.new(stations: Size) -> Model { Model { memory: Memory(Familiar(stations)) } }

pub fn Model.add_key_table(edit self, table: Table) { @memory.familiar.report(table.rows) }

pub fn Model.write(
  edit self,
  table: Table,
  options: [Lender?],
  history: History,
  edit encoder: Encoder,
) {
  @turn_around(options, history)
  var walk = Walk<lanes>(@take_memory(), table.totals)
  steps = plan(table, marked_rows(options, history, @reversed), edit walk) catch _ {
    panic("a table's cells fit its totals")
  }

  @memory = walk.finish()
  chosen = cheapest(costs(steps)[..options.size])
  write_uniform(chosen, options.size - 1, edit encoder)
  write_steps(steps, chosen, edit encoder)
}

pub fn Model.read(
  edit self,
  totals: Totals,
  options: [Lender?],
  history: History,
  edit decoder: Decoder,
) -> (Rows, Lender?) {
  option = options[read_uniform(options.size - 1, edit decoder)]
  @turn_around([option], history)
  var walk = Walk<1>(@take_memory(), totals)
  rows = read_rows(totals, marked_rows([option], history, @reversed), edit walk, edit decoder)
  @memory = walk.finish()
  (rows, option)
}

fn Model.take_memory(edit self) -> Memory { replace(edit @memory, Memory(Familiar(0))) }

fn Model.turn_around(edit self, options: [Lender?], history: History) {
  for option in options {
    if option is some(lender) and lender is :reversed(_) and not @reversed.has(lender) {
      @reversed[lender] = history.find(lender).rows.reversed()
    }
  }
}

fn marked_rows(
  options: [Lender?],
  history: History,
  reversed: Map<Lender, Rows>,
) -> List<MarkedRows> {
  var all = List<MarkedRows>()
  for lane, option in options {
    lender = option else continue
    all.push(MarkedRows {
      mark: u32(1) << lane,
      rows: reversed.get(lender) else history.find(lender).rows,
    })
  }

  all
}

// A coding step, with its points under each option. A move that's too unlikely to get any is coded
// as an escape, and then as its position out of those before the cursor.
data Step { starts: [u32; lanes], ends: [u32; lanes], position: u32 = 0, cursor: u32 = 1 }

simd fn plan(table: Table, lent: [MarkedRows], edit walk: Walk<lanes>) -> List<Step> {
  simd512.enable()
  var steps = List<Step>(), targets = List<u64>()
  steps.reserve(table.rows.cells.size + table.totals.trips)
  for origin, total in table.totals.origins {
    if total == 0 { continue }
    walk.start_row(u16(origin), total, lent)
    targets.clear()
    for each in table.rows.from(origin) {
      targets.push((u64(walk.position_of(destination_of(each))) << 16) | u64(trips_of(each)))
    }

    targets.sort()
    for target in reverse targets {
      plan_cell(u32(target >> 16), u16.wrap(target), edit walk, edit steps)
    }
  }

  steps
}

inline fn plan_cell(position: u32, trips: u32, edit walk: Walk<lanes>, edit steps: List<Step>) {
  // It takes a step for the position only if there's a choice, and one for each trip that's in
  // doubt.
  spec start = old walk
  spec least = max(start.row_left - start.space_before(position), 1)
  spec most = min(Int(start.row_left), start.space_at(position))
  spec fits = start.knows_its_room() and position < start.cursor and least <= trips <= most
  claim if fits {
    succeeds
      and steps.size - (old steps).size
        == Int(start.has_choice()) + trips - least + Int(trips < most)
  }

  span = walk.span_of(position)
  if walk.forced_position() is none {
    (starts, ends) = (walk.points_within(span.start), walk.points_within(span.end))
    steps.push(Step { starts, ends, position, cursor: walk.cursor })
  }

  spec steps_to_place = steps.size
  stop = walk.move_to(span)
  prove if fits { stop.low == least and stop.high == most }
  for count in stop.low..min(trips + 1, stop.high) {
    invariant steps.size == steps_to_place + count - stop.low

    points = walk.points_for_more(stop, count)
    if count < trips {
      steps.push(Step { starts: [0; lanes], ends: points })
    } else {
      steps.push(Step { starts: points, ends: [all_points; lanes] })
    }

    walk.learn_more(stop, count, count < trips)
  }

  walk.remove(stop.column, trips)
}

// Returns what each option's steps cost, in thousandths of a bit.
simd fn costs(steps: [Step]) -> List<Int> {
  var bits = [0.0; lanes]
  for some_steps in steps.chunks(16) {
    var chances = [1.0; lanes]
    for step in some_steps {
      for lane in 0..lanes {
        points = max(F64(step.ends[lane]) - F64(step.starts[lane]), 1.0 / F64(step.cursor))
        chances[lane] *= points / F64(all_points)
      }
    }

    for lane in 0..lanes { bits[lane] -= chances[lane].log2() }
  }

  bits.map(cost => (cost * 1000.0).round().to_int() else panic("every chance is positive"))
}

fn write_steps<S: Sink>(steps: [Step], lane: Int, edit sink: S) {
  for step in steps {
    if step.starts[lane] < step.ends[lane] {
      sink.put(share(step.starts[lane], step.ends[lane]))
    } else {
      sink.put(share(escape_point, all_points))
      write_uniform(step.position, step.cursor - 1, edit sink)
    }
  }
}

inline fn share(start: Int, end: Int) -> Share { Share { start, end, total: all_points } }

simd fn read_rows(
  totals: Totals,
  lent: [MarkedRows],
  edit walk: Walk<1>,
  edit decoder: Decoder,
) -> Rows {
  simd512.enable()
  var starts: List<u32> = [0], cells = List<Cell>()
  starts.reserve_exact(totals.origins.size)
  cells.reserve_exact(totals.trips)
  for origin, total in totals.origins {
    first = cells.size
    if total > 0 { walk.start_row(u16(origin), total, lent) }
    while walk.row_left > 0 {
      forced = walk.forced_position().map(position => walk.span_of(position))
      stop = walk.move_to(forced else read_position(walk, edit decoder))
      trips = read_count(stop, edit walk, edit decoder)
      cells.push(cell(stop.column, u16.of(trips) else fail Corrupt {}))
      walk.remove(stop.column, trips)
    }

    cells[first..].sort()
    starts.push(u32(cells.size))
  }

  Rows { starts, cells }
}

inline fn read_position(walk: Walk<1>, edit decoder: Decoder) -> Span<1> {
  point = decoder.peek(all_points)
  if point == escape_point {
    decoder.advance(share(escape_point, all_points))
    return walk.span_of(u32(read_uniform(walk.cursor - 1, edit decoder)))
  }

  var position = min(walk.guess(point), walk.cursor - 1)
  loop {
    span = walk.span_of(position)
    (start, end) = (walk.points_within(span.start)[0], walk.points_within(span.end)[0])
    if start <= point < end {
      decoder.advance(share(start, end))
      return span
    }

    if point < start { position -= 1 } else { position += 1 }
  }
}

inline fn read_count(stop: Stop<1>, edit walk: Walk<1>, edit decoder: Decoder) -> u32 {
  // Even damaged bytes can't give a count that the totals rule out.
  claim if succeeds and stop.low <= stop.high { stop.low <= result <= stop.high }
  claim if stop.low == stop.high { succeeds and identical(decoder, old decoder) }

  for count in stop.low..stop.high {
    points = walk.points_for_more(stop, count)[0]
    has_more = decoder.is_before(points, all_points)
    decoder.advance(if has_more { share(0, points) } else { share(points, all_points) })
    walk.learn_more(stop, count, has_more)
    if not has_more { return count }
  }

  stop.high
}
