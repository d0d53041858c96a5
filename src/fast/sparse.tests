import random
import ../day
import ../rivals { Puzzle }
import ../samples { blended, blended_key_day, each_small_table, permitted_by_hour, table_of }
import ./history { Visits }

// The model knows nothing of bounds. It keeps the tables that have the same totals, and that agree
// with all that's been coded. A step is needed only if they differ in what it says.
test "a step is taken exactly if the totals leave it open, in every table of up to 6 trips" {
  set_time_limit(120s)
  seen = each([0, 0, 0, 0, 0, 0, 0, 0, 0], [1, 0, 1, 0, 0, 1, 0, 0, 0], [1, 1, 1, 0, 1, 1, 0, 0, 1])
  var memory = Memory(Familiar(3))
  memory.familiar.report(Table.from_wide(table_of(seen), 3).rows)
  each_small_table((own, all_rivals) => {
    table = Table.from_wide(table_of(own), 3)
    var walk = Walk<lanes>(memory, table.totals), rivals = copy all_rivals
    for origin, total in table.totals.origins {
      if total == 0 { continue }
      walk.start_row(u16(origin), total, [])
      var ahead = List.filled_by(3, column => (walk.position_of(u16(column)), origin * 3 + column))
      ahead.sort()
      while ahead.find_last_where(((_, at)) => own[at] > 0) is some(next) {
        (position, at) = ahead[next]
        size = rivals.size
        rivals.retain(rival => ahead.find_last_where(((_, other)) => rival[other] > 0) == next)
        var open = Int(rivals.size < size), steps = List<Step>()
        for count in 1..=own[at] {
          open += Int(
            rivals.any(rival => rival[at] == count) and rivals.any(rival => rival[at] > count)
          )
        }

        plan_cell(position, u32(own[at]), edit walk, edit steps)
        expect steps.size == open
        rivals.retain(rival => rival[at] == own[at])
        ahead.truncate(next)
      }
    }
  })
}

// Returns how many steps it takes to say that the next trips are in this cell, and how many they
// are.
fn steps_needed(edit puzzle: Puzzle, skipped: [Int], at: Int) -> Int {
  is_place_open = skipped.any(other => puzzle.can_change(other, 1)) or puzzle.least(at) == 0
  for other in skipped { puzzle.is_known[other] = true }
  steps = Int(is_place_open)
    + puzzle.counts[at]
    - max(puzzle.least(at), 1)
    + Int(puzzle.can_change(at, 1))
  puzzle.is_known[at] = true
  steps
}

test "a step is taken exactly if the totals leave it open, in one to three blocks of columns" {
  var rng = random.new(each(0..8))
  stations = each(31, 32, 33, 70)
  var memory = Memory(Familiar(stations))
  memory.familiar.report(Table.from_wide(Puzzle.uneven(stations, edit rng).table(), stations).rows)
  var puzzle = Puzzle.uneven(stations, edit rng)
  totals = Table.from_wide(puzzle.table(), stations).totals
  var walk = Walk<lanes>(memory, totals)
  for origin, total in totals.origins {
    if total > 0 { walk.start_row(u16(origin), total, []) }
    var ahead = List.filled_by(
      stations,
      column => (walk.position_of(u16(column)), origin * stations + column),
    )
    ahead.sort()
    while ahead.find_last_where(((_, at)) => puzzle.counts[at] > 0) is some(next) {
      (position, at) = ahead[next]
      var steps = List<Step>()
      plan_cell(position, u32(puzzle.counts[at]), edit walk, edit steps)
      needed = steps_needed(edit puzzle, ahead[next + 1..].map(other => other.1), at)
      expect steps.size == needed
      ahead.truncate(next)
    }

    for (_, at) in ahead { puzzle.is_known[at] = true }
  }
}

fn thinned(table: day.Table) -> Table {
  cells = table.cells.map(each => day.Cell { ..each, trips: each.trips / 50 })
  Table.from_wide(day.Table(table.hour, cells.filter(each => each.trips > 0)), 12)
}

// This goes by real bytes, and by what the decoder finds in them, so it doesn't rely on the prices.
test "no permitted option would have been written in fewer bytes" (seed: u32) {
  var rng = random.new(seed), model = Model(12), today = List<Table>()
  pattern = List.filled_by(12 * 12, _ => rng.below(60))
  visits = Visits(12)
  has_key_day = each(false, true)
  key_day = blended_key_day(has_key_day, pattern, edit rng).map(table => thinned(table))
  for table in key_day { model.add_key_table(table) }
  for (hour, permitted) in permitted_by_hour(has_key_day) {
    table = thinned(blended(hour, pattern, edit rng))
    history = History { key_day, today, visits }
    options = history.options(hour)
    expect Set.of(options) == Set.of(permitted)
    var walk = Walk<lanes>(model.memory, table.totals), encoder = Encoder.new()
    model.write(table, options, history, edit encoder)
    bytes = encoder.finish()
    var decoder = Decoder.new(bytes)
    chosen = read_uniform(options.size - 1, edit decoder)

    steps = plan(table, marked_rows(options, history, model.reversed), edit walk)
    sizes = List.filled_by(options.size, lane => {
      var out = Encoder.new()
      write_steps(steps, lane, edit out)
      out.finish().size
    })

    expect sizes[chosen] == sizes.min()
    today.push(table)
  }
}
