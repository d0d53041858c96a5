import random
import ../day
import ../samples { blended, each_small_table, table_of }
import ./history { Visits }

// The model knows nothing of bounds. It keeps the tables that have the same totals, and that agree
// with all that's been coded. A step is needed only if they differ in what it says.
test "a step is taken exactly if the totals leave it open, in every table of up to 6 trips" {
  set_time_limit(120s)
  seen = each([0, 0, 0, 0, 0, 0, 0, 0, 0], [1, 0, 1, 0, 0, 1, 0, 0, 0], [1, 1, 1, 0, 1, 1, 0, 0, 1])
  var memory = Memory(Familiar(3))
  memory.familiar.report(Table.from_wide(table_of(seen), 3).rows)
  each_small_table((own, all_rivals) => {
    table = Table.from_wide(table_of(own), 3)
    var walk = Walk<lanes>(memory, table.totals), rivals = copy all_rivals
    for origin, total in table.totals.origins {
      if total == 0 { continue }
      walk.start_row(u16(origin), total, [])
      var ahead = List.filled_by(3, column => (walk.position_of(u16(column)), origin * 3 + column))
      ahead.sort()
      while ahead.find_last_where(((_, at)) => own[at] > 0) is some(next) {
        (position, at) = ahead[next]
        size = rivals.size
        rivals.retain(rival => ahead.find_last_where(((_, other)) => rival[other] > 0) == next)
        var open = Int(rivals.size < size), steps = List<Step>()
        for count in 1..=own[at] {
          open += Int(
            rivals.any(rival => rival[at] == count) and rivals.any(rival => rival[at] > count)
          )
        }

        plan_cell(position, u32(own[at]), edit walk, edit steps)
        expect steps.size == open
        rivals.retain(rival => rival[at] == own[at])
        ahead.truncate(next)
      }
    }
  })
}

// This goes by real bytes, and by what the decoder finds in them, so it doesn't rely on the prices.
test "no permitted option would have been written in fewer bytes" (seed: u32) {
  var rng = random.new(seed), model = Model(12), today = List<Table>()
  pattern = List.filled_by(12 * 12, _ => rng.below(60))
  visits = Visits(12)
  for hour in [7, 8, 12, 17, 18] {
    cells = blended(hour, pattern, edit rng).cells
      .map(each => day.Cell { ..each, trips: each.trips / 50 })
    table = Table.from_wide(day.Table(hour, cells.filter(each => each.trips > 0)), 12)
    history = History { key_day: [], today, visits }
    options = history.options(hour)
    var walk = Walk<lanes>(model.memory, table.totals), encoder = Encoder.new()
    model.write(table, options, history, edit encoder)
    bytes = encoder.finish()
    var decoder = Decoder.new(bytes)
    chosen = read_uniform(options.size - 1, edit decoder)

    steps = plan(table, loans(options, history, model.reversed), edit walk)
    sizes = List.filled_by(options.size, lane => {
      var out = Encoder.new()
      write_steps(steps, lane, edit out)
      out.finish().size
    })

    expect sizes[chosen] == sizes.min()
    today.push(table)
  }
}
