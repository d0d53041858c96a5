import ../compact { Table }
import ../samples

test "a pair is listed once at each end, however often it's seen" {
  table = Table.from_wide(samples.table_of([0, 5, 0, 1, 0, 0, 2, 0, 0]), 3)
  var familiar = Familiar(3)
  for _ in 0..2 { familiar.report(table.rows.value) }
  for station in u16(0)..3 {
    var slots = Map<u16, u32>()
    familiar.admit_reported(station, (partner, free) => slots.get_or_insert(partner, free))
  }

  familiar.introduce(1, 1)
  familiar.see_again(2, 0)
  expect familiar.partners == [[cell(1, 4), cell(2, 2)], [cell(0, 4), cell(1, 1)], [cell(0, 3)]]
}
