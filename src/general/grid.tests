test "a grid has the stations with trips, and the busiest come last" {
  cells = [
    Cell { origin: 0, destination: 1, trips: 9 },
    Cell { origin: 0, destination: 2, trips: 1 },
    Cell { origin: 2, destination: 1, trips: 3 },
  ]
  table = Table(8, cells)
  grid = Grid(Totals.of(table, 3))
  expect grid.rows.stations == [2, 0] and grid.rows.totals == [3, 10]
  expect grid.columns.stations == [2, 1] and grid.columns.totals == [1, 12]
  expect grid.counts_of(table) == [0, 3, 1, 9]
  expect grid.cell(1, 1, 9) == cells[0]
}

test "estimates meet the totals and keep the pairings" {
  grid = Grid(Totals { origins: [40, 60], destinations: [30, 70] })
  cells = grid.estimates([2.0, 1.0, 1.0, 2.0])
  expect (cells[0] + cells[1] - 40.0).abs() < 0.5 and (cells[0] + cells[2] - 30.0).abs() < 0.5
  expect (cells[0] * cells[3] / (cells[1] * cells[2]) - 4.0).abs() < 0.001
}
