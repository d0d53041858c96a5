import ../day { Cell }
import ./grid { Totals }

test "every pair starts out ordinary, and one with trips stands out in both directions" {
  grid = Grid(Totals { origins: [1, 1], destinations: [1, 1] })
  var background = Background(2)
  expect background.pairings(grid) == [1.0, 1.0, 1.0, 1.0]

  background.add(Table(8, [Cell { origin: 0, destination: 1, trips: 500 }]))
  expect background.pairings(grid).map(weight => weight.round()) == [0.0, 2.0, 2.0, 0.0]
}
