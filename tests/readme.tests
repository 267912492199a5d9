// README.md shows these answers, so change it if they change.
import erosion { Ledger, Survey, Terrain }

test "the example gives the answers that README.md shows" {
  var terrain = Terrain.new(Survey {
    width: 5,
    heights: [
      9000, 8000, 7000, 8000, 9000,
      8000, 6000, 1000, 6000, 8000,
      7000, 5000, 4000, 5000, 7000,
      6000, 3000, 2000, 3000, 6000,
    ],
    open_edges: [:south],
    fixed: [12],
  })

  terrain.age(5)
  expect terrain.heights() == [
    8601, 7571, 6507, 7567, 8590,
    7605, 5762, 3628, 5810, 7605,
    6597, 4982, 4000, 4974, 6603,
    5612, 3322, 2253, 3349, 5635,
  ]
  expect terrain.ledger() == Ledger { removed: 4979, deposited: 3552, carried_off: 1427 }

  waters = terrain.waters()
  expect waters.lakes().map(lake => (lake.level, lake.cells)) == [(4000, [7])]
  expect waters.basins().map(basin => (basin.cells.size, basin.outlet)) == [(20, 17)]
  expect waters.rivers(min_flow: 200).map(stretch => (stretch.cells, stretch.sources))
    == [([17], 6), ([7, 12], 2), ([6], 1), ([8], 1), ([11], 1), ([13], 1), ([16], 1), ([18], 1)]

  terrain.raise(:everywhere(500))
  terrain.age(5)
  expect terrain.ledger()
    == Ledger { removed: 8591, deposited: 4868, carried_off: 3723, raised: 9500 }
}
