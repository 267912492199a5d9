import erosion { Basin, Edge, Habits, Ledger, Problem, Stretch, Survey, Terrain }

fn square() -> Survey { Survey { width: 2, heights: [1, 2, 3, 4] } }

test "a new terrain has the heights that it was given" (heights: List<i32>, last: i32) {
  numbers = heights.map(height => Int(height)) + [Int(last)]
  expect Terrain.new(Survey { width: 1, heights: numbers }).heights() == numbers
}

test "the defaults are those that README.md gives" {
  expect Habits {} == Habits { creep: 30, settling: 50, sediment_hardness: 50 }
  expect square() == Survey {
    ..square(),
    open_edges: [:north, :east, :south, :west],
    hardness: :everywhere(100),
    rainfall: :everywhere(100),
    fixed: [],
    sea_level: none,
  }
}

test "a map has to be a rectangle with a way out" {
  expect Terrain.new(Survey { ..square(), heights: [] }) fails :no_cells
  expect Terrain.new(Survey { ..square(), width: each(0, -2) }) fails :no_cells
  expect Terrain.new(Survey { ..square(), width: each(3, 5, Int.max_value()) }) fails :uneven_rows
  expect Terrain.new(Survey { ..square(), open_edges: [] }) fails :no_open_edge
}

test "a map of one cell doesn't age, and is its own basin and river" {
  var terrain = Terrain.new(Survey { width: 1, heights: [42] })
  terrain.age(10)
  expect terrain.heights() == [42]
  expect terrain.ledger() == Ledger { removed: 0, deposited: 0, carried_off: 0 }

  waters = terrain.waters()
  expect waters.lakes().is_empty() and waters.basins() == [Basin { outlet: 0, cells: [0] }]
  expect waters.rivers(min_flow: 100)
    == [Stretch { cells: [0], joins: none, sources: 1, order: 1, flow: 100 }]
}

test "a height has to fit in 32 bits" {
  height = each(1 << 31, -(1 << 31) - 1)
  expect Terrain.new(Survey { width: 2, heights: [0, height] }) fails :height_out_of_range(1)
}

test "a sea level has to fit in 32 bits" {
  (fits, too_far) = each((2_147_483_647, 2_147_483_648), (-2_147_483_648, -2_147_483_649))
  survey = Survey { width: 3, heights: [30, 20, 10], open_edges: [:east] }
  _ = Terrain.new(Survey { ..survey, sea_level: fits })
  expect Terrain.new(Survey { ..survey, sea_level: too_far }) fails :sea_level_out_of_range
  expect "{Problem.sea_level_out_of_range}" == "the sea level doesn't fit in 32 bits"
}

test "a layer needs one number for each cell" {
  expect Terrain.new(Survey { ..square(), hardness: :per_cell([1, 2, 3]) }) fails :wrong_layer_size(
    :hardness
  )
  expect Terrain.new(Survey {
    ..square(),
    rainfall: :per_cell([1, 2, 3, 4, 5]),
  }) fails :wrong_layer_size(:rainfall)
}

test "a layer's numbers are from 0 to 65,535" {
  _ = Terrain.new(Survey { ..square(), hardness: :everywhere(0), rainfall: :everywhere(65_535) })
  bad = each(-1, 65_536)
  expect Terrain.new(Survey { ..square(), hardness: :everywhere(bad) }) fails :layer_out_of_range(
    :hardness,
    0,
  )
  expect Terrain.new(Survey {
    ..square(),
    rainfall: :per_cell([0, 0, bad, 0]),
  }) fails :layer_out_of_range(:rainfall, 2)
}

test "a fixed cell has to be on the map" {
  expect Terrain.new(Survey { ..square(), fixed: [0, 4] }) fails :no_such_fixed_cell(4)
  expect Terrain.new(Survey { ..square(), fixed: [-1] }) fails :no_such_fixed_cell(-1)
}

test "a problem says which cell is at fault" {
  expect "{Problem.layer_out_of_range(:rainfall, 7)}"
    == "the rainfall of cell 7 isn't from 0 to 65535"
}

// A caller may well list an edge, or a fixed cell, once for each cell of a coast.
test "repeats in a survey's lists change nothing, and don't slow the aging" {
  heights = List.filled_by(200 * 200, cell => if cell % 7 == 0 { 1000 } else { 0 })
  once = Survey { width: 200, heights, open_edges: [:south], fixed: [7] }
  repeated = Survey {
    ..once,
    open_edges: List.filled(1_000_000, Edge.south),
    fixed: List.filled(1_000_000, 7),
  }

  var expected = Terrain.new(once), terrain = Terrain.new(repeated)
  expected.age(2)
  terrain.age(2)
  expect terrain.heights() == expected.heights()
}
