import erosion { Edge, Ledger, Survey, Terrain }
import ./maps { Sketch, aged, all_cells, is_on_open_edge, no_creep, row, sea_of }

test "each sea cell takes up to half of its depth, and the rest is carried off" {
  terrain = aged(row([10_000, -100, -60, -7, -500], sea_level: 0), 1, no_creep)
  expect terrain.heights() == [9901, -50, -30, -3, -500]
  expect terrain.ledger() == Ledger { removed: 99, deposited: 84, carried_off: 15 }
}

test "a load passes over fixed seabed" {
  terrain = aged(row([10_000, -100, -60, -7, -500], sea_level: 0, fixed: [1]), 1, no_creep)
  expect terrain.heights() == [9901, -100, -30, -3, -500]
  expect terrain.ledger() == Ledger { removed: 99, deposited: 34, carried_off: 65 }
}

test "a delta moves the mouth" {
  var terrain = Terrain.new(row([11_000, 999, 900, 500], sea_level: 1000))
  expect terrain.waters().sea() == [1, 2, 3]
  expect terrain.waters().basins().map(basin => basin.outlet) == [0]

  terrain.age(1, no_creep)
  expect terrain.heights() == [10_901, 1000, 950, 500]
  expect terrain.ledger() == Ledger { removed: 99, deposited: 51, carried_off: 48 }
  expect terrain.waters().sea() == [2, 3]
  expect terrain.waters().basins().map(basin => basin.outlet) == [1]
}

test "a cliff wears by its height above the sea, however deep that is" {
  terrain = aged(row([10_000, -5000, -9000, -9000], sea_level: 0), 1)
  expect terrain.heights() == [10_000 - 297 - 96, -4607, -9000, -9000]
  expect terrain.ledger() == Ledger { removed: 393, deposited: 393, carried_off: 0 }
}

// A load of 99 enters a channel at each of cells 1 and 4.
test "loads that meet share the room that a sea cell has in one step" {
  wall = 20_000
  survey = Survey {
    width: 3,
    heights: [10_000, -20, wall, 10_000, -40, wall, wall, -60, wall, wall, -80, wall],
    open_edges: [:south],
    fixed: [2, 5, 6, 8, 9, 11],
    sea_level: 0,
  }

  terrain = aged(survey, 1, no_creep)
  expect [1, 4, 7, 10].map(cell => terrain.heights()[cell]) == [-10, -20, -30, -80]
  expect terrain.ledger() == Ledger { removed: 198, deposited: 60, carried_off: 138 }
}

// A load of 99 enters at cell 4, which takes 50. Cells 3, 5 and 7 are equally near to that.
test "a fan's tie goes to the deeper cell, and then to the lower number" {
  (east, west_after, east_after) = each((-120, -100, -71), (-100, -51, -100))
  survey = Survey {
    width: 3,
    heights: [20_000, 10_000, 20_000, -100, -100, east, -10, -10, -10, -500, -500, -500],
    open_edges: [:south],
    fixed: [0, 2],
    sea_level: 0,
  }

  terrain = aged(survey, 1, no_creep)
  expect terrain.heights()[..6] == [20_000, 9901, 20_000, west_after, -50, east_after]
  expect terrain.heights()[6..] == survey.heights[6..]
  expect terrain.ledger() == Ledger { removed: 99, deposited: 99, carried_off: 0 }
}

test "water raises the seabed at most halfway, and not at all on an open edge" (sketch: Sketch) {
  survey = sketch.coast()
  level = survey.sea_level else panic("a coast has a sea level")
  heights = aged(survey, 1, no_creep).heights()
  for cell in sea_of(survey) {
    room = if is_on_open_edge(survey, cell) {
      0
    } else {
      (level - survey.heights[cell]).ceil_div(2)
    }

    expect 0 <= heights[cell] - survey.heights[cell] <= room
  }
}

const side = 41

// How far a cell is along a straight coast from its middle, and how far out to sea.
fn off_the_coast(facing: Edge, cell: Int) -> (Int, Int) {
  (x, y) = (cell % side, cell / side)
  (along, out) = match facing {
    :north => (x, side - 1 - y)
    :east => (y, x)
    :south => (x, y)
    :west => (y, side - 1 - x)
  }

  (along - side / 2, out - 7)
}

// One river runs down a valley to a level seabed.
fn river_mouth(facing: Edge, depth: Int) -> Survey {
  places = List.filled_by(side * side, cell => off_the_coast(facing, cell))
  Survey {
    width: side,
    heights: places.map(((along, out)) => {
      if out > 0 { -depth } else { (1 - out) * 300 + along.abs() * 20 }
    }),
    open_edges: [facing],
    rainfall: :per_cell(places.map(place => if place == (0, -7) { 10_000 } else { 0 })),
    sea_level: 0,
  }
}

test "a delta spreads along the coast, whichever way that faces and however shallow the sea" {
  (facing, (depth, steps)) = (each(Edge.all), each((1, 1), (4, 4), (30, 40)))
  survey = river_mouth(facing, depth)
  heights = aged(survey, steps).heights()
  delta = all_cells(survey)
    .filter(cell => survey.heights[cell] < 0 <= heights[cell])
    .map(cell => off_the_coast(facing, cell))

  reach = delta.map(((_, out)) => out).max() else 0
  expect reach >= 5 and delta.size >= reach * reach
  expect delta.has((-reach / 2, 1)) and delta.has((reach / 2, 1))
}
