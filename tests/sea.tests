import erosion { Basin, Habits, Lake, Ledger, Stretch, Survey, Terrain }
import ./maps { Sketch, aged, all_cells, row, sea_of }

type Steps = Int where 1 <= it <= 20

fn coast_with_a_hollow() -> Survey { row([500, -40, 300, 0, -10, -90, -20], sea_level: 0) }

// The low cell in the middle only touches the open edge at its south-east corner.
fn cove(corner: Int) -> Survey {
  heights: List<Int> = [90, 90, 90, 90, -5, 90, 90, 90, corner]
  Survey { width: 3, heights, open_edges: [:south], sea_level: 0 }
}

test "the sea is the low ground that's joined to an open edge" (sketch: Sketch) {
  survey = sketch.coast()
  waters = Terrain.new(survey).waters()
  expect waters.sea() == sea_of(survey)
  for cell in waters.sea() {
    expect waters.level(cell) == survey.sea_level and waters.downstream(cell) is none
  }
}

test "a route ends at its first sea cell, and a low hollow behind the coast is a lake" {
  survey = coast_with_a_hollow()
  waters = Terrain.new(survey).waters()
  expect waters.sea() == [4, 5, 6]
  expect all_cells(survey).map(cell => waters.level(cell)) == [500, 300, 300, 0, 0, 0, 0]
  expect all_cells(survey).map(cell => waters.flow(cell)) == [100, 200, 300, 400, 500, 100, 100]
  expect waters.lakes() == [Lake { level: 300, spill: 2, volume: 340, cells: [1] }]
  expect waters.route(0) == [0, 1, 2, 3, 4] and waters.downstream(5) is none
}

test "no sea comes in at a closed edge" {
  waters = Terrain.new(Survey { ..coast_with_a_hollow(), open_edges: [:west] }).waters()
  expect waters.sea().is_empty()
  expect waters.lakes() == [Lake { level: 500, spill: 0, volume: 2860, cells: [1, 2, 3, 4, 5, 6] }]
}

test "the sea comes in by a corner, and steepness is measured to its surface" {
  waters = Terrain.new(cove(-900)).waters()
  expect waters.sea() == [4, 8] and waters.downstream(5) == 8
  expect waters.downstream(each(0, 1, 2, 3, 6, 7)) == 4
}

test "ground at sea level keeps the sea out" {
  waters = Terrain.new(cove(0)).waters()
  expect waters.sea().is_empty()
  expect waters.lakes() == [Lake { level: 0, spill: 8, volume: 5, cells: [4] }]
}

test "a flat at sea level drains to the sea, unless an outlet is nearer" {
  survey = row([0, 0, 0, 0, -5], sea_level: 0, open_edges: [:west, :east])
  waters = Terrain.new(survey).waters()
  expect waters.route(1) == [1, 0] and waters.route(2) == [2, 3, 4]
}

test "a lagoon spills over a bar at sea level" {
  waters = Terrain.new(row([9, -3, 0, -5], sea_level: 0)).waters()
  expect waters.sea() == [3] and waters.route(0) == [0, 1, 2, 3]
  expect waters.lakes() == [Lake { level: 0, spill: 2, volume: 3, cells: [1] }]
}

test "land on an open edge is an outlet, unless the sea beside it is lower" {
  (height, length) = each((0, 1), (1, 2))
  waters = Terrain.new(row([height, -5], sea_level: 0, open_edges: [:north])).waters()
  expect waters.route(0) == [0, 1][..length]
}

test "a basin and a river end at their mouth" {
  waters = Terrain.new(coast_with_a_hollow()).waters()
  expect waters.basins() == [Basin { outlet: 3, cells: [0, 1, 2, 3] }]
  expect waters.rivers(100)
    == [Stretch { cells: [0, 1, 2, 3], joins: none, sources: 1, order: 1, flow: 400 }]
}

test "mouths that run into the same sea cell keep their own basins and rivers" {
  waters = Terrain.new(cove(-900)).waters()
  mouths = [0, 1, 2, 3, 5, 6, 7]
  expect waters.basins() == mouths.map(mouth => Basin { outlet: mouth, cells: [mouth] })
  expect waters.rivers(100)
    == mouths.map(mouth => Stretch { cells: [mouth], joins: none, sources: 1, order: 1, flow: 100 })
}

test "a map that's all sea has no lakes, basins or rivers" {
  waters = Terrain.new(row([30, 20, 10], sea_level: 2_147_483_647)).waters()
  expect waters.sea() == [0, 1, 2]
  expect waters.lakes().is_empty() and waters.basins().is_empty() and waters.rivers(100).is_empty()
}

test "no step takes ground from below sea level" (sketch: Sketch, steps: Steps, habits: Habits) {
  survey = sketch.coast()
  level = survey.sea_level else panic("a coast has a sea level")
  var terrain = Terrain.new(survey)
  for _ in 0..steps {
    before = terrain.heights()
    terrain.age(1, habits)
    for cell, height in terrain.heights() { expect height >= before[cell] or height >= level }
  }

  expect terrain.waters().sea() == sea_of(Survey { ..survey, heights: terrain.heights() })
}

test "a map that's all sea doesn't age" {
  terrain = aged(row([30, 20, 10], sea_level: 2_147_483_647), 100)
  expect terrain.heights() == [30, 20, 10]
  expect terrain.ledger() == Ledger { removed: 0, deposited: 0, carried_off: 0 }
}

test "land wears down to sea level, and no further" {
  terrain = aged(row([1000, -1], sea_level: 0), 5000)
  expect terrain.heights() == [0, 0] and terrain.waters().sea().is_empty()
  expect terrain.ledger() == Ledger { removed: 1000, deposited: 1, carried_off: 999 }
  expect aged(row([1000, -1]), 5000).heights() == [-1, -1]
}

// The fixed rim keeps the water still, so only creep moves anything.
test "a bank creeps onto a low lake's bed as if that stood at sea level" {
  survey = row([10_000, -5000, -9000, 20_000], sea_level: 0, fixed: [3])
  expect aged(survey, 1).heights() == [9703, -4703, -9000, 20_000]
}

test "a slump that closes a strait leaves a lake behind it" {
  wall = 20_000
  survey = Survey {
    width: 3,
    heights: [wall, -50, wall, 10_000, -1, wall, wall, -50, wall],
    open_edges: [:south],
    fixed: [0, 2, 5, 6, 8],
    sea_level: 0,
  }

  expect Terrain.new(survey).waters().sea() == [1, 4, 7]
  terrain = aged(survey, 1)
  expect terrain.waters().sea() == [7] and terrain.heights()[4] > 0
  expect terrain.waters().lakes().map(lake => (lake.cells, lake.spill)) == [([1], 4)]
}

fn expect_the_same_with(sea_level: Int, survey: Survey, steps: Size) {
  (dry, wet) = (aged(survey, steps), aged(Survey { ..survey, sea_level }, steps))
  expect wet.heights() == dry.heights() and wet.sediment() == dry.sediment()
  expect wet.ledger() == dry.ledger()

  (expected, waters) = (dry.waters(), wet.waters())
  expect waters.sea().is_empty() and waters.lakes() == expected.lakes()
  expect waters.basins() == expected.basins() and waters.rivers(100) == expected.rivers(100)
  for cell in all_cells(survey) {
    expect waters.route(cell) == expected.route(cell)
    expect waters.level(cell) == expected.level(cell) and waters.flow(cell) == expected.flow(cell)
  }
}

test "a sea level at or below the lowest ground is the same as none" {
  expect_the_same_with(each(10, -2_147_483_648), row([30, 20, 10]), 100)
}

test "a sea level at the lowest ground changes no map" (sketch: Sketch, steps: Steps) {
  survey = sketch.survey()
  expect_the_same_with(survey.heights.min() else panic("a map has cells"), survey, steps)
}
