import erosion { Basin, Lake, Stretch, Survey, Terrain }
import ./maps { Sketch, all_cells, sea_of }

// One row of cells, which is open to the east.
fn coast(heights: [Int], sea_level: Int? = 0) -> Survey {
  Survey { width: heights.size, heights: copy heights, open_edges: [:east], sea_level }
}

fn coast_with_a_hollow() -> Survey { coast([500, -40, 300, 0, -10, -90, -20]) }

// The low cell in the middle only touches the open edge at its south-east corner.
fn cove(corner: Int) -> Survey {
  heights: List<Int> = [90, 90, 90, 90, -5, 90, 90, 90, corner]
  Survey { width: 3, heights, open_edges: [:south], sea_level: 0 }
}

test "the sea is the low ground that's joined to an open edge" (sketch: Sketch) {
  survey = sketch.coast()
  waters = Terrain.new(survey).waters()
  expect waters.sea() == sea_of(survey)
  for cell in waters.sea() {
    expect waters.level(cell) == survey.sea_level and waters.downstream(cell) is none
  }
}

test "a route ends at its first sea cell, and a low hollow behind the coast is a lake" {
  survey = coast_with_a_hollow()
  waters = Terrain.new(survey).waters()
  expect waters.sea() == [4, 5, 6]
  expect all_cells(survey).map(cell => waters.level(cell)) == [500, 300, 300, 0, 0, 0, 0]
  expect all_cells(survey).map(cell => waters.flow(cell)) == [100, 200, 300, 400, 500, 100, 100]
  expect waters.lakes() == [Lake { level: 300, spill: 2, volume: 340, cells: [1] }]
  expect waters.route(0) == [0, 1, 2, 3, 4] and waters.downstream(5) is none
}

test "no sea comes in at a closed edge" {
  waters = Terrain.new(Survey { ..coast_with_a_hollow(), open_edges: [:west] }).waters()
  expect waters.sea().is_empty()
  expect waters.lakes() == [Lake { level: 500, spill: 0, volume: 2860, cells: [1, 2, 3, 4, 5, 6] }]
}

test "the sea comes in by a corner, and steepness is measured to its surface" {
  waters = Terrain.new(cove(-900)).waters()
  expect waters.sea() == [4, 8] and waters.downstream(5) == 8
  expect waters.downstream(each(0, 1, 2, 3, 6, 7)) == 4
}

test "ground at sea level keeps the sea out" {
  waters = Terrain.new(cove(0)).waters()
  expect waters.sea().is_empty()
  expect waters.lakes() == [Lake { level: 0, spill: 8, volume: 5, cells: [4] }]
}

test "a flat at sea level drains to the sea, unless an outlet is nearer" {
  survey = Survey { ..coast([0, 0, 0, 0, -5]), open_edges: [:west, :east] }
  waters = Terrain.new(survey).waters()
  expect waters.route(1) == [1, 0] and waters.route(2) == [2, 3, 4]
}

test "a lagoon spills over a bar at sea level" {
  waters = Terrain.new(coast([9, -3, 0, -5])).waters()
  expect waters.sea() == [3] and waters.route(0) == [0, 1, 2, 3]
  expect waters.lakes() == [Lake { level: 0, spill: 2, volume: 3, cells: [1] }]
}

test "land on an open edge is an outlet, unless the sea beside it is lower" {
  (height, length) = each((0, 1), (1, 2))
  waters = Terrain.new(Survey { ..coast([height, -5]), open_edges: [:north] }).waters()
  expect waters.route(0) == [0, 1][..length]
}

test "a basin and a river end at their mouth" {
  waters = Terrain.new(coast_with_a_hollow()).waters()
  expect waters.basins() == [Basin { outlet: 3, cells: [0, 1, 2, 3] }]
  expect waters.rivers(100)
    == [Stretch { cells: [0, 1, 2, 3], joins: none, sources: 1, order: 1, flow: 400 }]
}

test "mouths that run into the same sea cell keep their own basins and rivers" {
  waters = Terrain.new(cove(-900)).waters()
  mouths = [0, 1, 2, 3, 5, 6, 7]
  expect waters.basins() == mouths.map(mouth => Basin { outlet: mouth, cells: [mouth] })
  expect waters.rivers(100)
    == mouths.map(mouth => Stretch { cells: [mouth], joins: none, sources: 1, order: 1, flow: 100 })
}

test "a map that's all sea has no lakes, basins or rivers" {
  waters = Terrain.new(coast([30, 20, 10], 2_147_483_647)).waters()
  expect waters.sea() == [0, 1, 2]
  expect waters.lakes().is_empty() and waters.basins().is_empty() and waters.rivers(100).is_empty()
}
