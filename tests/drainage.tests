import erosion { Survey, Terrain, Waters }
import sim
import tasks

import ./maps { Sketch, all_cells, distance, is_on_open_edge, neighbors, rain_on, sea_of }

// Drowns the whole map, and lets water run off wherever it can until none moves.
fn settled_levels(survey: Survey) -> List<Int> {
  var levels = all_cells(survey).map(cell => {
    surface = max(survey.heights[cell], survey.sea_level else Int.min_value())
    if is_on_open_edge(survey, cell) { surface } else { Int.max_value() }
  })

  around = all_cells(survey).map(cell => neighbors(survey, cell))
  loop {
    before = copy levels
    for cell, height in survey.heights {
      for other in around[cell] { levels[cell] = min(levels[cell], max(height, levels[other])) }
    }

    if levels == before { return levels }
  }
}

test "hollows fill to where the water can run off" (sketch: Sketch) {
  survey = each(sketch.survey(), sketch.coast())
  waters = Terrain.new(survey).waters()
  expect all_cells(survey).map(cell => waters.level(cell)) == settled_levels(survey)
}

test "every cell drains to the sea or an open edge, with no loop and no step uphill" (
  sketch: Sketch,
) {
  survey = each(sketch.survey(), sketch.coast())
  waters = Terrain.new(survey).waters()
  sea = sea_of(survey)
  for cell in all_cells(survey) {
    route = waters.route(cell)
    end = route[route.size - 1]
    expect route[0] == cell and (sea.has(end) or is_on_open_edge(survey, end))
    expect waters.downstream(end) is none
    expect Set.of(route).size == route.size
    if waters.downstream(cell) is some(next) {
      expect route[1] == next and neighbors(survey, cell).has(next)
      expect waters.level(next) <= waters.level(cell)
    }
  }
}

test "water takes the steepest way down" (sketch: Sketch) {
  survey = each(sketch.survey(), sketch.coast())
  waters = Terrain.new(survey).waters()
  for cell in all_cells(survey) {
    taken = waters.downstream(cell).map(next => steepness(survey, waters, cell, next)) else 0
    expect neighbors(survey, cell).all(other => steepness(survey, waters, cell, other) <= taken)
  }
}

// The drop over 14 cells, which is a whole number on a diagonal too.
fn steepness(survey: Survey, waters: Waters, from: Int, to: Int) -> Int {
  (waters.level(from) - waters.level(to)) * 140 / distance(survey, from, to)
}

test "a cell's flow is the rain on all the cells that drain through it" (sketch: Sketch) {
  survey = each(sketch.survey(), sketch.coast())
  waters = Terrain.new(survey).waters()
  var flows = List.filled(survey.heights.size, 0)
  for source in all_cells(survey) {
    for cell in waters.route(source) { flows[cell] += rain_on(survey, source) }
  }

  expect all_cells(survey).map(cell => waters.flow(cell)) == flows
}

test "water crosses a hollow and climbs out by the open edge" {
  waters = Terrain.new(Survey { width: 5, heights: [0, 9, 2, 5, 4], open_edges: [:east] }).waters()
  expect waters.route(0) == [0, 1, 2, 3, 4]
  expect [0, 1, 2, 3, 4].map(cell => waters.level(cell)) == [9, 9, 5, 5, 4]
}

test "of equally steep ways down, water takes the first one clockwise from the north" {
  (ways, skipped) = (each([1, 5, 7, 3], [2, 8, 6, 0]), each(0..4))
  heights = List.filled_by(9, cell => if ways[skipped..].has(cell) { 0 } else { 9 })
  expect Terrain.new(Survey { width: 3, heights }).waters().downstream(4) == ways[skipped]
}

test "water takes a straight way down before a diagonal that's just as steep" {
  expect Terrain.new(Survey { width: 2, heights: [14, 14, 4, 0] }).waters().downstream(0) == 2
}

test "water runs along an open edge while that leads downhill" {
  waters = Terrain.new(Survey { width: 3, heights: [3, 2, 1] }).waters()
  expect waters.route(0) == [0, 1, 2]
}

test "a current follows the deepest part of a lake" {
  heights = [[9, 1, 1, 1, 9], [5, 4, 4, 4, 6], [9, 4, 4, 4, 9]].flat_map(row => copy row[..])
  waters = Terrain.new(Survey { width: 5, heights, open_edges: [:west] }).waters()
  expect waters.route(8) == [8, 2, 6, 5]  // The straight way is by 7.
}

test "asking about a cell that isn't on the map panics" {
  waters = Terrain.new(Survey { width: 2, heights: [1, 0] }).waters()
  cell = each(-1, 2)
  sim.allow_panics(4)
  expect tasks.isolated(() => waters.downstream(cell)) fails tasks.StopReport { .. }
  expect tasks.isolated(() => waters.route(cell)) fails tasks.StopReport { .. }
  expect tasks.isolated(() => waters.level(cell)) fails tasks.StopReport { .. }
  expect tasks.isolated(() => waters.flow(cell)) fails tasks.StopReport { .. }
}
