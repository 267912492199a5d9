import erosion { Edge, Lake, Survey, Terrain, Waters }
import random

import ./maps { Sketch, all_cells, distance, is_on_open_edge, neighbors, row, sea_of }

const both_ends: List<Edge> = [:east, :west]

fn plateau() -> Survey {
  heights = List.filled_by(21 * 21, cell => if cell < 420 { 1000 } else { 0 })
  Survey { width: 21, heights, open_edges: [:south] }
}

test "a flat drains to its nearest way off" {
  waters = Terrain.new(row([7, 7, 7, 7, 7, 7], open_edges: both_ends)).waters()
  expect waters.route(2) == [2, 1, 0] and waters.route(3) == [3, 4, 5]
}

test "a plateau drains straight to its open side" {
  waters = Terrain.new(plateau()).waters()
  for cell in 0..420 { expect waters.downstream(cell) == cell + 21 }
  for cell in 420..441 { expect waters.flow(cell) == 2100 }
  expect waters.basins().map(basin => basin.cells.size) == List.filled(21, 21)
}

test "of equally short ways off a flat, water takes the first one clockwise from the north" {
  waters = Terrain.new(Survey { width: 5, heights: List.filled(25, 7) }).waters()
  (cell, next) =
    each((6, 1), (7, 2), (8, 3), (11, 10), (12, 7), (13, 14), (16, 21), (17, 22), (18, 19))
  expect waters.downstream(cell) == next
}

test "four straight steps are shorter than three diagonal ones" {
  rows = [[7, 7, 7, 7, 7], [7, 7, 7, 7, 90], [7, 7, 7, 7, 90], [90, 90, 90, 7, 90]]
  heights = rows.flat_map(cells => copy cells[..])
  waters = Terrain.new(Survey { width: 5, heights, open_edges: [:east, :south] }).waters()
  expect waters.route(0) == [0, 1, 2, 3, 4] and waters.route(6) == [6, 12, 18]
}

test "a straight first step wins a tie" {
  heights = [[7, 7, 7, 7], [7, 7, 7, 7], [0, 90, 90, 90]].flat_map(cells => copy cells[..])
  waters = Terrain.new(Survey { width: 4, heights, open_edges: [:south] }).waters()
  expect waters.route(3) == [3, 2, 5, 8]
}

test "only the steps into a lake and out of it add to a way's length" {
  waters = Terrain.new(row([7, 7, 7, 7, 7, 1, 1, 1, 7], open_edges: both_ends)).waters()
  expect waters.lakes() == [Lake { level: 7, spill: 8, volume: 18, cells: [5, 6, 7] }]
  expect waters.downstream(2) == 1 and waters.route(3) == [3, 4, 5, 6, 7, 8]
}

test "a flat drains through a long lake before a shorter way over dry ground" {
  waters = Terrain.new(row([5, 1, 1, 1, 1, 1, 1, 1, 5, 5, 5, 5], open_edges: both_ends)).waters()
  expect waters.route(8) == [8, 7, 6, 5, 4, 3, 2, 1, 0] and waters.route(9) == [9, 10, 11]
}

test "the sea wins a tie with an outlet" {
  waters = Terrain.new(row([-5, 0, 0, 0, 0], sea_level: 0, open_edges: both_ends)).waters()
  expect waters.route(2) == [2, 1, 0] and waters.route(3) == [3, 4]
}

test "the sea wins a tie on a flat above it too, and at a lake's rim" {
  (middle, is_mirrored) = (each(7, 1), each(false, true))
  heights: List<Int> = [-5, 3, 7, middle, 7, 3, 2]
  from_west = if is_mirrored { heights.reversed() } else { heights }
  waters = Terrain.new(row(from_west, sea_level: 0, open_edges: both_ends)).waters()
  expect waters.route(3) == if is_mirrored { [3, 4, 5, 6] } else { [3, 2, 1, 0] }
}

// Mostly level ground, with some walls and pits. Its sea is at that level, lower or missing.
fn mostly_level(sketch: Sketch, sea_level: Int?) -> Survey {
  var rng = random.new(sketch.seed), survey = Survey { ..sketch.survey(), sea_level }
  for edit height in survey.heights { height = [7, 7, 7, 7, 7, 7, 7, 90, 5, 0][rng.below(10)] }
  survey
}

// The sketch with its lakes filled in, which makes flats of every shape.
fn filled(sketch: Sketch) -> Survey {
  survey = sketch.survey()
  waters = Terrain.new(survey).waters()
  Survey { ..survey, heights: all_cells(survey).map(cell => waters.level(cell)) }
}

fn each_map(sketch: Sketch) -> Survey {
  each(
    sketch.survey(),
    sketch.coast(),
    filled(sketch),
    mostly_level(sketch, none),
    mostly_level(sketch, 7),
    mostly_level(sketch, 3),
  )
}

fn step(survey: Survey, waters: Waters, from: Int, to: Int) -> Int {
  is_in_lake = [from, to].all(cell => survey.heights[cell] < waters.level(cell))
  if is_in_lake { 0 } else { distance(survey, from, to) }
}

fn level_beside(survey: Survey, waters: Waters, cell: Int) -> List<Int> {
  neighbors(survey, cell).filter(other => waters.level(other) == waters.level(cell))
}

// The length of each cell's shortest way off its flat, found by shortening ways until none changes.
fn shortest_lengths(survey: Survey, waters: Waters) -> List<Int> {
  sea = sea_of(survey)
  var lengths = all_cells(survey).map(cell => {
    has_way_down = neighbors(survey, cell).any(other => waters.level(other) < waters.level(cell))
    if has_way_down or sea.has(cell) or is_on_open_edge(survey, cell) { 0 } else { 1_000_000 }
  })

  beside = all_cells(survey).map(cell => level_beside(survey, waters, cell))
  loop {
    before = copy lengths
    for cell, others in beside {
      for other in others {
        lengths[cell] = min(lengths[cell], step(survey, waters, cell, other) + lengths[other])
      }
    }

    if lengths == before { return lengths }
  }
}

test "no way off a flat is shorter than the one that the water takes" (sketch: Sketch) {
  survey = each_map(sketch)
  waters = Terrain.new(survey).waters()
  for cell, shortest in shortest_lengths(survey, waters) {
    way = waters.route(cell).filter(on => waters.level(on) == waters.level(cell))
    var length = 0
    for turn in 1..way.size { length += step(survey, waters, way[turn - 1], way[turn]) }
    expect length == shortest
  }
}

test "a tie goes to the sea, then to a straight step, then clockwise from the north" (
  sketch: Sketch,
) {
  survey = each_map(sketch)
  waters = Terrain.new(survey).waters()
  (lengths, sea) = (shortest_lengths(survey, waters), sea_of(survey))
  misses_sea = all_cells(survey).map(cell => not waters.route(cell).any(on => sea.has(on)))
  compass = [(0, -1), (1, 0), (0, 1), (-1, 0), (1, -1), (1, 1), (-1, 1), (-1, -1)]
  width = survey.width
  for cell, length in lengths {
    if length == 0 { continue }
    ways = level_beside(survey, waters, cell)
      .filter(other => step(survey, waters, cell, other) + lengths[other] == length)

    // A lake's ties only have to go to the sea, since its currents follow its bed.
    expect misses_sea[cell] == ways.all(other => misses_sea[other])
    if survey.heights[cell] < waters.level(cell) { continue }
    expect waters.downstream(cell) == ways.min_by(other => {
      offset = (other % width - cell % width, other / width - cell / width)
      (misses_sea[other], compass.find(offset) else panic("they touch"))
    })
  }
}
