import erosion { Stretch, Survey, Terrain }
import ./maps { Sketch, land_of }

// Rain falls on the three peaks. The two in the north meet first, and the third joins lower down.
fn three_streams() -> Survey {
  heights = [[50, 90, 50], [90, 30, 90], [90, 20, 90], [90, 10, 50], [90, 0, 90]].flat_map(
    row => copy row[..]
  )
  rainfall = heights.map(height => if height == 50 { 1 } else { 0 })
  Survey { width: 3, heights, open_edges: [:south], rainfall: :per_cell(rainfall) }
}

test "stretches are ranked by the streams that feed them" {
  expect Terrain.new(three_streams()).waters().rivers(1) == [
    Stretch { cells: [10, 13], joins: none, sources: 3, order: 2, flow: 3 },
    Stretch { cells: [4, 7], joins: 0, sources: 2, order: 2, flow: 2 },
    Stretch { cells: [0], joins: 1, sources: 1, order: 1, flow: 1 },
    Stretch { cells: [2], joins: 1, sources: 1, order: 1, flow: 1 },
    Stretch { cells: [11], joins: 0, sources: 1, order: 1, flow: 1 },
  ]
}

test "a higher threshold leaves out the small streams" {
  waters = Terrain.new(three_streams()).waters()
  expect waters.rivers(2)
    == [Stretch { cells: [4, 7, 10, 13], joins: none, sources: 1, order: 1, flow: 3 }]
  expect waters.rivers(4).is_empty()
}

test "a river crosses a lake, but doesn't rise in one" {
  waters = Terrain.new(Survey { width: 5, heights: [9, 1, 1, 5, 0], open_edges: [:east] }).waters()
  expect waters.rivers(100).map(stretch => stretch.cells) == [[0, 1, 2, 3, 4]]
  expect waters.rivers(200).map(stretch => stretch.cells) == [[3, 4]]
}

// Each cell of the valley's two banks is the source of a stream.
test "a long valley counts hundreds of streams" {
  heights = List.filled_by(3 * 300, cell => if cell % 3 == 1 { 300 - cell / 3 } else { 9000 })
  rivers = Terrain.new(Survey { width: 3, heights, open_edges: [:south] }).waters().rivers(1)
  expect rivers[0] == Stretch { cells: [898], joins: none, sources: 600, order: 2, flow: 90_000 }
}

test "the network agrees with following each stream from its source" (sketch: Sketch) {
  survey = each(sketch.survey(), sketch.coast())
  min_flow = each(0, 150, 70_000)
  waters = Terrain.new(survey).waters()
  rivers = waters.rivers(min_flow)

  land = land_of(survey)
  wet = land.filter(cell => {
    waters.flow(cell) >= min_flow and waters.level(cell) == survey.heights[cell]
  })

  below_wet = Set.of(wet.flat_map(cell => copy waters.route(cell)[1..]))
  streams = wet
    .filter(cell => not below_wet.has(cell))
    .map(source => waters.route(source).filter(cell => land.has(cell)))
  expect rivers.flat_map(stretch => stretch.cells).sorted()
    == Set.of(streams.flat_map(stream => stream)).keys().sorted()
  expect rivers.map(stretch => (-stretch.sources, stretch.cells[0])).is_sorted()

  for rank, stretch in rivers {
    for cell in stretch.cells {
      expect stretch.sources == streams.count(route => route.has(cell))
    }

    last = stretch.cells[stretch.cells.size - 1]
    expect waters.route(stretch.cells[0]).first_items(stretch.cells.size) == stretch.cells
    expect stretch.flow == waters.flow(last)
    expect stretch.joins.map(below => rivers[below].cells[0])
      == if waters.downstream(last) is some(next) and land.has(next) { next } else { none }

    orders = rivers.filter(other => other.joins == rank).map(other => other.order)
    highest = orders.max() else 1
    expect orders.size != 1
    expect stretch.order == if orders.count(n => n == highest) > 1 { highest + 1 } else { highest }
  }
}
