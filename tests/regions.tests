import erosion { Basin, Edge, Lake, Survey, Terrain }
import ./maps { Sketch, land_of, neighbors }

test "a crater fills to the notch in its rim" {
  heights = [[9, 9, 9, 9], [9, 1, 3, 9], [9, 9, 6, 9], [9, 9, 2, 9]].flat_map(row => copy row[..])

  waters = Terrain.new(Survey { width: 4, heights }).waters()
  expect waters.lakes() == [Lake { level: 6, spill: 10, volume: 8, cells: [5, 6] }]
}

test "a diagonal dam leaks between its corners" {
  var survey = Survey {
    width: 3,
    heights: [50, 900, 0, 900, 10, 900, 900, 900, 900],
    open_edges: [:north],
  }

  leaking = Terrain.new(survey).waters()
  expect leaking.lakes().is_empty() and leaking.downstream(4) == 2

  survey.heights[2] = 900
  expect Terrain.new(survey).waters().lakes()
    == [Lake { level: 50, spill: 0, volume: 40, cells: [4] }]
}

test "one lake spills into the next" {
  survey = Survey { width: 6, heights: [9, 1, 8, 3, 5, 0], open_edges: [:east] }
  expect Terrain.new(survey).waters().lakes() == [
    Lake { level: 8, spill: 2, volume: 7, cells: [1] },
    Lake { level: 5, spill: 4, volume: 2, cells: [3] },
  ]
}

test "a lake with two equal ways out takes one of them" {
  survey = Survey { width: 6, heights: [5, 1, 1, 1, 1, 5], open_edges: [:west, :east] }
  waters = Terrain.new(survey).waters()
  expect waters.lakes() == [Lake { level: 5, spill: 0, volume: 16, cells: [1, 2, 3, 4] }]
}

// Either lake may be the one that's nearer to the outlet.
test "of two equal lakes, the one with the lowest cell comes first" {
  survey = Survey { width: 5, heights: [5, 1, 5, 1, 5], open_edges: [each(Edge.west, Edge.east)] }
  expect Terrain.new(survey).waters().lakes().map(lake => lake.cells) == [[1], [3]]
}

test "the lakes are the connected pieces of the flooded ground" (sketch: Sketch) {
  survey = each(sketch.survey(), sketch.coast())
  waters = Terrain.new(survey).waters()
  lakes = waters.lakes()
  flooded = land_of(survey).filter(cell => waters.level(cell) > survey.heights[cell])
  expect lakes.flat_map(lake => lake.cells).sorted() == flooded
  expect lakes.map(lake => (-lake.volume, lake.cells[0])).is_sorted()

  for lake in lakes {
    expect lake.cells.is_sorted()
    expect lake.volume == lake.cells.sum(cell => lake.level - survey.heights[cell])
    expect survey.heights[lake.spill] == lake.level
    for cell in lake.cells {
      expect waters.level(cell) == lake.level
      expect waters.route(cell).first_where(later => not lake.cells.has(later)) == lake.spill
      expect neighbors(survey, cell).all(other => flooded.has(other) == lake.cells.has(other))
    }
  }
}

test "a ridge divides two basins" {
  survey = Survey { width: 5, heights: [3, 4, 9, 2, 1], open_edges: [:west, :east] }
  expect Terrain.new(survey).waters().basins()
    == [Basin { outlet: 4, cells: [2, 3, 4] }, Basin { outlet: 0, cells: [0, 1] }]
}

// Either outlet may be the one on lower ground.
test "of two equal basins, the one whose outlet has the lowest number comes first" {
  (west, east) = each((1, 2), (2, 1))
  survey = Survey { width: 4, heights: [west, 9, 9, east], open_edges: [:west, :east] }
  expect Terrain.new(survey).waters().basins()
    == [Basin { outlet: 0, cells: [0, 1] }, Basin { outlet: 3, cells: [2, 3] }]
}

test "each cell is in the basin of the outlet that it drains to" (sketch: Sketch) {
  survey = each(sketch.survey(), sketch.coast())
  waters = Terrain.new(survey).waters()
  (basins, land) = (waters.basins(), land_of(survey))
  expect basins.flat_map(basin => basin.cells).sorted() == land
  expect basins.map(basin => (-basin.cells.size, basin.outlet)).is_sorted()
  for basin in basins {
    expect basin.cells
      == land.filter(cell => waters.route(cell).last_where(on => land.has(on)) == basin.outlet)
  }
}
