import erosion { Lake, Survey, Terrain }

fn plateau() -> Survey {
  heights = List.filled_by(21 * 21, cell => if cell < 420 { 1000 } else { 0 })
  Survey { width: 21, heights, open_edges: [:south] }
}

// One row of cells, which is open at both ends.
fn row(heights: [Int], sea_level: Int? = none) -> Survey {
  Survey { width: heights.size, heights: copy heights, open_edges: [:east, :west], sea_level }
}

test "a plateau drains straight to its open side" {
  waters = Terrain.new(plateau()).waters()
  for cell in 0..420 { expect waters.downstream(cell) == cell + 21 }
  for cell in 420..441 { expect waters.flow(cell) == 2100 }
  expect waters.basins().map(basin => basin.cells.size) == List.filled(21, 21)
}

test "of equally short ways off a flat, water takes the first one clockwise from the north" {
  waters = Terrain.new(Survey { width: 5, heights: List.filled(25, 7) }).waters()
  (cell, next) =
    each((6, 1), (7, 2), (8, 3), (11, 10), (12, 7), (13, 14), (16, 21), (17, 22), (18, 19))
  expect waters.downstream(cell) == next
}

test "four straight steps are shorter than three diagonal ones" {
  rows = [[7, 7, 7, 7, 7], [7, 7, 7, 7, 90], [7, 7, 7, 7, 90], [90, 90, 90, 7, 90]]
  heights = rows.flat_map(cells => copy cells[..])
  waters = Terrain.new(Survey { width: 5, heights, open_edges: [:east, :south] }).waters()
  expect waters.route(0) == [0, 1, 2, 3, 4] and waters.route(6) == [6, 12, 18]
}

test "a straight first step wins a tie" {
  heights = [[7, 7, 7, 7], [7, 7, 7, 7], [0, 90, 90, 90]].flat_map(cells => copy cells[..])
  waters = Terrain.new(Survey { width: 4, heights, open_edges: [:south] }).waters()
  expect waters.route(3) == [3, 2, 5, 8]
}

test "only the steps into a lake and out of it add to a way's length" {
  waters = Terrain.new(row([7, 7, 7, 7, 7, 1, 1, 1, 7])).waters()
  expect waters.lakes() == [Lake { level: 7, spill: 8, volume: 18, cells: [5, 6, 7] }]
  expect waters.downstream(2) == 1 and waters.route(3) == [3, 4, 5, 6, 7, 8]
}

test "the sea wins a tie with an outlet" {
  waters = Terrain.new(row([-5, 0, 0, 0, 0], 0)).waters()
  expect waters.route(2) == [2, 1, 0] and waters.route(3) == [3, 4]
}

test "the sea wins a tie on a flat above it too, and at a lake's rim" {
  (middle, is_mirrored) = (each(7, 1), each(false, true))
  heights: List<Int> = [-5, 3, 7, middle, 7, 3, 2]
  waters = Terrain.new(row(if is_mirrored { heights.reversed() } else { heights }, 0)).waters()
  expect waters.route(3) == if is_mirrored { [3, 4, 5, 6] } else { [3, 2, 1, 0] }
}
