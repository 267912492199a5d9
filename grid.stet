// The shape of a map, and where water may leave it. Cells are numbered row by row, from 0 in the
// north-west corner.

// With heights of 32 bits, this keeps any total of ground or water within an Int.
pub const max_cells = 1 << 30

// No ground is below this, so it's the sea level of a map that has none.
pub const no_sea = i32.min_value()

pub type Edge = north | east | south | west
pub type Extent = Int where 1 <= it <= max_cells

// `open_edges` is searched for cell after cell, so it has to stay short.
pub data Grid { width: Extent, rows: Extent, open_edges: List<Edge>, sea_level: i32 }
  where width * rows <= max_cells, 1 <= open_edges.size <= 4

pub fn Grid.size(self) -> Extent { @width * @rows }

// Whether water may leave the map from this cell.
pub fn Grid.is_open(self, cell: Int) -> Bool {
  claim if 0 <= cell < @size() {
    result
      == ((@open_edges.has(:north) and cell < @width)
        or (@open_edges.has(:south) and cell >= @size() - @width)
        or (@open_edges.has(:west) and cell % @width == 0)
        or (@open_edges.has(:east) and (cell + 1) % @width == 0))
  }

  (x, y) = (cell % @width, cell / @width)
  @open_edges.any(edge => match edge {
    :north => y == 0
    :east => x == @width - 1
    :south => y == @rows - 1
    :west => x == 0
  })
}

// The distance between two cells' centers, in tenths of a cell.
pub type Run = u8 where straight <= it <= diagonal

// The runs to a neighbor that shares a side, and to one that shares only a corner. Spec functions
// spell these numbers out, so that the proofs would catch a slip here.
pub const straight: u8 = 10
pub const diagonal: u8 = 14

// Whether two different cells of the map share a side or a corner.
pub spec fn Grid.touches(self, a: Int, b: Int) -> Bool {
  opaque
  0 <= a < @size()
    and 0 <= b < @size()
    and a != b
    and -1 <= a % @width - b % @width <= 1
    and -1 <= a / @width - b / @width <= 1
}

// Whether two cells are in the same row or column.
pub spec fn Grid.are_in_line(self, a: Int, b: Int) -> Bool {
  opaque
  a % @width == b % @width or a / @width == b / @width
}

// The Run between two cells that touch.
pub spec fn Grid.run(self, a: Int, b: Int) -> Int {
  if @are_in_line(a, b) { 10 } else { 14 }
}

// How steep a drop between two cells that touch is, as the height that it would lose in 14 cells.
pub spec fn Grid.slope(self, a: Int, b: Int, drop: Int) -> Int {
  if @are_in_line(a, b) { 14 * drop } else { 10 * drop }
}

// The square of the distance between any two cells, in a straight line.
pub fn Grid.squared_distance(self, a: Int, b: Int) -> Int {
  proved require 0 <= a < @size() and 0 <= b < @size()
  claim never panics

  (across, down) = (a % @width - b % @width, a / @width - b / @width)
  across * across + down * down
}

pub data Neighbor { cell: Int, run: Run }

// The eight cells around this one, with the cell itself in place of any that's off the map. Where
// two are equally good, water takes the first.
pub inline fn Grid.around(self, cell: Int) -> [Neighbor; 8] {
  proved require 0 <= cell < @size()
  claim every neighbor in result {
    0 <= neighbor.cell < @size() and (neighbor.cell == cell or @touches(cell, neighbor.cell))
  }

  claim every neighbor in result {
    neighbor.cell == cell or neighbor.run == @run(cell, neighbor.cell)
  }

  claim every other in 0..@size() {
    if @touches(cell, other) {
      any neighbor in result { neighbor.cell == other }
    }
  }

  (x, y) = (cell % @width, cell / @width)
  (north, east, south, west) = (y > 0, x < @width - 1, y < @rows - 1, x > 0)
  [
    Neighbor { cell: if north { cell - @width } else { cell }, run: straight },
    Neighbor { cell: if east { cell + 1 } else { cell }, run: straight },
    Neighbor { cell: if south { cell + @width } else { cell }, run: straight },
    Neighbor { cell: if west { cell - 1 } else { cell }, run: straight },
    Neighbor { cell: if north and east { cell - @width + 1 } else { cell }, run: diagonal },
    Neighbor { cell: if south and east { cell + @width + 1 } else { cell }, run: diagonal },
    Neighbor { cell: if south and west { cell + @width - 1 } else { cell }, run: diagonal },
    Neighbor { cell: if north and west { cell - @width - 1 } else { cell }, run: diagonal },
  ]
}

pub proof fn has_an_open_corner(grid: Grid) {
  claim grid.is_open(0) or grid.is_open(grid.size() - 1)
}

pub proof fn being_in_line_is_mutual(grid: Grid, a: Int, b: Int) {
  about grid.are_in_line(a, b)
  claim grid.are_in_line(a, b) == grid.are_in_line(b, a)
}

pub proof fn touching_is_mutual(grid: Grid, a: Int, b: Int) {
  about grid.touches(a, b)
  claim grid.touches(a, b) == grid.touches(b, a)
}
