// The shape of a map. Cells are numbered row by row, from 0 in the north-west corner.

// With heights of 32 bits, this keeps any total of ground or water within an Int.
pub const max_cells = 1 << 30

pub type Edge = north | east | south | west
pub type Extent = Int where 1 <= it <= max_cells

pub data Grid { width: Extent, rows: Extent, open_edges: List<Edge> }
  where width * rows <= max_cells, not open_edges.is_empty()

pub fn Grid.size(self) -> Extent { @width * @rows }

// Whether water may leave the map from this cell.
pub fn Grid.is_open(self, cell: Int) -> Bool {
  (x, y) = (cell % @width, cell / @width)
  @open_edges.any(edge => match edge {
    :north => y == 0
    :east => x == @width - 1
    :south => y == @rows - 1
    :west => x == 0
  })
}

// The distance between two cells' centers, in tenths of a cell.
pub type Run = u8 where 10 <= it <= 14

// Where two steps are equally good, water takes the one that's listed first.
const steps: [(Int, Int); 8] = [
  (0, -1),
  (1, 0),
  (0, 1),
  (-1, 0),
  (1, -1),
  (1, 1),
  (-1, 1),
  (-1, -1),
]

// Visits each of the cells around this one, of which there are eight unless it's on an edge.
pub inline fn Grid.each_neighbor(self, cell: Int, visit: fn(Int, Run)) {
  (x, y) = (cell % @width, cell / @width)
  for (dx, dy) in steps {
    if 0 <= x + dx < @width and 0 <= y + dy < @rows {
      visit(cell + dy * @width + dx, if dx == 0 or dy == 0 { 10 } else { 14 })
    }
  }
}
