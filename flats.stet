// Says how long a way off a flat is, and what it means for the water to take the shortest. None of
// this runs.
part of drainage

spec fn is_ground_below(cells: [Ground], cell: Int, level: Int) -> Bool {
  cells.get(cell) is some(ground) and ground.height < level
}

// What a step between two cells at one level adds to a way's length. Within a lake, that's nothing.
spec fn step_length(grid: Grid, cells: [Ground], level: Int, from: Int, to: Int) -> Int {
  if is_ground_below(cells, from, level) and is_ground_below(cells, to, level) {
    0
  } else {
    grid.run(from, to)
  }
}

// How far the water at a position goes before it has a way down, or its route ends.
spec fn Drainage.length_off(self, cells: [Ground], at: Int) -> Int {
  decreases max(at, 0)

  link = @links.get(at) else return 0
  next = link.next else return 0
  if @links[next].level < link.level { return 0 }
  step_length(@grid, cells, link.level, link.cell, @links[next].cell) + @length_off(cells, next)
}

// Water would get off its flat no sooner by stepping to any neighbor at the same level.
pub spec fn Drainage.has_no_shortcut(self, cells: [Ground]) -> Bool {
  every at, link in @links {
    every other, beside in @links {
      if beside.level == link.level and @grid.touches(link.cell, beside.cell) {
        @length_off(cells, at)
          <= step_length(@grid, cells, link.level, link.cell, beside.cell)
            + @length_off(cells, other)
      }
    }
  }
}

// The length of a way through these positions, if it goes from neighbor to neighbor at one level.
spec fn Drainage.length_along(self, cells: [Ground], way: [Size]) -> Int? {
  link = try @links.get(try way.first())
  if way.size == 1 { return 0 }
  next = try @links.get(way[1])
  if next.level != link.level or not @grid.touches(link.cell, next.cell) { return none }
  rest = try @length_along(cells, way[1..])
  step_length(@grid, cells, link.level, link.cell, next.cell) + rest
}

// The sea, an open edge and any cell with a lower neighbor are the ways off a flat.
spec fn Drainage.is_way_off(self, at: Int) -> Bool {
  link = @links.get(at) else return false
  @is_sea(link.cell) or @grid.is_open(link.cell) or any beside in @links {
    @grid.touches(link.cell, beside.cell) and beside.level < link.level
  }
}

// If no single step is a shortcut, then no whole way off is shorter than the water's.
pub proof fn no_way_off_is_shorter(drainage: Drainage, cells: [Ground], way: [Size]) {
  require drainage.has_no_shortcut(cells)
  claim if drainage.length_along(cells, way) is some(length)
      and drainage.is_way_off(way[way.size - 1]) {
    drainage.length_off(cells, way[0]) <= length
  }

  if way.size > 1 { no_way_off_is_shorter(drainage, cells, way[1..]) }
}
