// Says how long a way off a flat is, for the claim that water takes the shortest. None of this
// runs.
part of drainage

spec fn is_under(cells: [Ground], cell: Int, level: Int) -> Bool {
  cells.get(cell) is some(ground) and ground.height < level
}

// What a step between two cells at one level adds to a way's length. Within a lake, that's nothing.
spec fn step_length(grid: Grid, cells: [Ground], level: Int, from: Int, to: Int) -> Int {
  if is_under(cells, from, level) and is_under(cells, to, level) { 0 } else { grid.run(from, to) }
}

// How far the water at a position goes before it has a way down, or its route ends.
spec fn Drainage.length_off(self, cells: [Ground], at: Int) -> Int {
  decreases max(at, 0)

  link = @links.get(at) else return 0
  next = link.next else return 0
  if @links[next].level < link.level { return 0 }
  step_length(@grid, cells, link.level, link.cell, @links[next].cell) + @length_off(cells, next)
}

// Water would get off its flat no sooner by stepping to any neighbor at the same level.
pub spec fn Drainage.has_no_shortcut(self, cells: [Ground]) -> Bool {
  every at, link in @links {
    every other, beside in @links {
      if beside.level == link.level and @grid.touches(link.cell, beside.cell) {
        @length_off(cells, at)
          <= step_length(@grid, cells, link.level, link.cell, beside.cell)
            + @length_off(cells, other)
      }
    }
  }
}
