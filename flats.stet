// Says how long a way off a flat is, and shows that the flood finds the shortest. None of this
// runs.
part of drainage

spec fn is_under(cells: [Ground], cell: Int, level: Int) -> Bool {
  cells.get(cell) is some(ground) and ground.height < level
}

// What a step between two cells at one level adds to a way's length. Within a lake, that's nothing.
spec fn step_length(grid: Grid, cells: [Ground], level: Int, from: Int, to: Int) -> Int {
  if is_under(cells, from, level) and is_under(cells, to, level) { 0 } else { grid.run(from, to) }
}

// How far the water at a position goes before it has a way down, or its route ends.
spec fn Drainage.length_off(self, cells: [Ground], at: Int) -> Int {
  decreases max(at, 0)

  link = @links.get(at) else return 0
  next = link.next else return 0
  if @links[next].level < link.level { return 0 }
  step_length(@grid, cells, link.level, link.cell, @links[next].cell) + @length_off(cells, next)
}

// Water would get off its flat no sooner by stepping to any neighbor at the same level.
pub spec fn Drainage.has_no_shortcut(self, cells: [Ground]) -> Bool {
  every at, link in @links {
    every other, beside in @links {
      if beside.level == link.level and @grid.touches(link.cell, beside.cell) {
        @length_off(cells, at)
          <= step_length(@grid, cells, link.level, link.cell, beside.cell)
            + @length_off(cells, other)
      }
    }
  }
}

// A link's cost is that of its next step and the rest of its way, or else it's a way off.
spec fn is_cost_of(
  grid: Grid,
  cells: [Ground],
  links: [Link],
  costs: [Int],
  at: Int,
  link: Link,
  cost: Int,
) -> Bool {
  0 <= cost <= 28 * at + 1
    and if link.next is some(next)
        and links.get(next) is some(below)
        and below.level == link.level {
          costs.get(next) == cost - 2 * step_length(grid, cells, link.level, link.cell, below.cell)
        } else {
          cost <= 1
        }
}

spec fn are_costs(grid: Grid, cells: [Ground], links: [Link], costs: [Int]) -> Bool {
  costs.size == links.size
    and every at, link in links { is_cost_of(grid, cells, links, costs, at, link, costs[at]) }
}

// Neither this link nor any at its level beside it would cost less by way of the other.
spec fn is_cheapest(
  grid: Grid,
  cells: [Ground],
  links: [Link],
  costs: [Int],
  link: Link,
  cost: Int,
) -> Bool {
  costs.size == links.size and every other, beside in links {
    if beside.level == link.level and grid.touches(link.cell, beside.cell) {
      step = step_length(grid, cells, link.level, link.cell, beside.cell)
      -2 * step <= cost - costs[other] <= 2 * step
    }
  }
}

spec fn is_in_order(shore: [u32], costs: [Int]) -> Bool {
  (every at in shore { at < costs.size }) and every turn, at in shore {
    every earlier in 0..turn { costs[shore[earlier]] <= costs[at] }
  }
}

spec fn Flood.costs_at_most(self, most: Int) -> Bool {
  every at, link in @links { link.level < @tide or @costs[at] <= most }
}

// No link at the tide's level costs more than this, and none offers an unlinked cell less.
spec fn Flood.is_front(self, cost: Int) -> Bool {
  @costs_at_most(cost) and every at, link in @links {
    every other, beside in @spots {
      if beside.position == unlinked
          and beside.level <= link.level
          and @grid.touches(link.cell, other) {
        cost <= @costs[at] + 2 * @grid.run(link.cell, other)
      }
    }
  }
}

// No flat or hollow is left a step of this length from a position.
spec fn Flood.has_spread_by(self, at: Int, run: Int) -> Bool {
  @links.get(at) is some(link) and every other, beside in @spots {
    if beside.position == unlinked and @grid.touches(link.cell, other) {
      beside.level > @tide or @grid.run(link.cell, other) != run
    }
  }
}

// No cell beside this position is still to be flooded up to its level.
spec fn Flood.has_filled_around(self, at: Int) -> Bool {
  @links.get(at) is some(link) and every other, beside in @spots {
    if beside.position == unlinked and @grid.touches(link.cell, other) {
      beside.level >= link.level
    }
  }
}

// Any lake that has a link before this position is linked in full.
spec fn Flood.has_whole_lakes(self, end: Int) -> Bool {
  every at, link in @links {
    if at < end and is_under(@cells, link.cell, link.level) { @has_filled_around(at) }
  }
}

// The links from this position on are under the tide, and all have this cost.
spec fn Flood.is_lake_from(self, first: Int, cost: Int) -> Bool {
  every at, link in @links {
    if at >= first {
      link.level == @tide and is_under(@cells, link.cell, @tide) and @costs[at] == cost
    }
  }
}

proof fn cheapest_is_shortest(drainage: Drainage, cells: [Ground], costs: [Int]) {
  require are_costs(drainage.grid, cells, drainage.links, costs)
  require every at, link in drainage.links {
    is_cheapest(drainage.grid, cells, drainage.links, costs, link, costs[at])
  }

  claim drainage.has_no_shortcut(cells)

  // Apart from the 1 for missing the sea, a cost is twice the length.
  prove every at, cost in costs { 0 <= cost - 2 * drainage.length_off(cells, at) <= 1 }
}

// The length of a way through these positions, if it goes from neighbor to neighbor at one level.
spec fn Drainage.length_along(self, cells: [Ground], way: [Size]) -> Int? {
  link = try @links.get(try way.first())
  if way.size == 1 { return 0 }
  next = try @links.get(way[1])
  if next.level != link.level or not @grid.touches(link.cell, next.cell) { return none }
  rest = try @length_along(cells, way[1..])
  step_length(@grid, cells, link.level, link.cell, next.cell) + rest
}

// The sea, an open edge and any cell with a lower neighbor are the ways off a flat.
spec fn Drainage.is_way_off(self, at: Int) -> Bool {
  link = @links.get(at) else return false
  at < @sea.size or @grid.is_open(link.cell) or any beside in @links {
    @grid.touches(link.cell, beside.cell) and beside.level < link.level
  }
}

// If no single step is a shortcut, then no whole way off is shorter than the water's.
pub proof fn no_way_off_is_shorter(drainage: Drainage, cells: [Ground], way: [Size]) {
  require drainage.has_no_shortcut(cells)
  claim if drainage.length_along(cells, way) is some(length)
      and drainage.is_way_off(way[way.size - 1]) {
    drainage.length_off(cells, way[0]) <= length
  }

  if way.size > 1 { no_way_off_is_shorter(drainage, cells, way[1..]) }
}
