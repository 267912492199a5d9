// What stays true as the flood rises, and why it then covers the map by the shortest ways. The
// claims in flood.stet are written in these terms. None of this runs.
part of drainage

// All that has changed is that some cells no higher than the tide have been linked, at its level.
spec fn Flood.spread_from(self, before: Flood) -> Bool {
  identical(@grid, before.grid)
    and identical(@cells, before.cells)
    and identical(@sea, before.sea)
    and @tide == before.tide
    and @spots.size == before.spots.size
    and every cell, was in before.spots {
      @spots[cell] == was
        or (was.position == unlinked
          and was.level <= @tide
          and @spots[cell].position != unlinked
          and @spots[cell].level == @tide)
    }
}

// The same, and those cells have joined the back of the shore.
spec fn Flood.grew_from(self, before: Flood) -> Bool {
  @spread_from(before)
    and @work_left() == before.work_left()
    and before.links.is_prefix_of(@links)
    and before.costs.is_prefix_of(@costs)
    and before.shore.items().is_prefix_of(@shore.items())
    and every turn in before.shore.items().size..@shore.items().size {
      @shore.items()[turn] == before.links.size + turn - before.shore.items().size
    }
}

// Each cell that isn't linked yet comes to the shore at most once.
spec fn Flood.work_left(self) -> Int { @spots.size - @links.size + @shore.items().size }

// A cell is not on an open edge, and no linked neighbor is below its level.
spec fn is_enclosed(grid: Grid, spots: [Spot], cell: Int) -> Bool {
  0 <= cell < spots.size and not grid.is_open(cell) and every other, beside in spots {
    if beside.position != unlinked and grid.touches(cell, other) {
      beside.level >= spots[cell].level
    }
  }
}

// A cell is linked, or else it will be as soon as a neighbor is.
spec fn Flood.is_accounted_for(self, cell: Int) -> Bool {
  spot = @spots.get(cell) else return false
  spot.position != unlinked or (spot.level <= @tide and is_enclosed(@grid, @spots, cell))
}

spec fn Flood.accounts_for_all_of(self, before: Flood) -> Bool {
  every cell in 0..before.spots.size {
    if before.is_accounted_for(cell) { @is_accounted_for(cell) }
  }
}

// Each cell that the tide has risen to is accounted for, so any that isn't linked has no way down.
spec fn Flood.has_no_slope_left(self) -> Bool {
  every cell, spot in @spots { spot.level > @tide or @is_accounted_for(cell) }
}

// No linked neighbor offers a steeper way down than the one that this link takes.
spec fn is_steepest(grid: Grid, links: [Link], spots: [Spot], link: Link) -> Bool {
  every other, beside in spots {
    beside.position == unlinked or is_no_steeper(grid, links, link, other, beside.level)
  }
}

// No flat or hollow is left a step of this length from a position.
spec fn Flood.has_spread_by(self, at: Int, run: Int) -> Bool {
  @links.get(at) is some(link) and every other, beside in @spots {
    if beside.position == unlinked and @grid.touches(link.cell, other) {
      beside.level > @tide or @grid.run(link.cell, other) != run
    }
  }
}

// No cell beside this position is still to be flooded up to its level.
spec fn Flood.has_filled_around(self, at: Int) -> Bool {
  @links.get(at) is some(link) and every other, beside in @spots {
    if beside.position == unlinked and @grid.touches(link.cell, other) {
      beside.level >= link.level
    }
  }
}

// Any lake that has a link before this position is linked in full.
spec fn Flood.has_whole_lakes(self, end: Int) -> Bool {
  every at, link in @links {
    if at < end and is_ground_below(@cells, link.cell, link.level) { @has_filled_around(at) }
  }
}

// The links from this position on are under the tide, and all have this cost.
spec fn Flood.is_lake_from(self, first: Int, cost: Cost) -> Bool {
  every at, link in @links {
    if at >= first {
      link.level == @tide and is_ground_below(@cells, link.cell, @tide) and @costs[at] == cost
    }
  }
}

// A link's cost is that of its next step and the rest of its way, or else it's a way off.
spec fn is_cost_of(
  grid: Grid,
  cells: [Ground],
  links: [Link],
  costs: [Cost],
  at: Int,
  link: Link,
  cost: Cost,
) -> Bool {
  // A way takes at most one step for each earlier link, so no cost can overflow.
  longest_step = 14
  if cost.length() > longest_step * at { return false }

  if link.next is some(next) and links.get(next) is some(below) and below.level == link.level {
    step = step_length(grid, cells, link.level, link.cell, below.cell)
    costs.get(next) is some(rest) and cost.is_exactly(rest, extra: step)
  } else {
    cost.length() == 0
  }
}

spec fn are_costs(grid: Grid, cells: [Ground], links: [Link], costs: [Cost]) -> Bool {
  costs.size == links.size
    and every at, link in links { is_cost_of(grid, cells, links, costs, at, link, costs[at]) }
}

// Neither this link nor any at its level beside it would cost less by way of the other.
spec fn is_cheapest(
  grid: Grid,
  cells: [Ground],
  links: [Link],
  costs: [Cost],
  link: Link,
  cost: Cost,
) -> Bool {
  costs.size == links.size and every other, beside in links {
    if beside.level == link.level and grid.touches(link.cell, beside.cell) {
      step = step_length(grid, cells, link.level, link.cell, beside.cell)
      cost.is_at_most(costs[other], extra: step) and costs[other].is_at_most(cost, extra: step)
    }
  }
}

// The shore goes from its cheapest link to its dearest.
spec fn is_in_order(shore: [u32], costs: [Cost]) -> Bool {
  (every at in shore { at < costs.size }) and every turn, at in shore {
    every earlier in 0..turn { costs[shore[earlier]] <= costs[at] }
  }
}

// No link at the tide's level costs more than `most` would, if that were longer by `extra`.
spec fn Flood.costs_at_most(self, most: Cost, extra: Int) -> Bool {
  every at, link in @links { link.level < @tide or @costs[at].is_at_most(most, extra) }
}

// Each link at the tide's level is a way off, as it is until the tide spreads over a flat.
spec fn Flood.has_only_ways_off(self) -> Bool {
  every at, link in @links { link.level < @tide or @costs[at].length() == 0 }
}

// No link at the tide's level costs more than this, and none offers an unlinked cell less.
spec fn Flood.is_front(self, cost: Cost) -> Bool {
  @costs_at_most(cost, extra: 0) and every at, link in @links {
    every other, beside in @spots {
      if beside.position == unlinked
          and beside.level <= link.level
          and @grid.touches(link.cell, other) {
        cost.is_at_most(@costs[at], extra: @grid.run(link.cell, other))
      }
    }
  }
}

// A linked cell beside a flat or a hollow is on the shore, so it's level with the tide.
proof fn has_no_way_down(flood: Flood, cell: Int) {
  require flood.is_accounted_for(cell) and flood.spots[cell].position == unlinked
  claim every other, beside in flood.spots {
    if beside.position != unlinked and flood.grid.touches(cell, other) {
      beside.level == flood.tide
    }
  }
}

// With every cell accounted for and no shore left, the tide covers the whole map, since it covers
// the open edges and the neighbors of any cell that it covers.
proof fn covers_the_map(flood: Flood) {
  require flood.shore.items().size == 0
  require every cell in 0..flood.spots.size { flood.is_accounted_for(cell) }
  claim every spot in flood.spots { spot.position != unlinked }

  prove every cell in 0..flood.spots.size {
    (flood.spots[cell].position == unlinked) == (flood.spots[0].position == unlinked)
  } by {
    is_like_the_first(flood, cell)
  }

  // So either every cell is linked or none is, and a corner on an open edge is.
  grids.has_an_open_corner(flood.grid)
}

proof fn is_like_the_first(flood: Flood, cell: Int) {
  require flood.shore.items().size == 0 and 0 <= cell < flood.spots.size
  require every other in 0..flood.spots.size { flood.is_accounted_for(other) }
  decreases cell
  claim (flood.spots[cell].position == unlinked) == (flood.spots[0].position == unlinked)

  if cell > 0 {
    earlier = if cell % flood.grid.width > 0 { cell - 1 } else { cell - flood.grid.width }
    is_like_the_first(flood, earlier)
  }
}

// Links that are the cheapest are also on the shortest ways, as flats.stet measures them.
proof fn cheapest_is_shortest(drainage: Drainage, cells: [Ground], costs: [Cost]) {
  require are_costs(drainage.grid, cells, drainage.links, costs)
  require every at, link in drainage.links {
    is_cheapest(drainage.grid, cells, drainage.links, costs, link, costs[at])
  }

  claim drainage.has_no_shortcut(cells)

  prove every at, cost in costs { cost.length() == drainage.length_off(cells, at) }
}
