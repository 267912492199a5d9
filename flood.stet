// Links every cell to the one that its water runs to.
//
// Imagine a tide rising from the open edges. Each cell is linked, as the tide reaches it, to a
// neighbor that the tide has reached already, so the links can't form a loop. A hollow stays dry
// until the tide comes over the lowest point of its rim, and that's the level of its lake. The
// tide starts at sea level, with the sea's cells linked already.
//
// The terms that the claims use are defined in flood_invariants.stet.
part of drainage

type Position = u32 where it < max_cells

const unlinked: u32 = 0xffff_ffff

// A cell's level is the height of its ground until it's linked.
data Spot { level: i32, position: u32 }

type Flood {
  grid: Grid,
  cells: ProofOnly<List<Ground>>,
  spots: List<Spot>,
  sea: List<u32>,
  tide: i32,
  links: List<Link>,
  costs: List<Cost>,  // The cost of each link's way off its flat.
  // The positions of links that may have a flat or a hollow beside them, from the cheapest.
  shore: Deque<u32>,
}
  claim @spots.size == @grid.size() and @cells.size == @spots.size
  claim @links.size + @spots.count(spot => spot.position == unlinked) == @spots.size
  claim every cell, spot in @spots {
    spot.position == unlinked
      or (spot.position < @links.size and @links[spot.position].cell == cell)
  }
  claim every at, link in @links {
    link.cell < @spots.size
      and at < max_cells
      and link.level <= @tide
      and @spots[link.cell].position == at
      and @spots[link.cell].level == link.level
  }
  claim begins_with_sea(@grid, @links, @sea)
  claim every at, link in @links { belongs_to_sea(@sea, at) or drains(@grid, @links, at, link) }
  claim every link in @links { is_steepest(@grid, @links, @spots, link) }
  claim every at in @shore.items() { at < @links.size and @links[at].level == @tide }
  claim are_costs(@grid, @cells, @links, @costs)
  claim every at, link in @links { is_cheapest(@grid, @cells, @links, @costs, link, @costs[at]) }
  claim is_in_order(@shore.items(), @costs)
  // The tide has nowhere left to spread, except from the shore.
  claim every cell, spot in @spots {
    every other, beside in @spots {
      if spot.position != unlinked
          and beside.position == unlinked
          and beside.level <= spot.level
          and @grid.touches(cell, other) {
        @shore.items().has(spot.position)
      }
    }
  }
  // A cell that the tide has passed by is in a hollow.
  claim every cell, spot in @spots {
    if spot.position == unlinked {
      spot.level == @cells[cell].height
        and (spot.level >= @tide or is_enclosed(@grid, @spots, cell))
    }
  }
  // Linked land is dry, or else its water is held in on every side, up to the level of its way out.
  claim every at, link in @links {
    belongs_to_sea(@sea, at)
      or link.level == @cells[link.cell].height
      or (link.level > @cells[link.cell].height
        and link.next is some(next)
        and @links[next].level == link.level
        and is_enclosed(@grid, @spots, link.cell))
  }

// The sea is a way off any flat at its level, so its cells that are beside one begin on the shore.
fn Flood.new(grid: Grid, cells: [Ground], take sea: List<u32>) -> Flood {
  proved require cells.size == grid.size() and sea.size <= cells.size
  proved require is_all_sea(grid, cells, sea) and is_whole_sea(grid, cells, sea)
  claim never panics
  claim identical(result.grid, grid) and identical(result.cells, cells)
  claim identical(result.sea, old sea) and result.tide == grid.sea_level
  claim result.has_only_ways_off() and result.has_whole_lakes(result.links.size)
  claim every cell, ground in cells {
    if ground.height < grid.sea_level {
      result.is_accounted_for(cell)
    } else {
      result.spots[cell] == Spot { level: ground.height, position: unlinked }
    }
  }

  tide = grid.sea_level
  var spots = cells.map(cell => Spot { level: cell.height, position: unlinked })
  var shore = Deque<u32>()
  for at, cell in sea {
    invariant every done in shore.items() { done < at }
    invariant every done in 0..at {
      spots[sea[done]].position == done and spots[sea[done]].level == tide
    }

    invariant every done in 0..at {
      every other, ground in cells {
        if ground.height == tide and grid.touches(sea[done], other) { shore.items().has(u32(done)) }
      }
    }

    invariant every other, spot in spots {
      if spot.position == unlinked {
        spot.level == cells[other].height
      } else {
        spot.position < at and sea[spot.position] == other
      }
    }

    spots[cell] = Spot { level: tide, position: u32(at) }
    if grid.around(cell).any(neighbor => cells[neighbor.cell].height == tide) {
      shore.push_back(u32(at))
    }
  }

  var links = sea.map(cell => Link { cell, level: tide, next: none, run: straight })
  var costs = List.filled(sea.size, off_to_sea)
  links.reserve(cells.size - sea.size)
  costs.reserve(cells.size - sea.size)
  Flood { grid, cells: proof_only(copy cells), spots, sea, tide, links, costs, shore }
}

fn Flood.prefetch_around(self, cell: Int) {
  for row in -1..=1 { @spots.prefetch(cell + row * @grid.width) }
}

fn Flood.add(edit self, link: Link, cost: Cost, is_shore: Bool) {
  proved require link.cell < @spots.size and @spots[link.cell].position == unlinked
  proved require link.level == @tide and drains(@grid, @links, @links.size, link)
  proved require is_steepest(@grid, @links, @spots, link)
  proved require @spots[link.cell].level == @tide
    or (@spots[link.cell].level < @tide and link.next is some(next) and @links[next].level == @tide)
  proved require is_cost_of(@grid, @cells, @links, @costs, @links.size, link, cost)
  proved require is_cheapest(@grid, @cells, @links, @costs, link, cost)
  proved require cost == off_to_sea or @costs_at_most(cost, extra: 0)
  proved require is_shore or every other, beside in @spots {
    if beside.position == unlinked and @grid.touches(link.cell, other) { beside.level > @tide }
  }

  claim never panics
  claim @grid == old @grid
    and identical(@cells, old @cells)
    and identical(@sea, old @sea)
    and @tide == old @tide
    and @links == old @links + [link]
    and @costs == old @costs + [cost]
  claim @spots == (old @spots).with_item_at(link.cell, Spot {
    level: link.level,
    position: u32(old @links.size),
  })

  claim if is_shore and cost != off_to_sea { @grew_from(old self) }

  position = Position(@links.size)
  @spots[link.cell] = Spot { level: link.level, position }
  @links.push(link)
  @costs.push(cost)
  if not is_shore { return }

  // Only a way off that leads to the sea can cost less than a link that's on the shore already.
  if cost == off_to_sea { @shore.push_front(position) } else { @shore.push_back(position) }
}

// Links a cell that's level with the tide down its steepest slope, or makes it an outlet. If it can
// be neither, it's on a flat or in a hollow, and is left for `spread` to reach.
fn Flood.link_downhill(edit self, cell: u32) {
  proved require cell < @spots.size and @spots[cell] == Spot { level: @tide, position: unlinked }
  proved require @has_only_ways_off() and @has_whole_lakes(@links.size)
  claim never panics
  claim @spread_from(old self) and @is_accounted_for(cell) and @accounts_for_all_of(old self)
  claim @has_only_ways_off() and @has_whole_lakes(@links.size)
  claim every other in 0..@spots.size { other == cell or @spots[other] == (old @spots)[other] }

  var link = Link { cell, level: @tide, next: none, run: straight }
  var steepest_drop = 0, is_shore = false
  around = @grid.around(cell)
  for turn, neighbor in around {
    invariant link.cell == cell
      and link.level == @tide
      and (link.next is none) == (steepest_drop == 0)
      and steepest_drop >= 0
    invariant every seen in 0..turn {
      if @spots[around[seen].cell].position == unlinked {
        is_shore or @spots[around[seen].cell].level > @tide
      } else {
        link.next is not none or @spots[around[seen].cell].level >= @tide
      }
    }

    invariant if link.next is some(next) {
      drains(@grid, @links, @links.size, link) and steepest_drop == @tide - @links[next].level
    }

    invariant every seen in 0..turn {
      other = around[seen].cell
      @spots[other].position == unlinked
        or is_no_steeper(@grid, @links, link, other, @spots[other].level)
    }

    spot = @spots[neighbor.cell]
    drop = Int(@tide) - spot.level
    if spot.position != unlinked and drop * link.run > steepest_drop * neighbor.run {
      (link.next, link.run, steepest_drop) = (spot.position, neighbor.run, drop)
    }

    is_shore |= (spot.position == unlinked) & (drop >= 0)
  }

  if link.next is some(next) {
    @add(link, if @costs[next].misses_sea() { off_to_outlet } else { off_to_sea }, is_shore)
  } else if @grid.is_open(cell) {
    @add(link, off_to_outlet, is_shore)
  }
}

// Links the flats and hollows that can be reached from the shore, cheapest first.
fn Flood.spread(edit self) {
  proved require @has_no_slope_left() and @has_only_ways_off() and @has_whole_lakes(@links.size)
  claim terminates
  claim never panics
  claim @spread_from(old self) and @shore.items().size == 0 and @has_whole_lakes(@links.size)
  claim @accounts_for_all_of(old self)

  // Each link on the shore has two turns, one for its sides and a later one for its corners. Taking
  // the cheaper turn each time keeps the shore in order, with no heap.
  var sides_done = 0
  while @shore.first() is some(first) {
    decreases 2 * @work_left() - sides_done
    invariant @spread_from(old self) and @has_no_slope_left() and @has_whole_lakes(@links.size)
    invariant 0 <= sides_done <= @shore.items().size
    invariant every turn in 0..sides_done { @has_spread_by(@shore.items()[turn], straight) }

    // Nothing linked so far costs more than the next turn of either kind.
    invariant if @shore.first() is some(at) { @costs_at_most(@costs[at], extra: diagonal) }
    invariant if @shore.get(sides_done) is some(at) { @costs_at_most(@costs[at], extra: straight) }

    if @shore.get(sides_done) is some(at) and @cost_by(at, straight) <= @cost_by(first, diagonal) {
      @spread_by(at, straight)
      sides_done += 1
    } else {
      @spread_by(first, diagonal)
      @shore.pop_front()
      sides_done -= 1
    }
  }
}

// The cost of a way that comes to this position by a step of this length.
fn Flood.cost_by(self, at: u32, run: Run) -> Cost {
  proved require at < @links.size
  claim never panics
  claim result.is_exactly(@costs[at], extra: run)

  @costs[at].plus(run)
}

// Links the flats and hollows that are one step of this length from a position.
inline fn Flood.spread_by(edit self, at: u32, run: Run) {
  proved require at < @links.size and @links[at].level == @tide
  proved require @is_front(@cost_by(at, run))
  proved require @has_no_slope_left() and @has_whole_lakes(@links.size)
  claim terminates
  claim never panics
  claim @grew_from(old self) and @has_spread_by(at, run)
  claim @costs_at_most(@costs[at], extra: run) and @has_whole_lakes(@links.size)
  claim every later in old @links.size..@links.size { @costs[later] == @cost_by(at, run) }

  cost = @cost_by(at, run)
  around = @grid.around(@links[at].cell)
  for turn, neighbor in around {
    invariant @grew_from(old self) and @has_no_slope_left()
    invariant @is_front(cost) and @has_whole_lakes(@links.size)
    invariant every later in old @links.size..@links.size { @costs[later] == cost }
    invariant every seen in 0..turn {
      around[seen].run != run
        or @spots[around[seen].cell].position != unlinked
        or @spots[around[seen].cell].level > @tide
    }

    spot = @spots[neighbor.cell]
    if neighbor.run == run and spot.position == unlinked and spot.level <= @tide {
      proof has_no_way_down(self, neighbor.cell)
      @add(@first_way_off(u32(neighbor.cell), cost), cost, is_shore: true)
      if spot.level < @tide { @fill_hollow() }
    }
  }
}

// Several neighbors may offer a cell a way at this cost, and its water takes the first.
fn Flood.first_way_off(self, cell: u32, cost: Cost) -> Link {
  proved require cell < @spots.size and @spots[cell].position == unlinked
  proved require any at, link in @links {
    @grid.touches(cell, link.cell)
      and cost.is_exactly(@costs[at], extra: @grid.run(cell, link.cell))
  }

  claim never panics
  claim result.cell == cell and result.level == @tide
  claim result.next is some(next)
    and next < @links.size
    and @grid.touches(cell, @links[next].cell)
    and result.run == @grid.run(cell, @links[next].cell)
    and @cost_by(next, result.run) == cost

  for neighbor in @grid.around(cell) {
    next = @spots[neighbor.cell].position
    if next != unlinked and @cost_by(next, neighbor.run) == cost {
      return Link { cell, level: @tide, next, run: neighbor.run }
    }
  }

  panic("the tide came from a neighbor")
}

// Links the rest of the hollow that the last link is in. Doing that at once gives a lake one spill
// point, even if its rim is equally low in several places.
fn Flood.fill_hollow(edit self) {
  proved require @links.size > 0 and @links[@links.size - 1].level == @tide
  spec first = old @links.size - 1
  spec cost = (old @costs)[first]

  proved require is_ground_below(@cells, @links[@links.size - 1].cell, @tide)
  proved require @costs[@links.size - 1] != off_to_sea and @is_front(@costs[@links.size - 1])
  proved require @has_no_slope_left() and @has_whole_lakes(@links.size - 1)
  claim terminates
  claim never panics
  claim @grew_from(old self) and @is_front(cost) and @has_whole_lakes(@links.size)
  claim every later in first..@links.size { @costs[later] == cost }

  // Going on from the deepest cell makes currents follow the lake's bed. The shortest way across
  // would lay its sediment in straight lines.
  var waiting = Heap<(i32, u32)>(), at = u32(@links.size - 1)
  loop {
    decreases @spots.size - @links.size + waiting.items().size
    invariant every entry in waiting.items() { first <= entry.1 < @links.size }
    invariant first <= at < @links.size and @is_lake_from(first, cost)
    invariant every later in first..@links.size {
      later == at or @has_filled_around(later) or any entry in waiting.items() { entry.1 == later }
    }

    // A lake adds nothing to a way's length, so filling it leaves the flood's front where it was.
    invariant @grew_from(old self) and @is_front(cost) and @has_whole_lakes(first)

    around = @grid.around(@links[at].cell)
    spec followed = @links.size - waiting.items().size
    for turn, neighbor in around {
      invariant @links.size - waiting.items().size == followed
      invariant every entry in waiting.items() { first <= entry.1 < @links.size }
      invariant first <= at < @links.size and @is_lake_from(first, cost)
      invariant around == @grid.around(@links[at].cell)
      invariant @grew_from(old self) and @is_front(cost) and @has_whole_lakes(first)
      invariant every later in first..@links.size {
        later == at
          or @has_filled_around(later)
          or any entry in waiting.items() { entry.1 == later }
      }

      invariant every seen in 0..turn {
        @spots[around[seen].cell].position != unlinked or @spots[around[seen].cell].level >= @tide
      }

      spot = @spots[neighbor.cell]
      if spot.position == unlinked and spot.level < @tide {
        // This shows quickly that no way down is steeper.
        proof has_no_way_down(self, neighbor.cell)
        waiting.push((spot.level, u32(@links.size)), (a, b) => a < b)
        @add(
          Link { cell: u32(neighbor.cell), level: @tide, next: at, run: neighbor.run },
          @costs[at],
          is_shore: true,
        )
      }
    }

    (_, deepest) = waiting.pop((a, b) => a < b) else return
    at = deepest
  }
}
