// Links every cell to the one that its water runs to.
//
// Imagine a tide rising from the open edges. Each cell is linked, as the tide reaches it, to a
// neighbor that the tide has reached already, so the links can't form a loop. A hollow stays dry
// until the tide comes over the lowest point of its rim, and that's the level of its lake. The
// tide starts at sea level, with the sea's cells linked already.
part of drainage

type Position = u32 where it < max_cells

const unlinked: u32 = 0xffff_ffff

// A cell's level is the height of its ground until it's linked.
data Spot { level: i32, position: u32 }

type Flood {
  grid: Grid,
  cells: ProofOnly<List<Ground>>,
  spots: List<Spot>,
  sea: List<u32>,
  tide: i32,
  links: List<Link>,
  // The positions of links that may have a flat or a hollow beside them.
  shore: Deque<u32>,
}
  claim @spots.size == @grid.size() and @cells.size == @spots.size
  claim @links.size + @spots.count(spot => spot.position == unlinked) == @spots.size
  claim every cell, spot in @spots {
    spot.position == unlinked
      or (spot.position < @links.size and @links[spot.position].cell == cell)
  }
  claim every at, link in @links {
    link.cell < @spots.size
      and at < max_cells
      and link.level <= @tide
      and @spots[link.cell].position == at
      and @spots[link.cell].level == link.level
  }
  claim begins_with_sea(@grid, @links, @sea)
  claim every at, link in @links { at < @sea.size or drains(@grid, @links, at, link) }
  claim every link in @links { is_steepest(@grid, @links, @spots, link) }
  claim every at in @shore.items() { at < @links.size and @links[at].level == @tide }
  // The tide has nowhere left to spread, except from the shore.
  claim every cell, spot in @spots {
    every other, beside in @spots {
      if spot.position != unlinked
          and beside.position == unlinked
          and beside.level <= spot.level
          and @grid.touches(cell, other) {
        @shore.items().has(spot.position)
      }
    }
  }
  // A cell that the tide has passed by is in a hollow.
  claim every cell, spot in @spots {
    if spot.position == unlinked {
      spot.level == @cells[cell].height
        and (spot.level >= @tide or is_enclosed(@grid, @spots, cell))
    }
  }
  // Linked land is dry, or else its water is held in on every side, up to the level of its way out.
  claim every at, link in @links {
    at < @sea.size
      or link.level == @cells[link.cell].height
      or (link.level > @cells[link.cell].height
        and link.next is some(next)
        and @links[next].level == link.level
        and is_enclosed(@grid, @spots, link.cell))
  }

// The whole sea begins on the shore, since it's a way off any flat at its level.
fn Flood.new(grid: Grid, cells: [Ground], take sea: List<u32>) -> Flood {
  proved require cells.size == grid.size() and sea.size <= cells.size
  proved require is_all_sea(grid, cells, sea) and is_whole_sea(grid, cells, sea)
  claim never panics
  claim identical(result.grid, grid) and identical(result.cells, cells)
  claim identical(result.sea, old sea) and result.tide == grid.sea_level
  claim every cell, ground in cells {
    if ground.height < grid.sea_level {
      result.is_accounted_for(cell)
    } else {
      result.spots[cell] == Spot { level: ground.height, position: unlinked }
    }
  }

  tide = grid.sea_level
  var spots = cells.map(cell => Spot { level: cell.height, position: unlinked })
  var shore = Deque<u32>()
  for at, cell in sea {
    invariant shore.items().size == at
    invariant every done in 0..at {
      spots[sea[done]].position == done
        and spots[sea[done]].level == tide
        and shore.items()[done] == done
    }

    invariant every other, spot in spots {
      if spot.position == unlinked {
        spot.level == cells[other].height
      } else {
        spot.position < at and sea[spot.position] == other
      }
    }

    spots[cell] = Spot { level: tide, position: u32(at) }
    shore.push_back(u32(at))
  }

  links = sea.map(cell => Link { cell, level: tide, next: none, run: 10 })
  Flood { grid, cells: proof_only(copy cells), spots, sea, tide, links, shore }
}

fn Flood.prefetch_around(self, cell: Int) {
  for row in -1..=1 { @spots.prefetch(cell + row * @grid.width) }
}

fn Flood.add(edit self, link: Link, is_shore: Bool) {
  proved require link.cell < @spots.size and @spots[link.cell].position == unlinked
  proved require link.level == @tide and drains(@grid, @links, @links.size, link)
  proved require is_steepest(@grid, @links, @spots, link)
  proved require @spots[link.cell].level == @tide
    or (@spots[link.cell].level < @tide and link.next is some(next) and @links[next].level == @tide)
  proved require is_shore or every other, beside in @spots {
    if beside.position == unlinked and @grid.touches(link.cell, other) { beside.level > @tide }
  }

  claim never panics
  claim @grid == old @grid
    and identical(@cells, old @cells)
    and identical(@sea, old @sea)
    and @tide == old @tide
    and @links == old @links + [link]
  claim @spots == (old @spots).with_item_at(link.cell, Spot {
    level: link.level,
    position: u32(old @links.size),
  })

  claim (old @shore.items()).is_prefix_of(@shore.items())
  claim if is_shore { @work_left() == (old self).work_left() }

  position = Position(@links.size)
  @spots[link.cell] = Spot { level: link.level, position }
  @links.push(link)
  if is_shore { @shore.push_back(position) }
}

// Links a cell that's level with the tide down its steepest slope, or makes it an outlet. If it can
// be neither, it's on a flat or in a hollow, and is left for `spread` to reach.
fn Flood.link_downhill(edit self, cell: u32) {
  proved require cell < @spots.size and @spots[cell] == Spot { level: @tide, position: unlinked }
  claim never panics
  claim @spread_from(old self) and @is_accounted_for(cell)
  claim every other in 0..@spots.size { other == cell or @spots[other] == (old @spots)[other] }

  var link = Link { cell, level: @tide, next: none, run: 10 }, steepest_drop = 0, is_shore = false
  around = @grid.around(cell)
  for turn, neighbor in around {
    invariant link.cell == cell
      and link.level == @tide
      and (link.next is none) == (steepest_drop == 0)
      and steepest_drop >= 0
    invariant every seen in 0..turn {
      if @spots[around[seen].cell].position == unlinked {
        is_shore or @spots[around[seen].cell].level > @tide
      } else {
        link.next is not none or @spots[around[seen].cell].level >= @tide
      }
    }

    invariant if link.next is some(next) {
      drains(@grid, @links, @links.size, link) and steepest_drop == @tide - @links[next].level
    }

    invariant every seen in 0..turn {
      other = around[seen].cell
      @spots[other].position == unlinked
        or is_no_steeper(@grid, @links, link, other, @spots[other].level)
    }

    spot = @spots[neighbor.cell]
    drop = Int(@tide) - spot.level
    if spot.position != unlinked and drop * link.run > steepest_drop * neighbor.run {
      (link.next, link.run, steepest_drop) = (spot.position, neighbor.run, drop)
    }

    is_shore |= (spot.position == unlinked) & (drop >= 0)
  }

  if link.next is not none or @grid.is_open(cell) { @add(link, is_shore) }
}

// Links the flats and hollows that can be reached from the shore, nearest first.
fn Flood.spread(edit self) {
  proved require @has_no_slope_left()
  claim terminates
  claim never panics
  claim @spread_from(old self) and @shore.items().size == 0

  while @shore.first() is some(at) {
    decreases @work_left()

    around = @grid.around(@links[at].cell)
    spec before = self
    for turn, neighbor in around {
      invariant @has_no_slope_left() and @work_left() == before.work_left()
      invariant @spread_from(before)
        and before.links.is_prefix_of(@links)
        and before.shore.items().is_prefix_of(@shore.items())
      invariant every seen in 0..turn {
        @spots[around[seen].cell].position != unlinked or @spots[around[seen].cell].level > @tide
      }

      spot = @spots[neighbor.cell]
      if spot.position == unlinked and spot.level <= @tide {
        proof has_no_way_down(self, neighbor.cell)
        @add(
          Link { cell: u32(neighbor.cell), level: @tide, next: at, run: neighbor.run },
          is_shore: true,
        )
        if spot.level < @tide { @fill_hollow() }
      }
    }

    @shore.pop_front()
  }
}

// Links the rest of the hollow that the last link is in. Doing that at once gives a lake one spill
// point, even if its rim is equally low in several places.
fn Flood.fill_hollow(edit self) {
  proved require @links.size > 0 and @links[@links.size - 1].level == @tide
  proved require @has_no_slope_left()
  claim terminates
  claim never panics
  claim @spread_from(old self) and @work_left() == (old self).work_left()
  claim (old @links).is_prefix_of(@links) and (old @shore.items()).is_prefix_of(@shore.items())

  // Going on from the deepest cell makes currents follow the lake's bed. The shortest way across
  // would lay its sediment in straight lines.
  var waiting = Heap<(i32, u32)>(), at = u32(@links.size - 1)
  loop {
    decreases @spots.size - @links.size + waiting.items().size
    invariant every entry in waiting.items() {
      entry.1 < @links.size and @links[entry.1].level == @tide
    }

    invariant at < @links.size and @links[at].level == @tide
    invariant @spread_from(old self) and @work_left() == (old self).work_left()

    cell = @links[at].cell
    spec followed = @links.size - waiting.items().size
    for neighbor in @grid.around(cell) {
      invariant @links.size - waiting.items().size == followed

      spot = @spots[neighbor.cell]
      if spot.position == unlinked and spot.level < @tide {
        waiting.push((spot.level, u32(@links.size)), (a, b) => a < b)
        @add(
          Link { cell: u32(neighbor.cell), level: @tide, next: at, run: neighbor.run },
          is_shore: true,
        )
      }
    }

    (_, deepest) = waiting.pop((a, b) => a < b) else return
    at = deepest
  }
}

// All that has changed is that some cells no higher than the tide have been linked, at its level.
spec fn Flood.spread_from(self, before: Flood) -> Bool {
  identical(@grid, before.grid)
    and identical(@cells, before.cells)
    and identical(@sea, before.sea)
    and @tide == before.tide
    and @spots.size == before.spots.size
    and every cell, was in before.spots {
      @spots[cell] == was
        or (was.position == unlinked
          and was.level <= @tide
          and @spots[cell].position != unlinked
          and @spots[cell].level == @tide)
    }
}

// Each cell that isn't linked yet comes to the shore at most once.
spec fn Flood.work_left(self) -> Int { @spots.size - @links.size + @shore.items().size }

// A cell is not on an open edge, and no linked neighbor is below its level.
spec fn is_enclosed(grid: Grid, spots: [Spot], cell: Int) -> Bool {
  0 <= cell < spots.size and not grid.is_open(cell) and every other, beside in spots {
    if beside.position != unlinked and grid.touches(cell, other) {
      beside.level >= spots[cell].level
    }
  }
}

// A cell is linked, or else it will be as soon as a neighbor is.
spec fn Flood.is_accounted_for(self, cell: Int) -> Bool {
  spot = @spots.get(cell) else return false
  spot.position != unlinked or (spot.level <= @tide and is_enclosed(@grid, @spots, cell))
}

// Each cell that the tide has risen to is accounted for, so any that isn't linked has no way down.
spec fn Flood.has_no_slope_left(self) -> Bool {
  every cell, spot in @spots { spot.level > @tide or @is_accounted_for(cell) }
}

// No linked neighbor offers a steeper way down than the one that this link takes.
spec fn is_steepest(grid: Grid, links: [Link], spots: [Spot], link: Link) -> Bool {
  every other, beside in spots {
    beside.position == unlinked or is_no_steeper(grid, links, link, other, beside.level)
  }
}

// A linked cell beside a flat or a hollow is on the shore, so it's level with the tide.
proof fn has_no_way_down(flood: Flood, cell: Int) {
  require flood.is_accounted_for(cell) and flood.spots[cell].position == unlinked
  claim every other, beside in flood.spots {
    if beside.position != unlinked and flood.grid.touches(cell, other) {
      beside.level == flood.tide
    }
  }
}

// With every cell accounted for and no shore left, the tide covers the whole map, since it covers
// the open edges and the neighbors of any cell that it covers.
proof fn covers_the_map(flood: Flood) {
  require flood.shore.items().size == 0
  require every cell in 0..flood.spots.size { flood.is_accounted_for(cell) }
  claim every spot in flood.spots { spot.position != unlinked }

  prove every cell in 0..flood.spots.size {
    (flood.spots[cell].position == unlinked) == (flood.spots[0].position == unlinked)
  } by {
    is_like_the_first(flood, cell)
  }

  // So either every cell is linked or none is, and a corner on an open edge is.
  grids.has_an_open_corner(flood.grid)
}

proof fn is_like_the_first(flood: Flood, cell: Int) {
  require flood.shore.items().size == 0 and 0 <= cell < flood.spots.size
  require every other in 0..flood.spots.size { flood.is_accounted_for(other) }
  decreases cell
  claim (flood.spots[cell].position == unlinked) == (flood.spots[0].position == unlinked)

  if cell > 0 {
    earlier = if cell % flood.grid.width > 0 { cell - 1 } else { cell - flood.grid.width }
    is_like_the_first(flood, earlier)
  }
}
