// The way that water takes from every cell to the sea or an open edge.
part catchment, flats, flood, flood_invariants

import ./cost { Cost, off_to_outlet, off_to_sea }
import ./grid as grids { Grid, Run, diagonal, max_cells, straight }
import ./ground { Ground, max_flow }
import ./sea as seas { find_sea, is_all_sea, is_whole_sea }

// Cells in order of height are scattered over the map, so a pass in that order fetches each cell
// from memory this many turns early.
pub const lookahead = 12

// One cell's part in the drainage.
pub data Link {
  cell: u32,
  level: i32,  // The height of a lake's or the sea's surface, or else of the ground.
  next: u32?,  // The position of the link that its water runs to, unless its route ends here.
  run: Run,    // The distance to that link.
}

// Each link comes after the one that it drains to, so a pass in order goes upstream.
pub type Drainage {
  pub readonly grid: Grid,
  pub readonly links: List<Link>,
  pub readonly positions: List<u32>,  // Where each cell's link is.
  pub readonly sea: List<u32>,  // The sea's cells, from the open edges. Their links come first.
}
  // Every cell has exactly one link.
  claim @positions.size == @grid.size() and @links.size == @grid.size()
  claim every cell, at in @positions { at < @links.size and @links[at].cell == cell }
  claim every at, link in @links { link.cell < @positions.size and @positions[link.cell] == at }
  claim begins_with_sea(@grid, @links, @sea)
  claim every at, link in @links { belongs_to_sea(@sea, at) or drains(@grid, @links, at, link) }
  // No neighbor offers a steeper way down than the one that a link takes.
  claim every link in @links {
    every other, at in @positions { is_no_steeper(@grid, @links, link, other, @links[at].level) }
  }

// The sea's links come first, so a position says whether a link is one of them. This is the claims'
// own test, and the code asks `is_sea_link`.
spec fn belongs_to_sea(sea: [u32], at: Int) -> Bool { at < sea.size }

// The sea's links are for its cells. They're at sea level, and have nothing downstream.
spec fn begins_with_sea(grid: Grid, links: [Link], sea: [u32]) -> Bool {
  sea.size <= links.size and every at, link in links {
    if belongs_to_sea(sea, at) {
      link.cell == sea[at] and link.level == grid.sea_level and link.next is none
    }
  }
}

// A link on land leaves the map at an open edge, or runs to an earlier link that's beside it and no
// higher. It only runs on from an open edge if that takes it downhill.
pub spec fn drains(grid: Grid, links: [Link], at: Int, link: Link) -> Bool {
  next = link.next else return grid.is_open(link.cell)
  next < at <= links.size
    and grid.touches(link.cell, links[next].cell)
    and link.run == grid.run(link.cell, links[next].cell)
    and links[next].level <= link.level
    and if grid.is_open(link.cell) { links[next].level < link.level }
}

// If another cell is beside a link, the way to its level is no steeper than the link's own.
spec fn is_no_steeper(grid: Grid, links: [Link], link: Link, other: Int, level: Int) -> Bool {
  not grid.touches(link.cell, other)
    or grid.slope(link.cell, other, link.level - level) <= slope_of(grid, links, link)
}

spec fn slope_of(grid: Grid, links: [Link], link: Link) -> Int {
  next = link.next else return 0
  below = links.get(next) else return 0
  grid.slope(link.cell, below.cell, link.level - below.level)
}

// The cell that this one's water runs to.
pub spec fn Drainage.below(self, cell: Int) -> Int? {
  next = try @links[try @positions.get(cell)].next
  Int(@links[next].cell)
}

pub spec fn Drainage.is_sea(self, cell: Int) -> Bool {
  @positions.get(cell) is some(at) and belongs_to_sea(@sea, at)
}

// The links before this position are the sea's, and the rest are the land's.
pub fn Drainage.first_land_link(self) -> Size { @sea.size }

pub fn Drainage.is_sea_link(self, at: Int) -> Bool {
  claim if @links.get(at) is some(link) { result == @is_sea(link.cell) }

  at < @first_land_link()
}

// Like a link's `next`, but a mouth has none, since basins and rivers end there.
pub fn Drainage.next_on_land(self, link: Link) -> u32? {
  if link.next is some(next) and not @is_sea_link(next) { next } else { none }
}

// Like `below`, but a mouth has none.
pub spec fn Drainage.land_below(self, cell: Int) -> Int? {
  next = try @below(cell)
  if @is_sea(next) { none } else { next }
}

// Land is dry, or else it's in a lake that's level with its way out and has no lower way out.
pub spec fn Drainage.is_filled_right(self, cell: Int, height: Int) -> Bool {
  position = @positions.get(cell) else return false
  link = @links[position]
  @is_sea(cell)
    or link.level == height
    or (link.level > height
      and not @grid.is_open(cell)
      and link.next is some(next)
      and @links[next].level == link.level
      and every other, at in @positions {
        if @grid.touches(cell, other) { @links[at].level >= link.level }
      })
}

pub fn Drainage.of(grid: Grid, cells: [Ground]) -> Drainage {
  require cells.size == grid.size()
  claim terminates
  claim never panics
  claim identical(result.grid, grid)
  claim is_all_sea(grid, cells, result.sea) and is_whole_sea(grid, cells, result.sea)
  claim every cell, ground in cells { result.is_filled_right(cell, ground.height) }
  claim result.has_no_shortcut(cells)

  rising = by_height(cells)
  var flood = Flood.new(grid, cells, find_sea(grid, cells))
  spec sea = flood.sea
  for at, (height, cell) in rising {
    invariant identical(flood.grid, grid)
      and identical(flood.cells, cells)
      and identical(flood.sea, sea)
    invariant flood.has_only_ways_off() and flood.has_whole_lakes(flood.links.size)
    invariant every done in 0..at { flood.is_accounted_for(rising[done].1) }
    invariant every later in at..rising.size {
      if rising[later].0 >= grid.sea_level {
        flood.tide <= rising[later].0
          and flood.spots[rising[later].1] == Spot { level: rising[later].0, position: unlinked }
      }
    }

    // A cell below sea level is in the sea already, or else in a hollow.
    prove if height < grid.sea_level { flood.is_accounted_for(cell) }
    if height < grid.sea_level { continue }
    if rising.get(at + lookahead) is some((_, soon)) { flood.prefetch_around(soon) }

    // Every way off a flat is found before any is followed, so that water takes the nearest.
    if height > flood.tide {
      flood.spread()
      flood.tide = height
    }

    prove every done in 0..at { flood.is_accounted_for(rising[done].1) }
    flood.link_downhill(cell)
    prove every done in 0..=at { flood.is_accounted_for(rising[done].1) }
  }

  flood.spread()
  proof covers_the_map(flood)
  positions = flood.spots.map(spot => spot.position)
  spec costs = flood.costs
  drainage = Drainage { grid, links: take flood.links, positions, sea: take flood.sea }
  proof cheapest_is_shortest(drainage, cells, costs)
  drainage
}

// Each cell's height and number, from the lowest.
fn by_height(cells: [Ground]) -> List<(i32, u32)> {
  claim every (height, cell) in result { cell < cells.size and height == cells[cell].height }
  claim every cell in 0..cells.size {
    any entry in result { entry.1 == cell }
  }

  claim every at in 0..result.size {
    every earlier in 0..at {
      result[earlier].0 <= result[at].0 and result[earlier].1 != result[at].1
    }
  }

  var entries = List.filled_by(cells.size, cell => (cells[cell].height, u32(cell)))
  entries.sort_by_int(((height, _)) => height)
  entries
}

// The rain that falls on each link's cell.
pub spec fn Drainage.rains(self, cells: [Ground]) -> [Int] {
  @links.map(link => if link.cell < cells.size { Int(cells[link.cell].rain) } else { 0 })
}

// The rain that passes through each link, including its own.
pub fn Drainage.flows(self, cells: [Ground]) -> List<Int> {
  proved require cells.size == @grid.size()
  claim never panics
  claim result.size == @links.size and every flow in result { 0 <= flow <= max_flow }
  claim every at, flow in result { flow == @gathers(@rains(cells), at) }

  spec rains = @rains(cells)
  proof starts_with_its_own(self, rains)
  var flows = @links.map(link => Int(cells[link.cell].rain))
  for at, link in reverse @links {
    invariant every to, flow in flows { flow == @has_gathered(rains, to, at) }

    proof hands_on(self, rains, at)
    proof gathers_at_most(self, rains, 65_535, at)
    if link.next is some(next) { flows[next] += flows[at] }
  }

  flows
}
