// Finds the way that water takes from every cell to an outlet.
//
// Imagine the sea rising from the open edges. Each cell is linked, as the sea reaches it, to a
// neighbor that the sea has reached already, so the links can't form a loop. A hollow stays dry
// until the sea comes over the lowest point of its rim, and that's the level of its lake.
import ./grid { Grid, Run }
import ./ground { Ground }

// Cells in order of height are scattered over the map, so a pass in that order fetches each cell
// from memory this many turns early.
pub const lookahead = 12

// One cell's part in the drainage.
pub data Link {
  cell: u32,
  level: i32,  // The height of the lake's surface, or else of the ground.
  next: u32?,  // The position of the link that its water runs to. An outlet has none.
  run: Run,    // The distance to that link.
}

// Each link comes after the one that it drains to, so a pass in order goes upstream.
pub type Drainage { pub readonly links: List<Link>, pub readonly positions: List<u32> }
  claim every at, link in @links {
    if link.next is some(next) { next < at }
  }

pub fn Drainage.of(grid: Grid, cells: [Ground]) -> Drainage {
  require cells.size == grid.size()

  var rising = List.filled_by(cells.size, cell => (cells[cell].height, u32(cell)))
  rising.sort_by_int(((height, _)) => height)

  var flood = Flood {
    links: [],
    shore: Deque(),
    spots: cells.map(cell => Spot { level: cell.height, position: unlinked }),
  }

  for at, (height, cell) in rising {
    if rising.get(at + lookahead) is some((_, soon)) { flood.prefetch_around(grid, soon) }
    flood.link_downhill(grid, cell)

    // Every way off a flat is found before any is followed, so that water takes the nearest.
    if at + 1 == rising.size or rising[at + 1].0 != height { flood.spread(grid) }
  }

  Drainage { links: take flood.links, positions: flood.spots.map(spot => spot.position) }
}

// The rain that passes through each link, including its own.
pub fn Drainage.flows(self, cells: [Ground]) -> List<Int> {
  var flows = @links.map(link => Int(cells[link.cell].rain))
  for at, link in reverse @links {
    if link.next is some(next) { flows[next] += flows[at] }
  }

  flows
}

const unlinked: u32 = 0xffff_ffff

// A cell's level is the height of its ground until it's linked.
data Spot { level: i32, position: u32 }

type Flood {
  links: List<Link>,
  spots: List<Spot>,
  shore: Deque<u32>,  // The positions of links that may have a flat or a hollow beside them.
}
  claim every at, link in @links {
    if link.next is some(next) { next < at }
  }
  claim every spot in @spots { spot.position == unlinked or spot.position < @links.size }

fn Flood.prefetch_around(self, grid: Grid, cell: Int) {
  for row in -1..=1 { @spots.prefetch(cell + row * grid.width) }
}

fn Flood.add(edit self, link: Link, is_shore: Bool) {
  proved require if link.next is some(next) { next < @links.size }

  @spots[link.cell] = Spot { level: link.level, position: u32(@links.size) }
  if is_shore { @shore.push_back(u32(@links.size)) }
  @links.push(link)
}

// Links a cell down its steepest slope, or makes it an outlet. If it can be neither, it's on a flat
// or in a hollow, and is left for `spread` to reach.
fn Flood.link_downhill(edit self, grid: Grid, cell: u32) {
  var link = Link { cell, level: @spots[cell].level, next: none, run: 10 }, steepest_drop = 0
  var is_shore = false
  for neighbor in grid.around(cell) {
    spot = @spots[neighbor.cell]
    drop = Int(link.level) - spot.level
    if spot.position != unlinked and drop * link.run > steepest_drop * neighbor.run {
      (link.next, link.run, steepest_drop) = (spot.position, neighbor.run, drop)
    }

    is_shore |= (spot.position == unlinked) & (drop >= 0)
  }

  if link.next is not none or grid.is_open(cell) { @add(link, is_shore) }
}

// Links the flats and hollows that can be reached from the shore, nearest first.
fn Flood.spread(edit self, grid: Grid) {
  while @shore.pop_front() is some(at) {
    Link { cell, level, .. } = @links[at]
    for neighbor in grid.around(cell) {
      spot = @spots[neighbor.cell]
      if spot.position == unlinked and spot.level <= level {
        @add(Link { cell: u32(neighbor.cell), level, next: at, run: neighbor.run }, is_shore: true)
        if spot.level < level { @fill_hollow(grid, u32(@links.size - 1)) }
      }
    }
  }
}

// Links the rest of the hollow that the link at `first` is in. Doing that at once gives a lake one
// spill point, even if its rim is equally low in several places.
fn Flood.fill_hollow(edit self, grid: Grid, first: u32) {
  // Going on from the deepest cell makes currents follow the lake's bed. The shortest way across
  // would lay its sediment in straight lines.
  var waiting = Heap<(i32, u32)>(), at = first
  loop {
    Link { cell, level, .. } = @links[at]
    for neighbor in grid.around(cell) {
      spot = @spots[neighbor.cell]
      if spot.position == unlinked and spot.level < level {
        waiting.push((spot.level, u32(@links.size)), (a, b) => a < b)
        @add(Link { cell: u32(neighbor.cell), level, next: at, run: neighbor.run }, is_shore: true)
      }
    }

    (_, deepest) = waiting.pop((a, b) => a < b) else return
    at = deepest
  }
}
