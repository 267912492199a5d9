// Answers questions about the water on a map.
import ./drainage { Drainage }
import ./grid { Grid }
import ./ground { Ground }
import ./regions { Basin, Lake }
import ./rivers { Stretch, covers, ends_right, find_rivers, is_joined_up, springs_of }
import ./sea as seas { is_all_sea, is_whole_sea }

// Where the water lies and runs at one moment. It doesn't change as its terrain goes on aging.
// A method that takes a cell's number requires it to be on the map.
pub type Waters {
  drainage: Drainage,
  flows: List<Int>,   // These two are in the order of the drainage's links.
  depths: List<u32>,  // Only lakes have a depth here.
}
  claim @flows.size == @drainage.links.size and regions.are_depths(@drainage, @depths)

internal fn Waters.of(grid: Grid, cells: [Ground]) -> Waters {
  claim identical(result.grid(), grid) and result.has_the_sea_of(cells)
  claim every cell, ground in cells { result.drainage.is_filled_right(cell, ground.height) }
  claim result.has_no_shortcut(cells)
  claim every cell in 0..cells.size { result.flow(cell) == result.rain_through(cell, cells) }
  claim every cell, ground in cells {
    result.depth(cell) == if result.is_sea(cell) { 0 } else { result.level(cell) - ground.height }
  }

  drainage = Drainage.of(grid, cells)
  depths = List.filled_by(drainage.links.size, at => {
    link = drainage.links[at]
    if drainage.is_sea_link(at) { u32(0) } else { u32(Int(link.level) - cells[link.cell].height) }
  })

  Waters { flows: drainage.flows(cells), depths, drainage }
}

internal spec fn Waters.grid(self) -> Grid { @drainage.grid }

internal spec fn Waters.is_sea(self, cell: Int) -> Bool { @drainage.is_sea(cell) }

internal spec fn Waters.has_the_sea_of(self, cells: [Ground]) -> Bool {
  is_all_sea(@grid(), cells, @drainage.sea) and is_whole_sea(@grid(), cells, @drainage.sea)
}

internal spec fn Waters.has_no_shortcut(self, cells: [Ground]) -> Bool {
  @drainage.has_no_shortcut(cells)
}

// The total of the rain on every cell whose water reaches this one, each counted once.
internal spec fn Waters.rain_through(self, cell: Int, cells: [Ground]) -> Int {
  at = @drainage.positions.get(cell) else return 0
  @drainage.gathers(@drainage.rains(cells), at)
}

// The number of cells where a stream rises whose water reaches this one.
spec fn Waters.streams_through(self, cell: Int, min_flow: Int) -> Int {
  at = @drainage.positions.get(cell) else return 0
  @drainage.gathers(springs_of(@drainage, @flows, @depths, min_flow), at)
}

internal spec fn Waters.depth(self, cell: Int) -> Int { regions.depth_of(@drainage, @depths, cell) }

spec fn Waters.slope(self, from: Int, to: Int) -> Int {
  require 0 <= from < @grid().size() and 0 <= to < @grid().size()

  @grid().slope(from, to, @level(from) - @level(to))
}

// The neighbor that a cell's water runs to, or none in the sea or where it leaves the map.
pub fn Waters.downstream(self, cell: Int) -> Int? {
  require 0 <= cell < @drainage.positions.size
  claim never panics

  // Water takes the steepest way down, and leaves an open edge just where there's no way down.
  claim every other in 0..@grid().size() {
    if @grid().touches(cell, other) {
      @slope(cell, other) <= if result is some(next) { @slope(cell, next) } else { 0 }
    }
  }

  claim if result is some(next) and @grid().is_open(cell) { @level(next) < @level(cell) }
  claim if @is_sea(cell) { result is none }
  claim result == @drainage.below(cell)

  next = try @drainage.links[@drainage.positions[cell]].next
  Int(@drainage.links[next].cell)
}

// The cells that water passes through, from this one to its first sea cell or its way off the map.
pub fn Waters.route(self, cell: Int) -> List<Int> {
  require 0 <= cell < @drainage.positions.size

  // Water gets from any cell to the sea or an open edge, from neighbor to neighbor, and never
  // uphill.
  claim terminates
  claim never panics
  claim result.size > 0 and result[0] == cell
  claim @is_sea(result[result.size - 1]) or @grid().is_open(result[result.size - 1])
  claim every step in 1..result.size {
    @downstream(result[step - 1]) == result[step]
      and @grid().touches(result[step - 1], result[step])
      and @level(result[step]) <= @level(result[step - 1])
  }

  // The route goes the whole way, and doesn't stop at an open edge whose water runs on.
  claim @downstream(result[result.size - 1]) is none

  // It never comes back to a cell.
  claim every step in 0..result.size {
    every earlier in 0..step { result[earlier] != result[step] }
  }

  // This ties the claims about flows, rivers, lakes and basins to the routes that a user sees.
  claim every other in 0..@grid().size() {
    result.has(other) == @drainage.drains_through(cell, other)
  }

  var route: List<Int> = [cell], here = cell
  while @downstream(here) is some(next) {
    decreases @drainage.positions[here]
    invariant 0 <= here < @drainage.positions.size
      and route.last() == here
      and route.size + @drainage.positions[here] <= 1 << 32
    invariant every passed in route {
      0 <= passed < @drainage.positions.size
        and @drainage.positions[passed] >= @drainage.positions[here]
    }

    invariant every other, at in @drainage.positions {
      @drainage.reaches(@drainage.positions[cell], at)
        == (route.has(other) or @drainage.reaches(@drainage.positions[here], at))
    }

    route.push(next)
    here = next
  }

  route
}

// The height of the lake or the sea over a cell, or else of its ground.
pub fn Waters.level(self, cell: Int) -> Int {
  require 0 <= cell < @drainage.positions.size
  claim never panics
  claim if @is_sea(cell) { result == @grid().sea_level }

  @drainage.links[@drainage.positions[cell]].level
}

// The rain that falls on a cell and on every cell that drains through it.
pub fn Waters.flow(self, cell: Int) -> Int {
  require 0 <= cell < @drainage.positions.size
  claim never panics

  @flows[@drainage.positions[cell]]
}

// The sea's cells, in order of their numbers.
pub fn Waters.sea(self) -> List<Int> {
  claim terminates
  claim never panics
  claim regions.are_in_order(result) and every cell in result { @is_sea(cell) }
  claim every cell in 0..@grid().size() {
    if @is_sea(cell) { result.has(cell) }
  }

  var cells = List<Int>()
  for cell, at in @drainage.positions {
    if @drainage.is_sea_link(at) { cells.push(cell) }
  }

  cells
}

// Every lake, from the one that holds the most water. A hollow counts even if no rain falls on it.
pub fn Waters.lakes(self) -> List<Lake> {
  claim terminates
  claim never panics
  claim every rank in 1..result.size { result[rank - 1].may_precede(result[rank]) }
  claim every lake in result { regions.is_lake(@drainage, @depths, lake) }
  claim every lake in result { regions.are_in_order(lake.cells) }
  claim regions.are_apart(result)
  claim every cell in 0..@grid().size() {
    if @depth(cell) > 0 {
      any lake in result { lake.cells.has(cell) }
    }
  }

  regions.find_lakes(@drainage, @depths)
}

// Every drainage basin, from the one with the most cells. Each land cell is in exactly one.
pub fn Waters.basins(self) -> List<Basin> {
  claim terminates
  claim never panics
  claim every rank in 1..result.size { result[rank - 1].may_precede(result[rank]) }
  claim every basin in result { regions.is_basin(@drainage, basin) }
  claim every basin in result { regions.are_in_order(basin.cells) }
  claim result.all_distinct(basin => basin.outlet)
  claim every cell in 0..@grid().size() {
    @is_sea(cell) or any basin in result { basin.cells.has(cell) }
  }

  regions.find_basins(@drainage)
}

// The river network, from the stretch that the most streams feed, so each stretch comes after the
// one that it joins. A stream rises on dry ground where the flow reaches `min_flow`.
pub fn Waters.rivers(self, min_flow: Int) -> List<Stretch> {
  claim terminates
  claim never panics

  // All along a stretch, its `sources` counts every stream that passes, once.
  claim every stretch in result {
    every cell in stretch.cells { stretch.sources == @streams_through(cell, min_flow) > 0 }
  }

  claim every rank in 1..result.size { result[rank - 1].sources >= result[rank].sources }

  // Just the sea is left out of a stream, and each stretch runs into the one that it says it joins.
  claim every stretch in result {
    every cell in stretch.cells { not @is_sea(cell) }
  }

  claim every cell in 0..@grid().size() {
    if not @is_sea(cell) and @streams_through(cell, min_flow) > 0 { covers(result, cell) }
  }

  claim every stretch in result { is_joined_up(@drainage, result, stretch) }

  // A stretch isn't cut short, and no two begin at the same cell.
  claim every stretch in result {
    ends_right(@drainage, @flows, springs_of(@drainage, @flows, @depths, min_flow), stretch)
  }

  claim result.all_distinct(stretch => stretch.cells.first())

  find_rivers(@drainage, @flows, @depths, min_flow)
}
