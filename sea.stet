// Finds the cells that the sea covers.
import ./grid { Grid, no_sea }
import ./ground { Ground }

// Each of these cells is below sea level, and is on an open edge or beside an earlier one. None is
// listed twice.
pub spec fn is_all_sea(grid: Grid, cells: [Ground], sea: [u32]) -> Bool {
  every at, cell in sea {
    cell < cells.size
      and cells[cell].height < grid.sea_level
      and (grid.is_open(cell) or any earlier in 0..at { grid.touches(sea[earlier], cell) })
      and every earlier in 0..at { sea[earlier] != cell }
  }
}

// No other cell below sea level is on an open edge, or beside one of these.
pub spec fn is_whole_sea(grid: Grid, cells: [Ground], sea: [u32]) -> Bool {
  every cell, ground in cells {
    if ground.height < grid.sea_level
        and (grid.is_open(cell) or any other in sea { grid.touches(other, cell) }) {
      any other in sea { other == cell }
    }
  }
}

// The sea's cells, from those that are the fewest steps from an open edge.
pub fn find_sea(grid: Grid, cells: [Ground]) -> List<u32> {
  proved require cells.size == grid.size()
  claim terminates
  claim never panics
  claim is_all_sea(grid, cells, result) and is_whole_sea(grid, cells, result)
  claim result.size <= cells.size

  // This spares a map with no sea level the search.
  if grid.sea_level == no_sea { return [] }

  var sea = List<u32>(), can_flood = cells.map(ground => ground.height < grid.sea_level)
  for cell in 0..cells.size {
    invariant is_all_sea(grid, cells, sea) and marks_the_rest(grid, cells, sea, can_flood)
    invariant sea.size + can_flood.count(can => can) <= cells.size

    if can_flood[cell] and grid.is_open(cell) {
      can_flood[cell] = false
      sea.push(u32(cell))
    }
  }

  var done = 0
  while done < sea.size {
    decreases cells.size - done

    // All that's been found is sea. Once each of those cells has had its turn, it's the whole sea.
    invariant is_all_sea(grid, cells, sea) and marks_the_rest(grid, cells, sea, can_flood)
    invariant 0 <= done <= sea.size and sea.size + can_flood.count(can => can) <= cells.size
    invariant has_spread(grid, sea, can_flood, done)

    from = sea[done]
    around = grid.around(from)
    for turn, neighbor in around {
      invariant is_all_sea(grid, cells, sea) and marks_the_rest(grid, cells, sea, can_flood)
      invariant done < sea.size and sea[done] == from
      invariant has_spread(grid, sea, can_flood, done)
      invariant every seen in 0..turn { not can_flood[around[seen].cell] }

      if can_flood[neighbor.cell] {
        can_flood[neighbor.cell] = false
        sea.push(u32(neighbor.cell))
      }
    }

    done += 1
  }

  sea
}

// `can_flood` marks just the cells below sea level that aren't in the sea yet.
spec fn marks_the_rest(grid: Grid, cells: [Ground], sea: [u32], can_flood: [Bool]) -> Bool {
  can_flood.size == cells.size and every cell, ground in cells {
    can_flood[cell] == (ground.height < grid.sea_level and every other in sea { other != cell })
  }
}

// No marked cell is on an open edge, or beside the sea's first `done` cells.
spec fn has_spread(grid: Grid, sea: [u32], can_flood: [Bool], done: Int) -> Bool {
  every cell, can in can_flood {
    if can {
      not grid.is_open(cell)
        and every at, other in sea { at >= done or not grid.touches(other, cell) }
    }
  }
}
