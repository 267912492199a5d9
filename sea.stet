// Finds the cells that the sea covers.
import ./grid { Grid, no_sea }
import ./ground { Ground }

// Each of these cells is below sea level, and is on an open edge or beside an earlier one. None is
// listed twice.
pub spec fn is_all_sea(grid: Grid, cells: [Ground], sea: [u32]) -> Bool {
  every at, cell in sea {
    cell < cells.size
      and cells[cell].height < grid.sea_level
      and (grid.is_open(cell) or any earlier in 0..at { grid.touches(sea[earlier], cell) })
      and every earlier in 0..at { sea[earlier] != cell }
  }
}

// No other cell below sea level is on an open edge, or beside one of these.
pub spec fn is_whole_sea(grid: Grid, cells: [Ground], sea: [u32]) -> Bool {
  every cell, ground in cells {
    if ground.height < grid.sea_level
        and (grid.is_open(cell) or any other in sea { grid.touches(other, cell) }) {
      any other in sea { other == cell }
    }
  }
}

// The sea's cells, from those that are the fewest steps from an open edge.
pub fn find_sea(grid: Grid, cells: [Ground]) -> List<u32> {
  proved require cells.size == grid.size()
  claim terminates
  claim never panics
  claim is_all_sea(grid, cells, result) and is_whole_sea(grid, cells, result)

  // This spares a map with no sea level the search.
  if grid.sea_level == no_sea { return [] }

  var sea = List<u32>(), can_flood = cells.map(ground => ground.height < grid.sea_level)
  for cell in 0..cells.size {
    if can_flood[cell] and grid.is_open(cell) {
      can_flood[cell] = false
      sea.push(u32(cell))
    }
  }

  var done = 0
  while done < sea.size {
    for neighbor in grid.around(sea[done]) {
      if can_flood[neighbor.cell] {
        can_flood[neighbor.cell] = false
        sea.push(u32(neighbor.cell))
      }
    }

    done += 1
  }

  sea
}
