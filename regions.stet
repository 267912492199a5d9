// Gathers a map's cells into lakes and drainage basins.
import ./drainage { Drainage }

// A hollow that's full to its spill point. Its cells touch at least at a corner.
pub data Lake {
  level: Int,
  spill: Int,        // The dry cell on its rim that all of its water runs out over.
  volume: Int,       // The sum of its cells' depths.
  cells: List<Int>,  // In order of their numbers.
}

// All the land and lakes whose water leaves the map, or runs into the sea, from one cell.
pub data Basin {
  outlet: Int,
  cells: List<Int>,  // In order of their numbers, and including the outlet.
}

// Lakes and basins are listed from the largest, and a tie goes to the lowest cell number.
internal spec fn Lake.may_precede(self, other: Lake) -> Bool {
  first = @cells.first() else return false
  others_first = other.cells.first() else return false
  @volume > other.volume or (@volume == other.volume and first <= others_first)
}

internal spec fn Basin.may_precede(self, other: Basin) -> Bool {
  @cells.size > other.cells.size or (@cells.size == other.cells.size and @outlet <= other.outlet)
}

pub spec fn depth_of(drainage: Drainage, depths: [u32], cell: Int) -> Int {
  at = drainage.positions.get(cell) else return 0
  depths.get(at) else 0
}

// The cells are in order of their numbers, and none is there twice.
pub spec fn are_in_order(cells: [Int]) -> Bool {
  every at in 1..cells.size { cells[at - 1] < cells[at] }
}

// A lake's cells are under water at its level, and drain over its spill point, which is dry ground
// at that level and takes water straight from one of them.
pub spec fn is_lake(drainage: Drainage, depths: [u32], lake: Lake) -> Bool {
  lake.cells.size > 0
    and lake.volume == lake.cells.sum(cell => depth_of(drainage, depths, cell))
    and depth_of(drainage, depths, lake.spill) == 0
    and not drainage.is_sea(lake.spill)
    and has_level(drainage, lake.spill, lake.level)
    and (any cell in lake.cells { drainage.below(cell) == lake.spill })
    and every cell in lake.cells {
      depth_of(drainage, depths, cell) > 0
        and not drainage.is_sea(cell)
        and has_level(drainage, cell, lake.level)
        and drainage.drains_through(cell, lake.spill)
    }
}

// No cell is in two lakes.
pub spec fn are_apart(lakes: [Lake]) -> Bool {
  every rank, lake in lakes {
    every other_rank, other in lakes {
      rank == other_rank or every cell in lake.cells { not other.cells.has(cell) }
    }
  }
}

spec fn has_level(drainage: Drainage, cell: Int, level: Int) -> Bool {
  drainage.positions.get(cell) is some(at) and drainage.links[at].level == level
}

// There's a depth for each link, and a lake only stands where it's level with a way out on land.
pub spec fn are_depths(drainage: Drainage, depths: [u32]) -> Bool {
  depths.size == drainage.links.size and every at, link in drainage.links {
    depths[at] == 0
      or (drainage.next_on_land(link) is some(next) and drainage.links[next].level == link.level)
  }
}

pub fn find_lakes(drainage: Drainage, depths: [u32]) -> List<Lake> {
  proved require are_depths(drainage, depths)
  claim terminates
  claim never panics
  claim every rank in 1..result.size { result[rank - 1].may_precede(result[rank]) }
  claim every lake in result { is_lake(drainage, depths, lake) and are_in_order(lake.cells) }
  claim are_apart(result)
  claim every at, link in drainage.links {
    if depths[at] > 0 {
      any lake in result { lake.cells.has(link.cell) }
    }
  }

  links = drainage.links
  var lakes = List<Lake>(), lake_of = List.filled(links.size, 0)
  for at, link in links {
    invariant every lake in lakes { is_lake(drainage, depths, lake) and lake.volume <= at << 32 }
    invariant every rank, lake in lakes {
      lake.cells.all_distinct(cell => cell) and every cell in lake.cells {
        drainage.positions.get(cell) is some(seen) and seen < at and lake_of[seen] == rank
      }
    }

    invariant every done in 0..at {
      if depths[done] > 0 {
        0 <= lake_of[done] < lakes.size and lakes[lake_of[done]].cells.has(links[done].cell)
      }
    }

    if depths[at] == 0 { continue }
    next = link.next else panic("an outlet is never under water")
    if depths[next] == 0 {
      lake_of[at] = lakes.size
      lakes.push(Lake { level: link.level, spill: links[next].cell, volume: 0, cells: [] })
    } else {
      lake_of[at] = lake_of[next]
    }

    edit lake = lakes[lake_of[at]]
    lake.volume += depths[at]
    lake.cells.push(link.cell)
  }

  for edit lake in lakes { lake.cells.sort() }
  prove are_apart(lakes)
  lakes.sort_by(lake => (-lake.volume, lake.cells[0]))
  lakes
}

// A basin's water leaves the map or enters the sea from its outlet. All of its cells are land, and
// drain there.
pub spec fn is_basin(drainage: Drainage, basin: Basin) -> Bool {
  0 <= basin.outlet < drainage.grid.size()
    and not drainage.is_sea(basin.outlet)
    and drainage.land_below(basin.outlet) is none
    and every cell in basin.cells {
      not drainage.is_sea(cell) and drainage.drains_through(cell, basin.outlet)
    }
}

pub fn find_basins(drainage: Drainage) -> List<Basin> {
  claim terminates
  claim never panics
  claim every rank in 1..result.size { result[rank - 1].may_precede(result[rank]) }
  claim every basin in result { is_basin(drainage, basin) and are_in_order(basin.cells) }
  claim result.all_distinct(basin => basin.outlet)
  claim every cell in 0..drainage.grid.size() {
    drainage.is_sea(cell) or any basin in result { basin.cells.has(cell) }
  }

  links = drainage.links
  var basins = List<Basin>(), basin_of_cell = List.filled(drainage.grid.size(), 0)
  for at, link in links {
    invariant every basin in basins {
      is_basin(drainage, basin) and drainage.positions.get(basin.outlet) is some(seen) and seen < at
    }

    invariant every cell, basin in basin_of_cell {
      if not drainage.is_sea(cell) and drainage.positions[cell] < at {
        0 <= basin < basins.size and drainage.drains_through(cell, basins[basin].outlet)
      }
    }

    if drainage.is_sea_link(at) { continue }
    if drainage.next_on_land(link) is some(next) {
      basin_of_cell[link.cell] = basin_of_cell[links[next].cell]
    } else {
      basin_of_cell[link.cell] = basins.size
      basins.push(Basin { outlet: link.cell, cells: [] })
    }
  }

  for cell, basin in basin_of_cell {
    invariant every each_basin in basins {
      are_in_order(each_basin.cells) and every earlier in each_basin.cells { earlier < cell }
    }

    if not drainage.is_sea_link(drainage.positions[cell]) { basins[basin].cells.push(cell) }
  }

  basins.sort_by(basin => (-basin.cells.size, basin.outlet))
  basins
}
