// Gathers a map's cells into lakes and drainage basins.
import ./drainage { Link }

// A hollow that's full to its spill point. Its cells touch at least at a corner.
pub data Lake {
  level: Int,
  spill: Int,        // The dry cell on its rim that all of its water runs out over.
  volume: Int,       // The sum of its cells' depths.
  cells: List<Int>,  // In order of their numbers.
}

// All the land and lakes whose water leaves the map at one cell.
pub data Basin {
  outlet: Int,
  cells: List<Int>,  // In order of their numbers, and including the outlet.
}

// `depths` has the depth of water over each link.
pub fn find_lakes(links: [Link], depths: [u32]) -> List<Lake> {
  var lakes = List<Lake>(), lake_of = List.filled(links.size, 0)
  for at, link in links {
    if depths[at] == 0 { continue }
    next = link.next else panic("an outlet is never under water")
    if depths[next] == 0 {
      lake_of[at] = lakes.size
      lakes.push(Lake { level: link.level, spill: links[next].cell, volume: 0, cells: [] })
    } else {
      lake_of[at] = lake_of[next]
    }

    edit lake = lakes[lake_of[at]]
    lake.volume += depths[at]
    lake.cells.push(link.cell)
  }

  for edit lake in lakes { lake.cells.sort() }
  lakes.sort_by(lake => (-lake.volume, lake.cells[0]))
  lakes
}

pub fn find_basins(links: [Link]) -> List<Basin> {
  var basins = List<Basin>(), basin_of_cell = List.filled(links.size, 0)
  for link in links {
    if link.next is some(next) {
      basin_of_cell[link.cell] = basin_of_cell[links[next].cell]
    } else {
      basin_of_cell[link.cell] = basins.size
      basins.push(Basin { outlet: link.cell, cells: [] })
    }
  }

  for cell, basin in basin_of_cell { basins[basin].cells.push(cell) }
  basins.sort_by(basin => (-basin.cells.size, basin.outlet))
  basins
}
