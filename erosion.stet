// Ages a height grid by routing rain downhill, cutting valleys, filling lakes and dropping
// sediment, with every unit of ground accounted for.

pub module

import ./aging
import ./drainage { Drainage }
import ./grid as grids { Grid }
import ./ground { Ground }
import ./regions
import ./rivers
import ./survey as surveys
import ./waters as water

pub type Basin = regions.Basin
pub type Edge = grids.Edge
pub type Lake = regions.Lake
pub type Layer = surveys.Layer
pub type LayerName = surveys.LayerName
pub type Problem = surveys.Problem
pub type Stretch = rivers.Stretch
pub type Survey = surveys.Survey
pub type Waters = water.Waters

// A map that water can wear down.
pub type Terrain { grid: Grid, cells: List<Ground>, pub readonly carried_off: Int = 0 }

pub fn Terrain.new(survey: Survey) -> Terrain fails Problem {
  Terrain { grid: surveys.read_grid(survey), cells: surveys.read_ground(survey) }
}

// Lets it rain for some steps. The drainage is worked out afresh for each.
pub fn Terrain.age(edit self, steps: Size) {
  for _ in 0..steps {
    @carried_off += aging.wear(edit @cells, Drainage.of(@grid, @cells))
  }
}

// The height of each cell's ground, which may be under a lake.
pub fn Terrain.heights(self) -> List<Int> { @cells.map(cell => Int(cell.height)) }

// Works out the drainage of the ground as it is now.
pub fn Terrain.waters(self) -> Waters { Waters.of(@grid, @cells) }
