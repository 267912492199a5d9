// Ages a height grid by routing rain downhill, cutting valleys, filling lakes and dropping
// sediment, with every unit of ground accounted for.

pub module

import ./aging
import ./grid as grids { Grid }
import ./ground as grounds {
  Ground, Span, keeps_fixed, keeps_low_ground, max_raised, max_total, only_wears, total_height,
}
import ./raising { due_before, due_rise }
import ./regions
import ./rivers
import ./survey as surveys
import ./waters as water

pub type Basin = regions.Basin
pub type Edge = grids.Edge
pub type Habits = grounds.Habits
pub type Lake = regions.Lake
pub type Layer = surveys.Layer
pub type LayerName = surveys.LayerName
pub type Problem = surveys.Problem
pub type Stretch = rivers.Stretch
pub type Survey = surveys.Survey
pub type Waters = water.Waters

// A map that water can wear down, and that can be raised.
pub type Terrain {
  grid: Grid,
  cells: List<Ground>,
  starting_ground: Int,
  carried_off: Int = 0,
  raised: Int = 0,
}
  // No ground appears or vanishes.
  claim total_height(@cells) + @carried_off == @starting_ground + @raised
  // Fixed cells never change height.
  claim every method { keeps_fixed(old @cells, @cells) }
  // Land never sinks, and the seabed is never cut.
  claim every method { keeps_low_ground(old @cells, @cells, @grid.sea_level) }
  // Bedrock never rises by itself, and the hardness and the rain stay as they were surveyed.
  claim every method except [raise] { only_wears(old @cells, @cells) }
  claim every ground in @cells { ground.rock <= ground.height }
  // No spike or pit goes beyond the ground that was there, and nothing comes in from off the map.
  claim every method except [raise] {
    every span: Span {
      if span.holds(old @cells) { span.holds(@cells) }
    }
  }
  claim @carried_off >= 0 and 0 <= @raised <= max_raised
  claim @cells.size == @grid.size() and -max_total <= @starting_ground <= max_total
  claim every method { identical(@grid, old @grid) }

internal spec fn Terrain.is_within(self, span: Span) -> Bool { span.holds(@cells) }

// Where the ground has gone since the terrain was made, in units of height on one cell.
pub data Ledger {
  removed: Int,      // The rock that has been cut away.
  deposited: Int,    // The sediment that lies on the map now.
  carried_off: Int,  // What has left over the open edges.
  raised: Int = 0,   // What `raise` has added.
}

pub fn Terrain.new(survey: Survey) -> Terrain fails Problem {
  claim terminates
  claim never panics
  claim succeeds == surveys.is_sound(survey)
  claim if succeeds {
    result.grid.width == survey.width
      and result.grid.size() == survey.heights.size
      and result.grid.sea_level == (survey.sea_level else -(1 << 31))
      and every edge: Edge {
        result.grid.open_edges.has(edge) == survey.open_edges.has(edge)
      }
  }

  claim if succeeds {
    result.heights() == survey.heights
      and result.carried_off == 0
      and result.raised == 0
      and every ground in result.cells { ground.rock == ground.height }
  }

  claim if succeeds {
    every cell in survey.fixed {
      0 <= cell < result.cells.size and result.cells[cell].is_fixed
    }
  }

  // Each cell has its own hardness and rain, and no other cell is fixed.
  claim if succeeds {
    every cell, ground in result.cells { surveys.describes(survey, cell, ground) }
  }

  grid = surveys.read_grid(survey)
  cells = surveys.read_ground(survey)
  Terrain { grid, starting_ground: cells.sum(cell => cell.height), cells }
}

// Lets it rain for some steps. The drainage is worked out afresh for each.
pub fn Terrain.age(edit self, steps: Size, habits: Habits = Habits {}) {
  claim terminates
  claim never panics
  claim @raised == old @raised

  for _ in 0..steps { @carried_off += aging.wear(edit @cells, @grid, habits) }
}

// Lifts each cell's rock by its rise, from 0 to 65,535, with its sediment on top. Fixed cells stay
// where they are. A rise that's refused changes nothing.
pub fn Terrain.raise(edit self, rise: Layer) fails Problem {
  spec before = old @cells
  spec total_due = due_before(rise, before, before.size)

  claim terminates
  claim never panics
  claim succeeds
    == (surveys.fits(rise, before.size)
      and (every cell, was in before { was.height + due_rise(rise, before, cell) < 1 << 31 })
      and old @raised + total_due <= 1 << 60)

  claim if succeeds {
    every cell, was in before {
      Ground { height, rock, .. } = @cells[cell]
      height == was.height + due_rise(rise, before, cell)
        and height - rock == was.height - was.rock
        and @cells[cell] == Ground { ..was, height, rock }
    }
  }

  claim if succeeds { @raised == old @raised + total_due }
  claim @ledger() == Ledger { ..(old self).ledger(), raised: @raised }
  claim if fails or every cell in 0..before.size { due_rise(rise, before, cell) == 0 } {
    identical(self, old self)
  }

  @raised += raising.raise(edit @cells, rise, allowance: max_raised - @raised)
}

// The height of each cell's ground, which may be under a lake or the sea.
pub fn Terrain.heights(self) -> List<Int> { @cells.map(cell => Int(cell.height)) }

// How much of each cell's height is sediment.
pub fn Terrain.sediment(self) -> List<Int> { @cells.map(cell => Int(cell.height) - cell.rock) }

pub fn Terrain.ledger(self) -> Ledger {
  claim terminates
  claim never panics
  claim result.removed == result.deposited + result.carried_off
  claim result.deposited == @sediment().sum()
  claim result.raised == @raised

  rock = @cells.sum(cell => cell.rock)
  Ledger {
    removed: @starting_ground + @raised - rock,
    deposited: @cells.sum(cell => cell.height) - rock,
    carried_off: @carried_off,
    raised: @raised,
  }
}

// Works out the drainage of the ground as it is now.
pub fn Terrain.waters(self) -> Waters {
  claim terminates
  claim never panics
  claim identical(result.grid(), @grid)

  // The sea is just the ground below sea level that's joined to an open edge.
  claim result.has_the_sea_of(@cells)

  // Land is dry, or else it's in a lake that's level with its way out and has no lower way out.
  claim every cell, height in @heights() {
    level = result.level(cell)
    result.is_sea(cell)
      or level == height
      or (level > height
        and not @grid.is_open(cell)
        and result.downstream(cell) is some(next)
        and result.level(next) == level
        and every other in 0..@cells.size {
          if @grid.touches(cell, other) { result.level(other) >= level }
        })
  }

  // No way off a flat is shorter than the one that the water takes.
  claim result.has_no_shortcut(@cells)

  claim every cell in 0..@cells.size { result.flow(cell) == result.rain_through(cell, @cells) }
  claim every cell, height in @heights() {
    result.depth(cell) == if result.is_sea(cell) { 0 } else { result.level(cell) - height }
  }

  Waters.of(@grid, @cells)
}
