// Runs maps of a million cells, in the shapes that are hardest for each part of the package.
import erosion { Survey, Terrain }
import random

const side = 1000
const highest = (1 << 31) - 1
const lowest = -(1 << 31)

type Shape = flat | bowl | static | cliffs | maze | one_row | island

fn survey_of(shape: Shape, sea_level: Int?) -> Survey {
  var rng = random.new(1)
  heights = List.filled_by(side * side, cell => {
    (x, y) = (cell % side, cell / side)
    match shape {
      :flat => 0
      :bowl => (x - side / 2).pow(2) + (y - side / 2).pow(2)
      :static => rng.between(lowest, highest)
      :cliffs => if (x + y) % 2 == 0 { highest } else { lowest }
      :maze => if y % 2 == 1 and x != (if y % 4 == 1 { 0 } else { side - 1 }) { highest } else { 0 }
      :one_row => highest - cell * 4000
      :island => max(0, 300 - ((x - side / 2).pow(2) + (y - side / 2).pow(2)).isqrt())
    }
  })

  Survey {
    width: if shape is :one_row { side * side } else { side },
    heights,
    open_edges: if shape is :one_row { [:east] } else { [:south] },
    hardness: :everywhere(1),
    rainfall: :everywhere(65_535),
    sea_level,
  }
}

fn check(holds: Bool, rule: Literal) {
  if not holds { panic(rule) }
}

// A sea level of 1 makes the maze one long, shallow strait, and puts the island on a shoal.
fn main() {
  for shape in Shape.all {
    run(shape, none)
    run(shape, 1)
  }
}

fn run(shape: Shape, sea_level: Int?) {
  start = Clock.monotonic()
  survey = survey_of(shape, sea_level)
  var terrain = Terrain.new(survey)
  terrain.age(3)

  ledger = terrain.ledger()
  check(ledger.removed == ledger.deposited + ledger.carried_off, "the ledger balances")
  check(terrain.heights().sum() + ledger.carried_off == survey.heights.sum(), "no ground is lost")

  if sea_level is some(level) {
    for cell, height in terrain.heights() {
      check(height >= min(survey.heights[cell], level), "nothing is cut below sea level")
    }
  }

  waters = terrain.waters()
  (basins, land_size) = (waters.basins(), side * side - waters.sea().size)
  rain = basins.sum(basin => waters.flow(basin.outlet))
  check(basins.sum(basin => basin.cells.size) == land_size, "all land is in a basin")
  check(rain == 65_535 * land_size, "all the rain leaves")
  if shape is :flat {
    check(basins.all(basin => basin.cells.size == side), "it drains due south")
  }

  rivers = waters.rivers(1)
  streams = rivers.sum(stretch => if stretch.joins is none { stretch.sources } else { 0 })
  check(streams == rivers.count(stretch => stretch.sources == 1), "every stream leaves once")

  raise_and_age(edit terrain)

  counts = "{land_size} cells of land, {waters.lakes().size} lakes, {rivers.size} stretches"
  Console.print("{shape}: {counts}, in {Clock.monotonic() - start}")
}

// Each cell rises as far as it can, which takes some to the very top of their range.
fn raise_and_age(edit terrain: Terrain) {
  (heights, sediment, before) = (terrain.heights(), terrain.sediment(), terrain.ledger())
  rises = heights.map(height => min(highest - height, 65_535))
  terrain.raise(:per_cell(rises))
  check(terrain.sediment() == sediment, "sediment rides on top")
  terrain.age(1)

  ledger = terrain.ledger()
  lost = ledger.carried_off - before.carried_off
  check(ledger.raised == rises.sum(), "every rise is counted")
  check(ledger.removed == ledger.deposited + ledger.carried_off, "the raised ledger balances")
  check(terrain.heights().sum() + lost == heights.sum() + ledger.raised, "no raised ground is lost")
}
