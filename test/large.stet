// Runs maps of a million cells, in the shapes that are hardest for each part of the package.
import erosion { Survey, Terrain }
import random

const side = 1000
const highest = (1 << 31) - 1
const lowest = -(1 << 31)

type Shape = flat | bowl | static | cliffs | maze | one_row

fn survey_of(shape: Shape) -> Survey {
  var rng = random.new(1)
  heights = List.filled_by(side * side, cell => {
    (x, y) = (cell % side, cell / side)
    match shape {
      :flat => 0
      :bowl => (x - side / 2).pow(2) + (y - side / 2).pow(2)
      :static => rng.between(lowest, highest)
      :cliffs => if (x + y) % 2 == 0 { highest } else { lowest }
      :maze => if y % 2 == 1 and x != (if y % 4 == 1 { 0 } else { side - 1 }) { highest } else { 0 }
      :one_row => highest - cell * 4000
    }
  })

  Survey {
    width: if shape is :one_row { side * side } else { side },
    heights,
    open_edges: if shape is :one_row { [:east] } else { [:south] },
    hardness: :everywhere(1),
    rainfall: :everywhere(65_535),
  }
}

fn check(holds: Bool, rule: Literal) {
  if not holds { panic(rule) }
}

fn main() {
  for shape in Shape.all {
    start = Clock.monotonic()
    survey = survey_of(shape)
    var terrain = Terrain.new(survey)
    terrain.age(3)

    ledger = terrain.ledger()
    check(ledger.removed == ledger.deposited + ledger.carried_off, "the ledger balances")
    check(terrain.heights().sum() + ledger.carried_off == survey.heights.sum(), "no ground is lost")

    waters = terrain.waters()
    basins = waters.basins()
    rain = basins.sum(basin => waters.flow(basin.outlet))
    check(basins.sum(basin => basin.cells.size) == side * side, "every cell is in a basin")
    check(rain == 65_535 * side * side, "all the rain leaves")

    rivers = waters.rivers(1)
    streams = rivers.sum(stretch => if stretch.joins is none { stretch.sources } else { 0 })
    check(streams == rivers.count(stretch => stretch.sources == 1), "every stream leaves once")

    counts = "{waters.lakes().size} lakes, {rivers.size} stretches"
    Console.print("{shape}: {counts}, in {Clock.monotonic() - start}")
  }
}
