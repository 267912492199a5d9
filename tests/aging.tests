import erosion { Edge, Habits, Ledger, Survey, Terrain }
import ./maps { Sketch, aged, all_cells, no_creep, row }

type Steps = Int where 0 <= it <= 20

// Three cells that drain to the south-east, between walls that are fixed and get no rain.
fn diagonal(top: Int, middle: Int, bottom: Int) -> Survey {
  wall = 90_000
  Survey {
    width: 3,
    heights: [top, wall, wall, wall, middle, wall, wall, wall, bottom],
    open_edges: [:south],
    rainfall: :per_cell([100, 0, 0, 0, 100, 0, 0, 0, 100]),
    fixed: [1, 2, 3, 5, 6, 7],
  }
}

test "the ledger balances, and agrees with the map" (sketch: Sketch, steps: Steps, habits: Habits) {
  survey = each(sketch.survey(), sketch.coast())
  terrain = aged(survey, steps, habits)
  Ledger { removed, deposited, carried_off, raised: _ } = terrain.ledger()
  expect removed == deposited + carried_off
  expect terrain.heights().sum() + carried_off == survey.heights.sum() and carried_off >= 0
  expect terrain.sediment().sum() == deposited

  // Bedrock only ever goes down.
  for cell, height in terrain.heights() {
    sediment = terrain.sediment()[cell]
    expect sediment >= 0 and height - sediment <= survey.heights[cell]
  }
}

test "fixed cells keep their height" (sketch: Sketch, steps: Steps, habits: Habits) {
  survey = each(sketch.survey(), sketch.coast())
  heights = aged(survey, steps, habits).heights()
  expect survey.fixed.all(cell => heights[cell] == survey.heights[cell])
}

test "no spike or pit goes beyond the original heights" (
  sketch: Sketch,
  steps: Steps,
  habits: Habits,
) {
  survey = each(sketch.survey(), sketch.coast())
  for height in aged(survey, steps, habits).heights() {
    expect survey.heights.any(low => low <= height) and survey.heights.any(high => high >= height)
  }
}

test "aging in two calls is the same as in one" (sketch: Sketch, first: Steps, second: Steps) {
  survey = each(sketch.survey(), sketch.coast())
  var terrain = aged(survey, first)
  terrain.age(second)
  expect terrain.heights() == aged(survey, first + second).heights()
}

test "without rain nothing changes" (sketch: Sketch) {
  survey = Survey { ..each(sketch.survey(), sketch.coast()), rainfall: :everywhere(0) }
  expect aged(survey, 3).heights() == survey.heights
}

// The share that's cut is root(rain) / (root(rain) + 10 * hardness), rounded down.
test "steep, wet and soft ground is cut fastest" {
  (drop, rain, hardness, cut) = each(
    (10_000, 100, 100, 99),
    (20_000, 100, 100, 198),
    (10_000, 400, 100, 196),
    (10_000, 100, 200, 49),
    (10_000, 100, 1, 5000),
    (10_000, 1, 0, 10_000),
  )

  survey = Survey { ..row([drop, 0]), rainfall: :everywhere(rain), hardness: :everywhere(hardness) }

  expect aged(survey, 1, no_creep).heights() == [drop - cut, 0]
}

// Of the drop of 10,000, the share is 10 / (10 + 14 * 100), where a straight step would lose 99.
test "a diagonal is cut as a slope of 1.4 cells, and doesn't creep" {
  expect aged(diagonal(10_000, 0, 0), 1, each(no_creep, Habits {})).heights()[0] == 10_000 - 70
}

test "a busy channel is cut faster than its head" {
  heights = aged(row([4000, 3000, 2000, 1000, 0]), 1, no_creep).heights()
  expect heights == [3990, 2986, 1983, 981, 0]
}

test "wear of less than a unit adds up" {
  expect aged(row([1, 0]), 100, no_creep).heights() == [1, 0]
  expect aged(row([1, 0]), 102, no_creep).heights() == [0, 0]
}

test "a lake drains as its spill point is cut, unless that's fixed" {
  survey = row([100, 1000, 0])
  expect aged(survey, 500, no_creep).waters().lakes().is_empty()
  expect aged(Survey { ..survey, fixed: [1] }, 500, no_creep).heights() == [100, 1000, 0]
}

test "water doesn't cut the edge that holds a lake in, though that can creep" {
  survey = row([9000, 0, 1000], fixed: [0])
  expect aged(survey, 100, no_creep).heights() == survey.heights
  expect aged(survey, 1).heights() == [9000, 29, 971]
}

test "a stream drops its load where it slows, unless settling is off" {
  survey = row([20_000, 10_000, 30, 20, 10, 0])
  sediment = aged(survey, 1, no_creep).sediment()
  expect sediment[..2] == [0, 0] and sediment[2] > sediment[3] > sediment[4] > 0
  expect aged(survey, 1, Habits { ..no_creep, settling: 0 }).ledger().deposited == 0
}

// The middle cell gets a load of 99, and has a flow of 200 and a drop of 50. With a drag of
// run * settling, it keeps (99 * drag - 200 * 50) / (drag + 200).
test "a stream drops just what it can't carry, which is more on a diagonal" {
  (settling, straight, slanted) = each((10, 0, 11), (50, 56, 65), (100, 74, 80))
  habits = Habits { ..no_creep, settling: u16(settling) }
  expect aged(row([10_050, 50, 0]), 1, habits).ledger()
    == Ledger { removed: 99, deposited: straight, carried_off: 99 - straight }
  expect aged(diagonal(14_050, 50, 0), 1, habits).ledger()
    == Ledger { removed: 99, deposited: slanted, carried_off: 99 - slanted }
}

// Two streams come over fixed sills onto cell 2, which is flat and would keep more than 30.
test "where streams meet, sediment piles up as far as the highest of them" {
  (west, east) = each((30, 20), (20, 30))
  wall = 90_000
  survey = Survey {
    width: 4,
    heights: [20_000, west, 0, east, wall, wall, 0, wall],
    open_edges: [:south],
    fixed: [1, 3, 4, 5, 7],
  }

  expect aged(survey, 1, no_creep).heights()[2] == 30
}

// The only water on cell 2 comes over a sill of 20. The bank east of it slopes that way too.
test "a dry bank doesn't let sediment pile up above the water that brought it" {
  wall = 90_000
  survey = Survey {
    width: 4,
    heights: [20_000, 20, 0, 500, wall, wall, 0, wall],
    open_edges: [:south],
    rainfall: :per_cell([100, 0, 0, 0, 0, 0, 0, 0]),
    fixed: [1],
  }

  expect aged(survey, 1, no_creep).heights()[2] == 20
}

test "a trickle off a high bank lets a stream pile sediment above itself" {
  wall = 90_000
  survey = Survey {
    width: 4,
    heights: [20_000, 20, 0, 500, wall, wall, 0, wall],
    open_edges: [:south],
    rainfall: :per_cell([100, 0, 0, 1, 0, 0, 0, 0]),
    fixed: [1, 3],
  }

  expect aged(survey, 1, no_creep).heights()[2] == 163
}

test "sediment never piles up above the highest water that runs in" (
  sketch: Sketch,
  settling: u16,
) {
  survey = sketch.survey()
  waters = Terrain.new(survey).waters()
  heights = aged(survey, 1, Habits { ..no_creep, settling }).heights()
  for cell, height in heights {
    streams =
      all_cells(survey).filter(from => waters.downstream(from) == cell and waters.flow(from) > 0)
    expect height <= waters.level(cell)
      or streams.any(from => height <= max(waters.level(from), heights[from]))
  }
}

// 297 creeps onto the outlet, and a flow of 100 washes off 1 / (1 + hardness) of it.
test "sediment is as hard as the habits say, but no harder than the rock under it" {
  (hardness, washed_off) = each((0, 297), (1, 148), (50, 5), (100, 2), (65_535, 2))
  survey = Survey { ..row([10_000, 0]), rainfall: :per_cell([100, 0]) }
  habits = Habits { sediment_hardness: u16(hardness) }
  expect aged(survey, 1, habits).sediment() == [0, 297 - washed_off]
}

test "sediment on hard rock washes away, and the rock stays" {
  survey = Survey { ..row([1000, 10, 0]), hardness: :per_cell([1, 65_535, 100]) }
  expect aged(survey, 1, no_creep).sediment()[1] > 100
  expect aged(survey, 1000, no_creep).heights() == [10, 10, 0]
}

// The fixed rim keeps the water still, so only creep moves anything.
test "a bank creeps down under rain, but not from or onto a fixed cell" {
  (width, edge) = each((3, Edge.east), (1, Edge.south))
  survey = Survey { width, heights: [10_000, 0, 20_000], open_edges: [edge], fixed: [2] }
  expect aged(survey, 1).heights() == [9703, 297, 20_000]
  expect aged(survey, 1, Habits { creep: 65_535 }).heights() == [7500, 2500, 20_000]
  expect aged(Survey { ..survey, fixed: [1, 2] }, 1).heights() == survey.heights
}

// The share that creeps is 3 * root(rain) / (root(rain) + 10 * hardness).
test "a bank creeps by its own rain and hardness" {
  (rain, hardness, crept) = each((400, 100, 588), (100, 200, 149), (0, 100, 0))
  survey = Survey {
    ..row([10_000, 0, 20_000]),
    rainfall: :per_cell([rain, 100, 100]),
    hardness: :per_cell([hardness, 100, 100]),
    fixed: [2],
  }

  expect aged(survey, 1).heights() == [10_000 - crept, crept, 20_000]
}

// The peak slumps onto cell 1, and fixed cells hold the water.
test "sediment creeps as slowly as the rock under it" {
  (hardness, crept) = each((100, 74), (65_535, 0))
  survey = Survey {
    ..row([10_000, 0, 0, 20_000]),
    hardness: :per_cell([0, hardness, 100, 100]),
    fixed: [3],
  }

  habits = Habits { sediment_hardness: each(0, 65_535) }
  expect aged(survey, 1, habits).sediment() == [0, 2500 - crept, crept, 0]
}

test "what creeps onto an outlet is washed off again" {
  expect aged(row([1000, 0]), 5000).heights() == [0, 0]
}

// The rock that's cut from a straight slope of 20 cells, which faces its one open edge.
fn removed_facing(edge: Edge, drop: Int, hardness: Int, habits: Habits) -> Int {
  rising = List.filled_by(20, cell => cell * drop)
  survey = Survey {
    width: if edge is :east | :west { 20 } else { 1 },
    heights: if edge is :north | :west { rising } else { rising.reversed() },
    open_edges: [edge],
    hardness: :everywhere(hardness),
  }

  aged(survey, 100, habits).ledger().removed
}

test "a slope that faces north or west wears no faster than one that faces east" {
  (hardness, creep) = each((100, 30), (1000, 300))
  habits = Habits { creep: u16(creep) }
  east = removed_facing(:east, 1000, hardness, habits)
  expect (removed_facing(each(Edge.all), 1000, hardness, habits) - east).abs() <= east / 100
}

type Drop = Int where 1 <= it <= 100_000_000
type Hardness = Int where 1 <= it <= 5000

// Cells creep one after another, so the two ends of a slope differ by about the share that creeps
// in a step, which is creep / (10 * hardness). Rounding may add a unit for each cell in each step.
test "a slope wears alike whichever way it faces" (drop: Drop, hardness: Hardness, habits: Habits) {
  removed = Edge.all.map(edge => removed_facing(edge, drop, hardness, habits))
  share = min(F64(habits.creep) / F64(10 * hardness), 0.25)
  for one in removed {
    expect removed.all(other => F64(one - other) <= F64(one) * share + 20 * 100)
  }
}

// These are README.md's numbers.
test "coarse units multiply the wear, and make it depend on which way a slope faces" {
  (edge, scale, removed) = each(
    (Edge.south, 1, 1400),
    (Edge.north, 1, 1120),
    (Edge.south, 256, 165),
    (Edge.north, 256, 166),
  )
  rising = List.filled_by(40 * 40, cell => cell / 40 * 2 * scale)
  heights = if edge is :north { rising } else { rising.reversed() }
  terrain = aged(Survey { width: 40, heights, open_edges: [edge] }, 10, Habits { settling: 65_535 })
  expect terrain.ledger().removed / scale == removed
}
