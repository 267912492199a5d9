import erosion { Lake, Ledger, Problem, Survey, Terrain }
import ./maps { Sketch, aged, no_creep, rises_for, row }

test "a rise is one number for everywhere, or one for each cell" {
  var terrain = Terrain.new(row([30, 20, 10]))
  expect terrain.ledger().raised == 0

  terrain.raise(:everywhere(5))
  expect terrain.heights() == [35, 25, 15] and terrain.ledger().raised == 15

  terrain.raise(:per_cell([100, 0, 7]))
  expect terrain.heights() == [135, 25, 22] and terrain.sediment() == [0, 0, 0]
  expect terrain.ledger() == Ledger { removed: 0, deposited: 0, carried_off: 0, raised: 122 }
}

test "a raised ridge dams a river, but not in drainage that was worked out before" {
  var terrain = Terrain.new(row([400, 300, 200, 100]))
  before = terrain.waters()
  expect before.lakes().is_empty()

  terrain.raise(:per_cell([0, 0, 250, 0]))
  expect terrain.waters().lakes() == [Lake { level: 450, spill: 2, volume: 200, cells: [0, 1] }]
  expect before.lakes().is_empty() and before.level(2) == 200
}

test "the seabed comes up with its sediment" {
  var terrain = aged(row([10_000, -100, -60, -7, -500], sea_level: 0), 1, no_creep)
  expect terrain.heights() == [9901, -50, -30, -3, -500]

  terrain.raise(:everywhere(3))
  expect terrain.heights() == [9904, -47, -27, 0, -497]
  expect terrain.sediment() == [0, 50, 30, 4, 0]
  expect terrain.ledger() == Ledger { removed: 99, deposited: 84, carried_off: 15, raised: 15 }

  waters = terrain.waters()
  expect waters.sea() == [4] and waters.level(4) == 0
  expect waters.lakes() == [Lake { level: 0, spill: 3, volume: 74, cells: [1, 2] }]
}

test "raised rock wears like any other" {
  var terrain = Terrain.new(row([0, 0, 0]))
  terrain.raise(:per_cell([10_000, 0, 0]))
  terrain.age(1, no_creep)
  expect terrain.heights() == [9901, 70, 0] and terrain.sediment() == [0, 70, 0]
  expect terrain.ledger() == Ledger { removed: 99, deposited: 70, carried_off: 29, raised: 10_000 }
}

test "a range grows as it wears" {
  var terrain = Terrain.new(row([0, 0, 0, 0]))
  for _ in 0..5 {
    terrain.raise(:per_cell([3000, 2000, 1000, 0]))
    terrain.age(10)
  }

  expect terrain.heights() == [10_676, 7701, 4164, 1526]
  expect terrain.ledger()
    == Ledger { removed: 7459, deposited: 1526, carried_off: 5933, raised: 30_000 }
}

test "an even rise with no sea grows no mountains" {
  var terrain = Terrain.new(row([0, 0, 0, 0]))
  for _ in 0..5 {
    terrain.raise(:everywhere(1000))
    terrain.age(10)
  }

  expect terrain.heights() == [5000, 5000, 5000, 5000]
  expect terrain.ledger() == Ledger { removed: 0, deposited: 0, carried_off: 0, raised: 20_000 }
}

test "a rise of 0 changes nothing, not even wear of less than a unit" {
  var terrain = Terrain.new(row([1000, 500, 0])), never_raised = Terrain.new(row([1000, 500, 0]))
  for _ in 0..100 {
    terrain.age(1)
    terrain.raise(:everywhere(0))
  }

  never_raised.age(100)
  expect terrain.heights() == [268, 201, 110] and never_raised.heights() == terrain.heights()
  expect terrain.ledger() == Ledger { removed: 1031, deposited: 110, carried_off: 921, raised: 0 }
  expect never_raised.ledger() == terrain.ledger()
}

test "a rise keeps wear of less than a unit" {
  var terrain = Terrain.new(row([1, 0]))
  terrain.age(100, no_creep)
  terrain.raise(:everywhere(5))
  expect terrain.heights() == [6, 5]

  terrain.age(1, no_creep)
  expect terrain.heights() == [6, 5]
  terrain.age(1, no_creep)
  expect terrain.heights() == [5, 5]
}

test "a refused rise changes nothing" {
  var terrain = Terrain.new(row([10, 2_147_483_640, 10]))
  expect terrain.raise(:per_cell([1, 1])) fails :wrong_layer_size(:rise)
  expect terrain.raise(:per_cell([1, 8, -1])) fails :layer_out_of_range(:rise, 2)
  expect terrain.raise(:everywhere(65_536)) fails :layer_out_of_range(:rise, 0)
  expect terrain.raise(:everywhere(8)) fails :raised_too_high(1)
  expect terrain.heights() == [10, 2_147_483_640, 10] and terrain.ledger().raised == 0

  terrain.raise(:everywhere(7))
  expect terrain.heights() == [17, 2_147_483_647, 17] and terrain.ledger().raised == 21
}

test "a rise is refused for its first fault, at the first cell that has it" {
  var terrain = Terrain.new(row([0, 2_147_483_647, 2_147_483_647]))
  expect terrain.raise(:per_cell([-1, 1, 1, 1])) fails :wrong_layer_size(:rise)
  expect terrain.raise(:per_cell([0, 65_536, -1])) fails :layer_out_of_range(:rise, 1)
  expect terrain.raise(:everywhere(65_535)) fails :raised_too_high(1)
}

test "each refusal of a rise has its own message" {
  expect "{Problem.wrong_layer_size(:rise)}" == "the rise doesn't have one number for each cell"
  expect "{Problem.layer_out_of_range(:rise, 2)}" == "the rise of cell 2 isn't from 0 to 65535"
  expect "{Problem.raised_too_high(1)}"
    == "the height of cell 1 wouldn't fit in 32 bits after the rise"
  expect "{Problem.too_much_raised}" == "the total ground raised would pass 2^60"
}

test "a fixed cell stays behind, and its rise isn't counted" {
  var terrain = Terrain.new(row([30, 20, 10], fixed: [1]))
  terrain.raise(:everywhere(100))
  expect terrain.heights() == [130, 20, 110] and terrain.sediment() == [0, 0, 0]
  expect terrain.ledger() == Ledger { removed: 0, deposited: 0, carried_off: 0, raised: 200 }
}

test "a rise leaves a fixed dam behind, under water" {
  var terrain = Terrain.new(row([400, 300, 450, 100], fixed: [2]))
  expect terrain.waters().lakes() == [Lake { level: 450, spill: 2, volume: 200, cells: [0, 1] }]

  terrain.raise(:everywhere(500))
  expect terrain.heights() == [900, 800, 450, 600]
  expect terrain.waters().lakes() == [Lake { level: 600, spill: 3, volume: 150, cells: [2] }]
}

test "a fixed cell is never too high for a rise, but its number has to be in range" {
  var terrain = Terrain.new(row([2_147_483_647, 0], fixed: [0]))
  expect terrain.raise(:per_cell([65_536, 1])) fails :layer_out_of_range(:rise, 0)
  terrain.raise(:everywhere(65_535))
  expect terrain.heights() == [2_147_483_647, 65_535]
}

type Call = age | raise_all(u16) | raise_each(u32)
type Calls = List<Call> where it.size <= 12

// On the extreme maps, most rises for everywhere are refused.
test "any mix of rain and rises keeps the ledger, the fixed cells and the highest ground" (
  sketch: Sketch,
  calls: Calls,
) {
  survey = each(sketch.survey(), sketch.coast())
  var terrain = Terrain.new(survey)
  for call in calls {
    (heights, sediment, ledger) = (terrain.heights(), terrain.sediment(), terrain.ledger())
    match call {
      :age => terrain.age(2)
      :raise_each(seed) => terrain.raise(:per_cell(rises_for(heights, seed)))
      :raise_all(rise) => terrain.raise(:everywhere(rise)) catch :raised_too_high(cell) {
        expect heights[cell] + rise >= 1 << 31 and terrain.heights() == heights
      }
    }

    Ledger { removed, deposited, carried_off, raised } = terrain.ledger()
    if call is :age {
      expect terrain.heights().all(height => heights.any(high => high >= height))
      expect raised == ledger.raised
    } else {
      expect terrain.sediment() == sediment and terrain.ledger() == Ledger { ..ledger, raised }
    }

    expect terrain.heights().sum() == survey.heights.sum() + raised - carried_off
    expect removed == deposited + carried_off
    expect survey.fixed.all(cell => terrain.heights()[cell] == survey.heights[cell])
  }
}
