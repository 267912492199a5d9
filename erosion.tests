// Tests that need a Terrain's private fields. The others are in tests/.

// Raising and washing away this much ground would take days, so the ledger is just set.
fn after_raising(raised: Int, survey: Survey) -> Terrain {
  Terrain { ..Terrain.new(survey), raised, carried_off: raised }
}

test "the total raised may reach 2^60, but not pass it" {
  var terrain = after_raising((1 << 60) - 5, Survey { width: 3, heights: [30, 20, 10], fixed: [2] })
  before = copy terrain
  expect terrain.raise(:everywhere(3)) fails :too_much_raised
  expect terrain == before

  terrain.raise(:per_cell([2, 3, 100]))
  expect terrain.heights() == [32, 23, 10] and terrain.ledger().raised == 1 << 60
  expect terrain.raise(:per_cell([0, 1, 0])) fails :too_much_raised
  expect terrain.raise(:everywhere(0)) succeeds
}

test "a cell that wouldn't fit is reported before the total" {
  var terrain = after_raising(1 << 60, Survey { width: 2, heights: [0, 2_147_483_647] })
  expect terrain.raise(:everywhere(1)) fails :raised_too_high(1)
}
