import erosion { Habits, Ledger, Survey, Terrain }
import ./maps { Sketch, aged, no_creep, row }
import ./plain_aging { heights_after_creep }

test "a lake spreads sediment along its bed, until it's full" {
  survey = row([10_100, 0, 0, 0, 100, 0], fixed: [4])
  early = aged(survey, 1, no_creep)
  expect early.heights() == [10_001, 50, 49, 0, 100, 0]
  expect early.ledger() == Ledger { removed: 99, deposited: 99, carried_off: 0 }

  late = aged(survey, 10, no_creep)
  expect late.waters().lakes().is_empty() and late.ledger().carried_off > 0
}

test "a shallow lake's bed rises at most halfway, though its spill point is cut" {
  (bed, after, deposited) = each((990, 995, 17), (983, 992, 18), (982, 983, 1))
  terrain = aged(row([100_000, bed, 1000, 0]), 1, no_creep)
  expect terrain.heights() == [99_020, after, after, 0]
  expect terrain.ledger() == Ledger { removed: 997, deposited, carried_off: 997 - deposited }
}

test "a shallow lake's bed rises at most halfway, though its spill point is built up" {
  heights: List<Int> = [990, 20_000, 1000, 100_000, 0, 100_000]
  terrain = aged(Survey { width: 2, heights, open_edges: [:south] }, 1, no_creep)
  expect terrain.heights() == [995, 19_812, 1201, 99_020, 0, 99_010]
  expect terrain.ledger() == Ledger { removed: 2177, deposited: 225, carried_off: 1952 }
}

// The soft rim and bed are both cut to 0, and the stream would then drop 1,350 on that bed.
test "halfway is measured from the bed as it was before the cut" {
  survey = Survey { ..row([100_000, 900, 1000, 0]), hardness: :per_cell([100, 0, 0, 100]) }
  expect aged(survey, 1, no_creep).heights() == [99_010, 950, 950, 0]
}

// Halfway from the bed as it was surveyed would be 500.
test "halfway is measured from the bed as it is after the creep" {
  terrain = aged(row([100_000, 0, 1000, 0]), 1, Habits { creep: 1 })
  expect terrain.heights() == [98_922, 541, 982, 1]
  expect terrain.ledger() == Ledger { removed: 1096, deposited: 542, carried_off: 554 }
}

// Only the creep comes from the plain version here, so a mistake in its water can't hide one.
test "water leaves no lake's bed more than halfway up to its surface" (
  sketch: Sketch,
  odd_habits: Habits,
) {
  survey = each(sketch.survey(), sketch.coast())
  habits = each(Habits {}, no_creep, odd_habits)
  crept = heights_after_creep(survey, habits)

  heights = aged(survey, 1, habits).heights()
  for lake in Terrain.new(Survey { ..survey, heights: crept }).waters().lakes() {
    for cell in lake.cells { expect 2 * heights[cell] <= crept[cell] + lake.level + 1 }
  }
}
