import erosion { Habits, Ledger, Survey }
import ./maps { aged, no_creep, row }

test "a shallow lake's bed rises at most halfway, though its spill point is cut" {
  (bed, after, deposited) = each((990, 995, 17), (983, 992, 18), (982, 983, 1))
  terrain = aged(row([100_000, bed, 1000, 0]), 1, no_creep)
  expect terrain.heights() == [99_020, after, after, 0]
  expect terrain.ledger() == Ledger { removed: 997, deposited, carried_off: 997 - deposited }
}

test "a shallow lake's bed rises at most halfway, though its spill point is built up" {
  heights: List<Int> = [990, 20_000, 1000, 100_000, 0, 100_000]
  terrain = aged(Survey { width: 2, heights, open_edges: [:south] }, 1, no_creep)
  expect terrain.heights() == [995, 19_812, 1201, 99_020, 0, 99_010]
  expect terrain.ledger() == Ledger { removed: 2177, deposited: 225, carried_off: 1952 }
}

// The soft rim and bed are both cut to 0, and the stream would then drop 1,350 on that bed.
test "halfway is measured from the bed as it was before the cut" {
  survey = Survey { ..row([100_000, 900, 1000, 0]), hardness: :per_cell([100, 0, 0, 100]) }
  expect aged(survey, 1, no_creep).heights() == [99_010, 950, 950, 0]
}

// Halfway from the bed as it was surveyed would be 500.
test "halfway is measured from the bed as it is after the creep" {
  terrain = aged(row([100_000, 0, 1000, 0]), 1, Habits { creep: 1 })
  expect terrain.heights() == [98_922, 541, 982, 1]
  expect terrain.ledger() == Ledger { removed: 1096, deposited: 542, carried_off: 554 }
}
