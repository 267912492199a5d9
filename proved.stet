// Laws about several calls, as a user makes them. This file is only here for its proofs.
import ./erosion { Habits, Layer, Survey, Terrain }
import ./ground { Span }

pub type Call = age(Size, Habits) | raise(Layer)

// The laws that hold for any mix of calls, whichever rises are refused.
pub fn age_and_raise(survey: Survey, calls: [Call]) -> Terrain {
  // The ledger accounts for the heights.
  claim if succeeds {
    ledger = result.ledger()
    result.heights().sum() == survey.heights.sum() + ledger.raised - ledger.carried_off
  }

  // The cells that the survey fixed are as high as they were.
  claim if succeeds {
    every cell in survey.fixed { result.heights()[cell] == survey.heights[cell] }
  }

  // No cell ends up lower than the survey's lowest.
  spec lowest = survey.heights.min() else 0
  claim if succeeds {
    every height in result.heights() { height >= lowest }
  }

  // No cell ends up below both its surveyed height and the sea level.
  claim if succeeds and survey.sea_level is some(level) {
    every cell, height in survey.heights { result.heights()[cell] >= min(height, level) }
  }

  // No cell has less than no sediment.
  claim if succeeds {
    every sediment in result.sediment() { sediment >= 0 }
  }

  var terrain = Terrain.new(survey)
  for call in calls {
    invariant terrain.is_within(Span { low: lowest, high: 1 << 31 })

    match call {
      :age(steps, habits) => terrain.age(steps, habits)
      :raise(rise) => terrain.raise(rise) catch _ {}
    }
  }

  terrain
}

// The further laws that need there to be no rise.
pub fn age_without_raising(survey: Survey, calls: [(Size, Habits)]) -> Terrain {
  // The heights have lost just the ground that was carried off.
  claim if succeeds {
    result.heights().sum() + result.ledger().carried_off == survey.heights.sum()
  }

  // No cell ends up higher than the survey's highest.
  spec highest = survey.heights.max() else 0
  claim if succeeds {
    every height in result.heights() { height <= highest }
  }

  // No cell's bedrock is higher than it was surveyed.
  claim if succeeds {
    every cell, height in survey.heights {
      result.heights()[cell] - result.sediment()[cell] <= height
    }
  }

  var terrain = Terrain.new(survey)
  for (steps, habits) in calls {
    invariant terrain.is_within(Span { low: -(1 << 31), high: highest })

    terrain.age(steps, habits)
  }

  terrain
}
