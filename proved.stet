// Laws about several calls, as a user makes them. This file is only here for its proofs.
import ./erosion { Habits, Layer, Survey, Terrain }
import ./ground { Span }

// However a terrain is aged, its ledger says just how much ground its heights have lost, and the
// cells that its survey fixed are as high as they were.
pub fn age_many_times(survey: Survey, calls: [(Size, Habits)]) -> Terrain {
  claim if succeeds {
    result.heights().sum() + result.ledger().carried_off == survey.heights.sum()
  }

  claim if succeeds {
    every cell in survey.fixed { result.heights()[cell] == survey.heights[cell] }
  }

  // No cell ends up higher than the survey's highest, or lower than its lowest.
  claim if succeeds {
    every span: Span {
      if every height in survey.heights { span.low <= height <= span.high } {
        every height in result.heights() { span.low <= height <= span.high }
      }
    }
  }

  // No ground is taken from below the survey's sea level.
  claim if succeeds and survey.sea_level is some(level) {
    every cell, height in survey.heights { result.heights()[cell] >= min(height, level) }
  }

  // No cell has less than no sediment, and the bedrock under it is no higher than it was surveyed.
  claim if succeeds {
    every cell, height in survey.heights {
      sediment = result.sediment()[cell]
      sediment >= 0 and result.heights()[cell] - sediment <= height
    }
  }

  var terrain = Terrain.new(survey)
  for (steps, habits) in calls { terrain.age(steps, habits) }
  terrain
}

pub type Call = age(Size, Habits) | raise(Layer)

// However a terrain is aged and raised, and whichever rises are refused, its ledger accounts for
// its heights, and the cells that its survey fixed are as high as they were.
pub fn age_and_raise(survey: Survey, calls: [Call]) -> Terrain {
  claim if succeeds {
    ledger = result.ledger()
    result.heights().sum() == survey.heights.sum() + ledger.raised - ledger.carried_off
  }

  claim if succeeds {
    every cell in survey.fixed { result.heights()[cell] == survey.heights[cell] }
  }

  // No cell ends up lower than the survey's lowest.
  spec lowest = survey.heights.min() else 0
  claim if succeeds {
    every height in result.heights() { height >= lowest }
  }

  var terrain = Terrain.new(survey)
  for call in calls {
    invariant terrain.is_within(Span { low: lowest, high: 1 << 31 })

    match call {
      :age(steps, habits) => terrain.age(steps, habits)
      :raise(rise) => terrain.raise(rise) catch _ {}
    }
  }

  terrain
}
