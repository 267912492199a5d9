import erosion { Survey, Terrain }
import ./maps { Sketch }

type Steps = Int where 0 <= it <= 20

fn aged(survey: Survey, steps: Size) -> Terrain {
  var terrain = Terrain.new(survey)
  terrain.age(steps)
  terrain
}

// One row of cells, which drains to the east.
fn slope(heights: [Int]) -> Survey {
  Survey { width: heights.size, heights: copy heights, open_edges: [:east] }
}

test "the ground that's left and the ground that was carried off add up" (
  sketch: Sketch,
  steps: Steps,
) {
  survey = sketch.survey()
  terrain = aged(survey, steps)
  expect terrain.heights().sum() + terrain.carried_off == survey.heights.sum()
}

test "fixed cells keep their height" (sketch: Sketch, steps: Steps) {
  survey = sketch.survey()
  heights = aged(survey, steps).heights()
  expect survey.fixed.all(cell => heights[cell] == survey.heights[cell])
}

test "no spike or pit goes beyond the original heights" (sketch: Sketch, steps: Steps) {
  survey = sketch.survey()
  for height in aged(survey, steps).heights() {
    expect survey.heights.any(low => low <= height) and survey.heights.any(high => high >= height)
  }
}

test "aging in two calls is the same as in one" (sketch: Sketch, first: Steps, second: Steps) {
  var terrain = aged(sketch.survey(), first)
  terrain.age(second)
  expect terrain.heights() == aged(sketch.survey(), first + second).heights()
}

test "without rain nothing changes" (sketch: Sketch) {
  survey = Survey { ..sketch.survey(), rainfall: :everywhere(0) }
  expect aged(survey, 3).heights() == survey.heights
}

// The share that's cut is root(rain) / (root(rain) + 10 * hardness), rounded down.
test "steep, wet and soft ground is cut fastest" {
  (drop, rain, hardness, cut) = each(
    (10_000, 100, 100, 99),
    (20_000, 100, 100, 198),
    (10_000, 400, 100, 196),
    (10_000, 100, 200, 49),
    (10_000, 100, 1, 5000),
    (10_000, 1, 0, 10_000),
  )

  survey = Survey {
    ..slope([drop, 0]),
    rainfall: :everywhere(rain),
    hardness: :everywhere(hardness),
  }

  expect aged(survey, 1).heights() == [drop - cut, 0]
}

test "a busy channel is cut faster than its head" {
  heights = aged(slope([4000, 3000, 2000, 1000, 0]), 1).heights()
  expect heights == [3990, 2986, 1983, 981, 0]
}

test "wear of less than a unit adds up" {
  expect aged(slope([1, 0]), 100).heights() == [1, 0]
  expect aged(slope([1, 0]), 102).heights() == [0, 0]
}

test "a lake drains as its spill point is cut, unless that's fixed" {
  survey = slope([100, 1000, 0])
  expect aged(survey, 500).waters().lakes().is_empty()
  expect aged(Survey { ..survey, fixed: [1] }, 500).heights() == [100, 1000, 0]
}
