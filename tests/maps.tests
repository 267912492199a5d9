// Maps for the other tests, and plain answers about their shape.
import erosion { Edge, Habits, Layer, Survey, Terrain }
import random

// A few heights make many ties, flats and lakes. The extremes try the arithmetic.
pub type Relief = terraced | hilly | extreme
type Side = Int where 1 <= it <= 9

pub data Sketch { width: Side, rows: Side, relief: Relief, edge: Edge, seed: u32 }

pub fn Sketch.survey(self) -> Survey {
  var rng = random.new(@seed)
  var heights = List<Int>(), hardness = List<Int>(), rainfall = List<Int>(), fixed = List<Int>()
  for cell in 0..@width * @rows {
    heights.push(match @relief {
      :terraced => rng.below(4)
      :hilly => rng.below(2000) - 500
      :extreme => [-(1 << 31), (1 << 31) - 1, 0][rng.below(3)]
    })

    hardness.push([0, 1, 5, 100, 65_535][rng.below(5)])
    rainfall.push([0, 1, 100, 100, 65_535][rng.below(5)])
    if rng.below(8) == 0 { fixed.push(cell) }
  }

  var open_edges: List<Edge> = [@edge]
  for edge in Edge.all {
    if rng.below(3) == 0 { open_edges.push(edge) }
  }

  Survey {
    width: @width,
    heights,
    open_edges,
    hardness: :per_cell(hardness),
    rainfall: :per_cell(rainfall),
    fixed,
  }
}

// The same map with a sea level, which is at or just above the height of one of its cells.
pub fn Sketch.coast(self) -> Survey {
  survey = @survey()
  level = survey.heights[Int(@seed) / 2 % survey.heights.size] + @seed % 2
  Survey { ..survey, sea_level: min(level, (1 << 31) - 1) }
}

// Random rises that these heights have room for.
pub fn rises_for(heights: [Int], seed: u32) -> List<Int> {
  var rng = random.new(seed), rises = List<Int>()
  for height in heights {
    rise = [0, 1, 2, rng.below(2000), 65_535][rng.below(5)]
    rises.push(if height + rise < 1 << 31 { rise } else { 0 })
  }

  rises
}

// With this, only the water moves anything, so a test's answers can be worked out by hand.
pub const no_creep = Habits { creep: 0 }

pub fn aged(survey: Survey, steps: Size, habits: Habits = Habits {}) -> Terrain {
  var terrain = Terrain.new(survey)
  terrain.age(steps, habits)
  terrain
}

// A map of one row, from west to east.
pub fn row(
  take heights: List<Int>,
  sea_level: Int? = none,
  take fixed: List<Int> = [],
  take open_edges: List<Edge> = [:east],
) -> Survey {
  Survey { width: heights.size, heights, open_edges, fixed, sea_level }
}

// Widens the sea until no more cells belong to it.
pub fn sea_of(survey: Survey) -> List<Int> {
  level = survey.sea_level else return []
  low = all_cells(survey).filter(cell => survey.heights[cell] < level)
  var sea = List<Int>()
  loop {
    wider = low.filter(cell => {
      is_on_open_edge(survey, cell) or neighbors(survey, cell).any(other => sea.has(other))
    })

    if wider == sea { return sea }
    sea = wider
  }
}

pub fn land_of(survey: Survey) -> List<Int> {
  sea = sea_of(survey)
  all_cells(survey).filter(cell => not sea.has(cell))
}

pub fn all_cells(survey: Survey) -> List<Int> { List.filled_by(survey.heights.size, cell => cell) }

pub fn neighbors(survey: Survey, cell: Int) -> List<Int> {
  width = survey.width
  all_cells(survey).filter(other => {
    max((other % width - cell % width).abs(), (other / width - cell / width).abs()) == 1
  })
}

// How far a cell is from its neighbor, in tenths of a cell.
pub fn distance(survey: Survey, from: Int, to: Int) -> Int {
  is_straight = from % survey.width == to % survey.width or from / survey.width == to / survey.width
  if is_straight { 10 } else { 14 }
}

pub fn is_on_open_edge(survey: Survey, cell: Int) -> Bool {
  Survey { width, heights, open_edges, .. } = survey
  (open_edges.has(:north) and cell < width)
    or (open_edges.has(:south) and cell + width >= heights.size)
    or (open_edges.has(:west) and cell % width == 0)
    or (open_edges.has(:east) and (cell + 1) % width == 0)
}

pub fn rain_on(survey: Survey, cell: Int) -> Int { number_in(survey.rainfall, cell) }
pub fn hardness_of(survey: Survey, cell: Int) -> Int { number_in(survey.hardness, cell) }

fn number_in(layer: Layer, cell: Int) -> Int {
  match layer {
    :everywhere(number) => number
    :per_cell(numbers) => numbers[cell]
  }
}
