// A slow, plain version of aging and raising, which says just how much ground moves in each cell.
// All that it takes from the package is where each cell's water goes, so keep its sums its own.
import erosion { Habits, Ledger, Survey, Terrain, Waters }
import ./maps {
  Sketch, all_cells, distance, hardness_of, is_on_open_edge, rain_on, rises_for, sea_of,
}

type Steps = Int where 1 <= it <= 6

// Wear is counted in this many parts of a unit.
const unit = 16_777_216

data PlainTerrain {
  survey: Survey,
  habits: Habits,
  heights: List<Int>,
  rock: List<Int>,
  wear: List<Int>,
  carried_off: Int = 0,
  raised: Int = 0,
}

fn PlainTerrain.new(survey: Survey, habits: Habits) -> PlainTerrain {
  wear = List.filled(survey.heights.size, 0)
  PlainTerrain { survey, habits, heights: survey.heights, rock: survey.heights, wear }
}

fn PlainTerrain.creep_all(edit self) {
  for cell in 0..@heights.size {
    if cell % @survey.width != 0 { @creep(cell, cell - 1) }
    if cell / @survey.width != 0 { @creep(cell, cell - @survey.width) }
  }

  for cell, height in @heights { @rock[cell] = min(@rock[cell], height) }
}

fn PlainTerrain.step(edit self) {
  @creep_all()
  crept = Survey { ..@survey, heights: @heights }
  (waters, sea) = (Terrain.new(crept).waters(), sea_of(crept))
  var loads = List.filled(@heights.size, 0)
  for cell in 0..@heights.size {
    if waters.downstream(cell) is none {
      load = @wash(waters, cell, @at_least_sea_level(@rock[cell])).load
      if sea.has(cell) { loads[cell] = load } else { @carried_off += load }
    }
  }

  @silt_up(sea, loads)
}

fn PlainTerrain.raise(edit self, rises: [Int]) {
  for cell, rise in rises {
    if @survey.fixed.has(cell) { continue }
    @heights[cell] += rise
    @rock[cell] += rise
    @raised += rise
  }
}

fn PlainTerrain.at_least_sea_level(self, height: Int) -> Int {
  if @survey.sea_level is some(level) and height < level { level } else { height }
}

fn PlainTerrain.creep(edit self, a: Int, b: Int) {
  (high, low) = if @heights[a] < @heights[b] { (b, a) } else { (a, b) }
  if @survey.sea_level is some(level) and @heights[high] <= level { return }
  drop = @heights[high] - @at_least_sea_level(@heights[low])
  if drop <= 1 or @survey.fixed.has(a) or @survey.fixed.has(b) { return }

  share = stream_power(rain_on(@survey, high), 10, hardness_of(@survey, high)) * @habits.creep / 10
  moved = @take_off(high, drop * min(share, unit / 4))
  @heights[low] += moved
}

// What a cell hands downstream: its load, and the height of the water that brings it.
data Stream { load: Int, height: Int }

// Cuts a cell toward the water below it, washes all that's upstream, and drops what settles here.
fn PlainTerrain.wash(edit self, waters: Waters, cell: Int, below: Int) -> Stream {
  flow = waters.flow(cell)
  run = waters.downstream(cell).map(next => distance(@survey, cell, next)) else 10
  is_fixed = @survey.fixed.has(cell)
  (bed, depth) = (@heights[cell], waters.level(cell) - @heights[cell])

  var load = if is_fixed { 0 } else { @cut(cell, below, flow, run) }
  @rock[cell] = min(@rock[cell], @heights[cell])
  surface = max(@heights[cell], below)

  var ceiling = surface
  for other in 0..@heights.size {
    if waters.downstream(other) != cell { continue }
    stream = @wash(waters, other, surface)
    load += stream.load
    if waters.flow(other) != 0 { ceiling = max(ceiling, stream.height) }
  }

  if not is_fixed and waters.downstream(cell) is not none {
    drop = @heights[cell] - below
    if depth > 0 { ceiling = min(ceiling, bed + depth.ceil_div(2)) }
    dropped = min(settled(load, drop, flow, run * @habits.settling), ceiling - @heights[cell])
    @heights[cell] += dropped
    load -= dropped
  }

  Stream { load, height: max(@heights[cell], below) }
}

// A cell loses what its bare rock would, or what its sediment would if that's more.
fn PlainTerrain.cut(edit self, cell: Int, below: Int, flow: Int, run: Int) -> Int {
  drop = max(@heights[cell] - below, 0)
  as_rock = drop * stream_power(flow, run, hardness_of(@survey, cell))
  as_sediment = drop * stream_power(flow, run, @habits.sediment_hardness)
  @take_off(cell, max(as_rock, min(as_sediment, (@heights[cell] - @rock[cell]) * unit)))
}

fn PlainTerrain.take_off(edit self, cell: Int, parts: Int) -> Int {
  // `wear` is all the parts that the cell has ever lost.
  units = (@wear[cell] + parts) / unit - @wear[cell] / unit
  @wear[cell] += parts
  @heights[cell] -= units
  units
}

// root(flow) / (root(flow) + run * hardness), in parts of a unit, with the root in sixteenths.
fn stream_power(flow: Int, run: Int, hardness: Int) -> Int {
  if flow == 0 { return 0 }
  root = (16 * 16 * flow).isqrt()
  unit * root / (root + 16 * run * hardness)
}

// A lake takes up to half of its depth. A stream drops the most that leaves it fully loaded on its
// new slope, which this finds by trial.
fn settled(load: Int, drop: Int, flow: Int, drag: Int) -> Int {
  if drop < 0 { return min(load, (-drop).ceil_div(2)) }

  var amount = 0
  for bit in reverse 0..40 {
    more = amount + (1 << bit)
    if more <= load and i128(load - more) * drag >= i128(flow) * (drop + more) { amount = more }
  }

  amount
}

// Spreads the loads that have entered the sea, as NOTES.md says.
fn PlainTerrain.silt_up(edit self, sea: [Int], take loads: List<Int>) {
  var steps_out = Map.of(sea.filter(cell => is_on_open_edge(@survey, cell)), cell => (cell, 0))
  for turn in 0..sea.size {
    cell = steps_out.keys()[turn]
    for other in @sea_beside(sea, cell) {
      if not steps_out.has(other) { steps_out[other] = steps_out[cell] + 1 }
    }
  }

  brims = @heights.map(height => height + (@at_least_sea_level(height) - height).ceil_div(2))
  var passed = Set<Int>()
  for start in steps_out.keys().reversed() {
    var load = loads[start], reached: List<Int> = [start]
    while load > 0 {
      free = reached.filter(cell => not passed.has(cell))
      cell = free.min_by(cell => (@squares_apart(start, cell), @heights[cell], cell)) else break
      if is_on_open_edge(@survey, cell) {
        @carried_off += load
        load = 0
      } else if not @survey.fixed.has(cell) {
        dropped = min(load, brims[cell] - @heights[cell])
        @heights[cell] += dropped
        load -= dropped
      }

      if load > 0 {
        passed.add(cell)
        reached += @sea_beside(sea, cell)
      }
    }

    if load > 0 {
      seaward = @sea_beside(sea, start).filter(cell => steps_out[cell] < steps_out[start])
      loads[seaward[0]] += load
    }
  }
}

// The straight ones come before the diagonals, and each four go clockwise from the north.
fn PlainTerrain.sea_beside(self, sea: [Int], cell: Int) -> List<Int> {
  ways = [(0, -1), (1, 0), (0, 1), (-1, 0), (1, -1), (1, 1), (-1, 1), (-1, -1)]
  ways.flat_map(way => sea.filter(other => @offset(cell, other) == way))
}

fn PlainTerrain.offset(self, from: Int, to: Int) -> (Int, Int) {
  width = @survey.width
  (to % width - from % width, to / width - from / width)
}

fn PlainTerrain.squares_apart(self, from: Int, to: Int) -> Int {
  (x, y) = @offset(from, to)
  x.pow(2) + y.pow(2)
}

// The heights after a first step's creep, before its water has moved anything.
pub fn heights_after_creep(survey: Survey, habits: Habits) -> List<Int> {
  var plain = PlainTerrain.new(survey, habits)
  plain.creep_all()
  plain.heights
}

test "each step moves just the ground that the plain version does" (
  sketch: Sketch,
  steps: Steps,
  odd_habits: Habits,
) {
  (survey, habits) = (each(sketch.survey(), sketch.coast()), each(Habits {}, odd_habits))
  var terrain = Terrain.new(survey), plain = PlainTerrain.new(survey, habits)
  for _ in 0..steps {
    terrain.age(1, habits)
    plain.step()
    expect terrain.heights() == plain.heights
    expect terrain.sediment()
      == all_cells(survey).map(cell => plain.heights[cell] - plain.rock[cell])
    expect terrain.ledger().carried_off == plain.carried_off
  }
}

test "rises between the steps leave the ground as the plain version does" (
  sketch: Sketch,
  steps: Steps,
  seed: u32,
) {
  survey = each(sketch.survey(), sketch.coast())
  var terrain = Terrain.new(survey), plain = PlainTerrain.new(survey, Habits {})
  for turn in 0..steps {
    rises = rises_for(plain.heights, seed +% u32(turn))
    terrain.raise(:per_cell(rises))
    plain.raise(rises)
    expect terrain.heights() == plain.heights

    terrain.age(1)
    plain.step()
    sediment = all_cells(survey).map(cell => plain.heights[cell] - plain.rock[cell])
    expect terrain.heights() == plain.heights and terrain.sediment() == sediment
    expect terrain.ledger() == Ledger {
      removed: sediment.sum() + plain.carried_off,
      deposited: sediment.sum(),
      carried_off: plain.carried_off,
      raised: plain.raised,
    }
  }
}
