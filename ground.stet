// The ground in one cell of the map, and how running water and a rise change it.
import ./grid { Run, max_cells, straight }
import ./piling { PileLimits, half_depth }

// Wear is counted in small parts of a unit, so that slow wear isn't rounded away.
const parts_per_unit = 1 << 24

// A whole unit would have come off.
pub type Wear = u32 where it < parts_per_unit

// The part of a drop that creeps in one step. With any more, a cell could end up below the one that
// it slumps onto.
pub type Share = u32 where it <= parts_per_unit / 4

pub data Ground {
  height: i32,
  rock: i32,       // The top of the bedrock. What lies above it is sediment.
  wear: Wear = 0,  // The parts that have been loosened, but don't yet make a whole unit.
  hardness: u16,
  rain: u16,
  is_fixed: Bool = false,
}

// The most that a whole map's heights can add up to, either side of 0, and the most that its rain
// can.
pub const max_total = max_cells << 31
pub const max_flow = max_cells * 65_535

// The most ground that a terrain may have raised, which keeps its ledger within an Int.
pub const max_raised = 1 << 60

pub spec fn total_height(cells: [Ground]) -> Int {
  claim if cells.size <= max_cells { -max_total <= result <= max_total }

  cells.sum(cell => Int(cell.height))
}

// The same cells are fixed in both, and those have the same heights.
pub spec fn keeps_fixed(before: [Ground], after: [Ground]) -> Bool {
  after.size == before.size and every at in 0..before.size {
    after[at].is_fixed == before[at].is_fixed
      and if before[at].is_fixed { after[at].height == before[at].height }
  }
}

// No cell is below both its former height and the sea level.
pub spec fn keeps_low_ground(before: [Ground], after: [Ground], sea_level: Int) -> Bool {
  after.size == before.size
    and every at in 0..before.size { after[at].height >= min(Int(before[at].height), sea_level) }
}

// Each cell keeps its hardness and its rain, and its bedrock neither rises nor comes above ground.
pub spec fn only_wears(before: [Ground], after: [Ground]) -> Bool {
  after.size == before.size and every at in 0..before.size {
    after[at].hardness == before[at].hardness
      and after[at].rain == before[at].rain
      and after[at].rock <= before[at].rock
      and if before[at].rock <= before[at].height { after[at].rock <= after[at].height }
  }
}

// Each cell keeps its hardness, its rain and its bedrock.
pub spec fn keeps_rock(before: [Ground], after: [Ground]) -> Bool {
  after.size == before.size and every at in 0..before.size {
    after[at].hardness == before[at].hardness
      and after[at].rain == before[at].rain
      and after[at].rock == before[at].rock
  }
}

// The lowest and the highest that any ground may be.
pub data Span { low: Int, high: Int }

pub spec fn Span.holds(self, cells: [Ground]) -> Bool {
  every ground in cells { @low <= ground.rock <= ground.height <= @high }
}

pub spec fn Span.holds_heights(self, cells: [Ground]) -> Bool {
  every ground in cells { @low <= ground.height <= @high }
}

// How loose ground behaves.
pub data Habits {
  // How hard sediment is for water to cut, on the same scale as rock. It's never harder than the
  // rock under it, and it creeps as that rock does.
  sediment_hardness: u16 = 50,
  // How readily running water drops its load. At 0, sediment settles only in lakes.
  settling: u16 = 50,
  // How fast rain makes slopes slump, which widens and rounds valleys. At 0, they stay sharp.
  creep: u16 = 30,
}

// The water that leaves a cell.
pub data Current {
  flow: Size,
  run: Run,
  toward: i32,  // The height of the water's surface in the next cell.
}

// How far a rise lifts this ground.
pub fn Ground.lift(self, rise: u16) -> u16 {
  if @is_fixed { 0 } else { rise }
}

// Lifts the bedrock, with its sediment on top.
pub fn Ground.raise(edit self, rise: u16) {
  lift = @lift(rise)
  @height += lift
  @rock += lift
}

// Wears the ground down, at most to the water that it drains to, and returns how much came off.
pub fn Ground.cut(edit self, current: Current, habits: Habits) -> Int {
  proved require current.flow <= max_flow
  claim never panics
  claim 0 <= result == old @height - @height and @height >= min(old @height, current.toward)

  drop = Int(@height) - current.toward
  if @is_fixed or drop <= 0 or current.flow == 0 { return 0 }

  var parts = drop * cutting_share(current, @hardness)
  sediment = (Int(@height) - @rock) * parts_per_unit
  if sediment > parts {
    parts = max(parts, min(sediment, drop * cutting_share(current, habits.sediment_hardness)))
  }

  amount = @loosen(parts)
  @lower_bedrock()
  amount
}

// How many parts of each unit of drop creep to a lower neighbor in one step. Like cutting, it goes
// with the rain and the hardness, but only the cell's own rain counts.
pub fn Ground.creeping_share(self, habits: Habits) -> Share {
  if @rain == 0 { return 0 }
  own_rain = Current { flow: @rain, run: straight, toward: 0 }
  share = cutting_share(own_rain, @hardness) * habits.creep / 10
  Share(min(share, parts_per_unit / 4))
}

// Moves some ground onto a lower neighbor, which counts as no lower than sea level. The caller
// lowers the bedrock afterward.
pub fn Ground.creep_onto(edit self, edit lower: Ground, share: Share, sea_level: i32) {
  drop = Int(@height) - max(lower.height, sea_level)
  if drop < 2 or @is_fixed or lower.is_fixed { return }
  lower.height = i32(lower.height + @loosen(drop * share))
}

// Adds to the wear, and takes off the whole units that it comes to.
fn Ground.loosen(edit self, parts: Int) -> Int {
  amount = (@wear + parts) / parts_per_unit
  @wear = Wear((@wear + parts) % parts_per_unit)
  @height = i32(@height - amount)
  amount
}

// Any rock that was above the ground as it is now has been worn away.
pub fn Ground.lower_bedrock(edit self) { @rock = min(@rock, @height) }

// Drops the part of a load that the current can't carry, as far as there's room for it, and returns
// how much that was. In a lake, the current can't carry any.
pub fn Ground.settle(
  edit self,
  load: Int,
  current: Current,
  limits: PileLimits,
  habits: Habits,
) -> Int {
  proved require load >= 0
  claim never panics
  claim 0 <= result <= load

  if @is_fixed or load == 0 { return 0 }
  room = limits.room(@height, current.toward)
  if room <= 0 { return 0 }

  drop = Int(@height) - current.toward
  wanted = if drop < 0 { load } else { overload(load, drop, current, habits.settling) }
  amount = min(wanted, room)
  @height = i32(@height + amount)
  amount
}

// The most that the seabed takes in one step.
pub fn Ground.room_under(self, sea_level: i32) -> u32 {
  proved require @height <= sea_level

  if @is_fixed { 0 } else { half_depth(@height, sea_level) }
}

// A current can carry `flow * drop / (run * settling)`. Whatever it drops makes its bed steeper, so
// this is the amount after which it can just carry the rest.
fn overload(load: Int, drop: Int, current: Current, settling: u16) -> Int {
  drag = Int(current.run) * settling
  surplus = i128(load) * drag - i128(current.flow) * drop
  if surplus <= 0 { 0 } else { Int(surplus / (drag + current.flow)) }
}

// How many parts of each unit of drop are cut in one step. This is the stream power law, in which
// wear goes with the slope and the square root of the flow. It's solved for the slope after the
// cut, so no flow is strong enough to overshoot.
fn cutting_share(current: Current, hardness: u16) -> Int {
  claim 0 <= result <= parts_per_unit

  // Both are in sixteenths, to keep the root of a small flow accurate.
  power = (current.flow * 256).isqrt()
  resistance = Int(hardness) * current.run * 16
  power * parts_per_unit / (power + resistance)
}
