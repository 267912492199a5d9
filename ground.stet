// The ground in one cell of the map, and how running water changes it.
import ./grid { Run }

// Wear is counted in small parts of a unit, so that slow wear isn't rounded away.
const parts_per_unit = 1 << 24

pub data Ground {
  height: i32,
  wear: u32 = 0,  // The parts that have been loosened, but don't yet make a whole unit.
  hardness: u16,
  rain: u16,
  is_fixed: Bool = false,
}

// The water that leaves a cell.
pub data Current {
  flow: Int,
  run: Run,
  toward: i32,  // The height of the water's surface in the next cell.
}

// Wears the ground down, at most to the water that it drains to, and returns how much came off.
pub fn Ground.cut(edit self, current: Current) -> Int {
  drop = Int(@height) - current.toward
  if @is_fixed or drop <= 0 or current.flow == 0 { return 0 }

  parts = @wear + drop * cutting_share(current, @hardness)
  amount = parts / parts_per_unit
  @wear = u32(parts % parts_per_unit)
  @height = i32(@height - amount)
  amount
}

// How many parts of each unit of drop are cut in one step. This is the stream power law, in which
// wear goes with the slope and the square root of the flow. It's solved for the slope after the
// cut, so no flow is strong enough to overshoot.
fn cutting_share(current: Current, hardness: u16) -> Int {
  // Both are in sixteenths, to keep the root of a small flow accurate.
  power = (current.flow * 256).isqrt()
  resistance = Int(hardness) * current.run * 16
  power * parts_per_unit / (power + resistance)
}
