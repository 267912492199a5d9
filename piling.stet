// How high water may pile sediment on a cell in one step.
//
// No sediment piles above the highest water that runs in. And a bed that's under water takes at
// most half of its depth, in a lake or the sea. That spreads a delta out, where filling each cell
// in turn would build a thin causeway.
//
// A lake's bed has two halfway limits, because a step makes all of its cuts before it drops any
// sediment, and a lake falls as its spill point is cut. Either limit may be the lower one:
// - The first is measured before the cuts. Without it, a shallow lake that they had just drained
//   would take all that a stream drops, and could turn into a mound.
// - The second is measured after them, if the bed is still under water. Without it, a lake that had
//   fallen could be filled to its new surface, or above it.
//
// The sea never falls and its bed is never cut, so one limit does for that.

// The limits on a land cell that are gathered during a step.
pub data PileLimits {
  highest_water: i32,         // Its own water, or the highest that runs into it.
  halfway_before_cuts: i32?,  // Only a lake's bed has this.
}

// Half of the water's depth over a bed, rounded up.
pub fn half_depth(bed: i32, surface: i32) -> u32 {
  proved require bed <= surface

  u32((Int(surface) - bed + 1) / 2)
}

// The height that's halfway from a bed to the surface, or none if the ground is dry.
pub fn halfway_up(bed: i32, surface: i32) -> i32? {
  if bed < surface { i32(Int(bed) + half_depth(bed, surface)) } else { none }
}

// How much sediment a cell has room for, given its bed and the surface that it drains to, both as
// the cuts left them. It's 0 or less if there's no room.
pub fn PileLimits.room(self, bed: i32, surface: i32) -> Int {
  var top = @highest_water
  if @halfway_before_cuts is some(halfway) { top = min(top, halfway) }
  if halfway_up(bed, surface) is some(halfway) { top = min(top, halfway) }
  Int(top) - bed
}
