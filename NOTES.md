# Notes

## Rules that must always hold
1. No ground appears or vanishes: what's removed equals what's deposited plus what's carried off the
   map, exactly, with or without a sea. The heights always add up to the survey's, plus what's been
   raised, less what's been carried off.
2. Water never runs in a loop or uphill, and from every cell it reaches the sea or an open edge,
   through lakes where needed. Every land cell is in exactly one basin.
3. A cell that I marked as fixed never changes height, on land or under the sea, even in a rise.
4. A hollow fills to its spill point, no higher and no lower.
5. Aging never leaves a spike above my highest ground, or a pit below my lowest. The highest ground
   includes what I've raised.
6. A stretch of river's rank counts every stream that feeds it, once.
7. Aging never takes ground from below sea level. No cell ends a step below both its former height
   and the sea level, so land never sinks and the seabed is never cut.
8. A refused rise changes nothing, and nor does a rise of 0.
9. No way off a flat is shorter than the one that the water takes.
10. In a step, water leaves no lake's bed more than halfway up to its surface, rounded up.

## Other rules
- Water leaves from land on an open edge only where it has no way down.
- Rivers are ranked by the number of streams that rise above them (Shreve's magnitude). Each also
  has its Strahler order.
- Ground that moves twice is counted once. "Removed" is rock that has been cut away, and "deposited"
  is the sediment that lies on the map now, including the seabed.
- Water runs to any of a cell's eight neighbors, so it slips through a wall that's joined only at
  its corners. On a slope or a flat, a diagonal counts as 1.4 cells.
- Of equally steep ways down, water takes a straight one before a diagonal, and then the first one
  clockwise from the north.
- A way off a flat ends at a cell that has a way down, at an outlet or in the sea. The step down
  isn't part of its length. Nor is moving within a lake, but the steps into and out of one are.
- Of equally short ways from a dry cell, one whose route ends in the sea beats one that ends at an
  outlet, on a flat at any height. Then a straight first step beats a diagonal, and then the first
  clockwise from the north.
- A lake has one spill point, which is on its shortest way off, even if its rim is equally low in
  several places. The sea wins a tie there too, and any other goes the same way each time.
- In a lake, currents follow the deepest part of the bed.
- A hollow is a lake even if no rain falls on it, and no water evaporates.
- Water doesn't cut an outlet's rock, since there's nothing below it to cut toward. So a lake that's
  held in by the edge of the map silts up, but doesn't drain. It only falls if that rim creeps.
- A fixed cell neither loses nor gains ground. Water and its load pass over it.
- Water never piles sediment above the highest stream that runs into a cell, so it can dam any of
  the others. Any slope with rain on it or above it counts as a stream for this, even a trickle
  that brings no sediment, so a stream may build a mound above itself.
- `sediment_hardness` only counts for water. Sediment creeps like the rock under it.
- For rule 10, the bed and the surface are those after the step's creep and before the water cuts
  anything, even if the spill point is then cut or built up. The rest of the load goes downstream.
- Within that limit, a bed that's still under water once the spill point is cut takes up to half of
  the depth that's left, rounded up. One that isn't takes what a stream would drop there.
- Slopes creep only where rain falls, and between cells that share a side and differ by at least 2.
- Ground that only creeps across a cell doesn't wear its rock.
- In fine units, a slope wears about the same whichever way it faces. A mirrored map doesn't age
  into an exact mirror image, because of ties, rounding, and cells creeping in turn from the
  north-west.
- A river carries on across a lake, but never rises in one.
- Ties in the lists go to the lowest cell number: a lake's first cell, a basin's outlet, or a
  stretch's first cell.
- Asking `Waters` about a cell that isn't on the map is the caller's bug, and panics.

### The sea
- A survey may give a sea level, which has to fit in 32 bits. One at or below the lowest ground is
  the same as none.
- The sea is every cell below that level that's on an open edge, or is joined to one through cells
  below that level, by sides or corners. All else is land, including lakes and cells at sea level.
- The sea follows the ground as it is now. A hollow that's cut off from it, however low, is a lake.
- A sea cell's water level is the sea level. It's in no lake, basin or stretch of river.
- Steepness is measured to the sea's surface, and the sea is a way off a flat at sea level. Land at
  sea level on an open edge is itself an outlet.
- A route ends at its first sea cell, which has nothing downstream. That cell's flow counts it.
- A land cell that runs straight into the sea is a mouth. It's the outlet of its own basin, and a
  stretch that reaches it ends there and joins nothing.
- Water cuts no lower than sea level, anywhere. An outlet's sediment is cut toward its rock or the
  sea level, whichever is higher.
- Ground at or below sea level doesn't creep. Higher ground creeps onto any neighbor below sea level
  as if that neighbor stood at sea level. That may close a strait, and the sea behind it is then a
  lake.
- A load that enters the sea travels on through neighboring sea cells to an open edge. In a step,
  each takes all that it can, up to half of its depth, rounded up. Fixed cells take none. Nor does a
  sea cell on an open edge: the load that reaches it is carried off.
- A load's way through the sea is a fan. It goes next to whichever sea cell beside those that it has
  filled is nearest to where it entered, in a straight line. A tie goes to the deeper cell, and then
  the lower number. It may double back, so it fills a bay behind its mouth too.
- Loads take turns, from the one that's the most steps from an open edge, and no fan crosses
  another. A load that enters at a cell that another has filled and passed, or is hemmed in by such
  cells, moves a step from where it entered toward the nearest open edge, by sea. It joins any load
  that's there, and fans out in that one's turn.
- A cell that's built up to sea level becomes land. Deltas spread along the coast, and don't run out
  as thin, straight causeways.

### Raising the land
- A rise lifts each cell's rock at once, on dry land, under a lake or under the sea. Its sediment
  rides on top, as thick as before, and it keeps any wear of less than a unit. The sea level stays.
- A rise never lifts a fixed cell. Its number has to be in range, but is then ignored. It isn't
  counted as raised, and can't make that cell too high.
- Raising adds to the ledger's total raised, and leaves its other three numbers as they were. Raised
  rock that's cut away later counts as removed.
- A rise is refused for the first of these that applies: its list is the wrong size, a number isn't
  from 0 to 65,535, a height wouldn't fit in 32 bits, or the total raised would pass 2^60. The second
  and third name the lowest-numbered such cell, which is cell 0 for a bad number given everywhere.
