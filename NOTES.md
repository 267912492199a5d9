# Notes

## Rules that must always hold
1. No ground appears or vanishes: what's removed equals what's deposited plus what's carried off the
   map, exactly. The heights always add up to the survey's, plus what's been raised, less what's
   been carried off.
2. Water never runs in a loop or uphill, and from every cell it reaches the sea or an open edge,
   through lakes where needed. Every land cell is in exactly one basin.
3. A fixed cell never changes height, on land or under the sea, even in a rise. It neither loses nor
   gains ground, and water and its load pass over it.
4. A hollow fills to its spill point, no higher and no lower.
5. Aging never leaves a spike above the map's highest ground, or a pit below its lowest. The highest
   ground includes what's been raised.
6. A stretch of river's rank counts every stream that feeds it, once.
7. Aging never takes ground from below sea level. No cell ends a step below both its former height
   and the sea level, so land never sinks and the seabed is never cut.
8. A refused rise changes nothing, and nor does a rise of 0.
9. No way off a flat is shorter than the one that the water takes.
10. In a step, water leaves no lake's bed more than halfway up to its surface, rounded up. The bed
    and the surface are those after the step's creep and before the water cuts anything, even if the
    spill point is then cut or built up. Within that limit, a bed that's still under water after the
    cuts takes up to half of the depth that's left, rounded up, and one that isn't takes what a
    stream would drop there. The rest of the load goes downstream.

## Other rules
These are the rules that neither SPEC.md nor README.md gives.

### Where water goes
- Of equally steep ways down, water takes a straight one before a diagonal, and then the first one
  clockwise from the north.
- The length of a way off a flat includes the steps into a lake and out of it, but not the step down
  at its end.
- Of equally short ways off a flat at any height, one whose route ends in the sea beats one that
  ends at an outlet. From a dry cell, any other tie is broken as it is on a slope, by the first
  step. From a lake, it goes the same way each time.
- A lake has one spill point, which is on its shortest way off, even if its rim is equally low in
  several places. Its currents follow the deepest part of its bed.
- A hollow is a lake even if no rain falls on it, and no water evaporates.
- A river carries on across a lake, but never rises in one.
- Ties in the lists go to the lowest cell number: a lake's first cell, a basin's outlet, or a
  stretch's first cell.

### How ground moves
- The ledger's `removed` is the rock that has been cut away, whether it was surveyed or raised. So
  ground that moves twice is counted once.
- Wear of less than a unit adds up from step to step, even across a rise.
- An outlet's sediment is cut toward its rock or the sea level, whichever is higher. Since its rock
  isn't cut, a lake that's held in by the edge of the map silts up, but doesn't drain. It only falls
  if that rim creeps.
- Water never piles sediment above the highest stream that runs into a cell, so it can dam any of
  the others. Any slope with rain on it or above it counts as a stream for this, even a trickle
  that brings no sediment, so a stream may build a mound above itself.
- Slopes creep only where rain falls, and between cells that share a side and differ by at least 2.
  Ground at or below sea level doesn't creep, and higher ground creeps onto any neighbor below sea
  level as if that neighbor stood at sea level.
- Sediment creeps like the rock under it, and ground that only creeps across a cell doesn't wear
  that cell's rock.
- A mirrored map doesn't age into an exact mirror image, because of ties, rounding, and cells
  creeping in turn from the north-west.

### A load in the sea
- A load that enters the sea travels on through neighboring sea cells to an open edge. In a step,
  each takes all that it can, up to half of its depth, rounded up. A sea cell on an open edge takes
  none, and the load that reaches it is carried off.
- A load's way through the sea is a fan. It goes next to whichever sea cell beside those that it has
  filled is nearest to where it entered, in a straight line. A tie goes to the deeper cell, and then
  the lower number. It may double back, so it fills a bay behind its mouth too.
- Loads take turns, from the one that's the most steps from an open edge, and no fan crosses
  another. A load that enters at a cell that another has filled and passed, or is hemmed in by such
  cells, moves a step from where it entered toward the nearest open edge, by sea. It joins any load
  that's there, and fans out in that one's turn.

### Raising the land
- A fixed cell's number in a rise has to be in range, but is then ignored. It isn't counted as
  raised, and can't make that cell too high.
- A rise that has several faults is refused for the first, in the order that README.md lists them.
  A number that's out of range, or a height that wouldn't fit, is reported for the lowest-numbered
  such cell, which is cell 0 for a bad number given everywhere.
