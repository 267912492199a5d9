# Notes

## Open questions about the spec
- **Does water leave as soon as it touches an open edge?** The spec says that it "may" leave there.
  Here it leaves only where it has no lower cell to run to. Otherwise nothing would ever wear the
  edge down, and it would be left standing as a wall around the map.
- **Which ranking is "how many tributaries feed each stretch"?** Rivers are ranked by the number of
  streams that rise above them (Shreve's magnitude). Each also has its Strahler order.
- **Is ground that moves twice counted twice?** No. "Removed" is rock that has been cut away, and
  "deposited" is the sediment that lies on the map now.
- **May a stream pile sediment above itself?** Here it may, up to the highest water that runs into
  the cell, even a trickle off a bank that brings no sediment. So a stream at a height of 20 can
  build a mound of 163 and dam itself. The alternative is to keep each stream's load below that
  stream, which would change how most maps age.
- **Should sediment creep as fast as its own hardness says?** Here `sediment_hardness` only counts
  for water, and sediment creeps like the rock under it. So a heap on very hard rock hardly slumps.

## Rules that must always hold
1. No ground appears or vanishes: what's removed equals what's deposited plus what's carried off the
   map, exactly.
2. Water never runs in a loop or uphill, and from every cell it reaches an open edge, through lakes
   where needed.
3. A cell that I marked as fixed never changes height.
4. A hollow fills to its spill point, no higher and no lower.
5. Aging never leaves a spike above my highest ground, or a pit below my lowest.
6. A stretch of river's rank counts every stream that feeds it, once.

## Other rules
- Water runs to any of a cell's eight neighbors, so it slips through a wall that's joined only at
  its corners. On a slope, a diagonal counts as 1.4 cells.
- Of equally steep ways down, water takes a straight one before a diagonal, and then the first one
  clockwise from the north.
- A flat drains to its nearest way off, counted in steps, where a diagonal is one step and so is a
  whole lake. In a lake, currents follow the deepest part of the bed.
- A lake has one spill point, even if its rim is equally low in several places.
- A hollow is a lake even if no rain falls on it, and no water evaporates.
- Water doesn't cut an outlet's rock, since there's nothing below it to cut toward. So a lake that's
  held in by the edge of the map silts up, but doesn't drain. It only falls if that rim creeps.
- A fixed cell neither loses nor gains ground. Water and its load pass over it.
- Water never piles sediment above the highest stream that runs into a cell, so it can dam any of
  the others. Any slope with rain on it or above it counts as a stream for this.
- Water raises a lake's bed at most halfway to the surface in a step, rounded up, so a small lake
  lets some sediment through. What creeps in from its banks is on top of that.
- Slopes creep only where rain falls, and between cells that share a side and differ by at least 2.
- Ground that only creeps across a cell doesn't wear its rock.
- A slope wears about the same whichever way it faces. A mirrored map doesn't age into an exact
  mirror image, because of ties, rounding, and cells creeping in turn from the north-west.
- A river carries on across a lake, but never rises in one.
- Ties in the lists go to the lowest cell number: a lake's first cell, a basin's outlet, or a
  stretch's first cell.
- Asking `Waters` about a cell that isn't on the map is the caller's bug, and panics.
