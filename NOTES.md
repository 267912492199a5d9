# Notes

## Open questions about the spec
- **Does water leave as soon as it touches an open edge?** The spec says that it "may" leave there.
  Here it leaves only where it has no lower cell to run to. Otherwise nothing would ever wear the
  edge down, and it would be left standing as a wall around the map.
- **Which ranking is "how many tributaries feed each stretch"?** Rivers are ranked by the number of
  streams that rise above them (Shreve's magnitude). Each also has its Strahler order.
- **Is ground that moves twice counted twice?** No. "Removed" is rock that has been cut away, and
  "deposited" is the sediment that lies on the map now.

## Rules that must always hold
1. No ground appears or vanishes: what's removed equals what's deposited plus what's carried off the
   map, exactly.
2. Water never runs in a loop or uphill, and from every cell it reaches an open edge, through lakes
   where needed.
3. A cell that I marked as fixed never changes height.
4. A hollow fills to its spill point, no higher and no lower.
5. Aging never leaves a spike above my highest ground, or a pit below my lowest.
6. A stretch of river's rank counts every stream that feeds it, once.
