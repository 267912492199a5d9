# Reviews

## 2027-01-07, after raising the land (30f833b)
**No bug found.**

### What I tried
All but the demo ran in programs that add the package, as a user would.
- 3,000 random maps of up to 28 by 28 cells, each looked at five times between spells of rain and
  rises. They had ties, 32-bit extremes, fixed cells, seas, and the extremes of hardness, rain and
  habits. The sea, levels, steepest ways, flats, flows, lakes, basins, stretches, Strahler orders and
  refusals of a rise all agreed with a model that I wrote separately, and the ledger always added up.
- Known answers, on 300 maps. A raised map ages just like one that was surveyed that high, even when
  that one and its sea are moved to either end of the 32-bit range.
- Changing one thing: the way a slope faces, hardness, rain, settling, and the unit of height.
- Pictures of islands, growing ranges and deltas, after up to 1,600 steps.
- Ten awkward shapes, at 1 and 9 million cells. A step took 0.1 to 0.4 s for each million cells, but
  up to 1 s where the whole map was one rough-bedded lake. I didn't try the limit of 2^30 cells,
  which needs more memory than I had.
- README.md's example, the demo with odd options, and a negative number of steps.

### For the owner to decide
README.md or NOTES.md allows each of these, but a user could be hurt by it. Unless it says otherwise,
a map is one row that's open to the east, with the defaults.
1. **A rise turns a fixed cell into a pit** (NOTES.md's open question). Take heights 400, 300, 200,
   100, with cell 1 fixed. A rise of 500 everywhere gives 900, 300, 700, 600, so the fixed cell is
   400 under a lake. It takes no sediment, so it's still under water 1,000 steps later. A dam fails
   the same way: 400, 300, 450, 100 with cell 2 fixed holds a lake, but after that rise the lake is
   gone and the dam itself is under water. Should fixed cells rise with the land?
2. **Water crosses a flat diagonally, always to the same side.** Take 21 by 21 cells at 1,000, but
   with the south row at 0 and only that edge open. 380 of the 420 high cells drain south-west,
   though due south is as few steps and shorter. The south-west corner gets a flow of 21,100, and the
   south-east one gets 200. This matters more now, since a level map that's raised is such a flat, and
   it wears into straight canyons at 45 degrees. A shallow sea that has just filled gets straight
   diagonal banks, too. Should a straight way win a tie on a flat, as it does on a slope?
3. **With no sea, an even rise grows no mountains,** since water never cuts an outlet's rock. Heights
   0, 0, 0, 0, raised five times by 1,000 everywhere with 10 steps after each, end at 5,000 each with
   nothing removed. On 300 maps with no sea, even rises changed nothing but the heights' offset.
   Should water cut an outlet down toward the height that it was surveyed at?
4. **Rounding can do more than the doubling that README.md warns of.** Take 40 by 40 cells that fall
   by 2 a row to an open south edge, and compare them with the same map in units 256 times finer.
   In 10 steps, the coarse map loses 1,400. The fine one loses the equivalent of 1,318 at the default
   `settling`, but 433 at 1,000, and 165 at 65,535. Facing matters too: with a fall of 5 and a `creep`
   of 1,000, it loses 4,219 facing west and 2,544 facing north. Is the advice to use fine units enough?
5. **A stream can pile sediment above itself.** Take width 4, heights 20000, 20, 0, 500, 90000,
   90000, 0, 90000, the south edge open, cells 1 and 3 fixed, and rain of 100 on cell 0 alone. One
   step fills cell 2 to 20, the height of the stream that feeds it. Add rain of 1 on cell 3, which
   brings no sediment, and it's filled to 163, which dams that stream.
6. **A diagonal wall holds no water.** Take width 3, heights 50, 900, 0, 900, 10, 900, 900, 900, 900,
   and the north edge open. Cell 4 drains to cell 2, between the corners of two cells at 900. So a dam
   that's drawn as a thin diagonal line leaks, with no warning.

## 2027-01-07, a second look, at how the ground moves (c89a708)
**One bug found,** a small one. No ground is lost by it.

### Bug: water can raise a shallow lake's bed above the lake's surface
NOTES.md says that "water raises a lake's bed at most halfway to the surface in a step, rounded up".
Both of these take one step with a `creep` of 0, so only water moves anything. All else is default.
- **Input:** one row, open to the east, with heights 100000, 990, 1000, 0. Cell 1 is a lake at 1,000.
  - **Right answer:** cell 1 ends at 995 or less. It does end at 995 if cell 2 is fixed.
  - **What it did:** 99020, **1688**, 983, 0. A lake that was 10 deep took 698, and is now a mound.
    With a bed of 983, cell 1 ends at 1,683, but with a bed of 982 it ends at 983.
- **Input:** width 2, open to the south, with heights 990, 20000, 1000, 100000, 0, 100000. Cell 0 is
  a lake at 1,000 before the step, and at 1,131 after it.
  - **Right answer:** cell 0 ends at 995 or less, or 1,061 if the later surface is the one that counts.
  - **What it did:** cell 0 ends at **1121**.

It happens on ordinary land too. On 128 by 128 cells of random hills, over 30 such steps, about 2% of
the lake cells in a step rose by more than half of their depth, most of them above their lake's level.

In the first case the lake's spill point is cut to below its bed in the same step. If you want such
a lake to count as drained already, then it's the rule in NOTES.md that needs changing.

### What I tried
The first review checked the drainage, so I looked at the aging, from a program that adds the package.
- One step on each of 6,000 random maps, new or aged, against NOTES.md's rules on lake beds, the
  seabed, outlets, dry cells, how high sediment piles, and a `settling` of 0. Only the first failed.
- 4,000 random seas with many mouths, against a separate model of NOTES.md's fans, including loads
  that are hemmed in. All agreed. Pictures of six coasts with many rivers showed no causeways at sea.
- Four maps in fine units, turned to face each way, with eight mixes of hardness, rain and habits. The
  ground removed was within a tenth on slopes, and within a fifth on a plateau and on terraces.
- Three maps, aged and raised, gave the same answers natively, as JavaScript and as Wasm.
- Each refusal of a survey but `too_many_cells`, copies of a terrain, and the extremes of `min_flow`.
- Thirteen more shapes of a million cells, such as one column, fjords, an archipelago and a fixed
  seabed. A step took 0.15 to 0.7 s. Three maps of 4 million cells took 71 to 84 bytes a cell.
- I didn't reach the limits of 2^30 cells or 2^60 raised.

### For the owner to decide
This follows on from the six above. NOTES.md allows it.

7. **A slump in a strait floods the coasts behind it at once.** Take width 3, a sea level of 0, the
   south edge open, and rows of 100, 100, 100; -5000, -5000, -5000; 20000, -200, 20000; and -5000,
   -5000, -5000. In one step with the defaults, the cliffs creep into the strait and raise it to 874.
   The inner sea becomes a lake at 874, and drowns its shore, which is at 98. After 10 steps it's at
   3,175. On a larger map, straits 3 and 5 cells wide closed within 5 steps. Should creep stop at sea
   level, as a river's load does?
