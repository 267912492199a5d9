# erosion

Freshly generated terrain looks wrong until water has run over it. This Stet package ages a grid of
heights by letting it rain. The water runs downhill, cuts valleys, fills hollows and drops sediment
where it slows. You get the worn heights, the lakes, the drainage basins and a ranked river network,
with every unit of ground accounted for.

If you give it a sea level, rivers end at the coast and build deltas there. You can also raise the
land between spells of rain, so that mountains grow as they wear. The package uses only whole
numbers, so the same map always ages the same way.

## How to age a map
Add the package to your program with `stet add PATH/TO/THIS/FOLDER local/erosion`. Describe your map
in a `Survey`, make a `Terrain` from that, and call `age`. You can then read its heights, and ask it
for its `waters`.

```stet
import local/erosion { Survey, Terrain }

fn main() {
  var terrain = Terrain.new(Survey {
    width: 5,
    heights: [
      9000, 8000, 7000, 8000, 9000,
      8000, 6000, 1000, 6000, 8000,
      7000, 5000, 4000, 5000, 7000,
      6000, 3000, 2000, 3000, 6000,
    ],
    open_edges: [:south],
    fixed: [12],  // A dam. The cell in column x of row y is number y * width + x.
  })

  terrain.age(5)
  for row in terrain.heights().chunks(5) { Console.print("{row}") }
  Console.print("{terrain.ledger()}")

  waters = terrain.waters()
  for lake in waters.lakes() { Console.print("a lake at {lake.level} covers {lake.cells}") }
  for basin in waters.basins() { Console.print("{basin.cells.size} cells drain to {basin.outlet}") }
  for stretch in waters.rivers(min_flow: 200) {
    Console.print("{stretch.cells} is fed by {stretch.sources}")
  }

  terrain.raise(:everywhere(500))  // All but the dam goes up.
  terrain.age(5)
  Console.print("{terrain.ledger()}")
}
```

That prints:

```text
[8601, 7571, 6507, 7567, 8590]
[7605, 5762, 3628, 5810, 7605]
[6597, 4982, 4000, 4974, 6603]
[5612, 3322, 2253, 3349, 5635]
Ledger { removed: 4979, deposited: 3552, carried_off: 1427, raised: 0 }
a lake at 4000 covers [7]
20 cells drain to 17
[17] is fed by 6
[7, 12] is fed by 2
[6] is fed by 1
[8] is fed by 1
[11] is fed by 1
[13] is fed by 1
[16] is fed by 1
[18] is fed by 1
Ledger { removed: 8591, deposited: 4868, carried_off: 3723, raised: 9500 }
```

To see a larger map age, run `stet build demo/main.stet -o tmp/demo && tmp/demo` in this folder.
That ages some random hills, and draws them in before.bmp and after.bmp. It takes `--size`,
`--steps`, `--seed` and `--sea-level`. For a coast, try `--size 256 --sea-level 11000`. The sea is
drawn darker than lakes.

## What you pass in
`Terrain.new` takes a `Survey`, and fails with a `Problem` that says what's wrong with a bad one.

| Field | What it is | Default |
|-|-|-|
| `width`, `heights` | The heights, row by row from the north-west corner. Each fits in 32 bits, and there may be up to 2^30. | |
| `open_edges` | Where water may leave: any of `:north`, `:east`, `:south` and `:west`. | All four |
| `hardness` | How hard the rock is, as `:everywhere(n)` or `:per_cell(list)`, from 0 to 65,535. Twice as hard wears about half as fast. | 100 |
| `rainfall` | How much rain falls, given as `hardness` is. Four times the rain wears about twice as fast. | 100 |
| `fixed` | The numbers of the cells that must keep their height. | None |
| `sea_level` | The height of the sea, which fits in 32 bits. The sea is the ground below it that's on an open edge, or is joined to one through such ground, by sides or corners. A hollow that's cut off is a lake. | None |

## What you can ask
| Call | What it does |
|-|-|
| `terrain.age(steps)` | Lets it rain. About 100 steps cut clear valleys, and you can call it again to go on. |
| `terrain.age(steps, Habits { … })` | The same, with your own `creep` (how fast slopes slump, 30), `settling` (how readily sediment drops, 50) or `sediment_hardness` (against water, 50). |
| `terrain.raise(rise)` | Lifts the rock by `:everywhere(n)` or `:per_cell(list)`, from 0 to 65,535, with its sediment on top. Fixed cells and the sea level stay where they are. |
| `terrain.heights()`, `terrain.sediment()` | Each cell's height, and how much of that is sediment. |
| `terrain.ledger()` | The ground `removed`, `deposited`, `carried_off` and `raised` since the start. |
| `terrain.waters()` | Works out the drainage as it is now, for the calls below. |
| `waters.sea()` | The sea's cells, in order of their numbers. |
| `waters.lakes()` | Each lake's `level`, `spill` cell, `volume` and `cells`, largest first. |
| `waters.basins()` | Each basin's `outlet` and `cells`, largest first. A mouth, which is land that runs straight into the sea, is an outlet. |
| `waters.rivers(min_flow)` | The stretches between confluences, from the one that the most streams feed. Each has its `cells`, the stretch that it `joins`, its number of `sources`, its Strahler `order` and its `flow`. |
| `waters.downstream(cell)`, `route(cell)` | Where a cell's water goes next, and its whole way to the sea or off the map. |
| `waters.level(cell)`, `flow(cell)` | The height of a cell's lake, sea or ground, and the rain that passes through it. At the default rainfall, a flow of 25,000 is 250 cells' worth. |

`raise` fails with a `Problem`, and changes nothing, if its list is the wrong size, a number is out
of range, a height would no longer fit in 32 bits, or the total raised would pass 2^60.

## What to expect
**A step takes 0.1 to 1 second for each million cells,** on one core, depending on the map. The
slowest map that's been measured is one great lake with a rough bed. A step also needs about 80
bytes for each cell.

**Fine units give the smoothest result,** because ground moves in whole units. If your heights run
from 0 to 255, multiply them by 256 first. In coarse units, rounding can multiply the wear many
times over, and make it depend on which way a slope faces. Take 40 by 40 cells that fall by 2 a row
to an open south edge, with a `settling` of 65,535. They lose 1,400 in 10 steps, or 1,120 if they
face north. In units 256 times finer, they lose the equivalent of about 165 either way.

**Water runs to any of a cell's eight neighbors,** and a diagonal counts as 1.4 cells. It takes the
steepest way down a slope, and the shortest way off a flat, where moving within a lake adds nothing.
A perfectly level map may still wear into straight valleys along the grid's eight directions.

**Nothing is worn below sea level.** What a river brings to the sea fans out over the seabed from
its mouth, and a cell that's built up to sea level becomes land. So a delta spreads along the coast,
and doesn't run out as a thin, straight causeway.

Four things may surprise you:
- **A fixed dam is left behind by a rise.** Fixed cells never go up, so the land around one can rise
  past it and leave it under water.
- **An even rise with no sea grows no mountains.** Water never cuts an outlet's rock, so to steepen
  a map that has no sea, raise its open edges less than the rest.
- **A thin diagonal dam leaks.** Water slips between cells that are joined only at their corners, so
  draw a dam with cells that share their sides.
- **A narrow strait may close.** Its banks can creep into it, and the sea behind it is then a lake,
  which may stand above sea level and drown its coasts.

[NOTES.md](NOTES.md) has the finer rules, such as how ties are broken and where sediment goes.

## What's proved
Stet's prover checks each statement in this section for every possible input.

These hold for the ground, however it's aged and raised:
- Ground removed equals ground deposited plus ground carried off. The heights add up to the
  survey's, plus what's been raised, less what's been carried off. What's deposited is exactly the
  sediment on the map.
- Aging never lifts bedrock or adds to the total raised, and no cell's sediment is negative.
- A cell that the survey fixed never changes height.
- A call to `age` takes no cell above the highest ground that the map had when the call began. So
  with no rise, no cell ends up above the survey's highest ground.
- No cell ever ends up below the survey's lowest ground.
- No step wears a cell down past sea level, or lowers one that's already below it. So land never
  sinks into the sea, and the seabed is never cut.
- In a step, water leaves no lake's bed more than halfway up to its surface, rounded up. The bed and
  the surface are those before the water cuts anything.

These hold for each rise:
- Each cell that isn't fixed goes up by exactly its rise, with its sediment as thick as before.
- The total raised grows by just those rises. The ledger's other three numbers and the sea level
  stay as they were.
- It's accepted exactly when it has a number in range for each cell, every height still fits in 32
  bits, and the total raised is still at most 2^60.
- A refused rise changes nothing, and nor does a rise of 0.

These hold for the water:
- `sea` lists, in order, just the cells below sea level that are on an open edge or are joined to
  one through such cells. They're at the sea's `level`, have nothing downstream, and are in no lake,
  basin or stretch.
- From every cell, `route` goes the whole way to its first sea cell, or to where the water leaves
  the map at an open edge. It goes from neighbor to neighbor, never comes back to a cell, and its
  surface never rises.
- Water takes the steepest way down, measured to the surface of a lake or the sea. It leaves land on
  an open edge exactly where it has no way down.
- No way off a flat is shorter than the one that the water takes. A way is measured as far as the
  sea, an open edge or a cell that has a way down.
- Each hollow is filled exactly to its spill point, and no other land is flooded.
- A cell's flow is the rain on all the cells whose routes pass through it.
- Each flooded land cell is in one lake, and no dry cell is in any. A lake's cells are at its
  `level`, their depths add up to its `volume`, and they drain over its `spill` cell, which is dry
  ground beside it at that level.
- Each land cell is in the basin of the outlet or mouth that it drains to, and in no other.
- A lake or a basin lists its cells in order of their numbers, and none twice.
- A stream rises at each dry cell whose flow is at least `min_flow`, unless one already runs through
  it. All along a stretch of river, `sources` counts each stream that passes, once.
- The stretches cover just the land that streams pass, follow the water, and run into the ones that
  they say they join.
- A stretch ends only at an outlet, at a mouth or where more streams come in, and its `flow` is that
  of its last cell. At a mouth, it joins nothing. No two stretches begin at the same cell.
- Lakes are listed from the one with the most water, basins from the one with the most cells, and
  stretches from the one with the most sources.

These hold for the calls:
- A survey is accepted exactly when it's a rectangle with an open edge, and its numbers are in
  range. Each cell gets and keeps the hardness and rain that it was given, and only those listed are
  fixed.
- `Terrain.new`, `age`, `raise`, `ledger`, `waters`, `sea`, `lakes`, `basins` and `rivers` end
  without a panic or an overflow, and so does `route` for a cell on the map.

The proofs assume that memory doesn't run out, and that Stet's own library works as it says.

## What's only tested
The proofs would still hold if aging moved nothing, so tests check how much it moves. They work out
small examples by hand, and compare each step with a slow, plain version on random maps of up to 9
by 9 cells. That comparison covers these rules:
- The right amount is cut, crept and dropped in each place, and water drops none above the highest
  stream that runs in.
- A load takes the right way through the sea, each cell there takes up to half of its depth, and
  what's left is carried off at an open edge.
- Raised rock wears like any other.

Other tests check these:
- A step's creep comes before its water, so a lake's halfway limit is measured after the creep.
- A delta spreads along the coast, for one river that runs into a level sea.
- A sea level at or below the lowest ground gives the same answers as none.
- A refused survey or rise gives the right `Problem`, which names the right cell.
- In fine units, a straight slope wears about the same whichever way it faces.
- Water goes the way that NOTES.md says within a lake, and where two ways are equally steep or
  equally short.
- Flooded cells that touch are in the same lake, and separate pools are separate lakes.
- No cell is in two stretches, and stretches that tie are listed in the right order.
- Each stretch has the right Strahler `order`.
- Large maps work. A script runs a million cells in each of seven shapes, some with the extreme
  heights, with and without a sea level, and raises each of them.

## What's checked as it runs
- `downstream`, `route`, `level` and `flow` panic if they're given a cell that isn't on the map.
- `age` panics if `steps` is negative.
