// Makes up some hills, ages them, and draws them before and after.
import cli
import erosion { Ledger, Survey, Terrain }
import io

import ./hills
import ./picture

// Ages random hills, and writes before.bmp and after.bmp in the current folder.
data Options {
  size: Side = 512,   // how many cells there are on a side
  steps: Size = 100,  // how long it rains
  seed: u32 = 1,      // which hills to make
  sea_level: Int?,    // how high the sea stands, among hills of up to about 100 times the size
}

Options is cli.Cli

type Side = Int where 1 <= it <= 1 << 15

fn main() -> u8 {
  Options { size, steps, seed, sea_level } = cli.read<Options>("demo") catch e {
    return cli.report(e)
  }

  var terrain = Terrain.new(Survey { ..hills.survey(size, seed), sea_level })
  show("before", terrain, size)
  terrain.age(steps)
  show("after", terrain, size)

  Ledger { removed, deposited, carried_off, raised: _ } = terrain.ledger()
  Console.print("{removed} removed = {deposited} deposited + {carried_off} carried off")
  0
}

fn show(name: Literal, terrain: Terrain, width: Int) {
  waters = terrain.waters()

  // A stream rises where about 250 cells' rain has gathered.
  rivers = waters.rivers(min_flow: 25_000)
  io.save(
    "{name}.bmp",
    picture.draw(width, terrain.heights(), waters.sea(), waters.lakes(), rivers),
  )
  Console.print(
    "{name}.bmp: {waters.lakes().size} lakes, {waters.basins().size} basins, "
      + "{rivers.first()?.sources else 0} streams in the largest river"
  )
}
