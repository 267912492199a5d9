// One step of aging.
import ./drainage { Drainage }
import ./ground { Current, Ground }

// Runs one step's rain over the map, and returns how much ground it carried off.
pub fn wear(edit cells: [Ground], drainage: Drainage) -> Int {
  flows = drainage.flows(cells)

  // Going upstream lets a cell be cut toward where the next one is now, and lets a lake fall as its
  // spill point is cut. An outlet has nothing below it, so it isn't cut.
  var surfaces = List<i32>(), carried_off = 0
  for at, link in drainage.links {
    edit ground = cells[link.cell]
    toward = link.next.map(next => surfaces[next]) else ground.height
    carried_off += ground.cut(Current { flow: flows[at], run: link.run, toward })
    surfaces.push(max(ground.height, toward))
  }

  carried_off
}
