// One step of aging: the water cuts its bed, and then carries what it cut downstream.
import ./drainage { Drainage, Link }
import ./ground { Current, Ground, Habits }

// The water over one link.
data Water {
  load: Int,  // The ground that it holds.
  surface: i32,
  ceiling: i32,  // The highest surface that drains into it. Sediment can't pile up above that.
}

// Runs one step's rain over the map, and returns how much ground it carried off.
pub fn wear(edit cells: [Ground], drainage: Drainage, habits: Habits) -> Int {
  flows = drainage.flows(cells)
  var waters = cut_beds(edit cells, drainage.links, flows, habits)
  carry_loads(edit cells, edit waters, drainage.links, flows, habits)
}

// Going upstream lets a cell be cut toward where the next one is now, and lets a lake fall as its
// spill point is cut. An outlet has nothing below it, so it isn't cut.
fn cut_beds(edit cells: [Ground], links: [Link], flows: [Int], habits: Habits) -> List<Water> {
  var waters = List<Water>()
  for at, link in links {
    edit ground = cells[link.cell]
    toward = link.next.map(next => waters[next].surface) else ground.height
    load = ground.cut(Current { flow: flows[at], run: link.run, toward }, habits)
    surface = max(ground.height, toward)
    waters.push(Water { load, surface, ceiling: surface })
  }

  waters
}

// Passes each load downstream, less what settles, and returns how much reached the outlets.
fn carry_loads(
  edit cells: [Ground],
  edit waters: [Water],
  links: [Link],
  flows: [Int],
  habits: Habits,
) -> Int {
  var carried_off = 0
  for at, link in reverse links {
    Water { load, surface, ceiling } = waters[at]
    if link.next is some(next) {
      edit ground = cells[link.cell]
      edit below = waters[next]
      current = Current { flow: flows[at], run: link.run, toward: below.surface }
      below.load += load - ground.settle(load, current, ceiling, habits)
      below.ceiling = max(below.ceiling, max(surface, ground.height))
    } else {
      carried_off += load
    }

    waters[at].load = 0
  }

  carried_off
}
