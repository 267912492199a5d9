// Carries the loads that enter the sea, and lays them on its bed.
//
// A load fans out from where it enters, to the nearest cells first. If it kept to one path to an
// open edge, as it does to a lake's spill point, it would raise a causeway across shallow water.
import ./drainage { Drainage }
import ./ground { Ground }

// One sea cell during a step. These are in the order of the sea's links.
data Bed {
  room: u32,  // How much more it can take.
  is_passed: Bool = false,  // Whether a load has filled it and gone on.
  steps_out: u32,  // How far it is from an open edge, by sea.
  seaward: u32?,  // The position of a neighbor that's a step nearer. A cell on the edge has none.
}

// Takes the load that has entered each of the sea's links, and returns how much left the map.
pub fn build_deltas(edit cells: [Ground], drainage: Drainage, take loads: List<Int>) -> Int {
  var beds = chart_beds(cells, drainage), carried_off = 0
  for at in reverse 0..loads.size {
    if loads[at] == 0 { continue }
    (left, onward) = fan_out(edit cells, edit beds, drainage, at, loads[at])
    loads[at] = 0
    if onward is some(next) { loads[next] += left } else { carried_off += left }
  }

  carried_off
}

fn chart_beds(cells: [Ground], drainage: Drainage) -> List<Bed> {
  grid = drainage.grid
  var beds = List<Bed>()
  for at, cell in drainage.sea {
    var bed = Bed { room: cells[cell].room_under(grid.sea_level), steps_out: 0, seaward: none }
    if not grid.is_open(cell) {
      for neighbor in grid.around(cell) {
        next = drainage.positions[neighbor.cell]
        if next < at and (bed.seaward is none or beds[next].steps_out + 1 < bed.steps_out) {
          (bed.seaward, bed.steps_out) = (next, beds[next].steps_out + 1)
        }
      }
    }

    beds.push(bed)
  }

  beds
}

// Spreads a load around one position, until it runs out, comes to an open edge or is hemmed in by
// cells that other loads have passed. Returns what's left, and where that goes if it's still on the
// map. No fan crosses another, so a step's work stays in proportion to the size of the sea.
fn fan_out(
  edit cells: [Ground],
  edit beds: [Bed],
  drainage: Drainage,
  start: Int,
  load: Int,
) -> (Int, u32?) {
  grid = drainage.grid
  center = drainage.sea[start]

  // Each entry is a cell's distance, height and number, so the deeper of two cells wins a tie.
  var waiting = Heap<(Int, i32, u32)>(), cell = center, left = load
  loop {
    at = drainage.positions[cell]
    if beds[at].seaward is none { return (left, none) }
    if not beds[at].is_passed {
      amount = min(left, Int(beds[at].room))
      cells[cell].height = i32(cells[cell].height + amount)
      beds[at].room -= u32(amount)
      left -= amount
      if left == 0 { return (0, none) }

      beds[at].is_passed = true
      for neighbor in grid.around(cell) {
        if beds.get(drainage.positions[neighbor.cell]) is some(bed) and not bed.is_passed {
          distance = grid.squared_distance(center, neighbor.cell)
          waiting.push((distance, cells[neighbor.cell].height, u32(neighbor.cell)), (a, b) => a < b)
        }
      }
    }

    (_, _, nearest) = waiting.pop((a, b) => a < b) else return (left, beds[start].seaward)
    cell = nearest
  }
}
