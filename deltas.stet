// Carries the loads that enter the sea, and lays them on its bed.
//
// A load fans out from where it enters, to the nearest cells first. If it kept to one path to an
// open edge, as it does to a lake's spill point, it would raise a causeway across shallow water.
import ./drainage { Drainage }
import ./ground { Ground, max_total, total_height }

// One sea cell during a step. These are in the order of the sea's links.
data Bed {
  room: u32,  // How much more it can take.
  is_passed: Bool = false,  // Whether a load has filled it and gone on.
  steps_out: u32,  // How far it is from an open edge, by sea.
  seaward: u32?,  // The position of a neighbor that's a step nearer. A cell on the edge has none.
}

// All that has changed is that some sea cells that aren't fixed have risen, at most to sea level.
pub spec fn only_silts(before: [Ground], after: [Ground], drainage: Drainage) -> Bool {
  after.size == before.size and every cell, was in before {
    height = after[cell].height
    after[cell] == Ground { ..was, height }
      and (height == was.height
        or (was.height < height <= drainage.grid.sea_level
          and drainage.is_sea(cell)
          and not was.is_fixed))
  }
}

// Each of the sea's links has a bed, which leads to an earlier one and only has room under water.
spec fn are_beds(cells: [Ground], drainage: Drainage, beds: [Bed]) -> Bool {
  cells.size == drainage.grid.size() and beds.size <= drainage.sea.size and every at, bed in beds {
    ground = cells[drainage.links[at].cell]
    Int(ground.height) + bed.room <= drainage.grid.sea_level
      and (bed.room == 0 or not ground.is_fixed)
      and if bed.seaward is some(next) { next < at }
  }
}

// The ground in each of the sea's cells is below sea level.
pub spec fn is_seabed_submerged(cells: [Ground], drainage: Drainage) -> Bool {
  cells.size == drainage.grid.size() and every link in drainage.links {
    if drainage.is_sea(link.cell) { cells[link.cell].height < drainage.grid.sea_level }
  }
}

// Takes the load that has entered each of the sea's links, and returns how much left the map.
pub fn build_deltas(edit cells: [Ground], drainage: Drainage, take loads: List<Int>) -> Int {
  proved require is_seabed_submerged(cells, drainage) and loads.size == drainage.sea.size
  proved require total_height(cells) + loads.sum() <= max_total
    and every load in loads { load >= 0 }
  claim terminates
  claim never panics
  claim total_height(cells) + result == total_height(old cells) + (old loads).sum() and result >= 0
  claim only_silts(old cells, cells, drainage)

  var beds = chart_beds(cells, drainage), carried_off = 0
  for at in reverse 0..loads.size {
    invariant are_beds(cells, drainage, beds)
      and beds.size == drainage.sea.size
      and loads.size == beds.size
    invariant total_height(cells) + loads.sum() + carried_off
      == total_height(old cells) + (old loads).sum()
    invariant carried_off >= 0 and every load in loads { load >= 0 }
    invariant every done in at..loads.size { loads[done] == 0 }

    if loads[at] == 0 { continue }
    (left, onward) = fan_out(edit cells, edit beds, drainage, at, loads[at])
    loads[at] = 0
    if onward is some(next) { loads[next] += left } else { carried_off += left }
  }

  carried_off
}

fn chart_beds(cells: [Ground], drainage: Drainage) -> List<Bed> {
  proved require is_seabed_submerged(cells, drainage)
  claim never panics
  claim are_beds(cells, drainage, result) and result.size == drainage.sea.size

  grid = drainage.grid
  var beds = List<Bed>()
  for at, cell in drainage.sea {
    invariant every earlier in beds { earlier.steps_out < at }

    var bed = Bed { room: cells[cell].room_under(grid.sea_level), steps_out: 0, seaward: none }
    if not grid.is_open(cell) {
      for neighbor in grid.around(cell) {
        invariant bed.steps_out <= at and if bed.seaward is some(way) { way < at }

        next = drainage.positions[neighbor.cell]
        if next < at and (bed.seaward is none or beds[next].steps_out + 1 < bed.steps_out) {
          (bed.seaward, bed.steps_out) = (next, beds[next].steps_out + 1)
        }
      }
    }

    beds.push(bed)
  }

  beds
}

// Spreads a load around one position, until it runs out, comes to an open edge or is hemmed in by
// cells that other loads have passed. Returns what's left, and where that goes if it's still on the
// map. No fan crosses another, so a step's work stays in proportion to the size of the sea.
fn fan_out(
  edit cells: [Ground],
  edit beds: [Bed],
  drainage: Drainage,
  start: Int,
  load: Int,
) -> (Int, u32?) {
  proved require are_beds(cells, drainage, beds) and beds.size == drainage.sea.size
  proved require 0 <= start < beds.size and load >= 0
  claim terminates
  claim never panics
  claim total_height(cells) + result.0 == total_height(old cells) + load and 0 <= result.0 <= load
  claim if result.1 is some(next) { next < start }
  claim are_beds(cells, drainage, beds) and only_silts(old cells, cells, drainage)

  grid = drainage.grid
  center = drainage.sea[start]

  // Each entry is a cell's distance, height and number, so the deeper of two cells wins a tie.
  var waiting = Heap<(Int, i32, u32)>(), cell = center, left = load
  loop {
    decreases 8 * beds.count(bed => not bed.is_passed) + waiting.items().size
    invariant are_beds(cells, drainage, beds) and only_silts(old cells, cells, drainage)
    invariant drainage.is_sea(cell) and every entry in waiting.items() { drainage.is_sea(entry.2) }

    // What has gone from the load is on the seabed.
    invariant total_height(cells) + left == total_height(old cells) + load and 0 <= left <= load

    at = drainage.positions[cell]
    if beds[at].seaward is none { return (left, none) }
    if not beds[at].is_passed {
      amount = min(left, Int(beds[at].room))
      cells[cell].height = i32(cells[cell].height + amount)
      beds[at].room -= u32(amount)
      left -= amount
      if left == 0 { return (0, none) }

      beds[at].is_passed = true
      for neighbor in grid.around(cell) {
        beside = drainage.positions[neighbor.cell]
        if drainage.is_sea_link(beside) and not beds[beside].is_passed {
          distance = grid.squared_distance(center, neighbor.cell)
          waiting.push((distance, cells[neighbor.cell].height, u32(neighbor.cell)), (a, b) => a < b)
        }
      }
    }

    (_, _, nearest) = waiting.pop((a, b) => a < b) else return (left, beds[start].seaward)
    cell = nearest
  }
}
