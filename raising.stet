// Raises the land, once the whole rise has been checked.
import ./grid { max_cells }
import ./ground { Ground, total_height }
import ./survey { Layer, Problem, fits, read_layer }

// How far a cell has to go up, in a rise that fits the map.
pub spec fn due_rise(rise: Layer, cells: [Ground], cell: Int) -> Int {
  ground = cells.get(cell) else return 0
  if ground.is_fixed { return 0 }
  match rise {
    :everywhere(number) => number
    :per_cell(numbers) => numbers.get(cell) else 0
  }
}

// The total that's due to the cells whose numbers are below `end`.
pub spec fn due_before(rise: Layer, cells: [Ground], end: Int) -> Int {
  if end <= 0 {
    0
  } else {
    due_before(rise, cells, end - 1) + due_rise(rise, cells, end - 1)
  }
}

// Lifts each cell by its rise, and returns the total, which may be at most `allowance`. A rise
// that's refused changes nothing.
pub fn raise(edit cells: [Ground], rise: Layer, allowance: Int) -> Int fails Problem {
  proved require cells.size <= max_cells and every ground in cells { ground.rock <= ground.height }
  spec before = old cells

  claim terminates
  claim never panics
  claim if succeeds {
    result == due_before(rise, before, before.size) and 0 <= result <= allowance
  }

  rises = read_layer(rise, :rise, cells.size)
  var total = 0
  for cell, ground in cells {
    invariant total == due_before(rise, before, cell) and 0 <= total <= cell * 65_535
    invariant every done in 0..cell { before[done].height + due_rise(rise, before, done) < 1 << 31 }

    lift = ground.lift(rises[cell])
    if Int(ground.height) + lift > i32.max_value() { fail :raised_too_high(cell) }
    total += lift
  }

  if total > allowance { fail :too_much_raised }

  for cell in 0..cells.size {
    invariant total_height(cells) == total_height(before) + due_before(rise, before, cell)
    invariant cells.sum(ground => ground.rock)
      == before.sum(ground => ground.rock) + due_before(rise, before, cell)

    // This shows quickly that the rise can't overflow.
    prove cells[cell] == before[cell]
      and before[cell].lift(rises[cell]) == due_rise(rise, before, cell)
    cells[cell].raise(rises[cell])
  }

  total
}
