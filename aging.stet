// One step of aging: slopes creep, the water cuts its bed, and it carries what it cut downstream.
import ./deltas { build_deltas, is_seabed_submerged }
import ./drainage { Drainage, Link, lookahead }
import ./grid { Grid, max_cells }
import ./ground {
  Current, Ground, Habits, Share, Span, keeps_fixed, keeps_low_ground, keeps_rock, max_flow,
  max_total, only_wears, total_height,
}
import ./piling { PileLimits, halfway_up }

// The water over one link.
data Water {
  load: Int,  // The ground that it holds.
  surface: i32,
  limits: PileLimits,  // How high it may pile that ground.
}

spec fn total_load(waters: [Water]) -> Int { waters.sum(water => water.load) }

spec fn are_within(waters: [Water], span: Span) -> Bool {
  every water in waters {
    span.low <= water.surface <= span.high and water.limits.highest_water <= span.high
  }
}

// Each link is for its own cell of the map, has a flow, and comes after the link that it drains to.
spec fn are_sound(links: [Link], flows: [Int], map_size: Int) -> Bool {
  map_size <= max_cells
    and links.size == map_size
    and flows.size == map_size
    and links.all_distinct(link => link.cell)
    and every at, link in links {
      link.cell < map_size
        and 0 <= flows[at] <= max_flow
        and if link.next is some(next) { next < at }
    }
}

// Runs one step's rain over the map, and returns how much ground it carried off.
pub fn wear(edit cells: [Ground], grid: Grid, habits: Habits) -> Int {
  proved require cells.size == grid.size()
  claim terminates
  claim never panics
  claim total_height(cells) + result == total_height(old cells) and result >= 0
  claim keeps_low_ground(old cells, cells, grid.sea_level)
  claim keeps_fixed(old cells, cells) and only_wears(old cells, cells)
  claim every span: Span {
    if span.holds(old cells) { span.holds(cells) }
  }

  creep(edit cells, grid.width, grid.sea_level, habits)
  run_water(edit cells, Drainage.of(grid, cells), habits)
}

// The water's part of a step, over ground that has crept already.
fn run_water(edit cells: [Ground], drainage: Drainage, habits: Habits) -> Int {
  proved require is_seabed_submerged(cells, drainage)
  proved require every cell, ground in cells { drainage.is_filled_right(cell, ground.height) }
  claim terminates
  claim never panics
  claim total_height(cells) + result == total_height(old cells) and result >= 0
  claim keeps_low_ground(old cells, cells, drainage.grid.sea_level)
  claim keeps_fixed(old cells, cells) and only_wears(old cells, cells)
  claim every span: Span {
    if span.holds(old cells) { span.holds(cells) }
  }

  // No lake's bed ends up more than halfway to the surface that it had, rounded up.
  claim every link in drainage.links {
    bed = Int((old cells)[link.cell].height)
    if not drainage.is_sea(link.cell) and bed < link.level {
      2 * (cells[link.cell].height - bed) <= link.level - bed + 1
    }
  }

  flows = drainage.flows(cells)
  var waters = cut_beds(edit cells, drainage.links, flows, drainage.grid.sea_level, habits)
  first_land = drainage.first_land_link()
  from_land = carry_loads(edit cells, edit waters, drainage.links, flows, first_land, habits)
  from_sea = build_deltas(edit cells, drainage, waters[..first_land].map(water => water.load))

  // A sea that's above all the ground can't build a spike, since nothing under it is cut.
  proof rises_only_if_cut(old cells, cells)
  from_land + from_sea
}

// If no cell has fallen, then none has risen by more than the total has.
proof fn rises_only_if_cut(before: [Ground], after: [Ground]) {
  require after.size == before.size
  claim if every cell, was in before { after[cell].height >= was.height } {
    total_height(after) >= total_height(before) and every cell, was in before {
      after[cell].height - was.height <= total_height(after) - total_height(before)
    }
  }

  if before.size > 0 {
    rises_only_if_cut(before[..before.size - 1], after[..after.size - 1])
  }
}

// Without this, every stream would cut a slot that's one cell wide.
fn creep(edit cells: [Ground], width: Int, sea_level: i32, habits: Habits) {
  proved require width > 0
  claim never panics
  claim keeps_low_ground(old cells, cells, sea_level)
  claim total_height(cells) == total_height(old cells)
  claim keeps_fixed(old cells, cells) and only_wears(old cells, cells)
  claim every span: Span {
    if span.holds(old cells) { span.holds(cells) }
  }

  // Ground that only passes over a cell leaves its bedrock alone, whichever way the slope faces.
  claim every cell, was in old cells {
    if was.rock <= was.height { cells[cell].rock == min(was.rock, cells[cell].height) }
  }

  shares = cells.map(ground => ground.creeping_share(habits))
  for cell in 0..cells.size {
    invariant every span: Span {
      if span.holds(old cells) { span.holds_heights(cells) }
    }

    if cell % width > 0 { creep_between(edit cells, shares, cell - 1, cell, sea_level) }
    if cell >= width {
      creep_between(edit cells, shares, cell - width, cell, sea_level)
    }
  }

  // This waits until every cell has both given and received. Otherwise the slopes that give first
  // would swap rock for soft sediment in every step, and wear faster than those that face away.
  spec crept = cells
  for edit ground in cells { ground.lower_bedrock() }
  prove every cell, was in crept {
    cells[cell] == Ground { ..was, rock: min(was.rock, was.height) }
  }
}

fn creep_between(edit cells: [Ground], shares: [Share], first: Int, second: Int, sea_level: i32) {
  proved require 0 <= first < second < cells.size and shares.size == cells.size
  claim never panics
  claim total_height(cells) == total_height(old cells)
  claim keeps_fixed(old cells, cells) and keeps_rock(old cells, cells)
  claim keeps_low_ground(old cells, cells, sea_level)
  claim every span: Span {
    if span.holds_heights(old cells) { span.holds_heights(cells) }
  }

  (upper, lower) = if cells[first].height > cells[second].height {
    (first, second)
  } else {
    (second, first)
  }

  cells.edit_two(upper, lower, (edit high, edit low) => {
    high.creep_onto(edit low, shares[upper], sea_level)
  })
}

// Going upstream lets a cell be cut toward where the next one is now, and lets a lake fall as its
// spill point is cut. An outlet has nothing below it, so it only loses its sediment. No route ends
// below sea level, so nothing upstream is cut below that either.
fn cut_beds(
  edit cells: [Ground],
  links: [Link],
  flows: [Int],
  sea_level: i32,
  habits: Habits,
) -> List<Water> {
  proved require are_sound(links, flows, cells.size)
  claim never panics
  claim total_height(cells) + total_load(result) == total_height(old cells)
  claim keeps_fixed(old cells, cells) and only_wears(old cells, cells) and result.size == links.size
  claim keeps_low_ground(old cells, cells, sea_level)
  claim every water in result { water.load >= 0 }
  claim every cell, was in old cells { cells[cell].height <= was.height }
  claim every at, link in links {
    result[at].limits.halfway_before_cuts == halfway_up((old cells)[link.cell].height, link.level)
  }

  claim every span: Span {
    if span.holds(old cells) {
      span.holds(cells) and if sea_level <= span.high { are_within(result, span) }
    }
  }

  var waters = List<Water>()
  for at, link in links {
    invariant keeps_low_ground(old cells, cells, sea_level)
      and every water in waters { water.surface >= sea_level }
    invariant every later in at..links.size {
      cells[links[later].cell] == (old cells)[links[later].cell]
    }

    if links.get(at + lookahead) is some(soon) { cells.prefetch(soon.cell) }
    edit ground = cells[link.cell]
    toward = link.next.map(next => waters[next].surface) else max(ground.rock, sea_level)
    halfway_before_cuts = halfway_up(ground.height, link.level)
    load = ground.cut(Current { flow: flows[at], run: link.run, toward }, habits)
    surface = max(ground.height, toward)
    limits = PileLimits { highest_water: surface, halfway_before_cuts }
    waters.push(Water { load, surface, limits })
  }

  waters
}

// Passes each load downstream, less what settles, and returns how much left the map. What reaches
// the sea is left in its waters, which are those before `first_land`.
fn carry_loads(
  edit cells: [Ground],
  edit waters: [Water],
  links: [Link],
  flows: [Int],
  first_land: Size,
  habits: Habits,
) -> Int {
  proved require waters.size == links.size and every water in waters { water.load >= 0 }
  proved require total_height(cells) + total_load(waters) <= max_total
  proved require are_sound(links, flows, cells.size) and first_land <= links.size
  claim never panics
  claim total_height(cells) + total_load(waters[..first_land]) + result
    == total_height(old cells) + total_load(old waters)
  claim keeps_fixed(old cells, cells) and only_wears(old cells, cells)
  claim result >= 0 and every water in waters { water.load >= 0 }
  claim every cell, was in old cells {
    cells[cell].height == was.height
      or (cells[cell].height > was.height
        and any at in first_land..links.size { links[at].cell == cell })
  }

  claim every at, link in links {
    if (old waters)[at].limits.halfway_before_cuts is some(halfway) {
      cells[link.cell].height <= max((old cells)[link.cell].height, halfway)
    }
  }

  claim every span: Span {
    if span.holds(old cells) and are_within(old waters, span) { span.holds(cells) }
  }

  var carried_off = 0
  for at in reverse first_land..links.size {
    invariant total_height(cells) + total_load(waters) + carried_off
      == total_height(old cells) + total_load(old waters)
    invariant every span: Span {
      if span.holds(old cells) and are_within(old waters, span) {
        span.holds(cells) and are_within(waters, span)
      }
    }

    invariant carried_off >= 0 and every water in waters { water.load >= 0 }
    invariant every done in at..waters.size { waters[done].load == 0 }

    if links.get(at - lookahead) is some(soon) { cells.prefetch(soon.cell) }
    link = links[at]
    Water { load, surface, limits } = waters[at]
    if link.next is some(next) {
      edit ground = cells[link.cell]
      edit below = waters[next]
      current = Current { flow: flows[at], run: link.run, toward: below.surface }
      below.load += load - ground.settle(load, current, limits, habits)
      if current.flow > 0 {
        below.limits.highest_water = max(below.limits.highest_water, max(surface, ground.height))
      }
    } else {
      carried_off += load
    }

    waters[at].load = 0
  }

  carried_off
}
