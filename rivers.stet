// Traces the river network, and ranks its stretches.
import ./drainage { Drainage, hands_on, reaches_one_further, starts_with_its_own }

// A piece of river that no tributary joins along the way. It begins at a source or a confluence,
// and ends just above the next confluence, or at an outlet.
pub data Stretch {
  cells: List<Int>,  // In the order that the water passes them.
  joins: Int?,  // The position in the network of the stretch that it runs into, if any.
  sources: Int,  // How many streams feed it, or 1 if it's a stream's first stretch.
  order: Int,  // Its Strahler order: 1 at a source, and one more where two of the highest meet.
  flow: Int,  // The flow at its last cell.
}

// What the rivers that run into one link add up to.
data Inflow { rivers: u8 = 0, sources: u32 = 0, order: u8 = 0, highest_order: u8 = 0 }

fn Inflow.add(edit self, river: Inflow) {
  @rivers += 1
  @sources += river.sources
  @order = if river.order == @highest_order { river.order + 1 } else { max(@order, river.order) }
  @highest_order = max(@highest_order, river.order)
}

// A link is out of any lake, and has enough water for a stream.
spec fn can_rise(flows: [Int], depths: [u32], min_flow: Int, at: Int) -> Bool {
  flows.get(at) is some(flow) and flow >= min_flow and depths.get(at) == 0
}

// A stream rises at the first link on its way where one can.
spec fn rises(drainage: Drainage, flows: [Int], depths: [u32], min_flow: Int, at: Int) -> Bool {
  can_rise(flows, depths, min_flow, at) and every above in at + 1..drainage.links.size {
    not (drainage.reaches(above, at) and can_rise(flows, depths, min_flow, above))
  }
}

// How many streams rise at each link, which is 1 or 0.
pub spec fn springs_of(drainage: Drainage, flows: [Int], depths: [u32], min_flow: Int) -> [Int] {
  range_list(0, drainage.links.size)
    .map(at => if rises(drainage, flows, depths, min_flow, at) { 1 } else { 0 })
}

// `flows` and `depths` are in the order of the links.
pub fn find_rivers(
  drainage: Drainage,
  flows: [Int],
  depths: [u32],
  min_flow: Int,
) -> List<Stretch> {
  proved require flows.size == drainage.links.size and depths.size == flows.size
  spec springs = springs_of(drainage, flows, depths, min_flow)
  claim every stretch in result {
    every cell in stretch.cells {
      drainage.positions.get(cell) is some(at)
        and stretch.sources == drainage.gathers(springs, at) > 0
    }
  }

  claim every rank in 1..result.size { result[rank - 1].sources >= result[rank].sources }

  links = drainage.links
  inflows = add_up_inflows(drainage, flows, depths, min_flow)

  // A stretch begins wherever there's a river that isn't just one river carrying on.
  var heads = List<Int>()
  for at, inflow in inflows {
    if inflow.sources > 0 and inflow.rivers != 1 { heads.push(at) }
  }

  heads.sort_by(at => (-Int(inflows[at].sources), links[at].cell))
  ranks = Map.of_pairs(List.filled_by(heads.size, rank => (heads[rank], rank)))
  heads.map(head => follow(drainage, flows, inflows, ranks, head))
}

// A river carries on across a lake, but never rises in one.
fn add_up_inflows(drainage: Drainage, flows: [Int], depths: [u32], min_flow: Int) -> List<Inflow> {
  proved require flows.size == drainage.links.size and depths.size == flows.size
  spec springs = springs_of(drainage, flows, depths, min_flow)
  claim every at, inflow in result { inflow.sources == drainage.gathers(springs, at) }
  claim are_handed_on(drainage, result, 0)

  proof starts_with_its_own(drainage, springs)
  var inflows = List.filled(drainage.links.size, Inflow {})
  for at, link in reverse drainage.links {
    invariant are_handed_on(drainage, inflows, at)
    invariant every to, inflow in inflows {
      inflow.sources + (if to < at { springs[to] } else { 0 })
        == drainage.has_gathered(springs, to, at)
    }

    invariant every to in 0..at { (inflows[to].rivers == 0) == (inflows[to].sources == 0) }
    invariant every to in 0..at {
      (inflows[to].rivers == 0) == every above in to + 1..inflows.size {
        not (drainage.has_reached(above, to, at) and can_rise(flows, depths, min_flow, above))
      }
    }

    proof hands_on(drainage, springs, at)
    prove every to in 0..inflows.size {
      every above in 0..inflows.size {
        drainage.has_reached(above, to, at)
          == (drainage.has_reached(above, to, at + 1)
            or (drainage.runs_to(at, to) and drainage.has_reached(above, at, at + 1)))
      }
    } by {
      reaches_one_further(drainage, above, to, at)
    }

    prove every above in 0..inflows.size {
      drainage.has_reached(above, at, at + 1) == drainage.reaches(above, at)
    }

    prove springs[at]
      == if inflows[at].rivers == 0 and can_rise(flows, depths, min_flow, at) { 1 } else { 0 }

    if inflows[at].rivers == 0 {
      if flows[at] < min_flow or depths[at] > 0 { continue }
      inflows[at] = Inflow { sources: 1, order: 1 }
    }

    if link.next is some(next) { inflows[next].add(inflows[at]) }
  }

  inflows
}

// Each river from position `done` on is counted at its next link, which has more sources than it
// only if another river comes in there.
spec fn are_handed_on(drainage: Drainage, inflows: [Inflow], done: Int) -> Bool {
  inflows.size == drainage.links.size and every at, link in drainage.links {
    if at >= done and inflows[at].sources > 0 and link.next is some(next) {
      inflows[next].rivers >= 1
        and inflows[next].sources >= inflows[at].sources
        and (inflows[next].rivers == 1) == (inflows[next].sources == inflows[at].sources)
    }
  }
}

// Follows a river from a source or a confluence to the end of its stretch.
fn follow(
  drainage: Drainage,
  flows: [Int],
  inflows: [Inflow],
  ranks: Map<Int, Int>,
  head: Int,
) -> Stretch {
  proved require are_handed_on(drainage, inflows, 0)
  proved require 0 <= head < inflows.size and inflows[head].sources > 0
  claim result.sources == inflows[head].sources
  claim every cell in result.cells {
    drainage.positions.get(cell) is some(at) and inflows[at].sources == result.sources
  }

  links = drainage.links
  var cells: List<Int> = [links[head].cell], last = head
  while links[last].next is some(next) and inflows[next].rivers == 1 {
    invariant 0 <= last < inflows.size and inflows[last].sources == inflows[head].sources

    cells.push(links[next].cell)
    last = next
  }

  Inflow { sources, order, .. } = inflows[head]
  Stretch {
    cells,
    joins: links[last].next.map(next => ranks[next]),
    sources,
    order,
    flow: flows[last],
  }
}
