// Traces the river network, and ranks its stretches.
import ./drainage {
  Drainage, Link, gathers_at_most, hands_on, reaches_one_further, starts_with_its_own,
}

// A piece of river that no tributary joins along the way. It begins at a source or a confluence,
// and ends just above the next confluence, or at an outlet, such as a mouth.
pub data Stretch {
  cells: List<Int>,  // In the order that the water passes them.
  joins: Int?,  // The position in the network of the stretch that it runs into, if any.
  sources: Int,  // How many streams feed it, or 1 if it's a stream's first stretch.
  order: Int,  // Its Strahler order: 1 at a source, and one more where two of the highest meet.
  flow: Int,  // The flow at its last cell.
}

// What the rivers that run into one link add up to.
data Inflow { rivers: u32 = 0, sources: u32 = 0, order: u32 = 0, highest_order: u32 = 0 }

// Each river and each rise in order takes a stream, so no count can outgrow `sources`.
spec fn Inflow.is_in_range(self) -> Bool {
  @rivers <= @sources and @highest_order <= @order <= @sources and (@order == 0) == (@sources == 0)
}

fn Inflow.add(edit self, river: Inflow) {
  @rivers += 1
  @sources += river.sources
  @order = if river.order == @highest_order { river.order + 1 } else { max(@order, river.order) }
  @highest_order = max(@highest_order, river.order)
}

// A stretch begins wherever there's a river that isn't just one river carrying on.
fn Inflow.is_head(self) -> Bool { @sources > 0 and @rivers != 1 }

// A link is out of any lake, and has enough water for a stream. One that rose in the sea would
// reach no land, so the sea is only left out when the stretches are traced.
spec fn can_rise(flows: [Int], depths: [u32], min_flow: Int, at: Int) -> Bool {
  flows.get(at) is some(flow) and flow >= min_flow and depths.get(at) == 0
}

// A stream rises at the first link on its way where one can.
spec fn rises(drainage: Drainage, flows: [Int], depths: [u32], min_flow: Int, at: Int) -> Bool {
  can_rise(flows, depths, min_flow, at) and every above in at + 1..drainage.links.size {
    not (drainage.reaches(above, at) and can_rise(flows, depths, min_flow, above))
  }
}

// How many streams rise at each link, which is 1 or 0.
pub spec fn springs_of(drainage: Drainage, flows: [Int], depths: [u32], min_flow: Int) -> [Int] {
  range_list(0, drainage.links.size)
    .map(at => if rises(drainage, flows, depths, min_flow, at) { 1 } else { 0 })
}

// A stretch's cells follow the water, which then leaves the map, enters the sea or begins the
// stretch that it joins.
pub spec fn is_joined_up(drainage: Drainage, network: [Stretch], stretch: Stretch) -> Bool {
  last = stretch.cells.last() else return false
  follows_the_water(drainage, stretch.cells)
    and if drainage.land_below(last) is some(next) {
      stretch.joins is some(rank)
        and network.get(rank) is some(joined)
        and joined.cells.first() == next
    } else {
      stretch.joins is none
    }
}

// A stretch has the flow of its last cell, and only ends inland where more streams come in.
pub spec fn ends_right(drainage: Drainage, flows: [Int], springs: [Int], stretch: Stretch) -> Bool {
  last = stretch.cells.last() else return false
  at = drainage.positions.get(last) else return false
  flows.get(at) == stretch.flow
    and if drainage.next_on_land(drainage.links[at]) is some(next) {
      drainage.gathers(springs, next) > stretch.sources
    }
}

pub spec fn covers(network: [Stretch], cell: Int) -> Bool {
  any stretch in network { stretch.cells.has(cell) }
}

spec fn follows_the_water(drainage: Drainage, cells: [Int]) -> Bool {
  every step in 1..cells.size { drainage.below(cells[step - 1]) == cells[step] }
}

// `flows` and `depths` are in the order of the links.
pub fn find_rivers(
  drainage: Drainage,
  flows: [Int],
  depths: [u32],
  min_flow: Int,
) -> List<Stretch> {
  proved require flows.size == drainage.links.size and depths.size == flows.size
  spec springs = springs_of(drainage, flows, depths, min_flow)
  claim never panics
  claim every stretch in result {
    every cell in stretch.cells {
      drainage.positions.get(cell) is some(at)
        and not drainage.is_sea(cell)
        and stretch.sources == drainage.gathers(springs, at) > 0
    }
  }

  claim every rank in 1..result.size { result[rank - 1].sources >= result[rank].sources }
  claim every stretch in result { is_joined_up(drainage, result, stretch) }
  claim every stretch in result { ends_right(drainage, flows, springs, stretch) }
  claim result.all_distinct(stretch => stretch.cells.first())
  claim every at, link in drainage.links {
    if not drainage.is_sea(link.cell) and drainage.gathers(springs, at) > 0 {
      covers(result, link.cell)
    }
  }

  inflows = add_up_inflows(drainage, flows, depths, min_flow)
  heads = rank_heads(drainage, inflows)
  ranks = Map.of_pairs(List.filled_by(heads.size, rank => (heads[rank], rank)))
  network = heads.map(head => follow(drainage, flows, inflows, ranks, head))

  // A stretch's count is the one at each of its links, and `inflows` has those right.
  prove every stretch in network { stretch.sources > 0 }
  prove every stretch in network {
    every cell in stretch.cells {
      drainage.positions.get(cell) is some(at) and stretch.sources == drainage.gathers(springs, at)
    }
  }

  // A stretch begins on land, and stops at the coast.
  prove every stretch in network {
    every cell in stretch.cells { not drainage.is_sea(cell) }
  }

  prove every stretch in network { ends_right(drainage, flows, springs, stretch) }

  prove every head, rank in ranks { 0 <= rank < heads.size and heads[rank] == head }
  prove every rank, head in heads {
    network[rank].cells.size > 0 and network[rank].cells[0] == drainage.links[head].cell
  }

  prove every stretch in network { is_joined_up(drainage, network, stretch) }

  // Every head begins a stretch, and no stretch stops early, so no part of a river is left out.
  prove every head in heads { covers(network, drainage.links[head].cell) }
  prove every stretch in network { is_whole(drainage, inflows, stretch) }
  prove every at, link in drainage.links {
    if not drainage.is_sea_link(at) and inflows[at].is_head() { covers(network, link.cell) }
  }

  prove every at, link in drainage.links {
    if not drainage.is_sea_link(at) and inflows[at].sources > 0 { covers(network, link.cell) }
  } by {
    is_in_a_stretch(drainage, inflows, network, at)
  }

  network
}

// A river carries on across a lake, but never rises in one.
fn add_up_inflows(drainage: Drainage, flows: [Int], depths: [u32], min_flow: Int) -> List<Inflow> {
  proved require flows.size == drainage.links.size and depths.size == flows.size
  spec springs = springs_of(drainage, flows, depths, min_flow)
  claim never panics
  claim every at, inflow in result { inflow.sources == drainage.gathers(springs, at) }
  claim are_handed_on(drainage, result, 0) and are_fed(drainage, result, 0)

  proof starts_with_its_own(drainage, springs)
  var inflows = List.filled(drainage.links.size, Inflow {})
  for at, link in reverse drainage.links {
    // The links from `at` on have handed their rivers down. A stream that rises at any other link
    // isn't counted yet.
    invariant are_handed_on(drainage, inflows, at) and are_fed(drainage, inflows, at)
    invariant every to, inflow in inflows {
      inflow.sources + (if to < at { springs[to] } else { 0 })
        == drainage.has_gathered(springs, to, at)
    }

    invariant every inflow in inflows { inflow.is_in_range() }
    invariant every to in 0..at { (inflows[to].rivers == 0) == (inflows[to].sources == 0) }
    invariant every to in 0..at {
      (inflows[to].rivers == 0) == every above in to + 1..inflows.size {
        not (drainage.has_reached(above, to, at) and can_rise(flows, depths, min_flow, above))
      }
    }

    proof hands_on(drainage, springs, at)
    proof gathers_at_most(drainage, springs, 1, at)
    prove every to in 0..inflows.size {
      every above in 0..inflows.size {
        drainage.has_reached(above, to, at)
          == (drainage.has_reached(above, to, at + 1)
            or (drainage.runs_to(at, to) and drainage.has_reached(above, at, at + 1)))
      }
    } by {
      reaches_one_further(drainage, above, to, at)
    }

    prove every above in 0..inflows.size {
      drainage.has_reached(above, at, at + 1) == drainage.reaches(above, at)
    }

    // Everything upstream has had its turn, so the test below finds just the true sources.
    prove springs[at]
      == if inflows[at].rivers == 0 and can_rise(flows, depths, min_flow, at) { 1 } else { 0 }

    if inflows[at].rivers == 0 {
      if flows[at] < min_flow or depths[at] > 0 { continue }
      inflows[at] = Inflow { sources: 1, order: 1 }
    }

    if link.next is some(next) { inflows[next].add(inflows[at]) }
  }

  inflows
}

// The position of each stretch's first link, from the one with the most sources.
fn rank_heads(drainage: Drainage, inflows: [Inflow]) -> List<Int> {
  proved require inflows.size == drainage.links.size
  claim every head in result {
    0 <= head < inflows.size and not drainage.is_sea_link(head) and inflows[head].is_head()
  }

  claim result.all_distinct(head => head)
  claim every at, inflow in inflows {
    if not drainage.is_sea_link(at) and inflow.is_head() { result.has(at) }
  }

  claim every rank in 1..result.size {
    inflows[result[rank - 1]].sources >= inflows[result[rank]].sources
  }

  var heads = List<Int>()
  for at, inflow in inflows {
    if not drainage.is_sea_link(at) and inflow.is_head() { heads.push(at) }
  }

  heads.sort_by(at => (-Int(inflows[at].sources), drainage.links[at].cell))
  heads
}

// Follows a river from a source or a confluence to the end of its stretch.
fn follow(
  drainage: Drainage,
  flows: [Int],
  inflows: [Inflow],
  ranks: Map<Int, Int>,
  head: Int,
) -> Stretch {
  proved require are_handed_on(drainage, inflows, 0)
  proved require 0 <= head < inflows.size
    and not drainage.is_sea_link(head)
    and inflows[head].sources > 0
  proved require flows.size == inflows.size and every at, inflow in inflows {
    if not drainage.is_sea_link(at) and inflow.is_head() { ranks.has(at) }
  }

  claim never panics
  claim result.sources == inflows[head].sources
  claim result.cells.size > 0 and result.cells[0] == drainage.links[head].cell
  claim follows_the_water(drainage, result.cells) and is_whole(drainage, inflows, result)
  claim if drainage.land_below(result.cells[result.cells.size - 1]) is some(next) {
    result.joins is some(rank) and ranks.get(drainage.positions[next]) == rank
  } else {
    result.joins is none
  }

  claim every cell in result.cells {
    drainage.positions.get(cell) is some(at)
      and not drainage.is_sea_link(at)
      and inflows[at].sources == result.sources
  }

  claim drainage.positions.get(result.cells[result.cells.size - 1]) is some(end)
    and result.flow == flows[end]
    and if drainage.next_on_land(drainage.links[end]) is some(next) {
      inflows[next].sources > result.sources
    }

  links = drainage.links
  var cells: List<Int> = [links[head].cell], last = head
  while drainage.next_on_land(links[last]) is some(next) and inflows[next].rivers == 1 {
    decreases last
    invariant 0 <= last < inflows.size and inflows[last].sources == inflows[head].sources
    invariant cells.size > 0
      and cells[0] == links[head].cell
      and cells[cells.size - 1] == links[last].cell
    invariant follows_the_water(drainage, cells)

    cells.push(links[next].cell)
    last = next
  }

  Inflow { sources, order, .. } = inflows[head]
  Stretch {
    cells,
    joins: drainage.next_on_land(links[last]).map(next => ranks[next]),
    sources,
    order,
    flow: flows[last],
  }
}

// Each river from position `done` on is counted at its next link, which has more sources than it
// only if another river comes in there.
spec fn are_handed_on(drainage: Drainage, inflows: [Inflow], done: Int) -> Bool {
  inflows.size == drainage.links.size and every at, link in drainage.links {
    if at >= done and inflows[at].sources > 0 and link.next is some(next) {
      inflows[next].rivers >= 1
        and inflows[next].sources >= inflows[at].sources
        and (inflows[next].rivers == 1) == (inflows[next].sources == inflows[at].sources)
    }
  }
}

// A link only counts a river if one runs into it, from position `done` or later.
spec fn are_fed(drainage: Drainage, inflows: [Inflow], done: Int) -> Bool {
  every at, inflow in inflows {
    inflow.rivers == 0 or any above, river in inflows {
      above >= done and drainage.runs_to(above, at) and river.sources > 0
    }
  }
}

// A stretch doesn't end while its river carries on alone over land.
spec fn is_whole(drainage: Drainage, inflows: [Inflow], stretch: Stretch) -> Bool {
  opaque
  inflows.size == drainage.links.size and every link in drainage.links {
    if stretch.cells.has(link.cell)
        and drainage.next_on_land(link) is some(next)
        and inflows[next].rivers == 1 {
      stretch.cells.has(drainage.links[next].cell)
    }
  }
}

// Going up a river that carries on alone leads to the head of a stretch, which comes back down it.
proof fn is_in_a_stretch(drainage: Drainage, inflows: [Inflow], network: [Stretch], at: Int) {
  require 0 <= at < inflows.size
    and not drainage.is_sea_link(at)
    and inflows.size == drainage.links.size
    and are_fed(drainage, inflows, 0)
  require every stretch in network { is_whole(drainage, inflows, stretch) }
  require every head, link in drainage.links {
    if not drainage.is_sea_link(head) and inflows[head].is_head() { covers(network, link.cell) }
  }

  decreases inflows.size - at
  claim if inflows[at].sources > 0 { covers(network, drainage.links[at].cell) }

  prove every above in at + 1..inflows.size {
    if inflows[above].sources > 0 { covers(network, drainage.links[above].cell) }
  } by {
    is_in_a_stretch(drainage, inflows, network, above)
  }
}
