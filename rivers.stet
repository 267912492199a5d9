// Traces the river network, and ranks its stretches.
import ./drainage { Link }

// A piece of river that no tributary joins along the way. It begins at a source or a confluence,
// and ends just above the next confluence, or at an outlet.
pub data Stretch {
  cells: List<Int>,  // In the order that the water passes them.
  joins: Int?,  // The position in the network of the stretch that it runs into, if any.
  sources: Int,  // How many streams feed it, or 1 if it's a stream's first stretch.
  order: Int,  // Its Strahler order: 1 at a source, and one more where two of the highest meet.
  flow: Int,  // The flow at its last cell.
}

// What the rivers that run into one link add up to.
data Inflow { rivers: u8 = 0, sources: u32 = 0, order: u8 = 0, highest_order: u8 = 0 }

fn Inflow.add(edit self, river: Inflow) {
  @rivers += 1
  @sources += river.sources
  @order = if river.order == @highest_order { river.order + 1 } else { max(@order, river.order) }
  @highest_order = max(@highest_order, river.order)
}

// `flows` and `depths` are in the order of the links.
pub fn find_rivers(links: [Link], flows: [Int], depths: [u32], min_flow: Int) -> List<Stretch> {
  // A river carries on across a lake, but never rises in one.
  var inflows = List.filled(links.size, Inflow {})
  for at, link in reverse links {
    if inflows[at].rivers == 0 {
      if flows[at] < min_flow or depths[at] > 0 { continue }
      inflows[at] = Inflow { sources: 1, order: 1 }
    }

    if link.next is some(next) { inflows[next].add(inflows[at]) }
  }

  // A stretch begins wherever there's a river that isn't just one river carrying on.
  var heads = List<Int>()
  for at, inflow in inflows {
    if inflow.sources > 0 and inflow.rivers != 1 { heads.push(at) }
  }

  heads.sort_by(at => (-Int(inflows[at].sources), links[at].cell))
  ranks = Map.of_pairs(List.filled_by(heads.size, rank => (heads[rank], rank)))

  heads.map(head => {
    var cells: List<Int> = [links[head].cell], last = head
    while links[last].next is some(next) and inflows[next].rivers == 1 {
      cells.push(links[next].cell)
      last = next
    }

    Inflow { sources, order, .. } = inflows[head]
    Stretch {
      cells,
      joins: links[last].next.map(next => ranks[next]),
      sources,
      order,
      flow: flows[last],
    }
  })
}
