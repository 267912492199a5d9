// Says what lies upstream of a link, for the claims about flows, rivers, lakes and basins. None of
// this runs.
part of drainage

// Whether the water at one position comes to another, or is there already.
pub spec fn Drainage.reaches(self, from: Int, to: Int) -> Bool { @has_reached(from, to, 0) }

// The same for two cells, by their numbers.
pub spec fn Drainage.drains_through(self, cell: Int, other: Int) -> Bool {
  @positions.get(cell) is some(from) and @positions.get(other) is some(to) and @reaches(from, to)
}

// The total of the amounts, one for each link, at and upstream of a position.
pub spec fn Drainage.gathers(self, amounts: [Int], to: Int) -> Int { @has_gathered(amounts, to, 0) }

// Like `reaches`, but partway through a pass downstream, when only the links from position `done`
// on have handed their water to the next.
pub spec fn Drainage.has_reached(self, from: Int, to: Int, done: Int) -> Bool {
  decreases max(from, 0)
  claim if result { to <= from }

  if from == to { return true }
  link = @links.get(from) else return false
  next = link.next else return false
  from >= done and @has_reached(next, to, done)
}

// Like `gathers`, but partway through such a pass.
pub spec fn Drainage.has_gathered(self, amounts: [Int], to: Int, done: Int) -> Int {
  opaque
  range_list(0, amounts.size).sum(from => @share_of(amounts, from, to, done))
}

spec fn Drainage.share_of(self, amounts: [Int], from: Int, to: Int, done: Int) -> Int {
  if @has_reached(from, to, done) { amounts.get(from) else 0 } else { 0 }
}

// Before a pass, each link has just its own amount.
pub proof fn starts_with_its_own(drainage: Drainage, amounts: [Int]) {
  require amounts.size == drainage.links.size
  claim every to, amount in amounts {
    drainage.has_gathered(amounts, to, amounts.size) == amount
  } by {
    sum_differs_at(
      range_list(0, amounts.size),
      to,
      from => drainage.share_of(amounts, from, to, amounts.size),
      _ => 0,
    )
  }
}

// A link's turn adds all that it has gathered to the next link, and changes no other.
pub proof fn hands_on(drainage: Drainage, amounts: [Int], at: Int) {
  require 0 <= at < drainage.links.size
  claim every to in 0..drainage.links.size {
    drainage.has_gathered(amounts, to, at)
      == drainage.has_gathered(amounts, to, at + 1)
        + if drainage.runs_to(at, to) { drainage.has_gathered(amounts, at, at + 1) } else { 0 }
  } by {
    prove every from in 0..amounts.size {
      drainage.share_of(amounts, from, to, at)
        == drainage.share_of(amounts, from, to, at + 1)
          + if drainage.runs_to(at, to) { drainage.share_of(amounts, from, at, at + 1) } else { 0 }
    } by {
      reaches_one_further(drainage, from, to, at)
    }
  }
}

pub spec fn Drainage.runs_to(self, at: Int, to: Int) -> Bool {
  0 <= at < @links.size and @links[at].next is some(next) and next == to
}

// The water that a link hands on hadn't come to the next link before, so nothing counts twice.
pub proof fn reaches_one_further(drainage: Drainage, from: Int, to: Int, at: Int) {
  require 0 <= at < drainage.links.size and from >= 0
  decreases from

  spec is_handed_on = drainage.runs_to(at, to) and drainage.has_reached(from, at, at + 1)
  claim drainage.has_reached(from, to, at)
    == (drainage.has_reached(from, to, at + 1) or is_handed_on)
  claim not (drainage.has_reached(from, to, at + 1) and is_handed_on)

  if drainage.links.get(from)?.next is some(next) { reaches_one_further(drainage, next, to, at) }
}

pub proof fn gathers_at_most(drainage: Drainage, amounts: [Int], most: Int, done: Int) {
  require most >= 0 and every amount in amounts { 0 <= amount <= most }
  claim every to in 0..drainage.links.size {
    0 <= drainage.has_gathered(amounts, to, done) <= most * amounts.size
  }
}
