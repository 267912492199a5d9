// What a way off a flat costs. The shorter of two ways is the cheaper. If they're equally long, the
// one whose route ends in the sea is cheaper than one that misses it.
import ./grid { Run }

// Twice the way's length, plus 1 if it misses the sea. The flood keeps a cost for every cell and
// compares them in its inner loops, so both are packed into one number, which only this file reads.
pub type Cost { packed: Int } where packed >= 0

Cost is Ordered

// The two costs of a cell that's a way off itself. Nothing is cheaper than the first.
pub const off_to_sea = Cost { packed: 0 }
pub const off_to_outlet = Cost { packed: 1 }

pub spec fn Cost.length(self) -> Int { @packed / 2 }

pub fn Cost.misses_sea(self) -> Bool { @packed % 2 == 1 }

// The cost of a way that's one step longer, and ends in the same place.
pub fn Cost.plus(self, run: Run) -> Cost {
  claim result.length() == @length() + run and result.misses_sea() == @misses_sea()

  Cost { packed: @packed + 2 * Int(run) }
}

// Whether this costs no more than the other would, if that were longer by `extra`.
pub spec fn Cost.is_at_most(self, other: Cost, extra: Int) -> Bool {
  @packed <= other.packed + 2 * extra
}

// Whether this costs just what the other would, if that were longer by `extra`.
pub spec fn Cost.is_exactly(self, other: Cost, extra: Int) -> Bool {
  @packed == other.packed + 2 * extra
}
