// The terms on which a repair is judged.

pub type NonNegative = Int where it >= 0

// The cost is in the units of the caller's score, so it has no default.
pub data Options {
  // How many rows a value may have slipped, up or down, counting all the slips above it. Time and
  // memory grow in proportion to this.
  max_offset: NonNegative,
  // The charge for each change of offset, however many cells were lost or added there.
  change_cost: NonNegative,
}

// What a row scores once it's left empty. That's never more than it scores now, or else throwing
// out values that fit badly would count as a repair.
pub fn empty_score(own_score: Int) -> Int { min(own_score, 0) }
