// What the caller chooses for a repair, apart from the score.

import ./pins { Pin }

pub type NonNegative = Int where it >= 0
pub type Positive = Int where it >= 1

// The cost and the margin are in the units of the caller's score, so they have no defaults.
pub data Options {
  // How many rows a value may have slipped, up or down, counting all the slips above it. Time and
  // memory grow in proportion to this.
  max_offset: NonNegative,
  // The charge for each change of offset, however many cells were lost or added there.
  change_cost: NonNegative,
  // How much a slip's repair has to gain for each of its stretches, after its charges.
  margin: Positive,
  // Rows that are known to be right, in any order. They keep their values, and no value crosses
  // one.
  confirmed: List<Int> = [],
  // What the caller has looked up, in any order. The repair keeps every one.
  pins: List<Pin> = [],
  // How much less than the highest gain a repair may have, and still make a row unsure. Without it,
  // unsure rows aren't looked for.
  leeway: NonNegative? = none,
}
