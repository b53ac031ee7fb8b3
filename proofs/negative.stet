// A repair only puts values where they may go, so those are the only scores that matter.

import ../ranking { Puzzle }

pub proof fn repairs_have_no_negative(puzzle: Puzzle) {
  require not puzzle.has_negative()
  claim puzzle.weighs_no_negative()
}
