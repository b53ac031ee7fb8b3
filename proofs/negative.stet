// A repair only puts values where they may go, so those are the only scores that matter.

import ../ranking { Puzzle }

proof fn placed_values_may_go(puzzle: Puzzle, sources: [Size?]) {
  require puzzle.allows(sources)
  claim every row, source in sources {
    if source is some(value) {
      puzzle.options.confirmed.has(row) or puzzle.may_go(value, row)
    }
  }
}

pub proof fn repairs_have_no_negative(puzzle: Puzzle) {
  require not puzzle.has_negative()
  claim puzzle.weighs_no_negative()

  prove every rival: List<Size?> {
    if puzzle.allows(rival) {
      every row, source in rival {
        if source is some(value) {
          puzzle.options.confirmed.has(row) or puzzle.may_go(value, row)
        }
      }
    }
  } by {
    placed_values_may_go(puzzle, rival)
  }
}
