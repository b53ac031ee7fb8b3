// A pin is only called impossible if no repair at all is allowed.

import ../ranking { Puzzle }

pub proof fn pin_refusals_are_true(puzzle: Puzzle) {
  claim every row: Int {
    if puzzle.is_impossible_pin(row) {
      puzzle.is_impossible() and not puzzle.options.pins.is_empty()
    }
  }
}
