// Pins only rule rivals out, so a repair that's best without them, and keeps them, is still best.

import ../ranking { Puzzle }
import ../rules { keeps_pins }

pub proof fn unpinned_repair_serves(puzzle: Puzzle, unpinned: Puzzle, sources: [Size?]) {
  require unpinned == puzzle.without_pins()
  require unpinned.allows(sources), unpinned.is_best_within(sources, sources)
  require keeps_pins(sources, puzzle.options.pins)

  claim puzzle.allows(sources) and puzzle.is_best_within(sources, sources)
}
