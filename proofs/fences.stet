// Confirming the fences changes which repairs are allowed, and not what any of them is worth.

import ../ranking { Puzzle, is_beside_slip, keeps_fences }

spec fn has_same_terms(first: Puzzle, second: Puzzle) -> Bool {
  first.scores == second.scores
    and first.options.max_offset == second.options.max_offset
    and first.options.change_cost == second.options.change_cost
    and first.options.margin == second.options.margin
    and first.options.pins == second.options.pins
}

pub proof fn fences_keep_best(
  puzzle: Puzzle,
  fenced: Puzzle,
  sources: [Size?],
  draft: [Size?],
  fences: [Int],
) {
  require has_same_terms(puzzle, fenced),
    fenced.options.confirmed == puzzle.options.confirmed + fences
  require fenced.allows(sources), fenced.is_best(sources)
  require every row in fences { is_beside_slip(sources, row) and is_beside_slip(draft, row) }

  claim puzzle.allows(sources)
  claim puzzle.is_best_within(sources, draft) and puzzle.is_best_within(sources, sources)
}

// The draft is allowed within its own fences, so only the first search can fail.
pub proof fn fences_keep_pins(puzzle: Puzzle, fenced: Puzzle, draft: [Size?], fences: [Int]) {
  require fenced.scores == puzzle.scores, fenced.options.pins == puzzle.options.pins
  require fenced.options.max_offset == puzzle.options.max_offset,
    fenced.options.confirmed == puzzle.options.confirmed + fences
  require draft.size <= Size.max_items()
  require fences.is_empty() or puzzle.is_best_draft(draft)
  require every row in fences { 0 <= row < puzzle.size() and is_beside_slip(draft, row) }

  claim every row: Int {
    if fenced.is_impossible_pin(row) { puzzle.is_impossible_pin(row) }
  }

  if fences.is_empty() { return }

  prove fenced.allows(draft)
}
