// Confirming the fences changes which repairs are allowed, and not what any of them is worth.

import ../ranking { Puzzle, is_beside_slip, keeps_fences }

spec fn has_same_terms(first: Puzzle, second: Puzzle) -> Bool {
  first.scores == second.scores
    and first.options.max_offset == second.options.max_offset
    and first.options.change_cost == second.options.change_cost
    and first.options.margin == second.options.margin
}

pub proof fn fences_keep_best(
  puzzle: Puzzle,
  fenced: Puzzle,
  sources: [Size?],
  draft: [Size?],
  fences: [Int],
) {
  require has_same_terms(puzzle, fenced),
    fenced.options.confirmed == puzzle.options.confirmed + fences
  require fenced.allows(sources), fenced.is_best(sources)
  require every row in fences { is_beside_slip(sources, row) and is_beside_slip(draft, row) }

  claim puzzle.allows(sources)
  claim puzzle.is_best_within(sources, draft) and puzzle.is_best_within(sources, sources)
}
