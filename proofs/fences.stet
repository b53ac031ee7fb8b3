// Confirming the fences changes which repairs are allowed, and not what any of them is worth.

import ../ranking { Puzzle, is_beside_slip, keeps_fences }

spec fn has_same_terms(first: Puzzle, second: Puzzle) -> Bool {
  first.scores == second.scores
    and first.options.max_offset == second.options.max_offset
    and first.options.change_cost == second.options.change_cost
    and first.options.margin == second.options.margin
}

proof fn worth_is_same(first: Puzzle, second: Puzzle, sources: [Size?], end: Int) {
  require has_same_terms(first, second), end >= 0
  claim first.worth(sources, end) == second.worth(sources, end)
  decreases end

  if end > 0 { worth_is_same(first, second, sources, end - 1) }
}

pub proof fn fences_keep_best(
  puzzle: Puzzle,
  fenced: Puzzle,
  sources: [Size?],
  draft: [Size?],
  fences: [Int],
) {
  require has_same_terms(puzzle, fenced),
    fenced.options.confirmed == puzzle.options.confirmed + fences
  require fenced.allows(sources), fenced.is_best(sources)
  require every row in fences { is_beside_slip(sources, row) and is_beside_slip(draft, row) }

  claim puzzle.allows(sources)
  claim puzzle.is_best_within(sources, draft) and puzzle.is_best_within(sources, sources)

  worth_is_same(puzzle, fenced, sources, sources.size)
  prove every rival: List<Size?> {
    if puzzle.allows(rival) and keeps_fences(rival, sources, draft) {
      puzzle.worth(rival, sources.size).is_at_most(puzzle.worth(sources, sources.size))
    }
  } by {
    prove fenced.allows(rival)
    worth_is_same(puzzle, fenced, rival, sources.size)
  }
}
