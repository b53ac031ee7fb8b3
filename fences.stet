// Keeps the margin from joining slips that are apart.
//
// The search charges a margin for each stretch, and it could save one by running two slips
// together, over the right rows between them. So it first makes a draft at the lowest margin. A row
// beside one of the draft's slips is a fence, which keeps its value as a confirmed row does.

import ./pins { ImpossiblePin }
import ./proofs/fences { fences_keep_best, fences_keep_pins }
import ./ranking { is_beside_slip, puzzle_of }
import ./scoring { Options }
import ./search { best_sources }
import ./slips { find_slips, gains_margins }

// Returns, for each row, the row whose value it should get, or none if it should be left empty.
pub fn fenced_sources(
  row_count: Size,
  options: Options,
  score: pure fn(Size, Size) -> Int,
) -> List<Size?> fails ImpossiblePin {
  spec puzzle = puzzle_of(row_count, options, score)

  require options.confirmed.all(row => 0 <= row < row_count)
  claim if succeeds { puzzle.allows(result) and puzzle.is_best_fenced(result) }
  claim if fails pin { puzzle.is_impossible_pin(pin.row) }
  claim best_sources.calls.size <= 12

  // This is the part that the proofs of the margin and of clear slips use.
  claim if succeeds { puzzle.is_best_within(result, result) }

  spec var draft: List<Size?> = []

  // The draft is a pass of this loop, since with a second call of best_sources the prover can't
  // show that the search never panics.
  var is_draft = true, fences = List<Int>()
  loop {
    invariant if is_draft { fences.is_empty() } else { puzzle.is_best_draft(draft) }
    invariant draft.size <= Size.max_items()
    invariant every row in fences { 0 <= row < row_count and is_beside_slip(draft, row) }
    decreases (Int(is_draft), fences.size)

    terms = Options {
      ..options,
      margin: if is_draft { 1 } else { options.margin },
      confirmed: (copy options.confirmed) + (copy fences),
      pins: copy options.pins,
    }

    proof fences_keep_pins(puzzle, puzzle_of(row_count, terms, score), draft, fences)
    sources = best_sources(row_count, terms, score)
    if is_draft {
      spec draft = sources
      fences = fences_of(sources, options, score)
      is_draft = false
      continue
    }

    // The margin can trim a doubtful stretch off the end of a slip. The fence that's left behind
    // might cut another slip in two, so it's taken down. That stretch may then join the next slip.
    needed = fences.filter(row => is_moved(sources, row - 1) or is_moved(sources, row + 1))
    if needed.size == fences.size {
      proof fences_keep_best(puzzle, puzzle_of(row_count, terms, score), sources, draft, fences)
      return sources
    }

    fences = needed
  }
}

// A slip that doesn't gain its margins gets no fences, since it may be a piece of one that does.
fn fences_of(draft: [Size?], options: Options, score: pure fn(Size, Size) -> Int) -> List<Int> {
  claim every row in result { 0 <= row < draft.size and is_beside_slip(draft, row) }

  var fences = List<Int>()
  for slip in find_slips(draft, options, score) {
    if not gains_margins(slip, options) { continue }
    if slip.start > 0 { fences.push(slip.start - 1) }
    if slip.end < draft.size { fences.push(slip.end) }
  }

  fences
}

fn is_moved(sources: [Size?], row: Int) -> Bool { 0 <= row < sources.size and sources[row] != row }
