// Keeps the margin from joining slips that are apart.
//
// The search charges a margin for each stretch, and it could save one by running two slips
// together, over the right rows between them. So it first makes a draft at the lowest margin. A row
// beside one of the draft's slips is a fence, which keeps its value as a confirmed row does.

import ./marks { marked }
import ./options { Options }
import ./pins { ImpossiblePin }
import ./proofs/fences { fences_keep_best, fences_keep_pins }
import ./ranking { is_beside_slip, puzzle_of }
import ./search { best_sources }
import ./slips { find_slips, gains_margins }

// This counts the draft. A table whose damage doesn't repeat seldom needs more than five.
pub const max_searches = 12

// Until this search, a fence only falls once a search shows that it isn't needed. After it, all
// that could fall are taken down at once.
const last_gradual_search = max_searches - 2

// A search after this one has no fences, so none can fall.
const last_fenced_search = max_searches - 1

// Returns, for each row, the row whose value it should get, or none if it should be left empty.
pub fn fenced_sources(
  row_count: Size,
  options: Options,
  score: pure fn(Size, Size) -> Int,
) -> List<Size?> fails ImpossiblePin {
  spec puzzle = puzzle_of(row_count, options, score)

  require options.confirmed.all(row => 0 <= row < row_count)
  claim if succeeds { puzzle.allows(result) and puzzle.is_best_fenced(result) }
  claim if fails pin { puzzle.is_impossible_pin(pin.row) }
  claim best_sources.calls.size <= max_searches

  // This is the part that the proofs of the margin and of clear slips use.
  claim if succeeds { puzzle.is_best_within(result, result) }

  spec var draft: List<Size?> = []

  // The draft is a pass of this loop, since with a second call of best_sources the prover can't
  // show that nothing panics. Nor can it if the result is returned from inside the loop. See
  // proved.stet.
  var searches = 0, fences = List<Int>(), is_settled = false, settled = List<Size?>()
  while not is_settled {
    invariant searches == best_sources.calls.size
    invariant 0 <= searches <= max_searches and (is_settled or searches < max_searches)
    invariant if is_settled {
      searches > 0
        and puzzle.allows(settled)
        and puzzle.is_best_within(settled, draft)
        and puzzle.is_best_within(settled, settled)
    }

    invariant searches == 0 or puzzle.is_best_draft(draft)
    invariant is_settled or fences.is_empty() or 0 < searches < last_fenced_search
    invariant draft.size <= Size.max_items()
    invariant fences.all(row => 0 <= row < row_count)
    invariant every row in fences { is_beside_slip(draft, row) }
    decreases max_searches - searches

    is_draft = searches == 0
    terms = Options {
      ..options,
      margin: if is_draft { 1 } else { options.margin },
      confirmed: (copy options.confirmed) + (copy fences),
      pins: copy options.pins,
    }

    proof fences_keep_pins(puzzle, puzzle_of(row_count, terms, score), draft, fences)
    prove every row in terms.confirmed { 0 <= row < row_count }
    prove terms.confirmed.all(row => 0 <= row < row_count)
    sources = best_sources(row_count, terms, score)
    searches += 1
    if is_draft {
      spec draft = sources
      prove sources.size == row_count and sources.all(source => (source else 0) < row_count)
      fences = fences_of(sources, options, score)
      continue
    }

    // The margin can trim a doubtful stretch off the end of a slip. The fence that's left behind
    // might cut another slip in two, so it's taken down. That stretch may then join the next slip.
    needed = needed_fences(fences, sources)
    if needed.size == fences.size {
      proof fences_keep_best(puzzle, puzzle_of(row_count, terms, score), sources, draft, fences)
      settled = sources
      is_settled = true
      continue
    }

    // Where damage repeats, each fence that falls can topple the next, all along the table. So in
    // the end, all that could fall are taken down at once, and the next search needs all the rest.
    // That's only tested, so to make the limit certain, a search after it would have no fences.
    fences = if searches < last_gradual_search {
      needed
    } else if searches < last_fenced_search {
      lasting_fences(fences, options.confirmed, sources)
    } else {
      []
    }
  }

  settled
}

// Returns the fences that are beside a row that's moved.
fn needed_fences(fences: [Int], sources: [Size?]) -> List<Int> {
  proved require fences.all(row => 0 <= row < sources.size)
  claim never panics
  claim result.size <= fences.size

  fences.filter(row => is_moved(sources, row - 1) or is_moved(sources, row + 1))
}

// Returns the fences that will still be needed, however many of the others fall. The rows between
// two fences are repaired the same way for as long as both stand. So a fence lasts if the row
// beside it is moved, and the next fence on that side lasts too, or is held up by those same rows.
fn lasting_fences(fences: [Int], confirmed: [Int], sources: [Size?]) -> List<Int> {
  proved require fences.all(row => 0 <= row < sources.size)
  proved require confirmed.all(row => 0 <= row < sources.size)
  claim never panics
  claim every row in result { fences.has(row) }

  is_fence = marked(sources.size, fences)
  is_confirmed = marked(sources.size, confirmed)
  var is_lasting = List.filled(sources.size, false)

  // This walks down the table, and then up it.
  for step in [1, -1] {
    // Whether the fence behind us will stand if the one ahead does. A confirmed row always stands.
    var is_firm = true
    for walked in 0..sources.size {
      row = if step == 1 { walked } else { sources.size - 1 - walked }
      if is_confirmed[row] {
        is_firm = true
      } else if is_fence[row] {
        is_held = is_firm and is_moved(sources, row - step)
        if is_held { is_lasting[row] = true }
        is_firm = is_held or is_moved(sources, row + step)
      }
    }
  }

  fences.filter(row => is_lasting[row])
}

// A slip that doesn't gain its margins gets no fences, since it may be a piece of one that does.
fn fences_of(draft: [Size?], options: Options, score: pure fn(Size, Size) -> Int) -> List<Int> {
  claim result.all(row => 0 <= row < draft.size)
  claim every row in result { is_beside_slip(draft, row) }

  var fences = List<Int>()
  for slip in find_slips(draft, options, score) {
    if not gains_margins(slip, options) { continue }
    if slip.start > 0 { fences.push(slip.start - 1) }
    if slip.end < draft.size { fences.push(slip.end) }
  }

  fences
}

fn is_moved(sources: [Size?], row: Int) -> Bool { 0 <= row < sources.size and sources[row] != row }
