// The best repair doesn't pass over a clear slip, since mending that as well would be better.

import ../ranking { Puzzle, row_gain_of, source_at }
import ../rules { carries_on, has_plain_gaps, keeps_order, lists_slips, stretch_count }
import ../slips { Slip }
import ./margin { is_undone, is_whole_slip, slip_adds }

spec fn is_shifted(sources: [Size?], start: Int, end: Int, offset: Int) -> Bool {
  0 <= start <= end <= sources.size and every row in start..end {
    if start <= row + offset < end { sources[row] == row + offset } else { sources[row] is none }
  }
}

proof fn shift_is_one_stretch(sources: [Size?], start: Int, end: Int, offset: Int, row: Int) {
  require is_shifted(sources, start, end, offset),
    max(offset, -offset) < end - start,
    start <= row <= end
  claim stretch_count(sources, start, row) == if row > max(start, start - offset) { 1 } else { 0 }
  decreases row - start

  if row > start { shift_is_one_stretch(sources, start, end, offset, row - 1) }
}

proof fn shift_is_allowed(
  puzzle: Puzzle,
  sources: [Size?],
  mended: [Size?],
  start: Int,
  end: Int,
  offset: Int,
) {
  require puzzle.allows(sources), puzzle.is_clear_slip(start, end, offset)
  require is_whole_slip(mended, start, end), is_undone(sources, mended, start, end)
  require is_shifted(mended, start, end, offset)
  claim puzzle.allows(mended)

  prove sources[start] == start and sources[end - 1] == end - 1
  prove every row in 0..sources.size {
    if sources[row] is some(value) {
      (row < start) == (value < start) and (row < end) == (value < end)
    }
  }

  prove keeps_order(mended, 0, mended.size)
  prove every value in 1..sources.size + 1 {
    if carries_on(sources, value) and not (start < value <= end) { carries_on(mended, value) }
  }

  prove carries_on(mended, start)

  if offset > 0 {
    prove mended[end - 1 - offset] == end - 1 and carries_on(mended, end)
  }

  prove has_plain_gaps(mended)
}

proof fn clear_slip_is_touched(
  puzzle: Puzzle,
  sources: [Size?],
  start: Int,
  end: Int,
  offset: Int,
) {
  require sources.size <= Size.max_items(),
    puzzle.allows(sources),
    puzzle.is_best_within(sources, sources)
  require puzzle.is_clear_slip(start, end, offset)
  claim any row in start - 1..end + 1 { source_at(sources, row) != row }

  if any row in start - 1..end + 1 { source_at(sources, row) != row } { return }
  mended: List<Size?> = range_list(0, sources.size).map(row => {
    if not (start <= row < end) {
      sources[row]
    } else if start <= row + offset < end {
      Size(row + offset)
    } else {
      none
    }
  })

  shift_is_allowed(puzzle, sources, mended, start, end, offset)
  shift_is_one_stretch(mended, start, end, offset, end)
  slip_adds(puzzle, mended, sources, start, end)
  sum_same(
    range_list(start, end),
    row => row_gain_of(puzzle, mended, row),
    row => puzzle.shift_gain(start, end, offset, row),
  )
}

pub proof fn best_finds_clear_slips(puzzle: Puzzle, sources: [Size?], slips: [Slip]) {
  require sources.size <= Size.max_items()
  require puzzle.allows(sources),
    puzzle.is_best_within(sources, sources),
    lists_slips(slips, sources)
  claim puzzle.finds_clear_slips(slips)

  prove every start in 0..puzzle.size() {
    every end in 0..puzzle.size() + 1 {
      every offset in -puzzle.size()..puzzle.size() {
        if puzzle.is_clear_slip(start, end, offset) {
          any slip in slips { slip.start <= end and start <= slip.end }
        }
      }
    }
  } by {
    clear_slip_is_touched(puzzle, sources, start, end, offset)
  }
}
