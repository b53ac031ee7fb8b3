// The best repair has no slip that gains less than its margins, since the same repair without that
// slip would be better. So a slip that does gain less has a pin, which keeps it from being undone.

import ../options { Options }
import ../ranking { Puzzle, gain_of, net_gain, puzzle_of, row_gain_of, source_at }
import ../rules { has_pin, is_weak, row_gain, stretch_count }
import ../slips { Slip }

// None of rows start..end keeps its value, and the rows on either side do.
pub spec fn is_whole_slip(sources: [Size?], start: Int, end: Int) -> Bool {
  0 <= start < end <= sources.size
    and source_at(sources, start - 1) == start - 1
    and source_at(sources, end) == end
    and every row in start..end { sources[row] != row }
}

// `undone` is the same repair, except that rows start..end keep their values.
pub spec fn is_undone(undone: [Size?], sources: [Size?], start: Int, end: Int) -> Bool {
  undone.size == sources.size and every row in 0..sources.size {
    if start <= row < end { undone[row] == row } else { undone[row] == sources[row] }
  }
}

// What one slip adds to the worth of the rows above `row`.
proof fn slip_adds_above(
  puzzle: Puzzle,
  sources: [Size?],
  undone: [Size?],
  start: Int,
  end: Int,
  row: Int,
) {
  done = max(start, min(row, end))
  count = stretch_count(sources, start, done)

  require sources.size == puzzle.size(), 0 <= row <= sources.size
  require is_whole_slip(sources, start, end), is_undone(undone, sources, start, end)

  claim puzzle.worth(sources, row).stretches == puzzle.worth(undone, row).stretches + count
  claim puzzle.worth(sources, row).score
    == puzzle.worth(undone, row).score
      + gain_of(puzzle, sources, start, done)
      - count * (puzzle.options.change_cost + puzzle.options.margin)
      - if row > end { puzzle.options.change_cost } else { 0 }

  decreases row

  if row > 0 {
    slip_adds_above(puzzle, sources, undone, start, end, row - 1)
  }
}

pub proof fn slip_adds(puzzle: Puzzle, sources: [Size?], undone: [Size?], start: Int, end: Int) {
  count = stretch_count(sources, start, end)
  with_slip = puzzle.worth(sources, sources.size)
  without = puzzle.worth(undone, sources.size)

  require sources.size == puzzle.size()
  require is_whole_slip(sources, start, end), is_undone(undone, sources, start, end)

  claim with_slip.stretches == without.stretches + count
  claim with_slip.score
    == without.score + net_gain(puzzle, sources, start, end) - count * puzzle.options.margin

  slip_adds_above(puzzle, sources, undone, start, end, sources.size)
}

proof fn undoing_is_allowed(
  puzzle: Puzzle,
  sources: [Size?],
  undone: [Size?],
  start: Int,
  end: Int,
) {
  require puzzle.allows(sources), not has_pin(puzzle.options.pins, start, end)
  require is_whole_slip(sources, start, end), is_undone(undone, sources, start, end)
  claim puzzle.allows(undone)

  // No value crosses either end of the slip, so the rows outside it don't depend on it.
  prove every row in 0..sources.size {
    if sources[row] is some(value) {
      (row < start) == (value < start) and (row < end) == (value < end)
    }
  }
}

proof fn empty_without_stretches(sources: [Size?], start: Int, end: Int) {
  require 0 <= start <= end <= sources.size, stretch_count(sources, start, end) == 0
  claim every row in start..end { sources[row] is none }
  decreases end - start

  if start < end { empty_without_stretches(sources, start, end - 1) }
}

// A slip that only emptied rows would throw their values out.
proof fn slip_has_stretch(puzzle: Puzzle, sources: [Size?], start: Int, end: Int) {
  require puzzle.allows(sources), is_whole_slip(sources, start, end)
  claim stretch_count(sources, start, end) >= 1

  if stretch_count(sources, start, end) == 0 { empty_without_stretches(sources, start, end) }
}

proof fn slip_clears_margin(puzzle: Puzzle, sources: [Size?], start: Int, end: Int) {
  count = stretch_count(sources, start, end)

  require sources.size <= Size.max_items()
  require puzzle.allows(sources),
    puzzle.is_best_within(sources, sources),
    is_whole_slip(sources, start, end)
  require not has_pin(puzzle.options.pins, start, end)

  claim net_gain(puzzle, sources, start, end) >= count * puzzle.options.margin

  undone = range_list(0, sources.size)
    .map(row => if start <= row < end { Size(row) } else { sources[row] })
  undoing_is_allowed(puzzle, sources, undone, start, end)
  slip_adds(puzzle, sources, undone, start, end)
}

// A slip's rows gain the same by the caller's score as in the puzzle that's made from it.
pub proof fn gains_match_puzzle(
  row_count: Size,
  options: Options,
  score: pure fn(Size, Size) -> Int,
  sources: [Size?],
  slips: [Slip],
) {
  puzzle = puzzle_of(row_count, options, score)

  require puzzle.allows(sources), every slip in slips { slip.start <= slip.end <= row_count }

  claim every slip in slips {
    range_list(slip.start, slip.end).sum(row => row_gain(sources, row, score))
      == gain_of(puzzle, sources, slip.start, slip.end)
  } by {
    sum_same(
      range_list(slip.start, slip.end),
      row => row_gain(sources, row, score),
      row => row_gain_of(puzzle, sources, row),
    )
  }
}

pub spec fn weak_slips_have_pins(slips: [Slip], options: Options) -> Bool {
  every slip in slips {
    slip.stretches.size >= 1
      and (not is_weak(slip, options) or has_pin(options.pins, slip.start, slip.end))
  }
}

pub proof fn best_clears_margin(puzzle: Puzzle, sources: [Size?], slips: [Slip]) {
  require sources.size <= Size.max_items()
  require puzzle.allows(sources),
    puzzle.is_best_within(sources, sources),
    puzzle.lists_slip_gains(slips, sources)

  claim weak_slips_have_pins(slips, puzzle.options)

  prove every slip in slips {
    slip.stretches.size >= 1
      and (not is_weak(slip, puzzle.options) or has_pin(puzzle.options.pins, slip.start, slip.end))
  } by {
    slip_has_stretch(puzzle, sources, slip.start, slip.end)
    if not has_pin(puzzle.options.pins, slip.start, slip.end) {
      slip_clears_margin(puzzle, sources, slip.start, slip.end)
    }
  }
}
