// A repair is orderly just if it can be built a row at a time, by steps that only look at the next
// value and at whether the last row was left empty.

import ../ranking { Puzzle, source_at }
import ../rules { carries_on, keeps_order, pins_admit }

// Where a repair of the top rows has got to, and what it has gained.
pub spec data Walk { next: Int = 0, is_empty: Bool = false, gain: Int = 0 }

// Whether a repair may be at this row with this as its next value.
pub spec fn is_position(puzzle: Puzzle, row: Int, next: Int) -> Bool {
  0 <= row <= puzzle.size()
    and 0 <= next <= puzzle.size()
    and -puzzle.options.max_offset <= next - row <= puzzle.options.max_offset
    and every fixed in puzzle.options.confirmed { not (min(row, next) <= fixed < max(row, next)) }
}

// Gives the row this value, or leaves it empty. It's none if that isn't orderly.
pub spec fn step(puzzle: Puzzle, walk: Walk, row: Int, choice: Int?) -> Walk? {
  before = walk.gain - puzzle.fit(row, row)
  if not is_position(puzzle, row, walk.next) { return none }
  if choice is some(value) {
    if value < walk.next or (walk.is_empty and value > walk.next) { return none }
    if not (is_position(puzzle, row, value) and is_position(puzzle, row + 1, value + 1)) {
      return none
    }

    charge = if walk.is_empty or value > walk.next { puzzle.options.change_cost } else { 0 }
    return Walk { next: value + 1, is_empty: false, gain: before + puzzle.fit(value, row) - charge }
  }

  if not is_position(puzzle, row + 1, walk.next) { return none }
  Walk { next: walk.next, is_empty: true, gain: before }
}

// The steps for rows 0..end.
pub spec fn walk_to(puzzle: Puzzle, sources: [Size?], end: Int) -> Walk? {
  opaque

  if end <= 0 { return Walk {} }
  above = walk_to(puzzle, sources, end - 1) else return none
  step(puzzle, above, end - 1, source_at(sources, end - 1))
}

// The value after the last one that's placed above this row.
pub spec fn next_value(sources: [Size?], row: Int) -> Int {
  opaque

  require 0 <= row <= sources.size
  claim every above in 0..row {
    if sources[above] is some(value) and keeps_order(sources, 0, sources.size) { value < result }
  }

  claim result == 0 or any above in 0..row { sources[above] == result - 1 }

  if row == 0 { return 0 }
  if sources[row - 1] is some(value) { value + 1 } else { next_value(sources, row - 1) }
}

pub proof fn next_value_keeps_up(puzzle: Puzzle, rival: [Size?], row: Int) {
  require puzzle.is_orderly(rival), 0 <= row <= rival.size
  claim row - next_value(rival, row) <= puzzle.options.max_offset
  decreases rival.size - row

  if source_at(rival, row) is none { next_value_keeps_up(puzzle, rival, row + 1) }
}

// Where an orderly repair is at this row.
pub spec fn walk_at(puzzle: Puzzle, rival: [Size?], row: Int) -> Walk {
  Walk {
    next: if 0 <= row <= rival.size { next_value(rival, row) } else { row },
    is_empty: source_at(rival, row - 1) is none,
    gain: puzzle.gain(rival, row),
  }
}

proof fn orderly_has_position(puzzle: Puzzle, rival: [Size?], row: Int) {
  require puzzle.is_orderly(rival), 0 <= row <= rival.size
  claim is_position(puzzle, row, next_value(rival, row))

  next_value_keeps_up(puzzle, rival, row)
}

pub proof fn orderly_steps(puzzle: Puzzle, rival: [Size?], row: Int) {
  require puzzle.is_orderly(rival), 0 <= row < rival.size
  claim step(puzzle, walk_at(puzzle, rival, row), row, source_at(rival, row))
    == walk_at(puzzle, rival, row + 1)

  orderly_has_position(puzzle, rival, row + 1)
}

pub proof fn orderly_walks(puzzle: Puzzle, rival: [Size?], row: Int) {
  require puzzle.is_orderly(rival), 0 <= row <= rival.size
  claim walk_to(puzzle, rival, row) == walk_at(puzzle, rival, row)
  decreases row

  if row == 0 { return }
  orderly_walks(puzzle, rival, row - 1)
  orderly_steps(puzzle, rival, row - 1)
}

pub proof fn walk_ignores_lower_rows(puzzle: Puzzle, first: [Size?], second: [Size?], end: Int) {
  require 0 <= end <= first.size, first.is_prefix_of(second)
  claim walk_to(puzzle, first, end) == walk_to(puzzle, second, end)
  decreases end

  if end > 0 { walk_ignores_lower_rows(puzzle, first, second, end - 1) }
}

proof fn walk_keeps_rules(puzzle: Puzzle, sources: [Size?], end: Int, walk: Walk) {
  limit = puzzle.options.max_offset

  require 0 <= end <= sources.size, walk_to(puzzle, sources, end) == walk

  claim 0 <= walk.next <= puzzle.size() and carries_on(sources, walk.next)
  claim walk.is_empty == (source_at(sources, end - 1) is none)
  claim every row in 0..end {
    if sources[row] is some(value) {
      value < walk.next
        and -limit <= value - row <= limit
        and (source_at(sources, row - 1) is not none or carries_on(sources, value))
    }
  }

  claim every lower in 0..end {
    every upper in 0..lower {
      if sources[upper] is some(first) and sources[lower] is some(second) { first < second }
    }
  }

  claim every row in puzzle.options.confirmed {
    if 0 <= row < end { sources[row] == row }
  }

  decreases end

  if end > 0 and walk_to(puzzle, sources, end - 1) is some(above) {
    walk_keeps_rules(puzzle, sources, end - 1, above)
  }
}

// The table's confirmed rows exist, and it isn't too long for a repair to be written down.
pub spec fn is_sound(puzzle: Puzzle) -> Bool {
  puzzle.size() <= Size.max_items()
    and every row in puzzle.options.confirmed { 0 <= row < puzzle.size() }
}

pub proof fn whole_walk_is_orderly(puzzle: Puzzle, sources: [Size?], walk: Walk) {
  require is_sound(puzzle), sources.size == puzzle.size()
  require walk_to(puzzle, sources, sources.size) == walk
  require not walk.is_empty or walk.next == sources.size
  claim puzzle.is_orderly(sources) and puzzle.gain(sources, sources.size) == walk.gain

  walk_keeps_rules(puzzle, sources, sources.size, walk)
  orderly_walks(puzzle, sources, sources.size)
}

// These are the top rows of a repair, which keep their pins and end up here.
pub spec fn leads_to(puzzle: Puzzle, top: [Size?], walk: Walk) -> Bool {
  walk_to(puzzle, top, top.size) == walk and puzzle.keeps_pins_above(top, top.size)
}

pub spec fn is_reachable(puzzle: Puzzle, row: Int, walk: Walk) -> Bool {
  opaque

  any top: List<Size?> { top.size == row and leads_to(puzzle, top, walk) }
}

pub spec fn with_choice(top: [Size?], choice: Int?) -> List<Size?> {
  if choice is some(value) and 0 <= value <= Size.largest() {
    top + [Size(value)]
  } else {
    top + [none]
  }
}

pub proof fn step_extends(puzzle: Puzzle, top: [Size?], walk: Walk, choice: Int?, after: Walk) {
  longer = with_choice(top, choice)

  require is_sound(puzzle), walk_to(puzzle, top, top.size) == walk
  require step(puzzle, walk, top.size, choice) == after

  claim longer.size == top.size + 1 <= puzzle.size() and top.is_prefix_of(longer)
  claim source_at(longer, top.size) == choice and walk_to(puzzle, longer, longer.size) == after
  claim if leads_to(puzzle, top, walk) and pins_admit(puzzle.options.pins, top.size, choice) {
    leads_to(puzzle, longer, after)
  }
}

pub proof fn step_reaches(puzzle: Puzzle, row: Int, walk: Walk, choice: Int?, after: Walk) {
  require is_sound(puzzle), is_reachable(puzzle, row, walk)
  require step(puzzle, walk, row, choice) == after, pins_admit(puzzle.options.pins, row, choice)
  claim is_reachable(puzzle, row + 1, after)

  prove every top: List<Size?> {
    if top.size == row and leads_to(puzzle, top, walk) { is_reachable(puzzle, row + 1, after) }
  } by {
    step_extends(puzzle, top, walk, choice, after)
    top_reaches(puzzle, with_choice(top, choice), after)
  }
}

pub proof fn top_reaches(puzzle: Puzzle, top: [Size?], walk: Walk) {
  require top.size <= Size.max_items(), leads_to(puzzle, top, walk)
  claim is_reachable(puzzle, top.size, walk)
}
