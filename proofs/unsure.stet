// The two passes find the best repair through each position, so the choices are exact.

part of unsure

// The gain of a whole repair that begins with this walk, and carries on as the rests say.
spec fn Layer.total(self, walk: Walk) -> Int? { plus(@of(walk), walk.gain) }

spec fn has_no_stray_pin(puzzle: Puzzle) -> Bool {
  every pin in puzzle.options.pins { 0 <= pin.row < puzzle.size() }
}

// Some repair that's allowed begins with these rows, and gains this much.
spec fn can_finish(puzzle: Puzzle, top: [Size?], total: Int?) -> Bool {
  opaque

  total is none or any rival: List<Size?> {
    puzzle.allows(rival) and top.is_prefix_of(rival) and total == puzzle.gain(rival, rival.size)
  }
}

// No repair gains more from this row on than the layer says.
spec fn Layer.bounds_rests(self, puzzle: Puzzle, row: Int) -> Bool {
  opaque

  every rival: List<Size?> {
    if puzzle.allows(rival) {
      is_at_most(puzzle.gain(rival, rival.size), @total(walk_at(puzzle, rival, row)))
    }
  }
}

// And however the rows above are repaired, some repair gains just that much.
spec fn Layer.meets_rests(self, puzzle: Puzzle, row: Int) -> Bool {
  opaque

  not has_no_stray_pin(puzzle) or every top: List<Size?> {
    every walk: Walk {
      if top.size == row and leads_to(puzzle, top, walk) { can_finish(puzzle, top, @total(walk)) }
    }
  }
}

spec fn Layer.has_rests(self, puzzle: Puzzle, row: Int) -> Bool {
  opaque

  @is_within(puzzle.size() - row) and @bounds_rests(puzzle, row) and @meets_rests(puzzle, row)
}

spec fn Layer.is_last_rests(self, window: Window, row_count: Int) -> Bool {
  @first == window.first and @end() == window.last + 1 and every at, gains in @gains {
    gains.placed == 0
      and exact(gains.left_empty) == if @first + at == row_count { some(0) } else { none }
  }
}

proof fn last_rests_are_right(rests: Layer, puzzle: Puzzle, window: Window, is_confirmed: [Bool]) {
  size = puzzle.size()

  require marks(is_confirmed, puzzle), rests.is_last_rests(window, size)
  require window.is_widest(is_confirmed, puzzle.options.max_offset, size)

  claim rests.has_rests(puzzle, size)

  if not has_no_stray_pin(puzzle) { return }
  prove every top: List<Size?> {
    every walk: Walk {
      if top.size == size and leads_to(puzzle, top, walk) {
        can_finish(puzzle, top, rests.total(walk))
      }
    }
  } by {
    if rests.of(walk) is not none { whole_walk_is_orderly(puzzle, top, walk) }
  }
}

proof fn rests_bound_rival(
  above: Layer,
  moves: Layer,
  below: Layer,
  puzzle: Puzzle,
  row: Int,
  rival: [Size?],
) {
  walk = walk_at(puzzle, rival, row)

  require moves.has_moves(puzzle, row), above.is_rests(moves, below, puzzle.options.change_cost)
  require puzzle.allows(rival)

  claim is_at_most(below.total(walk_at(puzzle, rival, row + 1)), above.total(walk))

  orderly_steps(puzzle, rival, row)
  prove pins_admit(puzzle.options.pins, row, source_at(rival, row))
  rests_are_gains(above, moves, below, puzzle.options.change_cost, walk.next, walk.is_empty)
}

// If the rests below can be met after this step, so can what the step adds to them.
proof fn step_finishes(
  below: Layer,
  puzzle: Puzzle,
  top: [Size?],
  walk: Walk,
  choice: Int?,
  total: Int?,
) {
  require is_sound(puzzle), has_no_stray_pin(puzzle), leads_to(puzzle, top, walk)
  require below.meets_rests(puzzle, top.size + 1), pins_admit(puzzle.options.pins, top.size, choice)
  require step(puzzle, walk, top.size, choice) is some(after) and below.total(after) == total
  claim can_finish(puzzle, top, total)

  if step(puzzle, walk, top.size, choice) is some(after) {
    step_extends(puzzle, top, walk, choice, after)
  }
}

proof fn rests_are_met(
  above: Layer,
  moves: Layer,
  below: Layer,
  puzzle: Puzzle,
  top: [Size?],
  walk: Walk,
) {
  cost = puzzle.options.change_cost

  require is_sound(puzzle), has_no_stray_pin(puzzle), leads_to(puzzle, top, walk)
  require moves.has_moves(puzzle, top.size), above.is_rests(moves, below, cost)
  require below.meets_rests(puzzle, top.size + 1)

  claim can_finish(puzzle, top, above.total(walk))

  rest = above.of(walk)
  if rest is none { return }
  rests_are_gains(above, moves, below, cost, walk.next, walk.is_empty)
  if rest == plus(moves.gain(walk.next, true), below.gain(walk.next, true)) {
    step_finishes(below, puzzle, top, walk, none, above.total(walk))
  } else if walk.is_empty or rest == placing_gain(moves, below, walk.next) {
    step_finishes(below, puzzle, top, walk, walk.next, above.total(walk))
  } else {
    later = later_gain(moves, below, walk.next + 1)
    prove every value in walk.next + 1..moves.end() {
      if placing_gain(moves, below, value) == later { can_finish(puzzle, top, above.total(walk)) }
    } by {
      step_finishes(below, puzzle, top, walk, value, above.total(walk))
    }
  }
}

proof fn rests_stay_within(
  above: Layer,
  moves: Layer,
  below: Layer,
  cost: NonNegative,
  rows: Size,
) {
  require moves.is_one_row(), below.is_within(rows), above.is_rests(moves, below, cost)
  claim above.is_within(rows + 1)
}

proof fn rests_are_right(above: Layer, moves: Layer, below: Layer, puzzle: Puzzle, row: Int) {
  require is_sound(puzzle), moves.has_moves(puzzle, row), moves.is_one_row()
  require below.has_rests(puzzle, row + 1), above.is_rests(moves, below, puzzle.options.change_cost)
  claim above.has_rests(puzzle, row)

  rests_stay_within(above, moves, below, puzzle.options.change_cost, Size(puzzle.size() - row - 1))
  prove every rival: List<Size?> {
    if puzzle.allows(rival) {
      is_at_most(puzzle.gain(rival, rival.size), above.total(walk_at(puzzle, rival, row)))
    }
  } by {
    rests_bound_rival(above, moves, below, puzzle, row, rival)
  }

  if not has_no_stray_pin(puzzle) { return }
  prove every top: List<Size?> {
    every walk: Walk {
      if top.size == row and leads_to(puzzle, top, walk) {
        can_finish(puzzle, top, above.total(walk))
      }
    }
  } by {
    rests_are_met(above, moves, below, puzzle, top, walk)
  }
}

// No repair gains more above this row than the layer says.
spec fn Layer.bounds_leads(self, puzzle: Puzzle, row: Int) -> Bool {
  opaque

  every rival: List<Size?> {
    if puzzle.allows(rival) {
      is_at_most(puzzle.gain(rival, row), @of(walk_at(puzzle, rival, row)))
    }
  }
}

// And some repair of those rows gains just that much.
spec fn Layer.meets_leads(self, puzzle: Puzzle, row: Int) -> Bool {
  opaque

  not has_no_stray_pin(puzzle) or every walk: Walk {
    if @of(walk) == walk.gain { is_reachable(puzzle, row, walk) }
  }
}

spec fn Layer.has_leads(self, puzzle: Puzzle, row: Int) -> Bool {
  opaque

  @is_within(row) and @bounds_leads(puzzle, row) and @meets_leads(puzzle, row)
}

proof fn first_leads_are_right(leads: Layer, puzzle: Puzzle) {
  require leads.first == 0, leads.gains.size == 1, leads.gains[0] == Gains { placed: 0 }
  claim leads.has_leads(puzzle, 0)

  if has_no_stray_pin(puzzle) { top_reaches(puzzle, [], Walk {}) }
}

proof fn leads_bound_rival(
  below: Layer,
  moves: Layer,
  above: Layer,
  puzzle: Puzzle,
  row: Int,
  rival: [Size?],
) {
  walk = walk_at(puzzle, rival, row)
  after = walk_at(puzzle, rival, row + 1)

  require moves.has_moves(puzzle, row), below.is_leads(moves, above, puzzle.options.change_cost)
  require puzzle.allows(rival), is_at_most(walk.gain, above.of(walk))

  claim is_at_most(after.gain, below.of(after))

  orderly_steps(puzzle, rival, row)
  prove pins_admit(puzzle.options.pins, row, source_at(rival, row))
  leads_are_gains(below, moves, above, puzzle.options.change_cost, after.next, after.is_empty)
}

// The best walk to this position, and then one more step, ends as `after` does.
proof fn step_meets(
  moves: Layer,
  above: Layer,
  puzzle: Puzzle,
  row: Int,
  next: Int,
  is_empty: Bool,
  after: Walk,
) {
  walk = Walk { next, is_empty, gain: above.gain(next, is_empty) else 0 }
  value = if after.is_empty { after.next } else { after.next - 1 }
  choice = if after.is_empty { none } else { some(value) }
  is_change = not after.is_empty and (is_empty or value > next)

  require is_sound(puzzle), has_no_stray_pin(puzzle), moves.has_moves(puzzle, row)
  require above.meets_leads(puzzle, row), moves.first <= next <= value
  require next == value or not (is_empty or after.is_empty)
  require plus(above.gain(next, is_empty), moves.gain(value, after.is_empty))
    == after.gain + if is_change { puzzle.options.change_cost } else { 0 }

  claim is_reachable(puzzle, row + 1, after)

  step_reaches(puzzle, row, walk, choice, after)
}

proof fn leads_are_met(
  below: Layer,
  moves: Layer,
  above: Layer,
  puzzle: Puzzle,
  row: Int,
  after: Walk,
) {
  cost = puzzle.options.change_cost

  require is_sound(puzzle), has_no_stray_pin(puzzle), moves.has_moves(puzzle, row)
  require below.is_leads(moves, above, cost), above.meets_leads(puzzle, row)
  require below.of(after) == after.gain

  claim is_reachable(puzzle, row + 1, after)

  if after.is_empty {
    is_empty = not is_at_most(above.gain(after.next, true), above.gain(after.next, false))
    step_meets(moves, above, puzzle, row, after.next, is_empty, after)
    return
  }

  value = after.next - 1
  entry = entry_gain(moves, above, cost, value)
  if entry == above.gain(value, false) {
    step_meets(moves, above, puzzle, row, value, false, after)
  } else if entry == plus(above.gain(value, true), -cost) {
    step_meets(moves, above, puzzle, row, value, true, after)
  } else {
    earlier = earlier_gain(above, moves.first, value)
    prove every next in moves.first..value {
      if above.gain(next, false) == earlier { is_reachable(puzzle, row + 1, after) }
    } by {
      step_meets(moves, above, puzzle, row, next, false, after)
    }
  }
}

proof fn leads_stay_within(
  below: Layer,
  moves: Layer,
  above: Layer,
  cost: NonNegative,
  rows: Size,
) {
  require moves.is_one_row(), above.is_within(rows), below.is_leads(moves, above, cost)
  claim below.is_within(rows + 1)
}

proof fn leads_are_right(below: Layer, moves: Layer, above: Layer, puzzle: Puzzle, row: Size) {
  require is_sound(puzzle), moves.has_moves(puzzle, row), moves.is_one_row()
  require above.has_leads(puzzle, row), below.is_leads(moves, above, puzzle.options.change_cost)
  claim below.has_leads(puzzle, row + 1)
  claim below.gain(below.first, false) is none and below.end() <= puzzle.size() + 2

  leads_stay_within(below, moves, above, puzzle.options.change_cost, row)
  prove every rival: List<Size?> {
    if puzzle.allows(rival) {
      is_at_most(puzzle.gain(rival, row + 1), below.of(walk_at(puzzle, rival, row + 1)))
    }
  } by {
    leads_bound_rival(below, moves, above, puzzle, row, rival)
  }

  if not has_no_stray_pin(puzzle) { return }
  prove every walk: Walk {
    if below.of(walk) == walk.gain { is_reachable(puzzle, row + 1, walk) }
  } by {
    leads_are_met(below, moves, above, puzzle, row, walk)
  }
}
