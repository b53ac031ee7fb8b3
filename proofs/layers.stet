// What each pass works out for one row, and that it's the best of the steps that can be taken
// there.

part of unsure

spec fn plus(first: Int?, second: Int?) -> Int? {
  if first is some(one) and second is some(other) { one + other } else { none }
}

spec fn is_at_most(first: Int?, second: Int?) -> Bool {
  lower = first else return true
  second is some(upper) and lower <= upper
}

spec fn best(first: Int?, second: Int?) -> Int? {
  if is_at_most(second, first) { first } else { second }
}

spec fn exact(gain: i128?) -> Int? {
  if gain is some(found) { found } else { none }
}

spec fn Layer.end(self) -> Int { @first + @gains.size }

spec fn Layer.gain(self, next: Int, is_empty: Bool) -> Int? {
  if not (@first <= next < @end()) { return none }
  gains = @gains[next - @first]
  exact(if is_empty { gains.left_empty } else { gains.placed })
}

spec fn Layer.of(self, walk: Walk) -> Int? { @gain(walk.next, walk.is_empty) }

// A row changes a gain by one Int less another, and charges it at most one, so no sum overflows.
spec fn is_within(gain: Int?, rows: Int) -> Bool {
  found = gain else return true
  -rows * (1 << 65) <= found <= rows * (1 << 65)
}

spec fn Layer.is_within(self, rows: Int) -> Bool {
  every gains in @gains {
    is_within(exact(gains.placed), rows) and is_within(exact(gains.left_empty), rows)
  }
}

spec fn Layer.is_one_row(self) -> Bool {
  every gains in @gains {
    -(1 << 64) <= (gains.placed else 0) <= 1 << 64
      and -(1 << 64) <= (gains.left_empty else 0) <= 1 << 64
  }
}

spec fn Window.is_for(self, puzzle: Puzzle, row: Int) -> Bool {
  opaque

  @first <= row <= @last <= puzzle.size() and every next in 0..puzzle.size() + 1 {
    is_position(puzzle, row, next) == (@first <= next <= @last)
  }
}

// The window reaches to max_offset, or to the nearest confirmed row or the edge of the table.
spec fn Window.is_widest(self, is_confirmed: [Bool], max_offset: Int, row: Int) -> Bool {
  opaque

  max(row - max_offset, 0) <= @first <= row <= @last <= min(row + max_offset, is_confirmed.size)
    and (every between in @first..@last { not is_confirmed[between] })
    and (@first == max(row - max_offset, 0) or is_confirmed[@first - 1])
    and (@last == min(row + max_offset, is_confirmed.size) or is_confirmed[@last])
}

spec fn marks(is_confirmed: [Bool], puzzle: Puzzle) -> Bool {
  is_sound(puzzle)
    and is_confirmed.size == puzzle.size()
    and every row, is_marked in is_confirmed { is_marked == puzzle.options.confirmed.has(row) }
}

proof fn window_is_for(window: Window, puzzle: Puzzle, is_confirmed: [Bool], row: Int) {
  require marks(is_confirmed, puzzle)
  require window.is_widest(is_confirmed, puzzle.options.max_offset, row)
  claim window.is_for(puzzle, row)

  prove every fixed in puzzle.options.confirmed { not (window.first <= fixed < window.last) } by {
    prove is_confirmed[fixed]
  }
}

// What moves_of gives for one next value. `fits` has each value's score in the row.
spec fn is_move(
  move: Gains,
  source: Int,
  row: Int,
  below: Window,
  is_confirmed: Bool,
  demand: Demand?,
  fits: [Int],
) -> Bool {
  now = if is_confirmed { 0 } else { fits.get(row) else 0 }
  gain = if source == row { 0 } else { (fits.get(source) else 0) - now }
  may_place = below.first <= source + 1 <= below.last and is_admitted(demand, source)
  may_empty = below.first <= source and is_admitted(demand, none)
  exact(move.placed) == (if may_place { some(gain) } else { none })
    and exact(move.left_empty) == (if may_empty { some(-now) } else { none })
}

// The layer has the gain of each step that's allowed in this row, before its charge.
spec fn Layer.has_moves(self, puzzle: Puzzle, row: Int) -> Bool {
  opaque

  0 <= row < puzzle.size()
    and @end() <= puzzle.size() + 1
    and (every next in 0..puzzle.size() + 1 {
      is_position(puzzle, row, next) == (@first <= next < @end())
    })
    and every next in @first..@end() { @has_move(puzzle, row, next) }
}

spec fn Layer.has_move(self, puzzle: Puzzle, row: Int, next: Int) -> Bool {
  pins = puzzle.options.pins
  now = puzzle.fit(row, row)
  may_place = is_position(puzzle, row + 1, next + 1) and pins_admit(pins, row, next)
  may_empty = is_position(puzzle, row + 1, next) and pins_admit(pins, row, none)
  @gain(next, false) == (if may_place { some(puzzle.fit(next, row) - now) } else { none })
    and @gain(next, true) == (if may_empty { some(-now) } else { none })
}

spec fn Layer.is_moves(
  self,
  row: Int,
  here: Window,
  below: Window,
  is_confirmed: Bool,
  demand: Demand?,
  fits: [Int],
) -> Bool {
  opaque

  @first == here.first and @end() == here.last + 1 and every at, move in @gains {
    is_move(move, @first + at, row, below, is_confirmed, demand, fits)
  }
}

proof fn moves_are_steps(
  moves: Layer,
  puzzle: Puzzle,
  row: Size,
  windows: [Window],
  is_confirmed: [Bool],
  demands: Map<Int, Demand>,
) {
  pins = puzzle.options.pins
  limit = puzzle.options.max_offset

  require marks(is_confirmed, puzzle), stands_for(demands, pins)
  require row < puzzle.size(), windows.size == puzzle.size() + 1
  require windows[row].is_widest(is_confirmed, limit, row),
    windows[row + 1].is_widest(is_confirmed, limit, row + 1)
  require moves.is_moves(
    row,
    windows[row],
    windows[row + 1],
    is_confirmed[row],
    demands.get(row),
    puzzle.scores[row],
  )

  claim moves.has_moves(puzzle, row)

  window_is_for(windows[row], puzzle, is_confirmed, row)
}

// The most that a row and those below it can gain if it gets this value, before its charge.
spec fn placing_gain(moves: Layer, below: Layer, value: Int) -> Int? {
  plus(moves.gain(value, false), below.gain(value + 1, false))
}

// The same for this value or any later one.
spec fn later_gain(moves: Layer, below: Layer, from: Int) -> Int? {
  opaque

  claim every value in from..moves.end() { is_at_most(placing_gain(moves, below, value), result) }
  claim result is none
    or any value in from..moves.end() { placing_gain(moves, below, value) == result }
  decreases max(moves.end() - from, 0)

  if from >= moves.end() { return none }
  best(later_gain(moves, below, from + 1), placing_gain(moves, below, from))
}

spec fn rest_gain(moves: Layer, below: Layer, cost: Int, next: Int, is_empty: Bool) -> Int? {
  placing = placing_gain(moves, below, next)
  emptying = plus(moves.gain(next, true), below.gain(next, true))
  if is_empty { return best(plus(placing, -cost), emptying) }
  best(best(placing, emptying), plus(later_gain(moves, below, next + 1), -cost))
}

spec fn is_rest(gains: Gains, moves: Layer, below: Layer, cost: Int, next: Int) -> Bool {
  opaque

  exact(gains.placed) == rest_gain(moves, below, cost, next, false)
    and exact(gains.left_empty) == rest_gain(moves, below, cost, next, true)
}

spec fn Layer.is_rests(self, moves: Layer, below: Layer, cost: Int) -> Bool {
  @first == moves.first
    and @end() == moves.end()
    and every at, gains in @gains { is_rest(gains, moves, below, cost, @first + at) }
}

proof fn rests_are_gains(
  above: Layer,
  moves: Layer,
  below: Layer,
  cost: Int,
  next: Int,
  is_empty: Bool,
) {
  require above.is_rests(moves, below, cost), moves.first <= next < moves.end()
  claim above.gain(next, is_empty) == rest_gain(moves, below, cost, next, is_empty)
}

// The most that the rows above can gain if they end by placing a value, and one of from..to is
// next.
spec fn earlier_gain(above: Layer, from: Int, to: Int) -> Int? {
  opaque

  claim every next in from..to { is_at_most(above.gain(next, false), result) }
  claim result is none or any next in from..to { above.gain(next, false) == result }
  decreases max(to - from, 0)

  if to <= from { return none }
  best(earlier_gain(above, from, to - 1), above.gain(to - 1, false))
}

// The most that the rows above can gain, less the charge for giving the next row this value.
spec fn entry_gain(moves: Layer, above: Layer, cost: Int, value: Int) -> Int? {
  gap = best(above.gain(value, true), earlier_gain(above, moves.first, value))
  best(above.gain(value, false), plus(gap, -cost))
}

spec fn lead_gain(moves: Layer, above: Layer, cost: Int, next: Int, is_empty: Bool) -> Int? {
  opaque

  if is_empty {
    plus(best(above.gain(next, false), above.gain(next, true)), moves.gain(next, true))
  } else {
    plus(entry_gain(moves, above, cost, next - 1), moves.gain(next - 1, false))
  }
}

spec fn Layer.is_leads(self, moves: Layer, above: Layer, cost: Int) -> Bool {
  @first == moves.first and @end() == moves.end() + 1 and every at, gains in @gains {
    exact(gains.placed) == lead_gain(moves, above, cost, @first + at, false)
      and exact(gains.left_empty) == lead_gain(moves, above, cost, @first + at, true)
  }
}

proof fn leads_are_gains(
  below: Layer,
  moves: Layer,
  above: Layer,
  cost: Int,
  next: Int,
  is_empty: Bool,
) {
  require below.is_leads(moves, above, cost)
  claim below.gain(next, is_empty) == lead_gain(moves, above, cost, next, is_empty)
}
