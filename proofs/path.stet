// The path that `trace_back` follows, and the repair that it stands for.

part of search

// A search can start below these rows, since the last of them keeps its value.
spec fn is_settled(sources: [Size?]) -> Bool {
  sources.is_empty() or sources[sources.size - 1] == sources.size - 1
}

// A position, and the move that led there.
spec data Step { row: Int, source: Int, move: Move }

// Here `start` is the first row that the grid is for.
spec fn Grid.cell(self, start: Int, row: Int, source: Int) -> Int {
  (row - start) * (2 * @reach + 1) + source - row + @reach
}

spec fn Grid.previous(self, start: Int, row: Int, source: Int, move: Move) -> Step {
  last_row = if move is :set_aside { row } else { row - 1 }
  last_source = if move is :leave_empty { source } else { source - 1 }
  trail = @trails.get(@cell(start, last_row, last_source)) else Trail {}
  last_move = match move {
    :place => trail.before_place
    :leave_empty => trail.before_leave_empty
    :set_aside => trail.before_set_aside
  }

  Step { row: last_row, source: last_source, move: last_move }
}

// From here the trails lead back to the start, without leaving the grid.
spec fn Grid.leads_back(self, start: Int, row: Int, source: Int, move: Move) -> Bool {
  opaque

  decreases max(row + source - 2 * start, 0)

  if row == start and source == start { return true }
  last = @previous(start, row, source, move)
  last.row >= start
    and last.source >= start
    and 0 <= @cell(start, last.row, last.source) < @trails.size
    and @leads_back(start, last.row, last.source, last.move)
}

// The sources of rows start..row, on the path that the trails lead back along.
spec fn Grid.path(self, start: Int, row: Int, source: Int, move: Move) -> List<Int?> {
  opaque

  decreases max(row + source - 2 * start + 2, 0)

  if row < start or source < start or (row == start and source == start) { return [] }
  last = @previous(start, row, source, move)
  above = @path(start, last.row, last.source, last.move)
  match move {
    :place => above + [source - 1]
    :leave_empty => above + [none]
    :set_aside => above
  }
}

// A path that exists comes from one that exists, by a move that's allowed.
proof fn step_back(band: Band, grid: Grid, row: Int, source: Int, move: Move) {
  last = grid.previous(band.start, row, source, move)
  earlier = band.bests(last.row, last.source)

  require band.is_explored(grid), row != band.start or source != band.start
  require band.bests(row, source).ending_in(move) is not none

  claim band.has(row, source) and band.has(last.row, last.source)
  claim earlier.ending_in(last.move) is not none
  claim move is :place or last.move is :place or last.move == move
  claim move is :set_aside or band.admits(last.row, if move is :place { last.source } else { none })
  claim band.bests(row, source).ending_in(move)
    == added(
      earlier.between(last.move, move, band.puzzle.change_worth(last.source, last.row)),
      match move {
        :place => band.puzzle.value_worth(last.source, last.row)
        :leave_empty => band.puzzle.value_worth(none, last.row)
        :set_aside => Worth {}
      },
    )

  prove band.cell(last.row, last.source) == grid.cell(band.start, last.row, last.source)
  prove band.is_trail(band.trail(grid.trails, last.row, last.source), last.row, last.source)
}

proof fn path_leads_back(band: Band, grid: Grid, row: Int, source: Int, move: Move) {
  require band.is_explored(grid), band.bests(row, source).ending_in(move) is not none
  claim grid.leads_back(band.start, row, source, move)
  decreases max(row + source - 2 * band.start, 0)

  if row == band.start and source == band.start { return }
  last = grid.previous(band.start, row, source, move)
  step_back(band, grid, row, source, move)
  path_leads_back(band, grid, last.row, last.source, last.move)
}

proof fn end_leads_back(band: Band, grid: Grid) {
  require band.start <= band.end, band.is_explored(grid)
  claim grid.leads_back(band.start, band.end, band.end, grid.last_move)

  path_leads_back(band, grid, band.end, band.end, grid.last_move)
}

spec fn Band.is_followed(
  self,
  grid: Grid,
  sources: [Size?],
  row: Int,
  source: Int,
  move: Move,
) -> Bool {
  path = grid.path(@start, row, source, move)
  0 <= @start <= row <= sources.size
    and (@start == 0 or sources[@start - 1] == @start - 1)
    and sources[@start..row] == path
}

// Each row on a path keeps within the limit and keeps its pins, and each gap is plain.
proof fn path_is_allowed(
  band: Band,
  grid: Grid,
  sources: [Size?],
  row: Int,
  source: Int,
  move: Move,
) {
  limit = band.puzzle.options.max_offset

  require band.is_explored(grid), band.is_followed(grid, sources, row, source, move)
  require band.bests(row, source).ending_in(move) is not none

  claim (move is :leave_empty) == (row > 0 and sources[row - 1] is none)
  claim move is :set_aside or carries_on(sources, source)
  claim every above in band.start..row {
    if sources[above] is some(value) {
      -limit <= value - above <= limit
        and (above == 0 or sources[above - 1] is not none or carries_on(sources, value))
    }
  }

  claim band.admits_above(sources, row)

  decreases max(row + source - 2 * band.start, 0)

  if row == band.start and source == band.start { return }

  last = grid.previous(band.start, row, source, move)
  step_back(band, grid, row, source, move)
  follows_back(band, grid, sources, row, source, move)
  path_is_allowed(band, grid, sources, last.row, last.source, last.move)
}

proof fn follows_back(band: Band, grid: Grid, sources: [Size?], row: Int, source: Int, move: Move) {
  last = grid.previous(band.start, row, source, move)

  require band.is_followed(grid, sources, row, source, move)
  require band.has(row, source), band.has(last.row, last.source)

  claim band.is_followed(grid, sources, last.row, last.source, last.move)
  claim if move is :place { sources[row - 1] == source - 1 }
  claim if move is :leave_empty { sources[row - 1] is none }
}

proof fn path_extends(band: Band, grid: Grid, above: [Size?], sources: [Size?]) {
  limit = band.puzzle.options.max_offset

  require band.is_explored(grid), above.size == band.start, sources.size == band.end
  require sources == above + grid.path(band.start, band.end, band.end, grid.last_move)
  require is_settled(above)

  claim if keeps_within(above, limit) and has_plain_gaps(above) {
    keeps_within(sources, limit) and has_plain_gaps(sources)
  }

  claim band.admits_above(sources, band.end)

  path_is_allowed(band, grid, sources, band.end, band.end, grid.last_move)
}

// The repair that a path stands for is worth what the search says.
proof fn path_is_worth(
  band: Band,
  grid: Grid,
  sources: [Size?],
  row: Int,
  source: Int,
  move: Move,
) {
  puzzle = band.puzzle
  above = source_at(sources, row - 1)

  require band.is_explored(grid), band.is_followed(grid, sources, row, source, move)
  require band.bests(row, source).ending_in(move) is not none

  claim match move {
    :place => above == source - 1
    :leave_empty => above is none
    :set_aside => above is some(value) and value < source - 1
  }

  claim added(band.bests(row, source).ending_in(move), puzzle.worth(sources, band.start))
    == puzzle.worth(sources, row)

  decreases max(row + source - 2 * band.start, 0)

  if row == band.start and source == band.start { return }

  last = grid.previous(band.start, row, source, move)
  step_back(band, grid, row, source, move)
  follows_back(band, grid, sources, row, source, move)
  path_is_worth(band, grid, sources, last.row, last.source, last.move)
}
