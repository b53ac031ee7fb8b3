// The search runs out of paths just at the topmost row whose pins can't be kept.

part of search

// Some path has dealt with the rows above this one.
spec fn Band.is_reached(self, row: Int) -> Bool {
  opaque

  any source in @start..@end + 1 {
    @bests(row, source).placed is not none or @bests(row, source).left_empty is not none
  }
}

// The band has no confirmed row, and the pins above it can be kept.
spec fn Band.is_open(self) -> Bool {
  @is_whole()
    and is_sound(@puzzle)
    and @puzzle.can_keep_above(@start)
    and every row in @puzzle.options.confirmed { not (@start <= row < @end) }
}

spec fn Band.explains(self, row: Int) -> Bool {
  opaque

  not @is_open() or @puzzle.is_impossible_pin(row)
}

// If the rows above kept their pins, so do they with the band.
spec fn Band.stays_pinned(self, above: [Size?], sources: [Size?]) -> Bool {
  if not (@is_open() and @puzzle.keeps_pins_above(above, @start)) { return true }
  @puzzle.keeps_pins_above(sources, @end) and @puzzle.can_keep_above(@end)
}

// If it isn't stuck with values left over below an empty row, a walk can be taken to the bottom.
proof fn walk_is_finished(puzzle: Puzzle, top: [Size?], walk: Walk, pinned_rows: Int) {
  row = top.size

  require is_sound(puzzle), walk_to(puzzle, top, row) == walk, is_position(puzzle, row, walk.next)
  require not (walk.is_empty and walk.next < row and is_edge(puzzle, row))
  require pinned_rows <= row, puzzle.keeps_pins_above(top, pinned_rows)

  claim puzzle.can_keep_above(pinned_rows)

  decreases puzzle.size() - row

  if row == puzzle.size() {
    whole_walk_is_orderly(puzzle, top, walk)
    return
  }

  choice: Int? = if is_edge(puzzle, row) {
    row
  } else if is_edge(puzzle, walk.next) {
    none
  } else {
    walk.next
  }

  if step(puzzle, walk, row, choice) is some(after) {
    step_extends(puzzle, top, walk, choice, after)
    walk_is_finished(puzzle, with_choice(top, choice), after, pinned_rows)
  }
}

proof fn no_pins_are_kept(puzzle: Puzzle, row: Int) {
  require is_sound(puzzle), row <= 0, every pin in puzzle.options.pins { pin.row >= row }
  claim puzzle.can_keep_above(row)

  walk_is_finished(puzzle, [], Walk {}, row)
}

// Some repair of the top rows keeps their pins, and stands where a path that ends like this does.
spec fn Band.is_walked(self, row: Int, source: Int, move: Move) -> Bool {
  opaque

  any walk: Walk {
    is_reachable(@puzzle, row, walk) and @matches(walk, row, source, move)
  }
}

spec fn Band.matches(self, walk: Walk, row: Int, source: Int, move: Move) -> Bool {
  @has(row, walk.next)
    and walk.is_empty == (move is :leave_empty)
    and if move is :set_aside { walk.next < source } else { walk.next == source }
}

proof fn start_is_walked(band: Band) {
  puzzle = band.puzzle

  require band.is_open()

  claim band.is_walked(band.start, band.start, :place)

  prove every rival: List<Size?> {
    if puzzle.is_orderly(rival) and puzzle.keeps_pins_above(rival, band.start) {
      band.is_walked(band.start, band.start, :place)
    }
  } by {
    orderly_walks(puzzle, rival, band.start)
    walk_ignores_lower_rows(puzzle, rival[..band.start], rival, band.start)
  }
}

proof fn move_is_walked(band: Band, row: Int, source: Int, last: Move, move: Move) {
  puzzle = band.puzzle
  choice = if move is :place { some(source) } else { none }
  next = if move is :place { source + 1 } else { source }

  require band.is_open(), band.is_walked(row, source, last), band.admits(row, choice)
  require band.has(row, source), band.has(row + 1, next)
  require move is :place or (move is :leave_empty and last is not :set_aside)

  claim band.is_walked(row + 1, next, move)

  prove every walk: Walk {
    if is_reachable(puzzle, row, walk) and band.matches(walk, row, source, last) {
      band.is_walked(row + 1, next, move)
    }
  } by {
    if step(puzzle, walk, row, choice) is some(after) {
      step_reaches(puzzle, row, walk, choice, after)
    }
  }
}

proof fn path_is_walked(band: Band, row: Int, source: Int, move: Move) {
  require band.is_open(), band.bests(row, source).ending_in(move) is not none
  claim band.is_walked(row, source, move)
  decreases max(row + source - 2 * band.start, 0)

  if row == band.start and source == band.start {
    start_is_walked(band)
    return
  }

  last_row = if move is :set_aside { row } else { row - 1 }
  last_source = if move is :leave_empty { source } else { source - 1 }
  earlier = band.bests(last_row, last_source)
  last: Move = if earlier.placed is not none {
    :place
  } else if move is not :place {
    move
  } else if earlier.left_empty is not none {
    :leave_empty
  } else {
    :set_aside
  }

  path_is_walked(band, last_row, last_source, last)
  if move is not :set_aside { move_is_walked(band, last_row, last_source, last, move) }
}

proof fn path_can_be_kept(band: Band, row: Int, source: Int, move: Move) {
  puzzle = band.puzzle

  require band.is_open(), band.bests(row, source).ending_in(move) is not none
  require row < band.end or source == band.end

  claim puzzle.can_keep_above(row)

  path_is_walked(band, row, source, move)
  prove every walk: Walk {
    if is_reachable(puzzle, row, walk) and band.matches(walk, row, source, move) {
      puzzle.can_keep_above(row)
    }
  } by {
    prove every top: List<Size?> {
      if top.size == row and leads_to(puzzle, top, walk) { puzzle.can_keep_above(row) }
    } by {
      walk_is_finished(puzzle, top, walk, row)
    }
  }
}

proof fn reached_can_be_kept(band: Band, row: Int) {
  require band.is_open(), band.is_reached(row), row < band.end
  claim band.puzzle.can_keep_above(row)

  prove every source in band.start..band.end + 1 {
    if band.bests(row, source).placed is not none
        or band.bests(row, source).left_empty is not none {
      band.puzzle.can_keep_above(row)
    }
  } by {
    path_can_be_kept(
      band,
      row,
      source,
      if band.bests(row, source).placed is none { :leave_empty } else { :place },
    )
  }
}

proof fn kept_is_reached(band: Band, row: Int) {
  puzzle = band.puzzle

  require band.is_whole(), band.start <= row <= band.end, puzzle.can_keep_above(row)

  claim band.is_reached(row) and (row < band.end or band.best_entry(row, row) is not none)

  prove every rival: List<Size?> {
    if puzzle.is_orderly(rival) and puzzle.keeps_pins_above(rival, row) {
      band.is_reached(row) and (row < band.end or band.best_entry(row, row) is not none)
    }
  } by {
    rival_is_bounded(band, rival, row)
    if row == band.end { entry_is_bounded(band, rival, row, row) }
  }
}

proof fn start_is_reached(band: Band) {
  require band.start <= band.end
  claim band.is_reached(band.start)
}

proof fn free_row_is_passed(band: Band, row: Size) {
  require band.start <= row < band.end, band.is_reached(row), band.demands.get(row) is none
  claim band.is_reached(row + 1)

  prove every source in band.start..band.end + 1 {
    if band.bests(row, source).placed is not none
        or band.bests(row, source).left_empty is not none {
      band.is_reached(row + 1)
    }
  } by {
    moves_from(band, row, source)
  }
}

proof fn pinned_row_is_passed(band: Band, below: [Paths], row: Int) {
  require band.start <= row < band.end, band.is_reached(row)
  require below.size == 2 * band.reach() + 1, band.has_arrivals(below, row + 1)
  require every at, paths in below {
    paths.set_aside is none
      and (band.has(row + 1, row + 1 + at - band.reach()) or paths == Paths {})
  }

  claim if every paths in below { paths == Paths {} } {
    band.explains(row)
  } else {
    band.is_reached(row + 1)
  }

  if below.find_where(paths => paths != Paths {}) is some(at) { return }

  if not band.is_open() { return }

  reached_can_be_kept(band, row)
  if band.puzzle.can_keep_above(row + 1) { kept_is_reached(band, row + 1) }
}

proof fn dead_end_is_explained(band: Band) {
  require band.start < band.end, band.is_reached(band.end - 1)
  require band.best_entry(band.end, band.end) is none
  claim band.explains(band.end - 1)

  if not band.is_open() { return }
  reached_can_be_kept(band, band.end - 1)
  if band.puzzle.can_keep_above(band.end) { kept_is_reached(band, band.end) }
}

proof fn path_is_pinned(band: Band, grid: Grid, above: [Size?], sources: [Size?]) {
  require band.is_explored(grid), above.size == band.start, sources.size == band.end
  require above.is_prefix_of(sources), band.admits_above(sources, band.end)
  claim band.stays_pinned(above, sources)

  if not band.is_open() { return }
  path_can_be_kept(band, band.end, band.end, grid.last_move)
  prove every row in band.start..band.end {
    pins_admit(band.puzzle.options.pins, row, source_at(sources, row))
  }
}

proof fn confirmed_row_is_pinned(puzzle: Puzzle, demands: Map<Int, Demand>, row: Size) {
  require stands_for(demands, puzzle.options.pins), puzzle.options.confirmed.has(row)
  require puzzle.can_keep_above(row)
  claim if is_admitted(demands.get(row), row) {
    pins_admit(puzzle.options.pins, row, row) and puzzle.can_keep_above(row + 1)
  } else {
    puzzle.is_impossible_pin(row)
  }
}

// The topmost pin that's above the table, or the topmost below it once all the rest are kept.
proof fn stray_pin_is_impossible(puzzle: Puzzle, row: Int) {
  pins = puzzle.options.pins

  require is_sound(puzzle), any pin in pins { pin.row == row }
  require if row < 0 {
    every pin in pins { pin.row >= row }
  } else {
    row >= puzzle.size()
      and puzzle.can_keep_above(puzzle.size())
      and every pin in pins { not (puzzle.size() <= pin.row < row) }
  }

  claim puzzle.is_impossible_pin(row)

  if row < 0 { no_pins_are_kept(puzzle, row) }
}
