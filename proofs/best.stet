// Every repair that's allowed is some path through each band, so none is worth more than the best.

part of search

// A row that keeps its value in every repair, so that a band can lie beside it.
spec fn is_edge(puzzle: Puzzle, row: Int) -> Bool {
  row == -1
    or row == puzzle.size()
    or (0 <= row < puzzle.size() and puzzle.options.confirmed.has(row))
}

spec fn Band.is_whole(self) -> Bool {
  0 <= @start <= @end <= @puzzle.size()
    and is_edge(@puzzle, @start - 1)
    and is_edge(@puzzle, @end)
    and @end <= Size.largest()
    and stands_for(@demands, @puzzle.options.pins)
}

// The band's rows above this one keep their pins.
spec fn Band.admits_above(self, sources: [Size?], row: Int) -> Bool {
  every above in @start..row { @admits(above, source_at(sources, above)) }
}

proof fn rival_is_admitted(band: Band, rival: [Size?], row: Int) {
  require band.is_whole(), band.start <= row <= band.end, band.puzzle.keeps_pins_above(rival, row)
  claim band.admits_above(rival, row)
}

// The best that a path can be worth as it starts to give this row this value.
spec fn Band.best_entry(self, row: Int, source: Int) -> Worth? {
  @bests(row, source).best_before(:place, @puzzle.change_worth(source, row))
}

proof fn rival_stays_in_band(band: Band, rival: [Size?], row: Int) {
  require band.is_whole(), band.puzzle.is_orderly(rival), band.start <= row <= band.end
  claim band.has(row, next_value(rival, row))
  claim if source_at(rival, row) is some(value) {
    band.has(row, value) and (row == band.end or value < band.end)
  }

  claim source_at(rival, band.start - 1) == band.start - 1
    and source_at(rival, band.end) == band.end

  next_value_keeps_up(band.puzzle, rival, row)
}

proof fn setting_aside_is_free(band: Band, row: Int, from: Int, to: Int) {
  require band.has(row, from), band.has(row, to), from < to
  claim is_at_most(band.bests(row, from).placed, band.bests(row, to).set_aside)
  decreases to - from

  if from < to - 1 { setting_aside_is_free(band, row, from, to - 1) }
}

// The rival's rows above this one are worth no more than the best path that ends as they do.
spec fn Band.bounds(self, rival: [Size?], row: Int) -> Bool {
  require 0 <= row <= rival.size

  bests = @bests(row, next_value(rival, row))
  best = if source_at(rival, row - 1) is none { bests.left_empty } else { bests.placed }
  is_at_most(@puzzle.worth(rival, row), added(best, @puzzle.worth(rival, @start)))
}

proof fn entry_is_bounded(band: Band, rival: [Size?], row: Int, value: Int) {
  puzzle = band.puzzle

  require band.is_whole(), puzzle.is_orderly(rival), band.start <= row <= band.end
  require band.bounds(rival, row), source_at(rival, row) == value

  claim is_at_most(
    puzzle.worth(rival, row).plus(puzzle.entry_worth(rival, row)),
    added(band.best_entry(row, value), puzzle.worth(rival, band.start)),
  )

  rival_stays_in_band(band, rival, row)
  if next_value(rival, row) < value {
    setting_aside_is_free(band, row, next_value(rival, row), value)
  }
}

proof fn rival_is_bounded(band: Band, rival: [Size?], row: Int) {
  require band.is_whole(), band.puzzle.is_orderly(rival), band.start <= row <= band.end
  require band.admits_above(rival, row)
  claim band.bounds(rival, row)
  decreases row - band.start

  rival_stays_in_band(band, rival, row)
  if row == band.start { return }

  rival_is_bounded(band, rival, row - 1)
  if rival[row - 1] is some(value) { entry_is_bounded(band, rival, row - 1, value) }
}

proof fn worth_ignores_lower_rows(puzzle: Puzzle, first: [Size?], second: [Size?], end: Int) {
  require 0 <= end <= first.size,
    end <= second.size,
    every row in 0..end { first[row] == second[row] }
  claim puzzle.worth(first, end) == puzzle.worth(second, end)
  decreases end

  if end > 0 { worth_ignores_lower_rows(puzzle, first, second, end - 1) }
}

proof fn nothing_is_best(puzzle: Puzzle, sources: [Size?]) {
  require sources.is_empty()
  claim puzzle.is_best(sources)
}

// The band's rows and the change back are worth as much as any path through it.
spec fn Band.is_solved(self, sources: [Size?]) -> Bool {
  added(@best_entry(@end, @end), @puzzle.worth(sources, @start))
    == @puzzle.worth(sources, @end).plus(@puzzle.entry_worth(sources, @end))
}

proof fn band_beats_rival(band: Band, sources: [Size?], rival: [Size?]) {
  puzzle = band.puzzle

  require band.is_whole(), puzzle.allows(rival), band.is_solved(sources)
  require sources.size == min(band.end + 1, puzzle.size()), source_at(sources, band.end) == band.end
  require puzzle.worth(rival, band.start).is_at_most(puzzle.worth(sources, band.start))

  claim puzzle.worth(rival, sources.size).is_at_most(puzzle.worth(sources, sources.size))

  rival_is_admitted(band, rival, band.end)
  rival_is_bounded(band, rival, band.end)
  entry_is_bounded(band, rival, band.end, band.end)
}

// The best repair of the rows above a band, and then of the band, is the best of both together.
proof fn solved_band_is_best(band: Band, above: [Size?], sources: [Size?]) {
  puzzle = band.puzzle
  closed = if band.end < puzzle.size() { sources + [band.end] } else { sources }

  require band.is_whole(),
    above.size == band.start,
    sources.size == band.end,
    band.end <= Size.largest()
  require above.is_prefix_of(sources), puzzle.is_best(above), band.is_solved(sources)

  claim puzzle.is_best(closed)

  worth_ignores_lower_rows(puzzle, above, closed, band.start)
  worth_ignores_lower_rows(puzzle, sources, closed, band.start)
  worth_ignores_lower_rows(puzzle, sources, closed, band.end)
  prove every rival: List<Size?> {
    if puzzle.allows(rival) {
      puzzle.worth(rival, closed.size).is_at_most(puzzle.worth(closed, closed.size))
    }
  } by {
    band_beats_rival(band, closed, rival)
  }
}

// If the rows above had the best repair, so do they with the band and the confirmed row below it.
spec fn Band.stays_best(self, above: [Size?], sources: [Size?]) -> Bool {
  require @end <= Size.largest()

  if not (@is_whole() and @puzzle.is_best(above)) { return true }
  @puzzle.is_best(if @end < @puzzle.size() { sources + [@end] } else { sources })
}

proof fn empty_band_is_best(band: Band, sources: [Size?]) {
  require band.start == sources.size == band.end, band.end <= Size.largest(), is_settled(sources)
  claim band.stays_best(sources, sources)

  if not (band.is_whole() and band.puzzle.is_best(sources)) { return }

  // A band with no rows is already solved.
  solved_band_is_best(band, sources, sources)
}

proof fn path_is_best(band: Band, grid: Grid, above: [Size?], sources: [Size?]) {
  require band.is_explored(grid), band.end <= Size.largest()
  require above.size == band.start, sources.size == band.end, is_settled(above)
  require sources == above + grid.path(band.start, band.end, band.end, grid.last_move)
  claim band.stays_best(above, sources)

  if not (band.is_whole() and band.puzzle.is_best(above)) { return }
  path_is_worth(band, grid, sources, band.end, band.end, grid.last_move)
  solved_band_is_best(band, above, sources)
}
