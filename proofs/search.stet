// What `explore` works out, as a recurrence. Here rows count from the top of the table.

part of search

// Rows start..end, which are searched by themselves.
spec data Band { puzzle: Puzzle, demands: Map<Int, Demand>, start: Int, end: Int }

spec fn Band.admits(self, row: Int, choice: Int?) -> Bool {
  not (0 <= row <= Size.largest()) or is_admitted(@demands.get(row), choice)
}

// A path that has just given the row this value is dropped, if that breaks a pin.
spec fn Band.kept(self, row: Int, choice: Int?, worth: Worth?) -> Worth? {
  if @admits(row, choice) { worth } else { none }
}

// Whether a path may be at this row with this as its next value.
spec fn Band.has(self, row: Int, source: Int) -> Bool {
  limit = @puzzle.options.max_offset
  @start <= row <= @end and @start <= source <= @end and -limit <= source - row <= limit
}

// What the best paths to one position are worth, by their last move.
spec data Bests { placed: Worth? = none, left_empty: Worth? = none, set_aside: Worth? = none }

spec fn Band.bests(self, row: Int, source: Int) -> Bests {
  opaque

  decreases max(row + source - 2 * @start + 1, 0)

  if not @has(row, source) { return Bests {} }
  if row == @start and source == @start { return Bests { placed: Worth {} } }
  Bests {
    placed: @kept(
      row - 1,
      source - 1,
      added(
        @bests(row - 1, source - 1).best_before(:place, @puzzle.change_worth(source - 1, row - 1)),
        @puzzle.value_worth(source - 1, row - 1),
      ),
    ),
    left_empty: @kept(
      row - 1,
      none,
      added(
        @bests(row - 1, source).best_before(:leave_empty, Worth {}),
        @puzzle.value_worth(none, row - 1),
      ),
    ),
    set_aside: @bests(row, source - 1).best_before(:set_aside, Worth {}),
  }
}

spec fn Bests.ending_in(self, last: Move) -> Worth? {
  match last {
    :place => @placed
    :leave_empty => @left_empty
    :set_aside => @set_aside
  }
}

// What a path that ends in `last` is worth as it starts on `next`, or none if it may not.
spec fn Bests.between(self, last: Move, next: Move, change: Worth) -> Worth? {
  if last is :place or last == next { return @ending_in(last) }
  if next is :place { added(@ending_in(last), change) } else { none }
}

spec fn Bests.best_before(self, next: Move, change: Worth) -> Worth? {
  gap = higher(@between(:leave_empty, next, change), @between(:set_aside, next, change))
  higher(@between(:place, next, change), gap)
}

spec fn added(worth: Worth?, more: Worth) -> Worth? {
  if worth is some(so_far) { so_far.plus(more) } else { none }
}

spec fn is_at_most(first: Worth?, second: Worth?) -> Bool {
  lower = first else return true
  second is some(upper) and lower.is_at_most(upper)
}

spec fn higher(first: Worth?, second: Worth?) -> Worth? {
  if is_at_most(second, first) { first } else { second }
}

// Whether a best path that goes on by `next` can end in `last`. Ties may go either way.
spec fn Bests.leads(self, last: Move, next: Move, change: Worth) -> Bool {
  @between(last, next, change) == @best_before(next, change)
}

// The code's values, in those terms.
spec fn worth_of(merit: Merit?) -> Worth? {
  found = merit else return none
  Worth { score: found.score, stretches: found.stretches, disturbed_rows: found.disturbed_rows }
}

spec fn Paths.bests(self) -> Bests {
  Bests {
    placed: worth_of(@placed),
    left_empty: worth_of(@left_empty),
    set_aside: worth_of(@set_aside),
  }
}

spec fn Charge.worth(self) -> Worth { Worth { score: -@cost, stretches: @stretches } }

spec fn Candidate.is_best(self, paths: Paths, next: Move, change: Worth) -> Bool {
  worth_of(@merit) == paths.bests().best_before(next, change)
    and paths.bests().leads(@last_move, next, change)
}

// For each move that stays in the band, the trail names the move before it on a best path.
spec fn Band.is_trail(self, trail: Trail, row: Int, source: Int) -> Bool {
  opaque
  bests = @bests(row, source)
  change = @puzzle.change_worth(source, row)
  (if @has(row + 1, source + 1) { bests.leads(trail.before_place, :place, change) })
    and (if @has(row + 1, source) {
      bests.leads(trail.before_leave_empty, :leave_empty, Worth {})
    })
    and (if @has(row, source + 1) { bests.leads(trail.before_set_aside, :set_aside, Worth {}) })
}

spec fn Band.reach(self) -> Int { min(@puzzle.options.max_offset, @end - @start) }

// Where a position's trail is kept.
spec fn Band.cell(self, row: Int, source: Int) -> Int {
  opaque
  (row - @start) * (2 * @reach() + 1) + source - row + @reach()
}

spec fn Band.trail(self, trails: [Trail], row: Int, source: Int) -> Trail {
  trails.get(@cell(row, source)) else Trail {}
}

// The trails are right for each position that comes before this one.
spec fn Band.has_trails(self, trails: [Trail], next_row: Int, next_source: Int) -> Bool {
  opaque
  every row in @start..next_row + 1 {
    every source in @start..@end + 1 {
      if @has(row, source) and (row < next_row or source < next_source) {
        @is_trail(@trail(trails, row, source), row, source)
      }
    }
  }
}

spec fn Band.is_explored(self, grid: Grid) -> Bool {
  grid.reach == @reach()
    and grid.trails.size == (@end - @start + 1) * (2 * @reach() + 1)
    and @has_trails(grid.trails, @end, @end)
    and @bests(@end, @end).leads(grid.last_move, :place, @puzzle.change_worth(@end, @end))
    and @bests(@end, @end).ending_in(grid.last_move) is not none
}

// The paths to a row are all known, but for those that end by setting a value aside.
spec fn Band.has_arrivals(self, paths: [Paths], row: Int) -> Bool {
  every at, found in paths {
    source = row + at - @reach()
    if @has(row, source) {
      worth_of(found.placed) == @bests(row, source).placed
        and worth_of(found.left_empty) == @bests(row, source).left_empty
    }
  }
}

// The paths to a row are known as far as they come from positions above it before next_source.
// Those that break a pin haven't been dropped yet.
spec fn Band.has_arrivals_before(self, paths: [Paths], row: Int, next_source: Int) -> Bool {
  opaque

  every at, found in paths {
    source = row + at - @reach()
    bests = @bests(row, source)
    found.set_aside is none
      and if @has(row, source) {
        @kept(row - 1, source - 1, worth_of(found.placed))
            == (if source - 1 < next_source { bests.placed } else { none })
          and @kept(row - 1, none, worth_of(found.left_empty))
            == (if source < next_source { bests.left_empty } else { none })
      } else {
        found == Paths {}
      }
  }
}

// The recurrence, as it's seen from the position that a move is made from.
proof fn moves_from(band: Band, row: Int, source: Int) {
  bests = band.bests(row, source)
  puzzle = band.puzzle

  require band.has(row, source)

  claim if band.has(row + 1, source + 1) {
    band.bests(row + 1, source + 1).placed == band.kept(
      row,
      source,
      added(
        bests.best_before(:place, puzzle.change_worth(source, row)),
        puzzle.value_worth(source, row),
      ),
    )
  }

  claim if band.has(row + 1, source) {
    band.bests(row + 1, source).left_empty == band.kept(
      row,
      none,
      added(bests.best_before(:leave_empty, Worth {}), puzzle.value_worth(none, row)),
    )
  }

  claim if band.has(row, source + 1) {
    band.bests(row, source + 1).set_aside == bests.best_before(:set_aside, Worth {})
  }
}

proof fn row_is_begun(band: Band, below: [Paths], row: Int) {
  first = max(band.start, row - band.reach())

  require band.start <= row < band.end, every paths in below { paths == Paths {} }

  claim band.has_arrivals_before(below, row + 1, first)
  claim band.bests(row, first).set_aside is none
}

proof fn arrivals_are_added(band: Band, before: [Paths], after: [Paths], row: Int, source: Int) {
  at = source - row + band.reach()

  require band.has(row, source), row < band.end, band.has_arrivals_before(before, row + 1, source)
  require after.size == before.size == 2 * band.reach() + 1
  require every i in 0..after.size {
    after[i].set_aside == before[i].set_aside
      and ((i == at and source < band.end) or after[i].placed == before[i].placed)
      and (i == at - 1 or after[i].left_empty == before[i].left_empty)
  }

  require if source < band.end {
    band.kept(row, source, worth_of(after[at].placed)) == band.bests(row + 1, source + 1).placed
  }

  require if at > 0 {
    band.kept(row, none, worth_of(after[at - 1].left_empty))
      == band.bests(row + 1, source).left_empty
  }

  claim band.has_arrivals_before(after, row + 1, source + 1)
}

// `after` has just the paths that the demand admits.
spec fn is_filtered(after: [Paths], before: [Paths], demand: Demand?, first_source: Int) -> Bool {
  after.size == before.size and every at, paths in after {
    paths.placed == (if is_admitted(demand, first_source + at) { before[at].placed } else { none })
      and paths.left_empty == (if is_admitted(demand, none) { before[at].left_empty } else { none })
      and paths.set_aside == before[at].set_aside
  }
}

proof fn row_is_finished(band: Band, unpinned: [Paths], below: [Paths], row: Size) {
  next_source = min(band.end, row + band.reach()) + 1

  require band.start <= row < band.end, band.has_arrivals_before(unpinned, row + 1, next_source)
  require is_filtered(below, unpinned, band.demands.get(row), row - band.reach())

  claim band.has_arrivals(below, row + 1)
  claim every paths in below { paths.set_aside is none }
  claim every at, paths in below {
    band.has(row + 1, row + 1 + at - band.reach()) or paths == Paths {}
  }
}

proof fn trail_is_added(band: Band, before: [Trail], after: [Trail], row: Int, source: Int) {
  at = band.cell(row, source)

  require band.has(row, source), band.has_trails(before, row, source)
  require after.size == before.size, 0 <= at < after.size
  require every i in 0..at { after[i] == before[i] }
  require band.is_trail(after[at], row, source)

  claim band.has_trails(after, row, source + 1)
}
