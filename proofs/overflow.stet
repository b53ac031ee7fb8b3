// A row adds one Int to a path's score, and charges it at most two, so no sum overflows.

part of search

spec fn has_int_scores(puzzle: Puzzle) -> Bool {
  opaque

  every row in 0..puzzle.size() {
    every source in 0..puzzle.size() {
      Int.min_value() <= puzzle.fit(source, row) <= Int.max_value()
    }
  }
}

spec fn is_within(worth: Worth?, rows: Int) -> Bool {
  found = worth else return true
  -rows * (1 << 65) <= found.score <= rows * (1 << 65)
    and 0 <= found.stretches <= rows
    and 0 <= found.disturbed_rows <= rows
}

spec fn Bests.is_within(self, rows: Int) -> Bool {
  is_within(@placed, rows) and is_within(@left_empty, rows) and is_within(@set_aside, rows)
}

spec fn Paths.is_small(self) -> Bool { @bests().is_within(Size.largest()) }

// One more row can be added to this.
spec fn has_room(merit: Merit?) -> Bool { is_within(worth_of(merit), Size.largest() + 1) }

proof fn bests_are_within(band: Band, row: Int, source: Int) {
  require has_int_scores(band.puzzle), 0 <= band.start, band.end <= band.puzzle.size()
  claim band.bests(row, source).is_within(row - band.start)
  decreases max(row + source - 2 * band.start + 1, 0)

  unfold band.bests(row, source) 1
  if not band.has(row, source) { return }
  bests_are_within(band, row - 1, source - 1)
  bests_are_within(band, row - 1, source)
  bests_are_within(band, row, source - 1)
}

proof fn paths_are_small(band: Band, paths: Paths, row: Int, source: Int) {
  require has_int_scores(band.puzzle), 0 <= band.start, band.end <= band.puzzle.size()
  require row - band.start <= Size.largest()
  require paths.bests() == band.bests(row, source)
  claim paths.is_small()

  bests_are_within(band, row, source)
}
