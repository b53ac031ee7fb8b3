// What it means for a repair to be the best one. Like rules.stet, this is only for claims.

import ./scoring { Options }

// A table as the search sees it. The value from `source` scores scores[row][source] in `row`.
pub spec data Puzzle { scores: List<List<Int>>, options: Options }

pub spec fn puzzle_of(
  row_count: Size,
  options: Options,
  score: pure fn(Size, Size) -> Int,
) -> Puzzle {
  rows = range_list(0, row_count)
  Puzzle { scores: rows.map(row => rows.map(source => score(source, row))), options }
}

pub spec fn Puzzle.size(self) -> Int { @scores.size }

pub spec fn Puzzle.fit(self, source: Int, row: Int) -> Int {
  if 0 <= row < @size() and 0 <= source < @scores[row].size { @scores[row][source] } else { 0 }
}

// The score is the rows' total, less the charges and a margin for each stretch.
pub spec data Worth { score: Int = 0, stretches: Int = 0, disturbed_rows: Int = 0 }

pub spec fn Worth.plus(self, other: Worth) -> Worth {
  Worth {
    score: @score + other.score,
    stretches: @stretches + other.stretches,
    disturbed_rows: @disturbed_rows + other.disturbed_rows,
  }
}

// A tie goes to more stretches, so that a gain of exactly the margin is enough, and then to fewer
// disturbed rows.
pub spec fn Worth.is_at_most(self, other: Worth) -> Bool {
  if @score != other.score { return @score < other.score }
  if @stretches != other.stretches { return @stretches < other.stretches }
  @disturbed_rows >= other.disturbed_rows
}

// What a row is worth with this value, or with none.
pub spec fn Puzzle.value_worth(self, source: Int?, row: Int) -> Worth {
  if source is some(value) {
    Worth { score: @fit(value, row), disturbed_rows: if value == row { 0 } else { 1 } }
  } else {
    Worth { score: min(@fit(row, row), 0), disturbed_rows: 1 }
  }
}

// What it's worth to change the offset, so that this row gets this value. That's free past the end.
pub spec fn Puzzle.change_worth(self, source: Int, row: Int) -> Worth {
  if row >= @size() { return Worth {} }
  if source == row { return Worth { score: -@options.change_cost } }
  Worth { score: -@options.change_cost - @options.margin, stretches: 1 }
}
