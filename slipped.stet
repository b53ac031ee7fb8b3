// Finds stretches where a column has shifted up or down against the others, and proposes the
// realignment that makes the rows consistent again.

pub module

import ./scoring
import ./search
import ./slips { find_slips }

pub type NonNegative = scoring.NonNegative
pub type Positive = scoring.Positive
pub type Options = scoring.Options
pub type Slip = slips.Slip
pub type Stretch = slips.Stretch

pub type Problem = no_such_row(Int)

Problem is Shown {
  fn text(self) -> Text {
    match self {
      :no_such_row(row) => "row {row} is confirmed, but the table has no such row"
    }
  }
}

// Which value belongs in which row. Rows count from 0, and a value is named by the row it's in now.
pub data Alignment {
  // From the top down. If there are none, nothing moves.
  slips: List<Slip>,
  // For each row, the value that it should get, or none if its cell is missing.
  sources: List<Size?>,
  // The rows that get no value, from the top down.
  missing: List<Size>,
  // The values that get no row, from the top down.
  extra: List<Size>,
}

// Aligns a column with its rows, wherever they're kept. score(source, row) says how well the value
// that's now in row `source` fits the rest of `row`. Higher is better, and 0 is no better than an
// empty cell.
pub fn align(row_count: Size, options: Options, score: pure fn(Size, Size) -> Int) -> Alignment
    fails Problem {
  var is_confirmed = List.filled(row_count, false)
  for row in options.confirmed {
    if not (0 <= row < row_count) { fail Problem.no_such_row(row) }
    is_confirmed[row] = true
  }

  sources = search.best_sources(is_confirmed, options, score)
  missing = empty_rows(sources)
  extra = unplaced_values(sources)
  found = find_slips(sources, options, score)
  for slip in found {
    // The search sees to this. The gains are worked out apart from it, so this checks its answer.
    if not slip.clears(options.margin) { panic("the search proposed a slip below the margin") }
  }

  Alignment { slips: found, sources, missing, extra }
}

fn empty_rows(sources: [Size?]) -> List<Size> {
  var rows = List<Size>()
  for row, source in sources {
    if source is none { rows.push(row) }
  }

  rows
}

fn unplaced_values(sources: [Size?]) -> List<Size> {
  var is_placed = List.filled(sources.size, false)
  for source in sources {
    if source is some(value) { is_placed[value] = true }
  }

  var values = List<Size>()
  for value in 0..sources.size {
    if not is_placed[value] { values.push(value) }
  }

  values
}
