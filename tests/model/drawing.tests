// Draws the tables on which align is compared with the models.

import random
import slipped { Options, Pin }
import ../../test/pages { column_of, narrow, wide }
import ../noise { noisy_column }
import ./repairs { Puzzle, small_size }

pub type RowCount = Int where 0 <= it <= small_size

// The numbers are small, so that ties and gains of exactly the margin are common.
pub fn random_puzzle(size: Size, seed: u64) -> Puzzle {
  var rng = random.new(seed)
  lowest = -4 * rng.below(3)
  scores = List.filled_by(size, _ => List.filled_by(size, _ => lowest + rng.below(8)))
  options = Options {
    max_offset: rng.below(7),
    change_cost: rng.below(3),
    margin: 1 + rng.below(3),
    confirmed: List<Int>.filled_by(size, row => row).filter(_ => rng.below(8) == 0),
  }

  Puzzle { scores, options }
}

// A column of a few values that repeat, with cells deleted, inserted and mistyped. Some of its
// slips add up to more than max_offset, and some run into a confirmed row.
pub fn damaged_puzzle(size: Size, seed: u64) -> Puzzle {
  var rng = random.new(seed)
  kinds = 2 + rng.below(8)
  wanted = List.filled_by(size, _ => rng.below(kinds))

  var column = copy wanted
  for _ in 0..size / 10 {
    at = rng.below(column.size)
    match rng.below(3) {
      0 => column.remove_range(at, min(at + 1 + rng.below(3), column.size))
      1 => column.insert(at, rng.below(kinds))
      else => column[at] = rng.below(kinds)
    }
  }

  // With some draws, even a value that fits scores below 0.
  fit = rng.below(6) - 1
  misfit = fit - 1 - rng.below(6)
  scores = wanted.map(value => List.filled_by(size, source => {
    if column.get(source) == value { fit } else { misfit }
  }))

  options = Options {
    max_offset: 1 + rng.below(6),
    change_cost: rng.below(5),
    margin: 1 + rng.below(5),
    confirmed: List<Int>.filled_by(rng.below(5), _ => rng.below(size)),
  }

  Puzzle { scores, options }
}

// Pages that are all damaged in the same way, so that each fence that falls topples the next. They
// may be upside down, and have other slips and confirmed rows before, after and among them.
pub fn repeating_puzzle(seed: u64) -> Puzzle {
  var rng = random.new(seed)
  pattern = if rng.below(2) == 0 { wide } else { narrow }
  others: List<Text> = ["", "", "ab", "acdeXfg", "aXbcdXefghl", "acdeghijXXk", pattern.page]
  var pages = List.filled(11 + rng.below(3), pattern.page)
  for at in [pages.size, rng.below(2), 0] { pages.insert(at, others[rng.below(others.size)]) }

  var column = column_of(pages)
  size = column.size
  if rng.below(2) == 0 { column = column.reversed().map(row => size - 1 - row) }
  confirmed = List<Int>.filled_by(rng.below(2), _ => rng.below(size))
  Puzzle { scores: scores_of(column), options: Options { ..pattern.options, confirmed } }
}

// Short stretches, which a pin can split or join, are what make this hard.
pub fn jittery_puzzle(seed: u64) -> Puzzle {
  var rng = random.new(seed)
  scores = scores_of(noisy_column(200, 4, edit rng))
  options = Options { max_offset: 3, change_cost: 1 + rng.below(9), margin: 5 + rng.below(30) }
  Puzzle { scores, options }
}

// Each value scores 10 in the row that the column names for it.
fn scores_of(column: [Int]) -> List<List<Int>> {
  List.filled_by(column.size, row => column.map(value => if value == row { 10 } else { 0 }))
}

// Adds pins that are near their own rows, so that they can often be kept. A few are off the table.
pub fn with_drawn_pins(puzzle: Puzzle, most: Size, seed: u64) -> Puzzle {
  var rng = random.new(seed +% 1)
  size = puzzle.scores.size
  pins = List.filled_by(rng.below(most + 1), _ => {
    row = if rng.below(20) == 0 { rng.below(size + 4) - 2 } else { rng.below(max(size, 1)) }

    Pin { row, source: if rng.below(4) == 0 { none } else { row + rng.below(3) - rng.below(3) } }
  })

  puzzle.stopped_at_zero().with_pins(pins)
}
