// Without pins, align gives the repair that the model ranks highest.

import random
import slipped { Alignment, Options, Slip }
import ./drawing { RowCount, damaged_puzzle, random_puzzle, repeating_puzzle }
import ./repairs { Puzzle, pairs_of, small_size }

// ---- What's expected ----

fn Puzzle.expect_none_better(self, found: Alignment) {
  pairs = pairs_of(found.sources)
  expect @allows(pairs)
  expect @rank(pairs) == @best_rank(@options.margin)

  if @scores.size <= small_size { expect @allowed().all(other => @rank(other) <= @rank(pairs)) }
}

fn is_beside(row: Int, slips: [Slip]) -> Bool {
  slips.any(slip => row == slip.start - 1 or row == slip.end)
}

fn expect_best_repair(puzzle: Puzzle) {
  size = puzzle.scores.size
  options = puzzle.options

  // At the lowest margin, no repair at all is better.
  lenient = Puzzle { ..puzzle, options: Options { ..options, margin: 1 } }
  draft = lenient.aligned()
  lenient.expect_none_better(draft)

  // At any other, none is better that stops where a slip that gains the margin stops in both.
  found = puzzle.aligned()
  pairs = pairs_of(found.sources)
  clear = draft.slips.filter(slip => slip.gain >= options.margin * slip.stretches.size)
  fences = List<Int>
    .filled_by(size, row => row)
    .filter(row => is_beside(row, clear) and is_beside(row, found.slips))
  fenced = Options { ..options, confirmed: options.confirmed + fences }
  Puzzle { ..puzzle, options: fenced }.expect_none_better(found)

  // A slip of one stretch that gains the margin neither runs on nor is cut short.
  for slip in clear.filter(slip => slip.stretches.size == 1) {
    expect found.slips.any(other => other.start == slip.start and other.end == slip.end)
  }

  placed = pairs.filter(pair => not options.confirmed.has(pair.row))
  misfits = placed.filter(pair => puzzle.scores[pair.row][pair.source] == 0)
  expect found.misfits.map(row => Int(row)) == misfits.map(pair => pair.row)

  // Each slip is a repair in its own right, and is worth what it says.
  for slip in found.slips {
    alone = pairs_of(List<Size?>.filled_by(size, row => {
      if slip.start <= row < slip.end { found.sources[row] } else { row }
    }))

    worth = puzzle.worth(alone)
    expect puzzle.allows(alone)
    expect worth.gain == slip.gain and worth.stretches == slip.stretches.size
    expect worth.gain >= puzzle.options.margin
  }

  expect found.slips.sum(slip => slip.gain) == puzzle.worth(pairs).gain
}

// A puzzle that's refused is tried again without the scores that it's refused for.
fn expect_right_answer(puzzle: Puzzle) {
  if puzzle.negatives().first() is some(pair) {
    expect puzzle.aligned() fails :negative_score(pair.row, pair.source)
  }

  expect_best_repair(puzzle.stopped_at_zero())
}

// ---- The tests ----

test "no repair of a small table is better" (size: RowCount, seed: u64) {
  expect_right_answer(random_puzzle(size, seed))
}

test "nor of any three rows whose values either fit or don't" {
  for bits in 0..1 << 9 {
    scores =
      List.filled_by(3, row => List.filled_by(3, source => 2 * ((bits >> (3 * row + source)) & 1)))
    for change_cost in 0..=2 {
      options = Options { max_offset: 2, change_cost, margin: 1 }
      expect_best_repair(Puzzle { scores, options })
    }
  }
}

test "nor of a long column with repeated values, negative scores and confirmed rows" (seed: u64) {
  expect_right_answer(damaged_puzzle(80, seed))
}

test "most of those columns are worth repairing, so that isn't an empty test" {
  puzzles = List.filled_by(20, seed => damaged_puzzle(80, u64(seed)).stopped_at_zero())
  expect puzzles.count(
    puzzle => puzzle.best_rank(puzzle.options.margin) is some(rank) and rank.1 > 1
  ) > 10
}

test "no repair of a long table whose scores are all noise is better" (seed: u64) {
  expect_right_answer(random_puzzle(40, seed))
}

test "nor of one whose damage repeats" (seed: u64) { expect_best_repair(repeating_puzzle(seed)) }

test "a few scores below 0 are refused just if they matter, wherever they are" (seed: u64) {
  var rng = random.new(seed)
  size = 1 + rng.below(10)
  var scores = List.filled(size, List.filled(size, 1))
  for _ in 0..1 + rng.below(4) { scores[rng.below(size)][rng.below(size)] = -1 }
  expect_right_answer(Puzzle { ..random_puzzle(size, seed), scores })
}
