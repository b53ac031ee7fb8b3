// Compares align with trying every possible repair of a small table. The model shares no code with
// the package.

import random
import slipped { Options, align }

type RowCount = Int where 0 <= it <= 6

// A value and the row that it's placed in.
data Pair { row: Int, source: Int }

// The score of the value from `source` in `row` is scores[row][source].
data Puzzle { scores: List<List<Int>>, options: Options }

// The numbers are small, so that ties and gains of exactly the margin are common.
fn random_puzzle(size: Size, seed: u64) -> Puzzle {
  var rng = random.new(seed)
  lowest = -4 * rng.below(3)
  scores = List.filled_by(size, _ => List.filled_by(size, _ => lowest + rng.below(8)))
  options = Options {
    max_offset: rng.below(7),
    change_cost: rng.below(3),
    margin: 1 + rng.below(3),
    confirmed: List<Int>.filled_by(size, row => row).filter(_ => rng.below(8) == 0),
  }

  Puzzle { scores, options }
}

// Every way to place some of the values in some of the rows, keeping their order.
fn all_placements(size: Size) -> List<List<Pair>> {
  var placements: List<List<Pair>> = [[]]
  for row in 0..size {
    for earlier in copy placements {
      for source in (earlier.last()?.source else -1) + 1..size {
        placements.push(earlier + [Pair { row, source }])
      }
    }
  }

  placements
}

fn Puzzle.allows(self, pairs: [Pair]) -> Bool {
  var last = Pair { row: -1, source: -1 }
  for pair in pairs + [Pair { row: @scores.size, source: @scores.size }] {
    // A gap skips rows or values, and not both.
    if min(pair.row - last.row, pair.source - last.source) != 1 { return false }
    if (pair.source - pair.row).abs() > @options.max_offset { return false }
    last = pair
  }

  @options.confirmed.all(row => pairs.has(Pair { row, source: row }))
}

data Worth { gain: Int, stretches: Int, unmoved_rows: Int }

fn Puzzle.worth(self, pairs: [Pair]) -> Worth {
  var gain = 0, stretches = 0, offset = 0
  for row, scores in @scores {
    after = pairs.first_where(pair => pair.row == row).map(pair => scores[pair.source])
    gain += (after else min(scores[row], 0)) - scores[row]
  }

  for pair in pairs {
    if pair.source - pair.row == offset { continue }
    offset = pair.source - pair.row
    gain -= @options.change_cost
    if offset != 0 { stretches += 1 }
  }

  Worth { gain, stretches, unmoved_rows: pairs.count(pair => pair.row == pair.source) }
}

fn Puzzle.rank(self, pairs: [Pair]) -> (Int, Int, Int) {
  worth = @worth(pairs)
  (worth.gain - worth.stretches * @options.margin, worth.stretches, worth.unmoved_rows)
}

fn pairs_of(sources: [Size?]) -> List<Pair> {
  var pairs = List<Pair>()
  for row, source in sources {
    if source is some(at) { pairs.push(Pair { row, source: at }) }
  }

  pairs
}

fn expect_best_repair(puzzle: Puzzle) {
  size = puzzle.scores.size
  found = align(size, puzzle.options, (source, row) => puzzle.scores[row][source])
  pairs = pairs_of(found.sources)
  expect puzzle.allows(pairs)

  allowed = all_placements(size).filter(other => puzzle.allows(other))
  expect allowed.all(other => puzzle.rank(other) <= puzzle.rank(pairs))

  // Each slip is a repair in its own right, and is worth what it says.
  for slip in found.slips {
    alone = pairs_of(List<Size?>.filled_by(size, row => {
      if slip.start <= row < slip.end { found.sources[row] } else { row }
    }))

    worth = puzzle.worth(alone)
    expect puzzle.allows(alone)
    expect worth.gain == slip.gain and worth.stretches == slip.stretches.size
    expect worth.gain >= puzzle.options.margin
  }

  expect found.slips.sum(slip => slip.gain) == puzzle.worth(pairs).gain
}

test "no repair of a small table is better" (size: RowCount, seed: u64) {
  expect_best_repair(random_puzzle(size, seed))
}

test "nor of any three rows whose values either fit or don't" {
  for bits in 0..1 << 9 {
    scores =
      List.filled_by(3, row => List.filled_by(3, source => 2 * ((bits >> (3 * row + source)) & 1)))
    for change_cost in 0..=2 {
      options = Options { max_offset: 2, change_cost, margin: 1 }
      expect_best_repair(Puzzle { scores, options })
    }
  }
}
