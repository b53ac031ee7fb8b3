// With pins, align gives a repair that the model may choose, or names the pin that it does.

import random
import slipped { Alignment, Options, Pin }
import ./drawing { RowCount, damaged_puzzle, jittery_puzzle, random_puzzle, with_drawn_pins }
import ./repairs { Pair, Puzzle, pairs_of, small_size, value_in }

// ---- The model ----

// The topmost pinned row whose pins can't be kept along with those above it.
fn Puzzle.impossible_row(self) -> Int? {
  rows = @options.pins.map(pin => pin.row)
  rows
    .filter(row => @with_pins(@options.pins.filter(pin => pin.row <= row)).highest_gain() is none)
    .min()
}

fn Puzzle.highest(self, repairs: [List<Pair>]) -> List<List<Pair>> {
  best = repairs.map(pairs => @rank(pairs)).max()
  repairs.filter(pairs => @rank(pairs) == best)
}

// Rows start..end, none of which keeps its value.
data Run { start: Int, end: Int, is_weak: Bool }

fn Puzzle.runs(self, pairs: [Pair]) -> List<Run> {
  rows = List<Int>.filled_by(@scores.size, row => row)
  var runs = List<Run>(), start = 0
  for end in rows.filter(row => value_in(pairs, row) == row) + [rows.size] {
    alone = pairs_of(rows.map(row => {
      if start <= row < end { value_in(pairs, row).map(value => Size(value)) } else { Size(row) }
    }))

    if start < end { runs.push(Run { start, end, is_weak: @rank(alone).0 < 0 }) }
    start = end + 1
  }

  runs
}

// The best repairs that leave these rows alone, apart from those rows that end up beside no slip.
fn Puzzle.best_within(self, allowed: [List<Pair>], fences: [Int]) -> List<List<Pair>> {
  inside = allowed.filter(pairs => fences.all(row => value_in(pairs, row) == row))
  var chosen = List<List<Pair>>()
  for pairs in @highest(inside) {
    needed = fences.filter(row => @runs(pairs).any(run => row == run.start - 1 or row == run.end))
    chosen.append(if needed == fences { [pairs] } else { @best_within(allowed, needed) })
  }

  chosen
}

// Every repair of a small table that may be chosen, however its ties are broken.
fn Puzzle.choosable(self) -> List<List<Pair>> {
  allowed = @allowed()
  lenient = Puzzle { ..self, options: Options { ..@options, margin: 1 } }
  lenient.highest(allowed).flat_map(draft => {
    ends = @runs(draft).filter(run => not run.is_weak).flat_map(run => [run.start - 1, run.end])
    @best_within(allowed, ends.filter(row => 0 <= row < @scores.size))
  })
}

// The topmost pinned row in the topmost slip that doesn't gain its margins.
fn Puzzle.weak_row(self, pairs: [Pair]) -> Int? {
  runs = @runs(pairs)
  weak = try runs.first_where(run => run.is_weak)
  rows = @options.pins.map(pin => pin.row).filter(row => weak.start <= row < weak.end)
  rows.min() else panic("a weak slip was chosen, and has no pin")
}

fn Puzzle.allows_unpinned_proposal(self) -> Bool {
  @allows(pairs_of(@with_pins([]).aligned().sources))
}

// Where a pin would be weak, the proposal without pins is given if it keeps them.
fn Puzzle.may_fall_back_on(self, pairs: [Pair]) -> Bool {
  @choosable().any(chosen => @weak_row(chosen) is not none)
    and pairs == pairs_of(@with_pins([]).aligned().sources)
}

// Returns the repair, or none if the call rightly fails.
fn Puzzle.expect_pins_kept(self) -> Alignment? {
  is_small = @scores.size <= small_size
  if @impossible_row() is some(row) {
    expect @aligned() fails :impossible_pin(row)
    expect not is_small or @allowed().is_empty()
    return none
  }

  found = @aligned() catch problem {
    :weak_pin(row) = problem else panic("{problem}")
    expect @options.pins.any(pin => pin.row == row and pin.source != row)
    expect not is_small or @choosable().any(pairs => @weak_row(pairs) == row)
    expect not @allows_unpinned_proposal()
    return none
  }

  pairs = pairs_of(found.sources)
  expect @allows(pairs) and @weak_row(pairs) is none
  expect not is_small or @choosable().has(pairs) or @may_fall_back_on(pairs)
  if @options.margin == 1 { expect @rank(pairs) == @best_rank(@options.margin) }
  found
}

// ---- The tests ----

test "a small table's repair is chosen from those that keep its pins, or the right pin is named" (
  size: RowCount,
  seed: u64,
) {
  _ = with_drawn_pins(random_puzzle(size, seed), 3, seed).expect_pins_kept()
}

test "so is a long one's" (seed: u64) {
  _ = with_drawn_pins(damaged_puzzle(40, seed), 4, seed).expect_pins_kept()
}

test "those pins are often kept, often impossible and often weak, so those aren't empty tests" {
  is_long = each(false, true)
  var kept = 0, impossible = 0, weak = 0
  for seed in u64(0)..200 {
    puzzle = if is_long {
      with_drawn_pins(damaged_puzzle(40, seed), 4, seed)
    } else {
      with_drawn_pins(random_puzzle(6, seed), 3, seed)
    }

    _ = puzzle.aligned() catch problem {
      if problem is :weak_pin(_) { weak += 1 } else { impossible += 1 }
      continue
    }

    if not puzzle.options.pins.is_empty() { kept += 1 }
  }

  expect min(kept, min(impossible, weak)) >= 10
}

test "any two pins on three rows are kept, or the right one is named" {
  sources: List<Int?> = [none, 0, 1, 2, 3]
  pins = sources.flat_map(source => List.filled_by(4, row => Pin { row, source }))
  scores: List<List<Int>> = [[0, 4, 0], [4, 0, 4], [0, 4, 1]]
  options = Options { max_offset: each(0, 1, 2), change_cost: 1, margin: 2 }
  for confirmed in List<List<Int>>.filled_by(4, row => if row < 3 { [row] } else { [] }) {
    puzzle = Puzzle { scores, options: Options { ..options, confirmed } }
    for first in pins {
      for second in pins { _ = puzzle.with_pins([first, second]).expect_pins_kept() }
    }
  }
}

test "pinning every row as it's proposed gives the same repair" (seed: u64) {
  puzzle = damaged_puzzle(80, seed).stopped_at_zero()
  found = puzzle.aligned()
  pins = List.filled_by(80, row => Pin { row, source: found.sources[row] })
  expect puzzle.with_pins(pins).aligned() == found
}

test "pinning any few rows as they're proposed is never refused" (seed: u64) {
  var rng = random.new(seed +% 1)
  puzzle = jittery_puzzle(seed)
  proposal = puzzle.aligned()
  for _ in 0..10 {
    rows = List<Int>.filled_by(1 + rng.below(30), _ => rng.below(200))
    pinned = puzzle.with_pins(rows.map(row => Pin { row, source: proposal.sources[row] }))
    found = pinned.aligned()
    expect pinned.allows(pairs_of(found.sources))
    expect found.slips.all(slip => slip.gain >= puzzle.options.margin * slip.stretches.size)
  }
}
