// Compares align with trying every possible repair of a small table, and with a plain search of a
// long one. The models share no code with the package.

import random
import slipped { Alignment, Options, Pin, Slip, Unsure, align }
import ../test/pages { column_of, narrow, wide }
import ./noise { noisy_column }

const small_size = 6

type RowCount = Int where 0 <= it <= small_size

// A value and the row that it's placed in.
data Pair { row: Int, source: Int }

// The score of the value from `source` in `row` is scores[row][source].
data Puzzle { scores: List<List<Int>>, options: Options }

// The numbers are small, so that ties and gains of exactly the margin are common.
fn random_puzzle(size: Size, seed: u64) -> Puzzle {
  var rng = random.new(seed)
  lowest = -4 * rng.below(3)
  scores = List.filled_by(size, _ => List.filled_by(size, _ => lowest + rng.below(8)))
  options = Options {
    max_offset: rng.below(7),
    change_cost: rng.below(3),
    margin: 1 + rng.below(3),
    confirmed: List<Int>.filled_by(size, row => row).filter(_ => rng.below(8) == 0),
  }

  Puzzle { scores, options }
}

// A column of a few values that repeat, with cells deleted, inserted and mistyped. Some of its
// slips add up to more than max_offset, and some run into a confirmed row.
fn damaged_puzzle(size: Size, seed: u64) -> Puzzle {
  var rng = random.new(seed)
  kinds = 2 + rng.below(8)
  wanted = List.filled_by(size, _ => rng.below(kinds))

  var column = copy wanted
  for _ in 0..size / 10 {
    at = rng.below(column.size)
    match rng.below(3) {
      0 => column.remove_range(at, min(at + 1 + rng.below(3), column.size))
      1 => column.insert(at, rng.below(kinds))
      else => column[at] = rng.below(kinds)
    }
  }

  // With some draws, even a value that fits scores below 0.
  fit = rng.below(6) - 1
  misfit = fit - 1 - rng.below(6)
  scores = wanted.map(value => List.filled_by(size, source => {
    if column.get(source) == value { fit } else { misfit }
  }))

  options = Options {
    max_offset: 1 + rng.below(6),
    change_cost: rng.below(5),
    margin: 1 + rng.below(5),
    confirmed: List<Int>.filled_by(rng.below(5), _ => rng.below(size)),
  }

  Puzzle { scores, options }
}

// Pages that are all damaged in the same way, so that each fence that falls topples the next. They
// may be upside down, and have other slips and confirmed rows before, after and among them.
fn repeating_puzzle(seed: u64) -> Puzzle {
  var rng = random.new(seed)
  pattern = if rng.below(2) == 0 { wide } else { narrow }
  others: List<Text> = ["", "", "ab", "acdeXfg", "aXbcdXefghl", "acdeghijXXk", pattern.page]
  var pages = List.filled(11 + rng.below(3), pattern.page)
  for at in [pages.size, rng.below(2), 0] { pages.insert(at, others[rng.below(others.size)]) }

  var column = column_of(pages)
  size = column.size
  if rng.below(2) == 0 { column = column.reversed().map(row => size - 1 - row) }
  confirmed = List<Int>.filled_by(rng.below(2), _ => rng.below(size))
  Puzzle { scores: scores_of(column), options: Options { ..pattern.options, confirmed } }
}

// Each value scores 10 in the row that the column names for it.
fn scores_of(column: [Int]) -> List<List<Int>> {
  List.filled_by(column.size, row => column.map(value => if value == row { 10 } else { 0 }))
}

// Every way to place some of the values in some of the rows, keeping their order.
fn all_placements(size: Size) -> List<List<Pair>> {
  var placements: List<List<Pair>> = [[]]
  for row in 0..size {
    for earlier in copy placements {
      for source in (earlier.last()?.source else -1) + 1..size {
        placements.push(earlier + [Pair { row, source }])
      }
    }
  }

  placements
}

fn Puzzle.allows(self, pairs: [Pair]) -> Bool {
  var last = Pair { row: -1, source: -1 }
  for pair in pairs + [Pair { row: @scores.size, source: @scores.size }] {
    // A gap skips rows or values, and not both.
    if min(pair.row - last.row, pair.source - last.source) != 1 { return false }
    if (pair.source - pair.row).abs() > @options.max_offset { return false }
    last = pair
  }

  @options.confirmed.all(row => pairs.has(Pair { row, source: row }))
    and @options.pins.all(
      pin => 0 <= pin.row < @scores.size and value_in(pairs, pin.row) == pin.source
    )
}

fn value_in(pairs: [Pair], row: Int) -> Int? { pairs.first_where(pair => pair.row == row)?.source }

data Worth { gain: Int, stretches: Int, unmoved_rows: Int }

fn Puzzle.worth(self, pairs: [Pair]) -> Worth {
  var gain = 0, stretches = 0, offset = 0
  for row, scores in @scores {
    after = pairs.first_where(pair => pair.row == row).map(pair => scores[pair.source])
    gain += (after else 0) - scores[row]
  }

  for pair in pairs {
    if pair.source - pair.row == offset { continue }
    offset = pair.source - pair.row
    gain -= @options.change_cost
    if offset != 0 { stretches += 1 }
  }

  Worth { gain, stretches, unmoved_rows: pairs.count(pair => pair.row == pair.source) }
}

fn Puzzle.rank(self, pairs: [Pair]) -> (Int, Int, Int) {
  worth = @worth(pairs)
  (worth.gain - worth.stretches * @options.margin, worth.stretches, worth.unmoved_rows)
}

fn pairs_of(sources: [Size?]) -> List<Pair> {
  var pairs = List<Pair>()
  for row, source in sources {
    if source is some(at) { pairs.push(Pair { row, source: at }) }
  }

  pairs
}

// The best rank of any repair, for a table that's too long to try them all. A repair is a chain of
// pairs, so the best chain to a pair is the best one to some earlier pair, and one more link.
// It's none if no repair is allowed.
fn Puzzle.best_rank(self, margin: Int) -> (Int, Int, Int)? {
  size = @scores.size
  if @options.pins.any(pin => not (0 <= pin.row < size)) { return none }

  var chains = Map<Pair, (Int, Int, Int)>.of_pairs([(Pair { row: -1, source: -1 }, (0, 0, 0))])
  for row in 0..=size {
    for source in 0..=size {
      if (source - row).abs() > @options.max_offset { continue }

      // The only pair outside the table is the one that ends every chain.
      if (row == size) != (source == size) { continue }

      pair = Pair { row, source }
      earlier = List.filled_by(source + 1, i => Pair { row: row - 1, source: i - 1 })
        + List.filled_by(row, i => Pair { row: i - 1, source: source - 1 })
      ranks = earlier.filter_map(last => @linked(try chains.get(last), last, pair, margin))
      if ranks.max() is some(best) { chains[pair] = best }
    }
  }

  chains.get(Pair { row: size, source: size })
}

// The rank of a chain that ends at `last`, once `pair` is added. It's none if that isn't allowed.
fn Puzzle.linked(
  self,
  rank: (Int, Int, Int),
  last: Pair,
  pair: Pair,
  margin: Int,
) -> (Int, Int, Int)? {
  for pin in @options.pins {
    if last.row < pin.row < pair.row and pin.source is not none { return none }
    if pin.row == pair.row and pin.source != pair.source { return none }
  }

  var net = rank.0
  for row in last.row + 1..pair.row {
    if @options.confirmed.has(row) { return none }
    net -= @scores[row][row]
  }

  if pair.row == @scores.size { return (net, rank.1, rank.2) }
  is_moved = pair.row != pair.source
  if is_moved and @options.confirmed.has(pair.row) { return none }

  is_change = pair.source - pair.row != last.source - last.row
  net += @scores[pair.row][pair.source] - @scores[pair.row][pair.row]
  if is_change { net -= @options.change_cost }
  if is_change and is_moved { net -= margin }
  (net, rank.1 + Int(is_change and is_moved), rank.2 + Int(not is_moved))
}

fn Puzzle.may_go(self, source: Int, row: Int) -> Bool {
  (source - row).abs() <= @options.max_offset
    and not @options.confirmed.any(fixed => source <= fixed <= row or row <= fixed <= source)
}

// Each value that scores below 0 in a row where it may go, in order of row and then of value.
fn Puzzle.negatives(self) -> List<Pair> {
  var pairs = List<Pair>()
  for row, scores in @scores {
    for source, score in scores {
      if score < 0 and @may_go(source, row) { pairs.push(Pair { row, source }) }
    }
  }

  pairs
}

// The scores that don't matter stay below 0.
fn Puzzle.stopped_at_zero(self) -> Puzzle {
  var scores = copy @scores
  for pair in @negatives() { scores[pair.row][pair.source] = 0 }
  Puzzle { scores, options: @options }
}

fn Puzzle.aligned(self) -> Alignment {
  align(@scores.size, @options, (source, row) => {
    if not @may_go(source, row) { panic("the value in row {source} may not go in row {row}") }
    @scores[row][source]
  })
}

fn Puzzle.expect_none_better(self, found: Alignment) {
  pairs = pairs_of(found.sources)
  expect @allows(pairs)
  expect @rank(pairs) == @best_rank(@options.margin)

  if @scores.size <= small_size {
    allowed = all_placements(@scores.size).filter(other => @allows(other))
    expect allowed.all(other => @rank(other) <= @rank(pairs))
  }
}

fn is_beside(row: Int, slips: [Slip]) -> Bool {
  slips.any(slip => row == slip.start - 1 or row == slip.end)
}

fn expect_best_repair(puzzle: Puzzle) {
  size = puzzle.scores.size
  options = puzzle.options

  // At the lowest margin, no repair at all is better.
  lenient = Puzzle { ..puzzle, options: Options { ..options, margin: 1 } }
  draft = lenient.aligned()
  lenient.expect_none_better(draft)

  // At any other, none is better that stops where a slip that gains the margin stops in both.
  found = puzzle.aligned()
  pairs = pairs_of(found.sources)
  clear = draft.slips.filter(slip => slip.gain >= options.margin * slip.stretches.size)
  fences = List<Int>
    .filled_by(size, row => row)
    .filter(row => is_beside(row, clear) and is_beside(row, found.slips))
  fenced = Options { ..options, confirmed: options.confirmed + fences }
  Puzzle { ..puzzle, options: fenced }.expect_none_better(found)

  // A slip of one stretch that gains the margin neither runs on nor is cut short.
  for slip in clear.filter(slip => slip.stretches.size == 1) {
    expect found.slips.any(other => other.start == slip.start and other.end == slip.end)
  }

  placed = pairs.filter(pair => not options.confirmed.has(pair.row))
  misfits = placed.filter(pair => puzzle.scores[pair.row][pair.source] == 0)
  expect found.misfits.map(row => Int(row)) == misfits.map(pair => pair.row)

  // Each slip is a repair in its own right, and is worth what it says.
  for slip in found.slips {
    alone = pairs_of(List<Size?>.filled_by(size, row => {
      if slip.start <= row < slip.end { found.sources[row] } else { row }
    }))

    worth = puzzle.worth(alone)
    expect puzzle.allows(alone)
    expect worth.gain == slip.gain and worth.stretches == slip.stretches.size
    expect worth.gain >= puzzle.options.margin
  }

  expect found.slips.sum(slip => slip.gain) == puzzle.worth(pairs).gain
}

// A puzzle that's refused is tried again without the scores that it's refused for.
fn expect_right_answer(puzzle: Puzzle) {
  if puzzle.negatives().first() is some(pair) {
    expect puzzle.aligned() fails :negative_score(pair.row, pair.source)
  }

  expect_best_repair(puzzle.stopped_at_zero())
}

test "no repair of a small table is better" (size: RowCount, seed: u64) {
  expect_right_answer(random_puzzle(size, seed))
}

test "nor of any three rows whose values either fit or don't" {
  for bits in 0..1 << 9 {
    scores =
      List.filled_by(3, row => List.filled_by(3, source => 2 * ((bits >> (3 * row + source)) & 1)))
    for change_cost in 0..=2 {
      options = Options { max_offset: 2, change_cost, margin: 1 }
      expect_best_repair(Puzzle { scores, options })
    }
  }
}

test "nor of a long column with repeated values, negative scores and confirmed rows" (seed: u64) {
  expect_right_answer(damaged_puzzle(80, seed))
}

test "most of those columns are worth repairing, so that isn't an empty test" {
  puzzles = List.filled_by(20, seed => damaged_puzzle(80, u64(seed)).stopped_at_zero())
  expect puzzles.count(
    puzzle => puzzle.best_rank(puzzle.options.margin) is some(rank) and rank.1 > 1
  ) > 10
}

test "no repair of a long table whose scores are all noise is better" (seed: u64) {
  expect_right_answer(random_puzzle(40, seed))
}

test "nor of one whose damage repeats" (seed: u64) { expect_best_repair(repeating_puzzle(seed)) }

test "a few scores below 0 are refused just if they matter, wherever they are" (seed: u64) {
  var rng = random.new(seed)
  size = 1 + rng.below(10)
  var scores = List.filled(size, List.filled(size, 1))
  for _ in 0..1 + rng.below(4) { scores[rng.below(size)][rng.below(size)] = -1 }
  expect_right_answer(Puzzle { ..random_puzzle(size, seed), scores })
}

fn Puzzle.with_pins(self, pins: List<Pin>) -> Puzzle {
  Puzzle { ..self, options: Options { ..@options, pins } }
}

// Adds pins that are near their own rows, so that they can often be kept. A few are off the table.
fn Puzzle.pinned(self, most: Size, seed: u64) -> Puzzle {
  var rng = random.new(seed +% 1)
  pins = List.filled_by(rng.below(most + 1), _ => {
    row = if rng.below(20) == 0 {
      rng.below(@scores.size + 4) - 2
    } else {
      rng.below(max(@scores.size, 1))
    }

    Pin { row, source: if rng.below(4) == 0 { none } else { row + rng.below(3) - rng.below(3) } }
  })

  @stopped_at_zero().with_pins(pins)
}

// The topmost pinned row whose pins can't be kept along with those above it.
fn Puzzle.impossible_row(self) -> Int? {
  rows = @options.pins.map(pin => pin.row)
  rows
    .filter(row => @with_pins(@options.pins.filter(pin => pin.row <= row)).highest_gain() is none)
    .min()
}

fn Puzzle.allowed(self) -> List<List<Pair>> {
  all_placements(@scores.size).filter(pairs => @allows(pairs))
}

fn Puzzle.highest(self, repairs: [List<Pair>]) -> List<List<Pair>> {
  best = repairs.map(pairs => @rank(pairs)).max()
  repairs.filter(pairs => @rank(pairs) == best)
}

// Rows start..end, none of which keeps its value.
data Run { start: Int, end: Int, is_weak: Bool }

fn Puzzle.runs(self, pairs: [Pair]) -> List<Run> {
  rows = List<Int>.filled_by(@scores.size, row => row)
  var runs = List<Run>(), start = 0
  for end in rows.filter(row => value_in(pairs, row) == row) + [rows.size] {
    alone = pairs_of(rows.map(row => {
      if start <= row < end { value_in(pairs, row).map(value => Size(value)) } else { Size(row) }
    }))

    if start < end { runs.push(Run { start, end, is_weak: @rank(alone).0 < 0 }) }
    start = end + 1
  }

  runs
}

// The best repairs that leave these rows alone, apart from those rows that end up beside no slip.
fn Puzzle.best_within(self, allowed: [List<Pair>], fences: [Int]) -> List<List<Pair>> {
  inside = allowed.filter(pairs => fences.all(row => value_in(pairs, row) == row))
  var chosen = List<List<Pair>>()
  for pairs in @highest(inside) {
    needed = fences.filter(row => @runs(pairs).any(run => row == run.start - 1 or row == run.end))
    chosen.append(if needed == fences { [pairs] } else { @best_within(allowed, needed) })
  }

  chosen
}

// Every repair of a small table that may be chosen, however its ties are broken.
fn Puzzle.choosable(self) -> List<List<Pair>> {
  allowed = @allowed()
  lenient = Puzzle { ..self, options: Options { ..@options, margin: 1 } }
  lenient.highest(allowed).flat_map(draft => {
    ends = @runs(draft).filter(run => not run.is_weak).flat_map(run => [run.start - 1, run.end])
    @best_within(allowed, ends.filter(row => 0 <= row < @scores.size))
  })
}

// The topmost pinned row in the topmost slip that doesn't gain its margins.
fn Puzzle.weak_row(self, pairs: [Pair]) -> Int? {
  runs = @runs(pairs)
  weak = try runs.first_where(run => run.is_weak)
  rows = @options.pins.map(pin => pin.row).filter(row => weak.start <= row < weak.end)
  rows.min() else panic("a weak slip was chosen, and has no pin")
}

fn Puzzle.allows_unpinned_proposal(self) -> Bool {
  @allows(pairs_of(@with_pins([]).aligned().sources))
}

// Where a pin would be weak, the proposal without pins is given if it keeps them.
fn Puzzle.may_fall_back_on(self, pairs: [Pair]) -> Bool {
  @choosable().any(chosen => @weak_row(chosen) is not none)
    and pairs == pairs_of(@with_pins([]).aligned().sources)
}

// Returns the repair, or none if the call rightly fails.
fn Puzzle.expect_pins_kept(self) -> Alignment? {
  is_small = @scores.size <= small_size
  if @impossible_row() is some(row) {
    expect @aligned() fails :impossible_pin(row)
    expect not is_small or @allowed().is_empty()
    return none
  }

  found = @aligned() catch problem {
    :weak_pin(row) = problem else panic("{problem}")
    expect @options.pins.any(pin => pin.row == row and pin.source != row)
    expect not is_small or @choosable().any(pairs => @weak_row(pairs) == row)
    expect not @allows_unpinned_proposal()
    return none
  }

  pairs = pairs_of(found.sources)
  expect @allows(pairs) and @weak_row(pairs) is none
  expect not is_small or @choosable().has(pairs) or @may_fall_back_on(pairs)
  if @options.margin == 1 { expect @rank(pairs) == @best_rank(@options.margin) }
  found
}

test "a small table's repair is chosen from those that keep its pins, or the right pin is named" (
  size: RowCount,
  seed: u64,
) {
  _ = random_puzzle(size, seed).pinned(3, seed).expect_pins_kept()
}

test "so is a long one's" (seed: u64) {
  _ = damaged_puzzle(40, seed).pinned(4, seed).expect_pins_kept()
}

test "those pins are often kept, often impossible and often weak, so those aren't empty tests" {
  is_long = each(false, true)
  var kept = 0, impossible = 0, weak = 0
  for seed in u64(0)..200 {
    puzzle = if is_long {
      damaged_puzzle(40, seed).pinned(4, seed)
    } else {
      random_puzzle(6, seed).pinned(3, seed)
    }

    _ = puzzle.aligned() catch problem {
      if problem is :weak_pin(_) { weak += 1 } else { impossible += 1 }
      continue
    }

    if not puzzle.options.pins.is_empty() { kept += 1 }
  }

  expect min(kept, min(impossible, weak)) >= 10
}

test "any two pins on three rows are kept, or the right one is named" {
  sources: List<Int?> = [none, 0, 1, 2, 3]
  pins = sources.flat_map(source => List.filled_by(4, row => Pin { row, source }))
  scores: List<List<Int>> = [[0, 4, 0], [4, 0, 4], [0, 4, 1]]
  options = Options { max_offset: each(0, 1, 2), change_cost: 1, margin: 2 }
  for confirmed in List<List<Int>>.filled_by(4, row => if row < 3 { [row] } else { [] }) {
    puzzle = Puzzle { scores, options: Options { ..options, confirmed } }
    for first in pins {
      for second in pins { _ = puzzle.with_pins([first, second]).expect_pins_kept() }
    }
  }
}

test "pinning every row as it's proposed gives the same repair" (seed: u64) {
  puzzle = damaged_puzzle(80, seed).stopped_at_zero()
  found = puzzle.aligned()
  pins = List.filled_by(80, row => Pin { row, source: found.sources[row] })
  expect puzzle.with_pins(pins).aligned() == found
}

// Short stretches, which a pin can split or join, are what make this hard.
fn jittery_puzzle(seed: u64) -> Puzzle {
  var rng = random.new(seed)
  scores = scores_of(noisy_column(200, 4, edit rng))
  options = Options { max_offset: 3, change_cost: 1 + rng.below(9), margin: 5 + rng.below(30) }
  Puzzle { scores, options }
}

test "pinning any few rows as they're proposed is never refused" (seed: u64) {
  var rng = random.new(seed +% 1)
  puzzle = jittery_puzzle(seed)
  proposal = puzzle.aligned()
  for _ in 0..10 {
    rows = List<Int>.filled_by(1 + rng.below(30), _ => rng.below(200))
    pinned = puzzle.with_pins(rows.map(row => Pin { row, source: proposal.sources[row] }))
    found = pinned.aligned()
    expect pinned.allows(pairs_of(found.sources))
    expect found.slips.all(slip => slip.gain >= puzzle.options.margin * slip.stretches.size)
  }
}

fn Puzzle.highest_gain(self) -> Int? { @best_rank(0).map(rank => rank.0) }

// What the contenders give each row. That's found by trying every repair of a small table, and by
// pinning each choice in turn in a long one.
fn Puzzle.contested(self, leeway: Int) -> List<List<Int?>> {
  size = @scores.size
  every_choice = List<Int?>.filled_by(size + 1, i => if i == 0 { none } else { i - 1 })
  least = (@highest_gain() else panic("the call succeeded")) - leeway
  if size <= small_size {
    contenders = @allowed().filter(pairs => @worth(pairs).gain >= least)
    return List.filled_by(size, row => {
      every_choice.filter(choice => contenders.any(pairs => value_in(pairs, row) == choice))
    })
  }

  List.filled_by(size, row => every_choice.filter(source => {
    ((source else row) - row).abs() <= @options.max_offset
      and @with_pins(@options.pins + [Pin { row, source }]).highest_gain() is some(gain)
      and gain >= least
  }))
}

fn expect_exact_choices(puzzle: Puzzle, leeway: Size) {
  lenient = Puzzle { ..puzzle, options: Options { ..puzzle.options, leeway } }
  plain = puzzle.aligned() catch problem {
    expect lenient.aligned() fails problem
    return
  }

  var unsure = List<Unsure>()
  for row, given in puzzle.contested(leeway) {
    proposed = plain.sources[row]
    var choices = given.map(choice => choice.map(source => Size(source)))
    if choices.all(choice => choice == proposed) { continue }
    choices.push_unique(proposed)
    unsure.push(Unsure { row, choices: choices.sorted_by(choice => choice else -1) })
  }

  expect plain.unsure is none and lenient.aligned() == Alignment { ..plain, unsure }
}

type Leeway = Int where 0 <= it <= 12

test "a small table's unsure rows and choices are just what its contenders give" (
  size: RowCount,
  leeway: Leeway,
  seed: u64,
) {
  puzzle = random_puzzle(size, seed)
  expect_exact_choices(puzzle.stopped_at_zero(), leeway)
  expect_exact_choices(puzzle.pinned(2, seed), leeway)
}

test "so are a longer one's" (leeway: Leeway, seed: u64) {
  expect_exact_choices(damaged_puzzle(20, seed).pinned(1, seed), leeway)
}
