// A model of which repairs a table allows, and of how they rank. It tries every repair of a small
// table, and does a plain search of a long one. It shares no code with the package, and nor do the
// models that build on it in this folder.

import slipped { Alignment, Options, Pin, align }

// The most rows for which every repair is tried.
pub const small_size = 6

// A value and the row that it's placed in.
pub data Pair { row: Int, source: Int }

// The score of the value from `source` in `row` is scores[row][source].
pub data Puzzle { scores: List<List<Int>>, options: Options }

pub fn Puzzle.with_pins(self, pins: List<Pin>) -> Puzzle {
  Puzzle { ..self, options: Options { ..@options, pins } }
}

// The package's answer, which the models are compared with.
pub fn Puzzle.aligned(self) -> Alignment {
  align(@scores.size, @options, (source, row) => {
    if not @may_go(source, row) { panic("the value in row {source} may not go in row {row}") }
    @scores[row][source]
  })
}

// Every way to place some of the values in some of the rows, keeping their order.
fn all_placements(size: Size) -> List<List<Pair>> {
  var placements: List<List<Pair>> = [[]]
  for row in 0..size {
    for earlier in copy placements {
      for source in (earlier.last()?.source else -1) + 1..size {
        placements.push(earlier + [Pair { row, source }])
      }
    }
  }

  placements
}

pub fn Puzzle.allows(self, pairs: [Pair]) -> Bool {
  var last = Pair { row: -1, source: -1 }
  for pair in pairs + [Pair { row: @scores.size, source: @scores.size }] {
    // A gap skips rows or values, and not both.
    if min(pair.row - last.row, pair.source - last.source) != 1 { return false }
    if (pair.source - pair.row).abs() > @options.max_offset { return false }
    last = pair
  }

  @options.confirmed.all(row => pairs.has(Pair { row, source: row }))
    and @options.pins.all(
      pin => 0 <= pin.row < @scores.size and value_in(pairs, pin.row) == pin.source
    )
}

pub fn Puzzle.allowed(self) -> List<List<Pair>> {
  all_placements(@scores.size).filter(pairs => @allows(pairs))
}

pub fn value_in(pairs: [Pair], row: Int) -> Int? {
  pairs.first_where(pair => pair.row == row)?.source
}

pub data Worth { gain: Int, stretches: Int, unmoved_rows: Int }

pub fn Puzzle.worth(self, pairs: [Pair]) -> Worth {
  var gain = 0, stretches = 0, offset = 0
  for row, scores in @scores {
    after = pairs.first_where(pair => pair.row == row).map(pair => scores[pair.source])
    gain += (after else 0) - scores[row]
  }

  for pair in pairs {
    if pair.source - pair.row == offset { continue }
    offset = pair.source - pair.row
    gain -= @options.change_cost
    if offset != 0 { stretches += 1 }
  }

  Worth { gain, stretches, unmoved_rows: pairs.count(pair => pair.row == pair.source) }
}

pub fn Puzzle.rank(self, pairs: [Pair]) -> (Int, Int, Int) {
  worth = @worth(pairs)
  (worth.gain - worth.stretches * @options.margin, worth.stretches, worth.unmoved_rows)
}

pub fn pairs_of(sources: [Size?]) -> List<Pair> {
  var pairs = List<Pair>()
  for row, source in sources {
    if source is some(at) { pairs.push(Pair { row, source: at }) }
  }

  pairs
}

// The best rank of any repair, for a table that's too long to try them all. A repair is a chain of
// pairs, so the best chain to a pair is the best one to some earlier pair, and one more link.
// It's none if no repair is allowed.
pub fn Puzzle.best_rank(self, margin: Int) -> (Int, Int, Int)? {
  size = @scores.size
  if @options.pins.any(pin => not (0 <= pin.row < size)) { return none }

  var chains = Map<Pair, (Int, Int, Int)>.of_pairs([(Pair { row: -1, source: -1 }, (0, 0, 0))])
  for row in 0..=size {
    for source in 0..=size {
      if (source - row).abs() > @options.max_offset { continue }

      // The only pair outside the table is the one that ends every chain.
      if (row == size) != (source == size) { continue }

      pair = Pair { row, source }
      earlier = List.filled_by(source + 1, i => Pair { row: row - 1, source: i - 1 })
        + List.filled_by(row, i => Pair { row: i - 1, source: source - 1 })
      ranks = earlier.filter_map(last => @linked(try chains.get(last), last, pair, margin))
      if ranks.max() is some(best) { chains[pair] = best }
    }
  }

  chains.get(Pair { row: size, source: size })
}

pub fn Puzzle.highest_gain(self) -> Int? { @best_rank(0).map(rank => rank.0) }

// The rank of a chain that ends at `last`, once `pair` is added. It's none if that isn't allowed.
fn Puzzle.linked(
  self,
  rank: (Int, Int, Int),
  last: Pair,
  pair: Pair,
  margin: Int,
) -> (Int, Int, Int)? {
  for pin in @options.pins {
    if last.row < pin.row < pair.row and pin.source is not none { return none }
    if pin.row == pair.row and pin.source != pair.source { return none }
  }

  var net = rank.0
  for row in last.row + 1..pair.row {
    if @options.confirmed.has(row) { return none }
    net -= @scores[row][row]
  }

  if pair.row == @scores.size { return (net, rank.1, rank.2) }
  is_moved = pair.row != pair.source
  if is_moved and @options.confirmed.has(pair.row) { return none }

  is_change = pair.source - pair.row != last.source - last.row
  net += @scores[pair.row][pair.source] - @scores[pair.row][pair.row]
  if is_change { net -= @options.change_cost }
  if is_change and is_moved { net -= margin }
  (net, rank.1 + Int(is_change and is_moved), rank.2 + Int(not is_moved))
}

fn Puzzle.may_go(self, source: Int, row: Int) -> Bool {
  (source - row).abs() <= @options.max_offset
    and not @options.confirmed.any(fixed => source <= fixed <= row or row <= fixed <= source)
}

// Each value that scores below 0 in a row where it may go, in order of row and then of value.
pub fn Puzzle.negatives(self) -> List<Pair> {
  var pairs = List<Pair>()
  for row, scores in @scores {
    for source, score in scores {
      if score < 0 and @may_go(source, row) { pairs.push(Pair { row, source }) }
    }
  }

  pairs
}

// The scores that don't matter stay below 0.
pub fn Puzzle.stopped_at_zero(self) -> Puzzle {
  var scores = copy @scores
  for pair in @negatives() { scores[pair.row][pair.source] = 0 }
  Puzzle { scores, options: @options }
}
