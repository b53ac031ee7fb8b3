// Finds the rows that another repair, which gains about as much, would fill differently.
//
// Like the search, this walks down the rows and the values together, but it charges no margin. One
// pass finds the most that can still be gained from each position, and another the most that can be
// gained on the way there. Their sum is the gain of the best repair through that position.

part proofs/layers, proofs/unsure, proofs/contenders

import ./marks { marked }
import ./options { NonNegative, Options }
import ./pins { Demand, demands_of, is_admitted, stands_for }
import ./proofs/walk {
  Walk, is_position, is_reachable, is_sound, leads_to, orderly_steps, step, step_extends,
  step_reaches, top_reaches, walk_at, whole_walk_is_orderly,
}
import ./ranking { Puzzle, puzzle_of, source_at }
import ./rules { is_in_order, lists_choices, lists_unsure, pins_admit }

pub data Unsure {
  row: Size,
  // All that the proposal and the contenders give this row, once each. Missing is none and comes
  // first, and then the values' present rows from the top down.
  choices: List<Size?>,
}

// The values that may come next, once the rows above some row are dealt with. It includes `last`.
type Window { first: Size, last: Size }

// A gain if a row is given a value, and one if it's left empty. It's none if that can't be.
type Gains { placed: i128? = none, left_empty: i128? = none }

// Gains for the positions at one row, by their next value.
type Layer { first: Size, gains: List<Gains> }

fn Layer.at(self, next: Int) -> Gains {
  require next >= 0
  claim exact(result.placed) == @gain(next, false) and exact(result.left_empty) == @gain(next, true)

  @gains.get(next - @first) else Gains {}
}

// Returns the rows to which some contender gives something other than the proposal does, or none
// if no repair is allowed.
pub fn find_unsure(
  proposal: [Size?],
  leeway: NonNegative,
  options: Options,
  score: pure fn(Size, Size) -> Int,
) -> List<Unsure>? {
  spec puzzle = puzzle_of(proposal.size, options, score)
  spec is_allowed = puzzle.allows(proposal)

  require options.confirmed.all(row => 0 <= row < proposal.size)
  claim if is_allowed {
    result is some(rows) and lists_unsure(rows, proposal, puzzle, leeway, proposal.size)
  }

  row_count = proposal.size
  is_confirmed = marked(row_count, options.confirmed)
  windows = windows_of(is_confirmed, options.max_offset)
  demands = demands_of(options.pins)
  prove marks(is_confirmed, puzzle) and stands_for(demands, options.pins)

  var rests = List.filled(row_count + 1, Layer { first: 0, gains: [] })
  rests[row_count] = last_rests(windows[row_count], row_count)
  proof last_rests_are_right(rests[row_count], puzzle, windows[row_count], is_confirmed)
  for row in reverse 0..row_count {
    invariant rests.size == row_count + 1
    invariant every below in row..row_count + 1 { rests[below].has_rests(puzzle, below) }

    moves = moves_of(row, windows, is_confirmed[row], demands.get(row), score)
    proof moves_are_steps(moves, puzzle, row, windows, is_confirmed, demands)
    prove rests[row + 1].has_rests(puzzle, row + 1)
    prove rests[row + 1].is_within(Size.largest())
    above = rests_before(moves, rests[row + 1], options.change_cost)
    proof rests_are_right(above, moves, rests[row + 1], puzzle, row)
    rests[row] = above
  }

  proof highest_is_found(rests[0], puzzle, proposal, leeway)
  prove if is_allowed { rests[0].gain(0, false) is not none }
  highest = try rests[0].at(0).placed
  least = highest - leeway

  var unsure = List<Unsure>()
  var leads = Layer { first: 0, gains: [Gains { placed: 0 }] }
  proof first_leads_are_right(leads, puzzle)
  for row, proposed in proposal {
    invariant leads.has_leads(puzzle, row)
    invariant if is_allowed { lists_unsure(unsure, proposal, puzzle, leeway, row) }

    moves = moves_of(row, windows, is_confirmed[row], demands.get(row), score)
    proof moves_are_steps(moves, puzzle, row, windows, is_confirmed, demands)
    prove leads.is_within(Size.largest())
    spec above = leads
    leads = leads_after(moves, leads, options.change_cost)
    proof leads_are_right(leads, moves, above, puzzle, row)
    prove rests[row + 1].has_rests(puzzle, row + 1)
    prove leads.is_within(Size.largest()) and rests[row + 1].is_within(Size.largest())
    choices = choices_of(proposed, leads, rests[row + 1], least)
    proof {
      if is_allowed {
        choices_are_exact(choices, leads, rests[row + 1], puzzle, proposal, row, least, leeway)
      }
    }

    if choices.size > 1 { unsure.push(Unsure { row, choices }) }
  }

  unsure
}

// Returns a window for each row, and one for the end of the table. No value goes further than
// max_offset, or crosses a confirmed row.
fn windows_of(is_confirmed: [Bool], max_offset: NonNegative) -> List<Window> {
  claim result.size == is_confirmed.size + 1
  claim every row, window in result {
    window.first <= window.last <= is_confirmed.size
      and window.is_widest(is_confirmed, max_offset, row)
  }

  row_count = is_confirmed.size
  var windows = List<Window>(), start: Size = 0, end: Size = 0
  for row in 0..row_count + 1 {
    invariant start <= row and start <= end <= row_count and (start == 0 or is_confirmed[start - 1])
    invariant row <= end + 1 and every between in start..end { not is_confirmed[between] }

    if row > 0 and is_confirmed[row - 1] { start = row }
    end = max(end, row)
    while end < row_count and not is_confirmed[end] { end += 1 }

    windows.push(Window {
      first: max(start, row - max_offset),
      last: row + min(end - row, max_offset),
    })
  }

  windows
}

// What the row gains by taking each next value, or by leaving it for a later row.
fn moves_of(
  row: Size,
  windows: [Window],
  is_confirmed: Bool,
  demand: Demand?,
  score: pure fn(Size, Size) -> Int,
) -> Layer {
  spec fits = range_list(0, windows.size - 1).map(source => score(source, row))

  require row + 1 < windows.size and windows[row].first <= windows[row].last
  require windows[row + 1].last < windows.size
  claim result.is_moves(row, windows[row], windows[row + 1], is_confirmed, demand, fits)
  claim result.is_one_row()

  here = windows[row]
  below = windows[row + 1]

  // A confirmed row can only keep its value, so its score doesn't matter.
  now: i128 = if is_confirmed { 0 } else { score(row, row) }

  var gains = List.filled(here.last - here.first + 1, Gains {})
  for at in 0..gains.size {
    invariant gains.size == here.last - here.first + 1

    source = here.first + at
    if below.first <= source + 1 <= below.last and admits(demand, source) {
      gains[at].placed = if source == row { 0 } else { score(source, row) - now }
    }

    if below.first <= source and admits(demand, none) { gains[at].left_empty = -now }
  }

  Layer { first: here.first, gains }
}

fn admits(demand: Demand?, source: Int?) -> Bool { demand.map(pin => pin.admits(source)) else true }

// The values that are left over at the end are extra, unless the last row was left empty.
fn last_rests(window: Window, row_count: Size) -> Layer {
  require window.first <= window.last
  claim result.is_last_rests(window, row_count)

  gains = List.filled_by(window.last - window.first + 1, at => {
    Gains { placed: 0, left_empty: if window.first + at == row_count { 0 } else { none } }
  })

  Layer { first: window.first, gains }
}

// The most that a row and those below it can gain, by what was done with the row above it.
fn rests_before(moves: Layer, below: Layer, change_cost: NonNegative) -> Layer {
  proved require moves.is_one_row() and below.is_within(Size.largest())
  claim never panics
  claim result.is_rests(moves, below, change_cost)

  charge = -i128(change_cost)
  var gains = List.filled(moves.gains.size, Gains {})

  // This is for setting the next value aside, and placing a later one.
  var skipping: i128? = none
  for at in reverse 0..gains.size {
    invariant exact(skipping) == later_gain(moves, below, moves.first + at)
    invariant every done in at..gains.size {
      is_rest(gains[done], moves, below, change_cost, moves.first + done)
    }

    source = moves.first + at
    placing = sum(moves.gains[at].placed, below.at(source + 1).placed)
    emptying = sum(moves.gains[at].left_empty, below.at(source).left_empty)
    gains[at] = Gains {
      placed: higher(higher(placing, emptying), sum(skipping, charge)),
      left_empty: higher(sum(placing, charge), emptying),
    }

    skipping = higher(skipping, placing)
  }

  Layer { first: moves.first, gains }
}

// The most that a row and those above it can gain, by what's done with that row.
fn leads_after(moves: Layer, above: Layer, change_cost: NonNegative) -> Layer {
  proved require moves.is_one_row() and above.is_within(Size.largest())
  claim never panics
  claim result.is_leads(moves, above, change_cost)

  charge = -i128(change_cost)
  var gains = List.filled(moves.gains.size + 1, Gains {})

  // This is for having set aside the values since the last one that was placed.
  var skipped: i128? = none
  for at, move in moves.gains {
    invariant gains.size == moves.gains.size + 1 and gains[moves.gains.size].left_empty is none
    invariant exact(skipped) == earlier_gain(above, moves.first, moves.first + at)
    invariant every done in 0..at + 1 {
      exact(gains[done].placed) == lead_gain(moves, above, change_cost, moves.first + done, false)
    }

    invariant every done in 0..at {
      exact(gains[done].left_empty)
        == lead_gain(moves, above, change_cost, moves.first + done, true)
    }

    lead = above.at(moves.first + at)
    entry = higher(lead.placed, sum(higher(lead.left_empty, skipped), charge))
    gains[at + 1].placed = sum(entry, move.placed)
    gains[at].left_empty = sum(higher(lead.placed, lead.left_empty), move.left_empty)
    skipped = higher(skipped, lead.placed)
  }

  Layer { first: moves.first, gains }
}

// What a row is given by the proposal, and by the repairs that gain at least `least`. The layers
// are for the positions just below that row.
fn choices_of(proposed: Size?, leads: Layer, rests: Layer, least: i128) -> List<Size?> {
  proved require leads.is_within(Size.largest()) and rests.is_within(Size.largest())
  proved require leads.end() <= Size.largest()
  claim never panics
  claim if leads.covers(proposed) { is_choices(result, proposed, leads, rests, least) }

  var choices = List<Size?>(), may_be_missing = proposed is none
  for at, lead in leads.gains {
    invariant is_in_order(choices) and choices.size <= at
    invariant every choice in choices { choice is some(value) and value + 1 < leads.first + at }
    invariant may_be_missing
      == (proposed is none
        or any done in leads.first..leads.first + at { is_close(leads, rests, least, done, true) })
    invariant every value: Size {
      choices.has(value)
        == (leads.first <= value < leads.first + at - 1
          and (proposed == value or is_close(leads, rests, least, value + 1, false)))
    }

    next = leads.first + at
    rest = rests.at(next)
    if reaches(sum(lead.left_empty, rest.left_empty), least) { may_be_missing = true }
    if at > 0 and (proposed == next - 1 or reaches(sum(lead.placed, rest.placed), least)) {
      choices.push(next - 1)
    }
  }

  if may_be_missing { choices.insert(0, none) }
  choices
}

fn sum(first: i128?, second: i128?) -> i128? { (try first) + (try second) }

fn higher(first: i128?, second: i128?) -> i128? {
  challenger = second else return first
  holder = first else return second
  max(holder, challenger)
}

fn reaches(gain: i128?, least: i128) -> Bool { gain is some(found) and found >= least }
