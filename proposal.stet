// Chooses the repair to propose, and refuses a pin that's impossible or weak.

import ./fences { fenced_sources, max_searches }
import ./options { Options }
import ./pins { agrees_with, topmost_pin }
import ./proofs/margin { best_clears_margin, gains_match_puzzle, weak_slips_have_pins }
import ./proofs/unpinned { unpinned_repair_serves }
import ./ranking { puzzle_of }
import ./rules { clears_margin, has_pin, is_first_weak_pin, keeps_pins, lists_slips, slip_gain }
import ./search { best_sources }
import ./slipped { Problem }
import ./slips { Slip, find_slips, gains_margins }

pub data Proposal { sources: List<Size?>, slips: List<Slip> }

// It's the repair that should be chosen, with its true slips, and each of those gains its margins.
spec fn Proposal.is_right_for(
  self,
  row_count: Size,
  options: Options,
  score: pure fn(Size, Size) -> Int,
) -> Bool {
  puzzle = puzzle_of(row_count, options, score)
  puzzle.allows(@sources)
    and puzzle.is_chosen(@sources)
    and puzzle.is_best_within(@sources, @sources)
    and lists_slips(@slips, @sources)
    and clears_margin(@slips, options)
    and every slip in @slips { slip.gain == slip_gain(slip, @sources, options, score) }
}

// Pins change the draft, and so its fences. Those can shut out the repair that's proposed without
// pins, even if it keeps them all, so that one is tried before a pin is called weak.
type Attempt = with_pins | without_pins(weak_row: Int)

// Each attempt has its own searches.
pub const max_searches_per_call = 2 * max_searches

// Returns the best repair with the pins. If one is weak in that, it returns the best repair without
// them, so long as that keeps them all.
pub fn chosen_proposal(
  row_count: Size,
  options: Options,
  score: pure fn(Size, Size) -> Int,
) -> Proposal fails Problem {
  spec puzzle = puzzle_of(row_count, options, score)

  require options.confirmed.all(row => 0 <= row < row_count)
  claim succeeds or fails :impossible_pin(_) or fails :weak_pin(_)
  claim if options.pins.is_empty() { succeeds }
  claim if fails :impossible_pin(row) { puzzle.is_impossible() and puzzle.is_impossible_pin(row) }
  claim if fails :weak_pin(row) { puzzle.is_weak_pin(row) }
  claim if fails :weak_pin(_) {
    fenced_sources(row_count, without_pins(options), score) returns unpinned
      and not keeps_pins(unpinned, options.pins)
  }

  claim if succeeds and options.pins.is_empty() {
    fenced_sources(row_count, options, score) returns best and best == result.sources
  }

  claim best_sources.calls.size <= max_searches_per_call
  claim if succeeds { result.is_right_for(row_count, options, score) }

  // Two calls of best_proposal would be plainer, but the prover couldn't then show that nothing
  // panics. Nor can it if the result is returned from inside the loop. See proved.stet.
  var attempt = Attempt.with_pins, chosen: Proposal? = none
  while chosen is none {
    invariant if attempt is :without_pins(row) {
      puzzle.is_weak_pin(row) and not options.pins.is_empty()
    }

    invariant best_sources.calls.size
      <= max_searches * (Int(attempt is not :with_pins) + Int(chosen is not none))
    decreases Int(attempt is :with_pins) + Int(chosen is none)

    terms = if attempt is :with_pins { options } else { without_pins(options) }
    proposal = best_proposal(row_count, terms, score)
    match attempt {
      :with_pins => match first_weak_pin(proposal.slips, options) {
        some(weak_row) => attempt = :without_pins(weak_row)
        none => chosen = proposal
      }
      :without_pins(weak_row) => {
        if not agrees_with(proposal.sources, options.pins) { fail Problem.weak_pin(weak_row) }
        proof unpinned_repair_serves(puzzle, puzzle_of(row_count, terms, score), proposal.sources)
        chosen = proposal
      }
    }
  }

  chosen else never
}

pub fn without_pins(options: Options) -> Options { Options { ..options, pins: [] } }

// Returns the best repair that keeps the pins, even if one of them is weak.
fn best_proposal(row_count: Size, options: Options, score: pure fn(Size, Size) -> Int) -> Proposal
    fails Problem {
  spec puzzle = puzzle_of(row_count, options, score)

  require options.confirmed.all(row => 0 <= row < row_count)
  claim if options.pins.is_empty() { succeeds }
  claim if fails {
    fails :impossible_pin(row) and puzzle.is_impossible() and puzzle.is_impossible_pin(row)
  }

  claim if succeeds {
    fenced_sources(row_count, options, score) returns best and best == result.sources
  }

  claim best_sources.calls.size <= max_searches
  claim if succeeds {
    puzzle.allows(result.sources) and puzzle.is_best_fenced(result.sources)
  }

  claim if succeeds { puzzle.is_best_within(result.sources, result.sources) }
  claim if succeeds { puzzle.lists_slip_gains(result.slips, result.sources) }
  claim if succeeds { weak_slips_have_pins(result.slips, options) }
  claim if succeeds {
    every slip in result.slips { slip.gain == slip_gain(slip, result.sources, options, score) }
  }

  sources = fenced_sources(row_count, options, score) catch pin {
    fail Problem.impossible_pin(pin.row)
  }

  prove sources.size == row_count and sources.all(source => (source else 0) < row_count)
  found = find_slips(sources, options, score)
  proof gains_match_puzzle(row_count, options, score, sources, found)
  proof best_clears_margin(puzzle, sources, found)
  Proposal { sources, slips: found }
}

// Returns the topmost pinned row in the topmost slip that doesn't gain its margins. Only a pin can
// make the search choose such a slip.
fn first_weak_pin(found: [Slip], options: Options) -> Int? {
  claim never panics
  claim if result is some(row) { has_pin(options.pins, row, row + 1) }
  claim if weak_slips_have_pins(found, options) {
    if result is some(row) {
      is_first_weak_pin(row, found, options)
    } else {
      clears_margin(found, options)
    }
  }

  for slip in found {
    if gains_margins(slip, options) { continue }
    if topmost_pin(options.pins, row => slip.start <= row < slip.end) is some(row) { return row }
  }

  none
}
