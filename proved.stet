// A claim about a function that takes a score is only proved for the scores that it's given. These
// look their answers up in a table that could hold anything, so they stand for any score.
//
// To show that nothing panics, the prover follows the score through the whole search, at each call
// that leads there. That's near its limit, so three things keep it short:
// - The helpers that take no score claim `never panics` themselves, so it skips them.
// - chosen_proposal and fenced_sources each reach the search by just one call, in a loop.
// - Those loops end by their conditions, since a `return` from inside one takes it past the limit.

import ./proofs/accepting { all_stretches_are_everything }
import ./ranking { puzzle_of }
import ./rules {
  cell_score, has_plain_gaps, is_repair_of, keeps_pins, names_every_stretch, names_stretches,
}
import ./search { trail_count }
import ./slipped { Accepted, Alignment, Block, Options, Repair, align, repair_block, repair_column }

// The table has just the rows that exist, so this also shows that no other row is asked about.
pub fn align_by_any_score(options: Options, scores: [List<Int>]) -> Alignment {
  require scores.all(row => row.size == scores.size)
  claim never panics except [trail_count]
  claim terminates

  align(scores.size, options, (source, row) => scores[row][source])
}

// Returns the proposal that's made without the pins, if the call with them is refused. Pins that
// agree with that proposal never are.
pub fn proposal_despite_refusal(options: Options, scores: [List<Int>]) -> Alignment? {
  require scores.all(row => row.size == scores.size)
  claim if succeeds and result is some(proposal) { not keeps_pins(proposal.sources, options.pins) }

  proposal = align_by_any_score(Options { ..options, pins: [] }, scores)
  _ = align_by_any_score(options, scores) catch _ { return proposal }
  none
}

pub fn repair_column_by_any_score(
  rows: [List<Text>],
  column: Size,
  options: Options,
  scores: Map<(Text, List<Text>), Int>,
) -> Repair<Text> {
  claim never panics except [trail_count]
  claim terminates

  repair_column(rows, column, options, (value, row) => scores.get((value, copy row)) else 0)
}

pub fn repair_block_by_any_score(
  rows: [List<Text>],
  block: Block,
  options: Options,
  scores: Map<(List<Text>, List<Text>), Int>,
) -> Repair<Text> {
  claim never panics except [trail_count]
  claim terminates

  repair_block(rows, block, options, (cells, row) => scores.get((copy cells, copy row)) else 0)
}

// A generic function is only proved for the types that it's given, so here are the same for Ints.
pub fn repair_int_column_by_any_score(
  rows: [List<Int>],
  column: Size,
  options: Options,
  scores: Map<(Int, List<Int>), Int>,
) -> Repair<Int> {
  claim never panics except [trail_count]
  claim terminates

  repair_column(rows, column, options, (value, row) => scores.get((value, copy row)) else 0)
}

pub fn repair_int_block_by_any_score(
  rows: [List<Int>],
  block: Block,
  options: Options,
  scores: Map<(List<Int>, List<Int>), Int>,
) -> Repair<Int> {
  claim never panics except [trail_count]
  claim terminates

  repair_block(rows, block, options, (cells, row) => scores.get((copy cells, copy row)) else 0)
}

pub fn fill_ints(repair: Repair<Int>, blank: Int) -> List<List<Int>> {
  claim never panics
  claim terminates

  repair.filled_with(blank)
}

// The table that a user saves has the suspect column in its new order, and nothing else is changed.
pub fn saved_table(
  rows: [List<Text>],
  column: Size,
  options: Options,
  scores: Map<(Text, List<Text>), Int>,
  blank: Text,
) -> (List<List<Text>>, List<Size?>) {
  spec puzzle = puzzle_of(rows.size, options, (source, row) => {
    cell_score(rows, column, source, row, (value, cells) => scores.get((value, copy cells)) else 0)
  })

  claim never panics except [trail_count]
  claim terminates
  claim (succeeds or fails :impossible_pin(_) or fails :weak_pin(_))
    == (rows.all(row => column < row.size)
      and options.confirmed.all(row => 0 <= row < rows.size)
      and not puzzle.has_negative())
  claim if options.pins.is_empty() { not fails :impossible_pin(_) and not fails :weak_pin(_) }
  claim if succeeds {
    (saved, sources) = result
    saved.size == rows.size and sources.size == rows.size and every row, cells in saved {
      cells.size == rows[row].size and every at, cell in cells {
        if at != column {
          cell == rows[row][at]
        } else if sources[row] is some(source) {
          cell == rows[source][column]
        } else {
          cell == blank
        }
      }
    }
  }

  repair = repair_column_by_any_score(rows, column, options, scores)
  (repair.filled_with(blank), repair.sources)
}

// Accepting never panics, whatever is named.
pub fn accept_texts(
  repair: Repair<Text>,
  rows: [List<Text>],
  starts: [Int],
  blank: Text,
) -> Accepted<Text> {
  proved require is_repair_of(repair, rows)
  claim never panics
  claim terminates

  repair.accepting(starts, blank)
}

pub fn accept_ints(
  repair: Repair<Int>,
  rows: [List<Int>],
  starts: [Int],
  blank: Int,
) -> Accepted<Int> {
  proved require is_repair_of(repair, rows)
  claim never panics
  claim terminates

  repair.accepting(starts, blank)
}

pub fn accept_none(repair: Repair<Text>, rows: [List<Text>], blank: Text) -> Accepted<Text> {
  proved require is_repair_of(repair, rows)
  claim succeeds and result.rows == rows and result.missing.is_empty() and result.extra.is_empty()

  repair.accepting([], blank)
}

pub fn accept_all(
  repair: Repair<Text>,
  rows: [List<Text>],
  starts: [Int],
  blank: Text,
) -> Accepted<Text> {
  proved require is_repair_of(repair, rows) and has_plain_gaps(repair.sources)
  proved require names_stretches(starts, repair.slips) and names_every_stretch(starts, repair.slips)
  claim succeeds and result.rows == repair.filled_with(blank)

  proof all_stretches_are_everything(starts, repair.slips, repair.sources)
  repair.accepting(starts, blank)
}
