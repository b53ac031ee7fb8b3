// Finds stretches where a column has shifted up or down against the others, and proposes the
// realignment that makes the rows consistent again.

pub module

import ./accepting { accepted_sources }
import ./fences { fenced_sources }
import ./marks { marked }
import ./options
import ./pins
import ./preview { extra_cells, realigned, restored }
import ./proofs/clear_slip { best_finds_clear_slips }
import ./proofs/negative { repairs_have_no_negative }
import ./proofs/restoring { filled_is_saved, is_same_row, row_is_restored }
import ./proposal { Proposal, chosen_proposal, max_searches_per_call, without_pins }
import ./ranking { puzzle_of }
import ./rules {
  accounts_for_rows, block_score, cell_score, clears_margin, fills_holes, has_plain_gaps,
  is_faithful, is_first_short_row, is_first_stray_start, is_orderly_choice, is_repair_of,
  is_stray_confirmed, keeps_confirmed, keeps_order, keeps_pins, keeps_within, lists_extra,
  lists_misfits, lists_missing, lists_orderly_slips, lists_slips, names_stretches, only_column,
  shows_choice, shows_extra, shows_saved, slip_gain, starts_stretch, tells_unsure,
}
import ./search { best_sources }
import ./slips
import ./unsure { find_unsure }

pub type NonNegative = options.NonNegative
pub type Positive = options.Positive
pub type Options = options.Options
pub type Pin = pins.Pin
pub type Block = preview.Block
pub type Extra<Cell> = preview.Extra<Cell>
pub type Slip = slips.Slip
pub type Stretch = slips.Stretch
pub type Unsure = unsure.Unsure
pub type ChoiceProblem = accepting.ChoiceProblem

pub type Problem =
  | no_such_row(Int)
  | short_row(Size)
  | empty_block
  | negative_score(row: Size, source: Size)
  | impossible_pin(Int)
  | weak_pin(Int)

Problem is Shown {
  fn text(self) -> Text {
    match self {
      :no_such_row(row) => "row {row} is confirmed, but the table has no such row"
      :short_row(row) => "row {row} is too short to have the suspect columns"
      :empty_block => "the block has no columns"
      :negative_score(row, source) => "the value in row {source} scores below 0 in row {row}"
      :impossible_pin(row) => "row {row} can't be repaired as it's pinned"
      :weak_pin(row) => "the slip that row {row}'s pin needs doesn't gain the margin"
    }
  }
}

// Which value belongs in which row. Rows count from 0, and a value is named by the row it's in now.
pub data Alignment {
  // From the top down. If there are none, nothing moves.
  slips: List<Slip>,
  // For each row, the value that it should get, or none if its cell is missing.
  sources: List<Size?>,
  // The rows that get no value, from the top down.
  missing: List<Size>,
  // The values that get no row, from the top down.
  extra: List<Size>,
  // The unconfirmed rows whose values score 0 after the repair, from the top down.
  misfits: List<Size>,
  // The rows that a repair within the leeway fills differently, from the top down. It's none if
  // there's no leeway.
  unsure: List<Unsure>?,
}

// A proposal for a table. Its slips, sources, and missing, misfit and unsure rows are as in an
// Alignment.
pub data Repair<Cell> {
  slips: List<Slip>,
  sources: List<Size?>,
  missing: List<Size>,
  misfits: List<Size>,
  unsure: List<Unsure>?,
  // The values that the preview has no place for, from the top down.
  extra: List<Extra<Cell>>,
  // The repaired table, with none for each missing cell.
  preview: List<List<Cell?>>,
  // The suspect columns.
  block: Block,
}

// A table in which only the stretches that the caller accepted are repaired.
pub data Accepted<Cell> {
  rows: List<List<Cell>>,
  // The rows that were given the blank, from the top down.
  missing: List<Size>,
  // The values that these rows have no place for, from the top down.
  extra: List<Extra<Cell>>,
}

// Returns the preview with a cell of the caller's choice in each hole, such as "".
pub fn Repair.filled_with<Cell: Copy>(self, blank: Cell) -> List<List<Cell>> {
  claim fills_holes(result, @preview, blank)

  @preview.map(row => row.map(cell => cell else blank))
}

// Returns the table with just the stretches that start at these rows, which may be in any order and
// may repeat. The missing rows that adjoin one get the blank, and all other rows stay as they were.
pub fn Repair.accepting<Cell: Copy>(self, starts: [Int], blank: Cell) -> Accepted<Cell>
    fails ChoiceProblem {
  claim if lists_orderly_slips(@slips, @sources) {
    succeeds == (names_stretches(starts, @slips) and is_orderly_choice(starts, @slips, @sources))
  }

  claim if fails :no_stretch(row) { is_first_stray_start(row, starts, @slips) }
  claim if fails :needs_stretch(row, needed) {
    names_stretches(starts, @slips)
      and starts.has(row)
      and starts_stretch(needed, @slips)
      and not starts.has(needed)
  }

  claim if succeeds {
    every original: List<List<Cell>> {
      if is_repair_of(self, original) { shows_choice(result, self, original, starts, blank) }
    }
  }

  sources = accepted_sources(@slips, @sources, starts)

  // The caller's table is worked out again, since one that was passed in could have changed.
  repaired = @filled_with(blank)
  var rows = restored(repaired, @block, @sources, @extra)
  spec unmoved = rows
  extra = extra_cells(rows, @block, unplaced_values(sources))
  for row, source in sources {
    invariant rows.size == unmoved.size and every at in 0..rows.size {
      identical(rows[at], if at < row and sources[at] != at { repaired[at] } else { unmoved[at] })
    }

    if source != row { rows[row] = repaired[row] }
  }

  prove every original: List<List<Cell>> {
    if is_repair_of(self, original) {
      shows_saved(rows, original, @block, sources, blank) and shows_extra(extra, original, @block)
    }
  } by {
    if is_repair_of(self, original) {
      filled_is_saved(repaired, self, original, blank)
      prove every row in 0..rows.size { is_same_row(unmoved[row], original[row]) } by {
        row_is_restored(unmoved, repaired, self, original, blank, row)
      }
    }
  }

  Accepted { rows, missing: empty_rows(sources), extra }
}

// Proposes a repair for one column. score(value, row) says how well a value fits the rest of a row.
// Higher is better, 0 is no better than an empty cell, and less than that is refused. The row is
// passed whole, so that its columns keep their numbers, and the score should ignore the suspect
// one.
pub fn repair_column<Cell: Copy>(
  rows: [List<Cell>],
  column: Size,
  options: Options,
  score: pure fn(Cell, [Cell]) -> Int,
) -> Repair<Cell> fails Problem {
  spec puzzle =
    puzzle_of(rows.size, options, (source, row) => cell_score(rows, column, source, row, score))
  spec is_well_formed =
    rows.all(row => column < row.size) and options.confirmed.all(row => 0 <= row < rows.size)

  claim (succeeds or fails :impossible_pin(_) or fails :weak_pin(_))
    == (is_well_formed and not puzzle.has_negative())
  claim if options.pins.is_empty() { succeeds == (is_well_formed and not puzzle.has_negative()) }
  claim never fails :empty_block
  claim if fails :short_row(row) { is_first_short_row(row, rows, column + 1) }
  claim if fails :no_such_row(row) { is_stray_confirmed(row, options.confirmed, rows.size) }
  claim if fails :negative_score(row, source) {
    is_well_formed and puzzle.is_first_negative(source, row)
  }

  claim if fails :impossible_pin(row) { puzzle.is_impossible() and puzzle.is_impossible_pin(row) }
  claim if fails :weak_pin(row) { puzzle.is_weak_pin(row) }

  claim if succeeds { is_faithful(result, rows, only_column(column), options) }
  claim if succeeds { rows.is_empty() or result.block == only_column(column) }
  claim if succeeds { is_repair_of(result, rows) }
  claim if succeeds { puzzle.weighs_no_negative() }
  claim if succeeds { lists_misfits(result.misfits, result.sources, puzzle) }
  claim if succeeds { tells_unsure(result.unsure, result.sources, puzzle) }
  claim if succeeds {
    accounts_for_rows(result.missing, result.misfits, result.sources, puzzle)
  }

  claim if succeeds {
    puzzle.is_chosen(result.sources) and puzzle.finds_clear_slips(result.slips)
  }

  claim if succeeds {
    every slip in result.slips {
      slip.gain == slip_gain(
        slip,
        result.sources,
        options,
        (source, row) => cell_score(rows, column, source, row, score),
      )
    }
  }

  // A Block can't end past the largest Size. No row has either of the last two columns, so the
  // answer is the same for both.
  start = min(column, Size.largest() - 1)
  repair_block(rows, Block { start, end: start + 1 }, options, (cells, row) => score(cells[0], row))
}

// The same for adjacent columns that slipped together. The score is given just the block's cells as
// the value.
pub fn repair_block<Cell: Copy>(
  rows: [List<Cell>],
  block: Block,
  options: Options,
  score: pure fn([Cell], [Cell]) -> Int,
) -> Repair<Cell> fails Problem {
  spec puzzle =
    puzzle_of(rows.size, options, (source, row) => block_score(rows, block, source, row, score))
  spec is_well_formed = block.start < block.end
    and rows.all(row => block.end <= row.size)
    and options.confirmed.all(row => 0 <= row < rows.size)

  claim (succeeds or fails :impossible_pin(_) or fails :weak_pin(_))
    == (is_well_formed and not puzzle.has_negative())
  claim if options.pins.is_empty() { succeeds == (is_well_formed and not puzzle.has_negative()) }
  claim if fails :empty_block { block.end <= block.start }
  claim if fails :short_row(row) { is_first_short_row(row, rows, block.end) }
  claim if fails :no_such_row(row) { is_stray_confirmed(row, options.confirmed, rows.size) }
  claim if fails :negative_score(row, source) {
    is_well_formed and puzzle.is_first_negative(source, row)
  }

  claim if fails :impossible_pin(row) { puzzle.is_impossible() and puzzle.is_impossible_pin(row) }
  claim if fails :weak_pin(row) { puzzle.is_weak_pin(row) }

  claim if succeeds { is_faithful(result, rows, block, options) }
  claim if succeeds { result.block == block and is_repair_of(result, rows) }
  claim if succeeds { puzzle.weighs_no_negative() }
  claim if succeeds { lists_misfits(result.misfits, result.sources, puzzle) }
  claim if succeeds { tells_unsure(result.unsure, result.sources, puzzle) }
  claim if succeeds {
    accounts_for_rows(result.missing, result.misfits, result.sources, puzzle)
  }

  claim if succeeds {
    puzzle.is_chosen(result.sources) and puzzle.finds_clear_slips(result.slips)
  }

  claim if succeeds {
    every slip in result.slips {
      slip.gain == slip_gain(
        slip,
        result.sources,
        options,
        (source, row) => block_score(rows, block, source, row, score),
      )
    }
  }

  if block.start >= block.end { fail Problem.empty_block }

  // Padding a short row would make up a value, which could then be moved into another row.
  if rows.find_where(row => row.size < block.end) is some(row) { fail Problem.short_row(row) }

  prove every row in rows { block.end <= row.size }
  found = align(rows.size, options, (source, row) => {
    score(rows[source][block.start..block.end], rows[row])
  })

  // These save the proofs that nothing panics a long search.
  prove found.extra.all(row => row < rows.size and block.end <= rows[row].size)
  prove found.sources.size == rows.size and rows.all(row => block.end <= row.size)
  prove found.sources.all(source => (source else 0) < rows.size)
  Repair {
    extra: extra_cells(rows, block, found.extra),
    preview: realigned(rows, block, found.sources),
    slips: found.slips,
    sources: found.sources,
    missing: found.missing,
    misfits: found.misfits,
    unsure: found.unsure,
    block,
  }
}

// Aligns a column with its rows, wherever they're kept. score(source, row) says how well the value
// that's now in row `source` fits the rest of `row`. Higher is better, 0 is no better than an
// empty cell, and less than that is refused.
pub fn align(row_count: Size, options: Options, score: pure fn(Size, Size) -> Int) -> Alignment
    fails Problem {
  spec puzzle = puzzle_of(row_count, options, score)
  spec is_well_formed = options.confirmed.all(row => 0 <= row < row_count)

  claim (succeeds or fails :impossible_pin(_) or fails :weak_pin(_))
    == (is_well_formed and not puzzle.has_negative())
  claim if options.pins.is_empty() { succeeds == (is_well_formed and not puzzle.has_negative()) }
  claim never fails :empty_block, not fails :short_row(_)

  // A pin is only weak if the proposal without pins breaks one. proved.stet joins these two.
  claim if fails :weak_pin(_) {
    fenced_sources(row_count, without_pins(options), score) returns unpinned
      and not keeps_pins(unpinned, options.pins)
  }

  claim if succeeds and options.pins.is_empty() {
    fenced_sources(row_count, options, score) returns best and best == result.sources
  }

  // One search takes time in proportion to the rows, so a call does too, whatever the damage.
  claim best_sources.calls.size <= max_searches_per_call

  claim if fails :no_such_row(row) { is_stray_confirmed(row, options.confirmed, row_count) }
  claim if fails :negative_score(row, source) {
    is_well_formed and puzzle.is_first_negative(source, row)
  }

  claim if fails :impossible_pin(row) { puzzle.is_impossible() and puzzle.is_impossible_pin(row) }
  claim if fails :weak_pin(row) { puzzle.is_weak_pin(row) }

  claim if succeeds {
    result.sources.size == row_count and keeps_order(result.sources, 0, row_count)
  }

  claim if succeeds { lists_extra(result.extra, result.sources) }
  claim if succeeds { lists_missing(result.missing, result.sources) }
  claim if succeeds { keeps_confirmed(result.sources, options.confirmed) }
  claim if succeeds { keeps_pins(result.sources, options.pins) }
  claim if succeeds { keeps_within(result.sources, options.max_offset) }
  claim if succeeds { has_plain_gaps(result.sources) }
  claim if succeeds { puzzle.weighs_no_negative() }
  claim if succeeds { lists_misfits(result.misfits, result.sources, puzzle) }
  claim if succeeds { tells_unsure(result.unsure, result.sources, puzzle) }
  claim if succeeds {
    accounts_for_rows(result.missing, result.misfits, result.sources, puzzle)
  }

  claim if succeeds {
    puzzle.is_chosen(result.sources) and puzzle.finds_clear_slips(result.slips)
  }

  claim if succeeds {
    lists_slips(result.slips, result.sources) and clears_margin(result.slips, options)
  }

  claim if succeeds {
    every slip in result.slips { slip.gain == slip_gain(slip, result.sources, options, score) }
  }

  for row in options.confirmed {
    if not (0 <= row < row_count) { fail Problem.no_such_row(row) }
  }

  refuse_negative_scores(row_count, options, score)
  proof repairs_have_no_negative(puzzle)

  Proposal { sources, slips: found } = chosen_proposal(row_count, options, score)
  proof best_finds_clear_slips(puzzle, sources, found)

  prove sources.size == row_count
  missing = empty_rows(sources)
  extra = unplaced_values(sources)
  misfits = misfit_rows(sources, options, score)
  doubts = if options.leeway is some(leeway) {
    find_unsure(sources, leeway, options, score)
  } else {
    none
  }

  Alignment { slips: found, sources, missing, extra, misfits, unsure: doubts }
}

// An empty row scores 0, so with a score below that it would pay to move right values, just to
// empty a row. Counting it as 0 would quietly find nothing with a score that's never positive.
fn refuse_negative_scores(row_count: Size, options: Options, score: pure fn(Size, Size) -> Int)
    fails Problem {
  spec puzzle = puzzle_of(row_count, options, score)

  require options.confirmed.all(row => 0 <= row < row_count)
  claim fails == puzzle.has_negative()
  claim if fails {
    fails :negative_score(row, source) and puzzle.is_first_negative(source, row)
  }

  is_confirmed = marked(row_count, options.confirmed)

  // The row below the last confirmed one. No value from above it may come this far.
  var start: Size = 0
  for row in 0..row_count {
    invariant start <= row

    // With `start == 0 or …`, the prover can't show that align never panics.
    invariant every above in max(start - 1, 0)..start { is_confirmed[above] }
    invariant every above in start..row { not is_confirmed[above] }
    invariant every above in 0..row {
      every source in 0..row_count { not puzzle.is_negative(source, above) }
    }

    if is_confirmed[row] {
      start = row + 1
      continue
    }

    for source in max(start, row - options.max_offset)..row_count {
      invariant every above in start..source { not is_confirmed[above] }
      invariant every above in 0..source { not puzzle.is_negative(above, row) }

      if is_confirmed[source] or source - row > options.max_offset { break }
      prove puzzle.may_go(source, row)
      if score(source, row) < 0 {
        prove puzzle.is_negative(source, row)
        fail Problem.negative_score(row, source)
      }
    }
  }
}

fn empty_rows(sources: [Size?]) -> List<Size> {
  claim never panics
  claim lists_missing(result, sources)

  var rows = List<Size>()
  for row, source in sources {
    if source is none { rows.push(row) }
  }

  rows
}

fn misfit_rows(
  sources: [Size?],
  options: Options,
  score: pure fn(Size, Size) -> Int,
) -> List<Size> {
  require options.confirmed.all(row => 0 <= row < sources.size)
  require sources.all(source => (source else 0) < sources.size)
  claim lists_misfits(result, sources, puzzle_of(sources.size, options, score))

  is_confirmed = marked(sources.size, options.confirmed)
  var rows = List<Size>()
  for row, source in sources {
    if not is_confirmed[row] and source is some(value) and score(value, row) == 0 { rows.push(row) }
  }

  rows
}

fn unplaced_values(sources: [Size?]) -> List<Size> {
  require sources.all(source => (source else 0) < sources.size)
  claim never panics
  claim lists_extra(result, sources)

  var is_placed = List.filled(sources.size, false)
  for row, source in sources {
    invariant every value in 0..sources.size { is_placed[value] == sources[..row].has(value) }

    if source is some(value) { is_placed[value] = true }
  }

  var values = List<Size>()
  for value in 0..sources.size {
    if not is_placed[value] { values.push(value) }
  }

  values
}
