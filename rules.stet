// The terms that the claims are written in. They're never compiled, and share nothing with the
// code. Those for a repair come first, and then those for pins, unsure rows and accepting.

import ./ranking { Puzzle, source_at }
import ./slipped { Accepted, Block, Extra, Options, Pin, Repair, Slip, Stretch, Unsure }

// ---- What a repair has to keep ----

// Each value comes from one of the rows start..end, and from below the values that are placed
// above it. So none is used twice.
pub spec fn keeps_order(sources: [Size?], start: Int, end: Int) -> Bool {
  (every source in sources {
    if source is some(value) { start <= value < end }
  })
    and every lower in 0..sources.size {
      every upper in 0..lower {
        if sources[upper] is some(first) and sources[lower] is some(second) { first < second }
      }
    }
}

pub spec fn keeps_confirmed(sources: [Size?], confirmed: [Int]) -> Bool {
  every row in confirmed { 0 <= row < sources.size and sources[row] == row }
}

pub spec fn keeps_within(sources: [Size?], max_offset: Int) -> Bool {
  every row, source in sources {
    if source is some(value) { -max_offset <= value - row <= max_offset }
  }
}

// No value is set aside where rows are left empty, since that would just throw it out of its row.
// So below an empty row, the values carry on from where they left off.
pub spec fn has_plain_gaps(sources: [Size?]) -> Bool {
  (every row in 1..sources.size {
    if sources[row - 1] is none and sources[row] is some(value) { carries_on(sources, value) }
  })
    and (sources.is_empty()
      or sources[sources.size - 1] is not none
      or carries_on(sources, sources.size))
}

// The value before this one is placed, if there is one.
pub spec fn carries_on(sources: [Size?], value: Int) -> Bool {
  value == 0 or any source in sources { source == value - 1 }
}

// ---- Missing rows, extra values and misfits ----

pub spec fn is_rising(rows: [Size]) -> Bool {
  every lower in 0..rows.size {
    every upper in 0..lower { rows[upper] < rows[lower] }
  }
}

// The list has just the rows that get no value, once each.
pub spec fn lists_missing(missing: [Size], sources: [Size?]) -> Bool {
  is_rising(missing)
    and (every row in missing { row < sources.size and sources[row] is none })
    and every row in 0..sources.size {
      if sources[row] is none { missing.has(row) }
    }
}

// The list has just the values that aren't placed, once each.
pub spec fn lists_extra(extra: [Size], sources: [Size?]) -> Bool {
  is_rising(extra)
    and (every value in extra { value < sources.size and not sources.has(value) })
    and every value in 0..sources.size { sources.has(value) or extra.has(value) }
}

// The list has just the unconfirmed rows whose values score 0 after the repair, once each.
pub spec fn lists_misfits(misfits: [Size], sources: [Size?], puzzle: Puzzle) -> Bool {
  is_rising(misfits)
    and (every row in misfits { row < sources.size and is_misfit(row, sources, puzzle) })
    and every row in 0..sources.size {
      if is_misfit(row, sources, puzzle) { misfits.has(row) }
    }
}

spec fn is_misfit(row: Int, sources: [Size?], puzzle: Puzzle) -> Bool {
  not puzzle.options.confirmed.has(row)
    and source_at(sources, row) is some(source)
    and puzzle.fit(source, row) == 0
}

// Each unconfirmed row has a value that scores above 0, is missing or is a misfit, and just one.
pub spec fn accounts_for_rows(
  missing: [Size],
  misfits: [Size],
  sources: [Size?],
  puzzle: Puzzle,
) -> Bool {
  every row, source in sources {
    fits = source is some(value) and puzzle.fit(value, row) > 0
    puzzle.options.confirmed.has(row)
      or Int(fits) + Int(missing.has(row)) + Int(misfits.has(row)) == 1
  }
}

// ---- Slips and their gains ----

// The slips are just the runs of rows that don't keep their values.
pub spec fn lists_slips(slips: [Slip], sources: [Size?]) -> Bool {
  (every slip in slips { is_slip(slip, sources) })
    and (every lower in 0..slips.size {
      every upper in 0..lower { slips[upper].end < slips[lower].start }
    })
    and every row in 0..sources.size {
      sources[row] == row or any slip in slips { slip.start <= row < slip.end }
    }
}

pub spec fn is_slip(slip: Slip, sources: [Size?]) -> Bool {
  slip.start < slip.end <= sources.size
    and (every row in slip.start..slip.end { sources[row] != row })
    and lists_stretches(slip.stretches, sources, slip.start, slip.end)
}

// Among rows start..end, the stretches are just the longest runs that get values at one offset.
pub spec fn lists_stretches(stretches: [Stretch], sources: [Size?], start: Int, end: Int) -> Bool {
  0 <= start
    and end <= sources.size
    and (every stretch in stretches {
      start <= stretch.start < stretch.end <= end and is_stretch(stretch, sources)
    })
    and (every i in 1..stretches.size { is_apart(stretches[i - 1], stretches[i]) })
    and every row in start..end {
      sources[row] is none or any stretch in stretches { stretch.start <= row < stretch.end }
    }
}

spec fn is_stretch(stretch: Stretch, sources: [Size?]) -> Bool {
  stretch.end <= sources.size and every row in stretch.start..stretch.end {
    sources[row] is some(source) and source == row + stretch.offset
  }
}

spec fn is_apart(upper: Stretch, lower: Stretch) -> Bool {
  upper.end < lower.start or (upper.end == lower.start and upper.offset != lower.offset)
}

// How many of rows start..end get a value that doesn't follow on from the one above it there.
pub spec fn stretch_count(sources: [Size?], start: Int, end: Int) -> Int {
  claim result >= 0

  row = end - 1
  if not (0 <= start <= row < sources.size) { return 0 }
  is_first = sources[row] is some(value) and (row == start or sources[row - 1] != value - 1)
  stretch_count(sources, start, row) + if is_first { 1 } else { 0 }
}

// What a row gains from its new value. A row that's left empty scores 0.
pub spec fn row_gain(sources: [Size?], row: Int, score: pure fn(Size, Size) -> Int) -> Int {
  if not (0 <= row < sources.size) { return 0 }
  if sources[row] is some(source) { score(source, row) - score(row, row) } else { -score(row, row) }
}

pub spec fn slip_gain(
  slip: Slip,
  sources: [Size?],
  options: Options,
  score: pure fn(Size, Size) -> Int,
) -> Int {
  changes = if slip.end == sources.size { slip.stretches.size } else { slip.stretches.size + 1 }
  range_list(slip.start, slip.end).sum(row => row_gain(sources, row, score))
    - changes * options.change_cost
}

pub spec fn clears_margin(slips: [Slip], options: Options) -> Bool {
  every slip in slips {
    slip.gain >= options.margin and slip.gain >= options.margin * slip.stretches.size
  }
}

// ---- Tables and their previews ----

// It's empty for the largest Size, which is a column that no row has.
pub spec fn only_column(column: Size) -> Block {
  Block { start: column, end: min(column + 1, Size.largest()) }
}

// The score of one row's cell in another row.
pub spec fn cell_score<Cell>(
  rows: [List<Cell>],
  column: Size,
  source: Size,
  row: Size,
  score: pure fn(Cell, [Cell]) -> Int,
) -> Int {
  if source >= rows.size or row >= rows.size or column >= rows[source].size { return 0 }
  score(rows[source][column], rows[row])
}

// The same for a block.
pub spec fn block_score<Cell>(
  rows: [List<Cell>],
  block: Block,
  source: Size,
  row: Size,
  score: pure fn([Cell], [Cell]) -> Int,
) -> Int {
  if source >= rows.size or row >= rows.size { return 0 }
  if not (block.start <= block.end <= rows[source].size) { return 0 }
  score(rows[source][block.start..block.end], rows[row])
}

// The cell in the preview is the row's own, unless it's in the block. Then it's the source's.
pub spec fn shows_cell<Cell>(
  shown: Cell?,
  rows: [List<Cell>],
  block: Block,
  row: Int,
  column: Int,
  source: Size?,
) -> Bool {
  if not (block.start <= column < block.end) { return is_copy_of(shown, rows, row, column) }
  if source is some(from) { is_copy_of(shown, rows, from, column) } else { shown is none }
}

spec fn is_copy_of<Cell>(shown: Cell?, rows: [List<Cell>], row: Int, column: Int) -> Bool {
  0 <= row < rows.size
    and 0 <= column < rows[row].size
    and shown is some(cell)
    and identical(cell, rows[row][column])
}

pub spec fn shows_table<Cell>(
  preview: [List<Cell?>],
  rows: [List<Cell>],
  block: Block,
  sources: [Size?],
) -> Bool {
  preview.size == rows.size and sources.size == rows.size and every row, cells in preview {
    cells.size == rows[row].size
      and every column, shown in cells { shows_cell(shown, rows, block, row, column, sources[row]) }
  }
}

// The table is the preview, cell for cell, with the blank wherever that has none.
pub spec fn fills_holes<Cell>(filled: [List<Cell>], preview: [List<Cell?>], blank: Cell) -> Bool {
  filled.size == preview.size and every row, cells in filled {
    cells.size == preview[row].size and every column, cell in cells {
      if preview[row][column] is some(shown) {
        identical(cell, shown)
      } else {
        identical(cell, blank)
      }
    }
  }
}

// Each extra value has the cells that its row has now.
pub spec fn shows_extra<Cell>(extra: [Extra<Cell>], rows: [List<Cell>], block: Block) -> Bool {
  every value in extra {
    value.row < rows.size
      and block.start <= block.end <= rows[value.row].size
      and identical(value.cells, rows[value.row][block.start..block.end])
  }
}

pub spec fn is_faithful<Cell>(
  repair: Repair<Cell>,
  rows: [List<Cell>],
  block: Block,
  options: Options,
) -> Bool {
  keeps_order(repair.sources, 0, rows.size)
    and keeps_confirmed(repair.sources, options.confirmed)
    and keeps_pins(repair.sources, options.pins)
    and keeps_within(repair.sources, options.max_offset)
    and has_plain_gaps(repair.sources)
    and lists_slips(repair.slips, repair.sources)
    and clears_margin(repair.slips, options)
    and lists_missing(repair.missing, repair.sources)
    and lists_extra(repair.extra.map(value => value.row), repair.sources)
    and shows_extra(repair.extra, rows, block)
    and shows_table(repair.preview, rows, block, repair.sources)
}

// ---- Calls that are refused ----

// The row is confirmed, and the table doesn't have it.
pub spec fn is_stray_confirmed(row: Int, confirmed: [Int], row_count: Int) -> Bool {
  confirmed.has(row) and not (0 <= row < row_count)
}

// The row has fewer cells than are needed, and none above it does.
pub spec fn is_first_short_row<Cell>(row: Int, rows: [List<Cell>], needed: Int) -> Bool {
  0 <= row < rows.size
    and rows[row].size < needed
    and every above in 0..row { rows[above].size >= needed }
}

// ---- Pins ----

pub spec fn keeps_pins(sources: [Size?], pins: [Pin]) -> Bool {
  every pin in pins { keeps_pin(sources, pin) }
}

pub spec fn keeps_pin(sources: [Size?], pin: Pin) -> Bool {
  0 <= pin.row < sources.size and source_at(sources, pin.row) == pin.source
}

// The pins let this row have this value, or be left empty if it's none.
pub spec fn pins_admit(pins: [Pin], row: Int, choice: Int?) -> Bool {
  every pin in pins {
    if pin.row == row { pin.source == choice }
  }
}

pub spec fn has_pin(pins: [Pin], start: Int, end: Int) -> Bool {
  any pin in pins { start <= pin.row < end }
}

pub spec fn is_weak(slip: Slip, options: Options) -> Bool {
  slip.gain < options.margin * slip.stretches.size
}

// This is the topmost pinned row in the topmost slip that doesn't gain its margins.
pub spec fn is_first_weak_pin(row: Int, slips: [Slip], options: Options) -> Bool {
  any at, slip in slips {
    is_weak(slip, options)
      and (every above in 0..at { not is_weak(slips[above], options) })
      and slip.start <= row < slip.end
      and has_pin(options.pins, row, row + 1)
      and not has_pin(options.pins, slip.start, row)
  }
}

// ---- Unsure rows ----

// There's a list just if there's a leeway.
pub spec fn tells_unsure(unsure: List<Unsure>?, sources: [Size?], puzzle: Puzzle) -> Bool {
  opaque

  leeway = puzzle.options.leeway else return unsure is none
  unsure is some(rows) and lists_unsure(rows, sources, puzzle, leeway, sources.size)
}

// The list has just the unsure rows above `end`, once each and from the top down.
pub spec fn lists_unsure(
  unsure: [Unsure],
  sources: [Size?],
  puzzle: Puzzle,
  leeway: Int,
  end: Int,
) -> Bool {
  (every lower in 0..unsure.size {
    every upper in 0..lower { unsure[upper].row < unsure[lower].row }
  })
    and (every entry in unsure {
      entry.row < end
        and puzzle.is_unsure(entry.row, sources, leeway)
        and lists_choices(entry.choices, entry.row, sources, puzzle, leeway)
    })
    and every row in 0..end {
      if puzzle.is_unsure(row, sources, leeway) {
        any entry in unsure { entry.row == row }
      }
    }
}

// The list has just what the proposal and the contenders give the row.
pub spec fn lists_choices(
  choices: [Size?],
  row: Int,
  sources: [Size?],
  puzzle: Puzzle,
  leeway: Int,
) -> Bool {
  opaque

  is_in_order(choices) and every choice: Size? {
    choices.has(choice)
      == (choice == source_at(sources, row) or puzzle.is_contested(row, choice, leeway))
  }
}

// Missing comes first, and then the values from the top down, once each.
pub spec fn is_in_order(choices: [Size?]) -> Bool {
  every lower in 0..choices.size {
    every upper in 0..lower { (choices[upper] else -1) < (choices[lower] else -1) }
  }
}

// ---- Accepting stretches ----

// The repair is one of this table, as far as accepting its stretches depends on that.
pub spec fn is_repair_of<Cell>(repair: Repair<Cell>, rows: [List<Cell>]) -> Bool {
  lists_orderly_slips(repair.slips, repair.sources)
    and repair.block.start <= repair.block.end
    and (every row in rows { repair.block.end <= row.size })
    and lists_extra(repair.extra.map(value => value.row), repair.sources)
    and shows_extra(repair.extra, rows, repair.block)
    and shows_table(repair.preview, rows, repair.block, repair.sources)
}

// The values are in order, and these are just their slips.
pub spec fn lists_orderly_slips(slips: [Slip], sources: [Size?]) -> Bool {
  keeps_order(sources, 0, sources.size) and lists_slips(slips, sources)
}

pub spec fn starts_stretch(row: Int, slips: [Slip]) -> Bool {
  any slip in slips {
    any stretch in slip.stretches { stretch.start == row }
  }
}

pub spec fn names_stretches(starts: [Int], slips: [Slip]) -> Bool {
  every row in starts { starts_stretch(row, slips) }
}

pub spec fn names_every_stretch(starts: [Int], slips: [Slip]) -> Bool {
  every slip in slips {
    every stretch in slip.stretches { starts.has(stretch.start) }
  }
}

// The row was named though no stretch starts there, and no row above it was.
pub spec fn is_first_stray_start(row: Int, starts: [Int], slips: [Slip]) -> Bool {
  starts.has(row)
    and not starts_stretch(row, slips)
    and every other in starts { row <= other or starts_stretch(other, slips) }
}

// The row is in the stretch, or is one of the missing rows that adjoin it.
pub spec fn goes_with(row: Int, stretch: Stretch, sources: [Size?]) -> Bool {
  (every between in row..stretch.start { source_at(sources, between) is none })
    and every between in stretch.end..row + 1 { source_at(sources, between) is none }
}

pub spec fn is_applied(row: Int, starts: [Int], slips: [Slip], sources: [Size?]) -> Bool {
  any slip in slips {
    any stretch in slip.stretches {
      starts.has(stretch.start) and goes_with(row, stretch, sources)
    }
  }
}

// What a row gets if just the stretches that start at these rows are applied.
pub spec fn chosen_source(row: Int, starts: [Int], slips: [Slip], sources: [Size?]) -> Int? {
  if is_applied(row, starts, slips, sources) { source_at(sources, row) } else { row }
}

pub spec fn lists_chosen(chosen: [Size?], starts: [Int], slips: [Slip], sources: [Size?]) -> Bool {
  chosen.size == sources.size and every row in 0..sources.size {
    source_at(chosen, row) == chosen_source(row, starts, slips, sources)
  }
}

// Applying just those stretches would use no value twice, and put none out of order.
pub spec fn is_orderly_choice(starts: [Int], slips: [Slip], sources: [Size?]) -> Bool {
  every lower in 0..sources.size {
    every upper in 0..lower {
      if chosen_source(upper, starts, slips, sources) is some(first)
          and chosen_source(lower, starts, slips, sources) is some(second) {
        first < second
      }
    }
  }
}

// The table is the caller's with each value where `sources` says, and the blank where that has
// none.
pub spec fn shows_saved<Cell>(
  saved: [List<Cell>],
  rows: [List<Cell>],
  block: Block,
  sources: [Size?],
  blank: Cell,
) -> Bool {
  saved.size == rows.size and sources.size == rows.size and every row, cells in saved {
    cells.size == rows[row].size and every column, cell in cells {
      if not (block.start <= column < block.end) {
        identical(cell, rows[row][column])
      } else if sources[row] is some(from) {
        from < rows.size and column < rows[from].size and identical(cell, rows[from][column])
      } else {
        identical(cell, blank)
      }
    }
  }
}

// The table, its missing rows and its extra values are those of just the accepted stretches.
pub spec fn shows_choice<Cell>(
  accepted: Accepted<Cell>,
  repair: Repair<Cell>,
  rows: [List<Cell>],
  starts: [Int],
  blank: Cell,
) -> Bool {
  any chosen: List<Size?> {
    lists_chosen(chosen, starts, repair.slips, repair.sources)
      and keeps_order(chosen, 0, rows.size)
      and shows_saved(accepted.rows, rows, repair.block, chosen, blank)
      and lists_missing(accepted.missing, chosen)
      and lists_extra(accepted.extra.map(value => value.row), chosen)
      and shows_extra(accepted.extra, rows, repair.block)
  }
}

// The row has these cells, from the column `start` on.
pub spec fn holds_cells<Cell>(row: [Cell], start: Int, cells: [Cell]) -> Bool {
  0 <= start
    and start + cells.size <= row.size
    and every column in start..start + cells.size { identical(row[column], cells[column - start]) }
}

// The two rows have the same size, and the same cells outside columns start..end.
pub spec fn agrees_outside<Cell>(row: [Cell], other: [Cell], start: Int, end: Int) -> Bool {
  row.size == other.size and every column in 0..row.size {
    start <= column < end or identical(row[column], other[column])
  }
}
