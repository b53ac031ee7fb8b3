// Damages long columns in known places, and expects those places to be found.

import random
import slipped { Options, align }

const size = 600
const options = Options { max_offset: 12, change_cost: 15, margin: 30 }

// Row i should have the value i, and this belongs in no row.
const junk = -1

test "cells that were deleted or inserted are found exactly" (seed: u64) {
  var rng = random.new(seed)
  var column = List<Int>(), deleted = List<Size>(), next: Size = 0
  for _ in 0..4 {
    for _ in 0..20 + rng.below(100) {
      column.push(next)
      next += 1
    }

    count = 1 + rng.below(3)
    if rng.below(2) == 0 {
      column.grow_by(count, junk)
    } else {
      deleted.append(List<Size>.filled_by(count, i => next + i))
      next += count
    }
  }

  // As in a spreadsheet, the bottom of the column fills with blanks or falls off the table.
  while column.size < size {
    column.push(if next < size { next } else { junk })
    next += 1
  }

  // Neither a penalty for a misfit nor confirming rows that are right should change the answer.
  misfit = each(0, -7)
  right_rows = List<Int>.filled_by(size, row => row).filter(row => column[row] == row)
  confirmed = if each(false, true) { right_rows } else { [] }
  found = align(size, Options { ..options, confirmed }, (source, row) => {
    if column[source] == row { 10 } else { misfit }
  })

  for row, source in found.sources { expect source == column.find(row) }
  expect found.missing == deleted + List<Size>.filled_by(max(size - next, 0), i => next + i)
  expect found.extra == List<Size>.filled_by(size, row => row).filter(row => column[row] == junk)
}

test "scattered typos don't look like a slip" (seed: u64) {
  var rng = random.new(seed)
  column = List.filled_by(size, row => if row % 4 == 0 { row + rng.below(21) - 10 } else { row })
  found = align(size, options, (source, row) => if column[source] == row { 10 } else { 0 })
  expect found.slips.is_empty()
}

test "a slip of hundreds of rows is mended if max_offset allows it, and not otherwise" {
  offset = each(-250, 250)
  max_offset = each(249, 250)
  found = align(size, Options { ..options, max_offset }, (source, row) => {
    if source == row + offset { 10 } else { 0 }
  })

  offsets = found.slips.flat_map(slip => slip.stretches).map(stretch => stretch.offset)
  expect offsets == if max_offset == 250 { [offset] } else { [] }
}
