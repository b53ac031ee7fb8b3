// Damages long columns in known places, and expects those places to be found.

import random
import slipped { Options, align }

const size = 600
const options = Options { max_offset: 12, change_cost: 15, margin: 30 }

// Row i should have the value i, and this belongs in no row.
const junk = -1

test "cells that were deleted or inserted are found exactly" (seed: u64) {
  var rng = random.new(seed)
  var column = List<Int>(), deleted = List<Size>(), next: Size = 0
  for _ in 0..4 {
    for _ in 0..20 + rng.below(100) {
      column.push(next)
      next += 1
    }

    count = 1 + rng.below(3)
    if rng.below(2) == 0 {
      column.grow_by(count, junk)
    } else {
      deleted.append(List<Size>.filled_by(count, i => next + i))
      next += count
    }
  }

  // As in a spreadsheet, the bottom of the column fills with blanks or falls off the table.
  while column.size < size {
    column.push(if next < size { next } else { junk })
    next += 1
  }

  // Confirming rows that are right shouldn't change the answer.
  right_rows = List<Int>.filled_by(size, row => row).filter(row => column[row] == row)
  confirmed = if each(false, true) { right_rows } else { [] }
  terms = Options { ..options, confirmed }
  found = align(size, terms, (source, row) => if column[source] == row { 10 } else { 0 })

  for row, source in found.sources { expect source == column.find(row) }
  expect found.missing == deleted + List<Size>.filled_by(max(size - next, 0), i => next + i)
  expect found.extra == List<Size>.filled_by(size, row => row).filter(row => column[row] == junk)

  // A penalty for a wrong value is refused.
  expect align(size, terms, (source, row) => if column[source] == row {
    10
  } else {
    -7
  }) fails :negative_score(_, _)
}

test "near misses don't move the hole, and are refused if they score below 0" (seed: u64) {
  var rng = random.new(seed)
  wanted = List.filled_by(size, row => 20 * row + rng.below(20))
  deleted = rng.below(size - 20)
  column = wanted[..deleted] + wanted[deleted + 1..] + [junk]
  found = align(size, options, (source, row) => max(10 - (column[source] - wanted[row]).abs(), 0))
  expect found.missing == [deleted] and found.extra == [size - 1]
  expect align(
    size,
    options,
    (source, row) => 10 - (column[source] - wanted[row]).abs(),
  ) fails :negative_score(0, _)
}

// Adds a slip that ends back in line, with a stretch of each of these lengths.
fn plant_slip(edit column: List<Int>, lengths: [Int], edit rng: random.Rng) {
  is_up = rng.below(2) == 0
  var next = column.size
  for length in lengths {
    count = 1 + rng.below(2)
    if is_up { next += count } else { column.grow_by(count, junk) }
    column.append(List<Int>.filled_by(length, i => next + i))
    next += length
  }

  column.grow_to(next, junk)
}

type Margin = Int where 1 <= it <= 600

test "whatever the margin, the slips that gain it are mended, and no other row is touched" (
  margin: Margin,
  seed: u64,
) {
  var rng = random.new(seed)
  var column = List<Int>(), wanted = List<Int?>()

  // It takes this many mended rows to pay for two changes and the margin.
  enough = (2 * options.change_cost + margin).ceil_div(10)
  for i in 0..8 {
    start = column.size

    // Two doubtful slips in a row could gain the margin as one shift.
    if i % 2 == 1 and rng.below(2) == 0 {
      plant_slip(edit column, [rng.below(enough)], edit rng)
      for row in start..column.size { wanted.push(row) }
    } else {
      lengths = List.filled_by(1 + rng.below(2), _ => enough + rng.below(20))
      plant_slip(edit column, lengths, edit rng)
      for row in start..column.size { wanted.push(column.find(row)) }
    }

    // Four right rows are worth more than the two changes that it takes to leave them alone.
    for _ in 0..4 + rng.below(enough) {
      wanted.push(column.size)
      column.push(column.size)
    }
  }

  found = align(column.size, Options { ..options, margin }, (source, row) => {
    if column[source] == row { 10 } else { 0 }
  })

  for row, source in found.sources { expect source == wanted[row] }
}

test "every row that a small max_offset leaves with a wrong value is a misfit" (seed: u64) {
  var rng = random.new(seed)
  var column = List<Int>.filled_by(2000, row => row)
  for i in reverse 0..8 { column.remove(200 * i + rng.below(100)) }
  column.grow_to(2000, junk)

  found = align(2000, Options { ..options, max_offset: 5 }, (source, row) => {
    if column[source] == row { 10 } else { 0 }
  })

  wrong = List<Size>
    .filled_by(2000, row => row)
    .filter(row => found.sources[row] is some(source) and column[source] != row)
  expect found.misfits == wrong and wrong.size > 700
}

test "scattered typos don't look like a slip" (seed: u64) {
  var rng = random.new(seed)
  column = List.filled_by(size, row => if row % 4 == 0 { row + rng.below(21) - 10 } else { row })
  found = align(size, options, (source, row) => if column[source] == row { 10 } else { 0 })
  expect found.slips.is_empty()
}

test "a slip of hundreds of rows is mended if max_offset allows it, and not otherwise" {
  offset = each(-250, 250)
  max_offset = each(249, 250)
  found = align(size, Options { ..options, max_offset }, (source, row) => {
    if source == row + offset { 10 } else { 0 }
  })

  offsets = found.slips.flat_map(slip => slip.stretches).map(stretch => stretch.offset)
  expect offsets == if max_offset == 250 { [offset] } else { [] }
}
