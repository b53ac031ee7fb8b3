// Repairs tables of 180,000 rows in which every page of nine is damaged in the same way.

import slipped { repair_column }
import ./pages { Pattern, narrow, wide }

const size = 180_000

fn is_quick(pattern: Pattern) -> Bool {
  column = pattern.column(size)
  rows = List<List<Int>>.filled_by(size, row => [row, column[row]])

  start = Clock.monotonic()
  repair = repair_column(rows, 1, pattern.options, (value, row) => {
    if value == row[0] { 10 } else { 0 }
  })

  time = Clock.monotonic() - start
  Console.print("{pattern.page}: {repair.slips.size} slips in {time}")
  time < 2s
}

fn main() -> u8 {
  if is_quick(wide) and is_quick(narrow) { 0 } else { 1 }
}
