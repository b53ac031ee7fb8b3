// Repairs tables of 180,000 rows in which every page of nine is damaged in the same way.

import slipped { Options, repair_column }

const size = 180_000

// A page should read abcdefghi, and no two hold the same values. X fits no row.
fn is_quick(page: Str, options: Options) -> Bool {
  rows = List<List<Int>>.filled_by(size, row => {
    letter = page[row % 9]
    [row, if letter == 'X' { -1 } else { row - row % 9 + Int(letter - 'a') }]
  })

  start = Clock.monotonic()
  repair = repair_column(rows, 1, options, (value, row) => if value == row[0] { 10 } else { 0 })
  time = Clock.monotonic() - start
  Console.print("{page}: {repair.slips.size} slips in {time}")
  time < 2s
}

fn main() -> u8 {
  are_quick = is_quick("acdefefgh", Options { max_offset: 3, change_cost: 5, margin: 20 })
    and is_quick("aXbXceffg", Options { max_offset: 2, change_cost: 5, margin: 10 })

  if are_quick { 0 } else { 1 }
}
