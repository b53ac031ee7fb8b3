// Accepts every other stretch of the 100,000 in a million rows, naming them from the bottom up.

import slipped { Options, repair_column }

const size = 1_000_000
const blank = -2

// In every ten rows, the column loses the value of row 1 and gains a stray one in row 6.
fn damaged_value(row: Int) -> Int {
  match row % 10 {
    1..=5 => row + 1
    6 => -1
    else => row
  }
}

fn saved_value(row: Int) -> Int {
  match row % 20 {
    1 => blank
    0..=9 => row
    else => damaged_value(row)
  }
}

fn main() -> u8 {
  rows = List<List<Int>>.filled_by(size, row => [row, damaged_value(row)])
  options = Options { max_offset: 2, change_cost: 5, margin: 10 }
  repair = repair_column(rows, 1, options, (value, row) => if value == row[0] { 10 } else { 0 })
  starts = List<Int>.filled_by(size / 20, i => 20 * i + 2).reversed()

  start = Clock.monotonic()
  accepted = repair.accepting(starts, blank)
  Console.print("{starts.size} of {repair.slips.size} stretches in {Clock.monotonic() - start}")

  is_right = accepted.rows == List<List<Int>>.filled_by(size, row => [row, saved_value(row)])
    and accepted.missing == List<Size>.filled_by(size / 20, i => 20 * i + 1)
    and accepted.extra.map(extra => extra.row) == accepted.missing.map(row => row + 5)

  if is_right { 0 } else { 1 }
}
