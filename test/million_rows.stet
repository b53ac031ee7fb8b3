// Repairs a table of a million rows, whose column loses a cell and gains one in every thousand.

import slipped { Options, repair_column }

const size = 1_000_000

fn damaged_value(row: Int) -> Int {
  match row % 1000 {
    100..=599 => row + 1
    600 => -1
    else => row
  }
}

fn main() -> u8 {
  rows = List<List<Int>>.filled_by(size, row => [row, damaged_value(row)])
  options = Options { max_offset: 10, change_cost: 15, margin: 30 }

  start = Clock.monotonic()
  repair = repair_column(rows, 1, options, (value, row) => if value == row[0] { 10 } else { 0 })
  Console.print("{repair.slips.size} slips in {Clock.monotonic() - start}")

  is_repaired = repair.preview.all(row => row[1] is none or row[1] == row[0])
    and repair.missing == List<Size>.filled_by(size / 1000, i => 1000 * i + 100)
    and repair.extra.map(extra => extra.row) == repair.missing.map(row => row + 500)
    and repair.misfits.is_empty()

  if is_repaired { 0 } else { 1 }
}
