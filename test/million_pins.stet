// Finds the unsure rows among a million that are sorted into towns, and then pins every row.

import slipped { Options, Pin, Repair, repair_column }

const size = 1_000_000
const town_size = 100

// In every thousand rows, the column loses the value of row 150 and gains a stray one in row 700.
fn true_source(row: Int) -> Int? {
  match row % 1000 {
    150 => none
    151..=700 => row - 1
    else => row
  }
}

fn damaged_value(row: Int) -> Int {
  match row % 1000 {
    150..=699 => row + 1
    700 => -size
    else => row
  }
}

fn timed_repair(rows: [List<Int>], pins: List<Pin>) -> Repair<Int> {
  options = Options { max_offset: 10, change_cost: 5, margin: 10, leeway: 5, pins }
  start = Clock.monotonic()
  repair = repair_column(rows, 1, options, (value, row) => {
    if value / town_size == row[0] / town_size { 10 } else { 0 }
  })

  Console.print("{pins.size} pins took {Clock.monotonic() - start}")
  repair
}

fn main() -> u8 {
  rows = List<List<Int>>.filled_by(size, row => [row, damaged_value(row)])
  unsure = timed_repair(rows, []).unsure else return 1
  towns_with_holes = List<Size>.filled_by(size, row => row).filter(row => 100 <= row % 1000 < 200)
  if unsure.map(entry => entry.row) != towns_with_holes { return 1 }

  repair = timed_repair(rows, List.filled_by(size, row => Pin { row, source: true_source(row) }))
  is_settled = repair.unsure == []
    and repair.missing.size == size / 1000
    and repair.preview.all(row => row[1] is none or row[1] == row[0])

  if is_settled { 0 } else { 1 }
}
