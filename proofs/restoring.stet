// Each value is either in the preview or extra. So putting them all back gives the caller's table.

import ../rules { agrees_outside, fills_holes, holds_cells, is_repair_of, shows_saved }
import ../slipped { Repair }

pub proof fn filled_is_saved<Cell>(
  repaired: [List<Cell>],
  repair: Repair<Cell>,
  original: [List<Cell>],
  blank: Cell,
) {
  require is_repair_of(repair, original), fills_holes(repaired, repair.preview, blank)
  claim shows_saved(repaired, original, repair.block, repair.sources, blank)
}

pub spec fn is_same_row<Cell>(row: [Cell], other: [Cell]) -> Bool {
  row.size == other.size and every column in 0..row.size { identical(row[column], other[column]) }
}

pub proof fn row_is_restored<Cell>(
  rows: [List<Cell>],
  repaired: [List<Cell>],
  repair: Repair<Cell>,
  original: [List<Cell>],
  blank: Cell,
  row: Int,
) {
  block = repair.block

  require is_repair_of(repair, original)
  require shows_saved(repaired, original, block, repair.sources, blank)
  require rows.size == repaired.size, 0 <= row < rows.size
  require agrees_outside(rows[row], repaired[row], block.start, block.end)
  require every at, source in repair.sources {
    if source is some(from) {
      holds_cells(rows[from], block.start, repaired[at][block.start..block.end])
    }
  }

  require every value in repair.extra { holds_cells(rows[value.row], block.start, value.cells) }

  claim is_same_row(rows[row], original[row])

  if not repair.sources.has(row) {
    prove any value in repair.extra { value.row == row }
  }
}
