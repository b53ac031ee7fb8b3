// Applies a realignment to a copy of a table.

import ./rules {
  agrees_outside, holds_cells, keeps_order, lists_extra, shows_cell, shows_extra, shows_table,
}

// Columns start..end, which slipped together.
pub data Block { start: Size, end: Size }

// A displaced value that has no row to go to. It has a cell for each column of the block.
pub data Extra<Cell> { row: Size, cells: List<Cell> }

pub fn realigned<Cell: Copy>(
  rows: [List<Cell>],
  block: Block,
  sources: [Size?],
) -> List<List<Cell?>> {
  require sources.size == rows.size and rows.all(row => block.end <= row.size)
  require sources.all(source => (source else 0) < rows.size)
  claim never panics
  claim shows_table(result, rows, block, sources)

  List.filled_by(rows.size, row => realigned_row(rows, block, row, sources[row]))
}

fn realigned_row<Cell: Copy>(
  rows: [List<Cell>],
  block: Block,
  row: Size,
  source: Size?,
) -> List<Cell?> {
  require row < rows.size and (source else row) < rows.size
  require block.end <= rows[source else row].size
  claim result.size == rows[row].size
  claim every column, shown in result { shows_cell(shown, rows, block, row, column, source) }

  var cells = List<Cell?>()
  for column, cell in rows[row] {
    if not (block.start <= column < block.end) {
      cells.push(cell)
    } else if source is some(from) {
      cells.push(rows[from][column])
    } else {
      cells.push(none)
    }
  }

  cells
}

pub fn extra_cells<Cell: Copy>(
  rows: [List<Cell>],
  block: Block,
  extra: [Size],
) -> List<Extra<Cell>> {
  require block.start <= block.end
    and extra.all(row => row < rows.size and block.end <= rows[row].size)
  claim never panics
  claim result.map(value => value.row) == extra and shows_extra(result, rows, block)

  extra.map(row => Extra { row, cells: copy rows[row][block.start..block.end] })
}

// Undoes a realignment: returns the table that `repaired` was made from. Each of that table's
// values is either placed or extra, so whatever fills the holes is written over.
pub fn restored<Cell: Copy>(
  repaired: [List<Cell>],
  block: Block,
  sources: [Size?],
  extra: [Extra<Cell>],
) -> List<List<Cell>> {
  spec is_sound =
    keeps_order(sources, 0, sources.size) and lists_extra(extra.map(value => value.row), sources)

  require sources.size == repaired.size and sources.all(source => (source else 0) < repaired.size)
  require block.start <= block.end and repaired.all(row => block.end <= row.size)
  require extra.all(
    value => value.row < repaired.size and value.cells.size == block.end - block.start
  )
  claim never panics
  claim result.size == repaired.size
  claim every row, cells in result { agrees_outside(cells, repaired[row], block.start, block.end) }
  claim if is_sound {
    every row, source in sources {
      if source is some(from) {
        holds_cells(result[from], block.start, repaired[row][block.start..block.end])
      }
    }
  }

  claim if is_sound {
    every value in extra { holds_cells(result[value.row], block.start, value.cells) }
  }

  var rows = copy repaired
  for row, source in sources {
    invariant rows.size == repaired.size
    invariant every at, cells in rows {
      agrees_outside(cells, repaired[at], block.start, block.end)
    }

    invariant if is_sound {
      every at in 0..sources.size {
        if sources[at] is some(from) and (at < row or at == from) {
          holds_cells(rows[from], block.start, repaired[at][block.start..block.end])
        }
      }
    }

    if source is some(from) and from != row {
      put_cells(edit rows[from], block.start, repaired[row][block.start..block.end])
    }
  }

  spec placed = rows
  for index, value in extra {
    invariant rows.size == repaired.size
    invariant every at, cells in rows {
      agrees_outside(cells, repaired[at], block.start, block.end)
    }

    invariant if is_sound {
      every source in sources {
        if source is some(from) { identical(rows[from], placed[from]) }
      }
    }

    invariant if is_sound {
      every done in 0..index {
        holds_cells(rows[extra[done].row], block.start, extra[done].cells)
      }
    }

    prove if is_sound {
      extra.map(other => other.row)[index] == value.row and not sources.has(value.row)
    }

    prove if is_sound {
      every done in 0..index { extra.map(other => other.row)[done] < value.row }
    }

    put_cells(edit rows[value.row], block.start, value.cells)
  }

  rows
}

fn put_cells<Cell: Copy>(edit row: List<Cell>, start: Size, cells: [Cell]) {
  from cells
  require start + cells.size <= row.size
  claim never panics
  claim holds_cells(row, start, cells) and agrees_outside(row, old row, start, start + cells.size)

  for at, cell in cells { row[start + at] = cell }
}
