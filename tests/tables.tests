import slipped { Block, Extra, Options, Problem, Stretch, repair_block, repair_column }

const options = Options { max_offset: 3, change_cost: 5, margin: 10 }

fn table_of(lines: [Str]) -> List<List<Text>> {
  lines.map(line => line.split(',').map(cell => "{cell}"))
}

// A value fits the row whose first cell it starts with.
fn fit(value: Str, row: [Text]) -> Int {
  if value.starts_with(row[0]) { 10 } else { 0 }
}

test "one column is repaired, and the others stay as they are" {
  rows = table_of(["a,a1,w", "b,c1,x", "c,d1,y", "d,,z"])
  repair = repair_column(rows, 1, options, (value, row) => fit(value, row))
  expect repair.slips.flat_map(slip => slip.stretches) == [Stretch { start: 2, end: 4, offset: -1 }]
  expect repair.missing == [1] and repair.preview[1][1] is none
  expect repair.extra == [Extra<Text> { row: 3, cells: [""] }]
  expect repair.filled_with("?") == table_of(["a,a1,w", "b,?,x", "c,c1,y", "d,d1,z"])
}

test "a block moves as one" {
  rows = table_of(["a,j1,j2,w", "b,a1,a2,x", "c,b1,b2,y", "d,c1,c2,z"])
  repair = repair_block(rows, Block { start: 1, end: 3 }, options, (cells, row) => {
    fit(cells[0], row) + fit(cells[1], row)
  })

  expect repair.extra == [Extra<Text> { row: 0, cells: ["j1", "j2"] }]
  expect repair.filled_with("?") == table_of(["a,a1,a2,w", "b,b1,b2,x", "c,c1,c2,y", "d,?,?,z"])
}

test "a confirmed header stays on top" {
  rows = table_of(["key,a0", "a,b1", "b,c1", "c,d1", "d,"])
  repair =
    repair_column(rows, 1, Options { ..options, confirmed: [0] }, (value, row) => fit(value, row))
  expect repair.filled_with("?") == table_of(["key,a0", "a,?", "b,b1", "c,c1", "d,d1"])
}

test "rows may differ in length, so long as they have the suspect column" {
  rows = table_of(["a,b1,note", "b,c1", "c,,x,y"])
  repair = repair_column(rows, 1, options, (value, row) => fit(value, row))
  expect repair.filled_with("?") == table_of(["a,?,note", "b,b1", "c,c1,x,y"])
  expect repair_column(rows, 2, options, (_, _) => 0) fails :short_row(1)
}

test "cells can be of any type" {
  rows: List<List<Int>> = [[1, 4], [2, 9], [3, 16], [4, 0]]
  repair = repair_column(rows, 1, options, (square, row) => 10 * Int(square == row[0] * row[0]))
  expect repair.preview.map(row => row[1]) == [none, 4, 9, 16]
}

test "an empty table needs no repair" {
  repair = repair_column(table_of([]), 1, options, (_, _) => 0)
  expect repair.slips.is_empty() and repair.preview.is_empty()
}

test "a block needs a column" {
  block = Block { start: 1, end: each(0, 1) }
  expect repair_block(table_of(["a,b"]), block, options, (_, _) => 0) fails :empty_block
}

type Digit = Int where 0 <= it <= 3

test "taking the extra values out of the column leaves just the preview's" (
  pairs: [(Digit, Digit)],
) {
  rows: List<List<Int>> = pairs.map(((key, value)) => [key, value])
  repair = repair_column(rows, 1, options, (value, row) => 20 * Int(value == row[0]))

  var kept = rows.map(row => row[1])
  for extra in reverse repair.extra { expect [kept.remove(extra.row)] == extra.cells }
  expect repair.preview.filter_map(row => row[1]) == kept
  expect repair.preview.filter_map(row => row[0]) == rows.map(row => row[0])
}

test "cells may borrow from the text that they were read from" {
  rows: List<List<Str>> = "a,b1\nb,c1\nc,".lines().map(line => line.split(',').list())
  repair = repair_column(rows, 1, options, (value, row) => 10 * Int(value.starts_with(row[0])))
  expect repair.filled_with("?").map(row => row.join(",")) == ["a,?", "b,b1", "c,c1"]
}

test "the largest column is refused like any other that the rows don't have" {
  column = each(1, Size.largest() - 1, Size.largest())
  expect repair_column(table_of(["a"]), column, options, (_, _) => 0) fails :short_row(0)
  expect repair_column(table_of([]), column, options, (_, _) => 0).preview.is_empty()
}

test "the first short row is the one that's named" {
  rows = table_of(["a,b,c", "a,b", "a"])
  expect repair_block(rows, Block { start: 0, end: 3 }, options, (_, _) => 0) fails :short_row(1)
}

test "each problem says what's wrong, and where" {
  expect "{Problem.no_such_row(-1)}" == "row -1 is confirmed, but the table has no such row"
  expect "{Problem.short_row(2)}" == "row 2 is too short to have the suspect columns"
  expect "{Problem.empty_block}" == "the block has no columns"
  expect "{Problem.negative_score(row: 0, source: 1)}"
    == "the value in row 1 scores below 0 in row 0"
}

test "a short last row is refused, and is repaired once the caller pads it" {
  expect repair_column(table_of(["a,b1", "b,c1", "c"]), 1, options, (_, _) => 0) fails :short_row(2)

  padded = table_of(["a,b1", "b,c1", "c,"])
  repair = repair_column(padded, 1, options, (value, row) => fit(value, row))
  expect repair.filled_with("?") == table_of(["a,?", "b,b1", "c,c1"])
}

test "a block's misfits are judged by the cells that it has after the repair" {
  rows = table_of(["a,b1,b2", "b,c1,c2", "c,x1,x2", "d,e1,e2", "e,,"])
  repair =
    repair_block(rows, Block { start: 1, end: 3 }, options, (cells, row) => fit(cells[1], row))
  expect repair.missing == [0] and repair.misfits == [3]
}

test "a blank is a misfit just if it scores 0" {
  rows = table_of(["a,a1", "b,", ","])
  expect repair_column(rows, 1, options, (value, row) => fit(value, row)).misfits == [1]
}

test "an empty block comes before a short row, and that before a confirmed row that isn't there" {
  rows = table_of(["a"])
  stray = Options { ..options, confirmed: [9] }
  expect repair_block(rows, Block { start: 2, end: 2 }, stray, (_, _) => 0) fails :empty_block
  expect repair_block(rows, Block { start: 1, end: 2 }, stray, (_, _) => 0) fails :short_row(0)
}
