// A score below 0 is refused, since it can make a wrong repair look better than the right one.

import slipped { Alignment, Block, Extra, Options, Repair, align, repair_block, repair_column }

const options = Options { max_offset: 2, change_cost: 5, margin: 10 }

// Each row has the number that it should hold, and then the one that it does.
fn numbers(column: Str) -> List<List<Text>> {
  cells = column.split(',').list()
  List.filled_by(6, row => ["{[100, 120, 300, 400, 500, 600][row]}", "{cells[row]}"])
}

const deleted = numbers("100,300,400,500,600,")
const mistyped = numbers("100,120,3000,400,500,600")

// It's 10 less the distance, or 0 for a blank.
fn nearness(value: Str, row: [Text]) -> Int {
  number = value.to_int() else return 0
  10 - (number - (row[0].to_int() else panic("the first column holds numbers"))).abs()
}

// The repaired column, with _ for a missing cell, or why there isn't one.
fn outcome(rows: [List<Text>]) -> Text {
  repair = repair_column(rows, 1, options, (value, row) => nearness(value, row)) catch problem {
    return "{problem}"
  }

  repair.filled_with("_").map(row => row[1]).join(",")
}

test "a score below 0 is refused, where it would put a deletion's hole in the wrong row" {
  expect outcome(deleted) == "the value in row 1 scores below 0 in row 0"
}

test "a score below 0 is refused, where it would turn a typo into a slip" {
  expect outcome(mistyped) == "the value in row 1 scores below 0 in row 0"
}

fn repair_stopped_at_zero(rows: [List<Text>]) -> Repair<Text> {
  repair_column(rows, 1, options, (value, row) => max(nearness(value, row), 0))
}

test "once the score stops at 0, the hole is in the right row" {
  repair = repair_stopped_at_zero(deleted)
  expect repair.filled_with("_") == numbers("100,_,300,400,500,600")
  expect repair.slips.map(slip => slip.gain) == [35]
  expect repair.missing == [1] and repair.extra == [Extra<Text> { row: 5, cells: [""] }]
  expect repair.misfits.is_empty()
}

test "once the score stops at 0, the typo is a misfit and not a slip" {
  repair = repair_stopped_at_zero(mistyped)
  expect repair.slips.is_empty() and repair.misfits == [2]
}

test "a block is refused in the same way" {
  block = Block { start: 1, end: 2 }
  expect repair_block(
    deleted,
    block,
    options,
    (cells, row) => nearness(cells[0], row),
  ) fails :negative_score(0, 1)
}

// Each of four values fits its own row, and the last one scores -1 in the first.
fn align_four(max_offset: Size, confirmed: List<Int> = []) -> Alignment {
  align(4, Options { ..options, max_offset, confirmed }, (source, row) => {
    if source == row { 10 } else if source == 3 and row == 0 { -1 } else { 0 }
  })
}

test "a score only matters within max_offset" {
  found = align_four(2)
  expect found.slips.is_empty() and found.misfits.is_empty()
  expect align_four(each(3, Size.largest())) fails :negative_score(row: 0, source: 3)
}

test "a score doesn't matter if either row is confirmed, or one between them" {
  expect align_four(3, [each(0, 1, 2, 3)]).slips.is_empty()
}

test "a confirmed header may score anything" {
  rows: List<List<Text>> = [["wanted", "found"], ["1", "1"], ["2", "2"]]
  repair = repair_column(rows, 1, Options { ..options, confirmed: [0] }, (value, row) => {
    if value == "found" or row[0] == "wanted" { -99 } else { nearness(value, row) }
  })

  expect repair.slips.is_empty() and repair.misfits.is_empty()
}

test "the other problems come first" {
  rows: List<List<Text>> = [["a", "a"], ["b"]]
  expect align_four(3, [9]) fails :no_such_row(9)
  expect repair_column(rows, 1, options, (_, _) => -1) fails :short_row(1)
  expect repair_block(rows, Block { start: 0, end: 0 }, options, (_, _) => -1) fails :empty_block
}
