// A score below 0 is refused, since it can make a wrong repair look better than the right one.

import slipped { Options, repair_column }

const options = Options { max_offset: 2, change_cost: 5, margin: 10 }

// Each row has the number that it should hold, and then the one that it does.
fn numbers(column: Str) -> List<List<Text>> {
  cells = column.split(',').list()
  List.filled_by(6, row => ["{[100, 120, 300, 400, 500, 600][row]}", "{cells[row]}"])
}

const deleted = numbers("100,300,400,500,600,")
const mistyped = numbers("100,120,3000,400,500,600")

// It's 10 less the distance, or 0 for a blank.
fn nearness(value: Str, row: [Text]) -> Int {
  number = value.to_int() else return 0
  10 - (number - (row[0].to_int() else panic("the first column holds numbers"))).abs()
}

// The repaired column, with _ for a missing cell, or why there isn't one.
fn outcome(rows: [List<Text>]) -> Text {
  repair = repair_column(rows, 1, options, (value, row) => nearness(value, row)) catch problem {
    return "{problem}"
  }

  repair.filled_with("_").map(row => row[1]).join(",")
}

test "a score below 0 is refused, where it would put a deletion's hole in the wrong row" {
  expect outcome(deleted) == "the value in row 1 scores below 0 in row 0"
}

test "a score below 0 is refused, where it would turn a typo into a slip" {
  expect outcome(mistyped) == "the value in row 1 scores below 0 in row 0"
}
