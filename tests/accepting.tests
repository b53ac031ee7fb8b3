import slipped {
  Accepted, Block, ChoiceProblem, Extra, Options, Pin, Repair, repair_block, repair_column,
}
import ./letters { usual }

// Each row has the letter that it should hold, and then the one that it does.
fn letter_rows(wanted: Str, column: Str) -> List<List<Char>> {
  List<List<Char>>.filled_by(wanted.size, row => [Char(wanted[row]), Char(column[row])])
}

fn fit(value: Char, row: [Char]) -> Int { 10 * Int(value == row[0]) }

fn repair_letters(wanted: Str, column: Str, options: Options = usual) -> Repair<Char> {
  repair_column(letter_rows(wanted, column), 1, options, fit)
}

fn starts_of(repair: Repair<Char>) -> List<Size> {
  repair.slips.flat_map(slip => slip.stretches).map(stretch => stretch.start)
}

// The column, the missing rows, and each extra value with its row.
fn outcome(repair: Repair<Char>, starts: [Int]) -> (Text, List<Size>, List<(Char, Size)>) {
  accepted = repair.accepting(starts, '_')
  column = accepted.rows.map(row => "{row[1]}").join("")
  (column, accepted.missing, accepted.extra.map(extra => (extra.cells[0], extra.row)))
}

test "the same result gives just the stretches that are accepted, each time that it's asked" {
  repair = repair_letters("abcdefghijk", "acdeXfgYhij")
  expect starts_of(repair) == [2, 7]
  expect outcome(repair, [2]) == ("a_cdefgYhij", [1], [('X', 4)])
  expect outcome(repair, [7]) == ("acdeXfghij_", [10], [('Y', 7)])
  expect outcome(repair, [7, 2, 7]) == ("a_cdefghij_", [1, 10], [('X', 4), ('Y', 7)])
  expect outcome(repair, []) == ("acdeXfgYhij", [], [])
}

test "the topmost row at which no stretch starts is named" {
  repair = repair_letters("abcdefghijk", "acdeXfgYhij")
  expect outcome(repair, [2, 99, 3]) fails :no_stretch(3)
  expect "{ChoiceProblem.no_stretch(3)}" == "no stretch starts at row 3"

  row = each(1, 11, -1, 0, 5, Int.min_value(), Int.max_value())
  expect outcome(repair, [row]) fails :no_stretch(row)
}

test "a stretch takes all the missing rows that adjoin it, and none beyond a confirmed row" {
  repair = repair_letters("abcdefghijkl", "aXYbcdgijkl.", Options { ..usual, confirmed: [6] })
  expect starts_of(repair) == [1, 8]
  expect outcome(repair, [1]) == ("abcd__gijkl.", [4, 5], [('X', 1), ('Y', 2)])
  expect outcome(repair, [8]) == ("aXYbcdg_ijkl", [7], [('.', 11)])
}

test "a misfit and an unsure row move with their stretch" {
  repair = repair_letters("abcdefghijk", "ac?efXgYhij", Options { ..usual, leeway: 10 })
  expect outcome(repair, [2]) == ("a_c?efgYhij", [1], [('X', 5)])
}

test "a block is accepted as one, and the other columns stay in their rows" {
  wanted = "abcdefghijk"
  column = "acdeXfgYhij"
  rows = List<List<Text>>.filled_by(11, row => ["{Char(column[row])}", "{row}", "name {row}"])
  repair = repair_block(rows, Block { start: 0, end: 2 }, usual, (cells, row) => {
    10 * Int(row[2] == "name {wanted.find(cells[0][0]) else -1}")
  })

  accepted = repair.accepting([7], "_")
  expect accepted.rows[..7] == rows[..7]
  expect accepted.rows[7..].map(row => row.join(","))
    == ["h,8,name 7", "i,9,name 8", "j,10,name 9", "_,_,name 10"]
  expect accepted.missing == [10]
  expect accepted.extra == [Extra<Text> { row: 7, cells: ["Y", "7"] }]
}

test "with no slips, there's nothing to accept" {
  repair = repair_letters("abc", "a?c")
  expect outcome(repair, []) == ("a?c", [], [])
  expect outcome(repair, [1]) fails :no_stretch(1)
  expect repair_letters("", "").accepting([], '_')
    == Accepted<Char> { rows: [], missing: [], extra: [] }
}

test "the missing rows between two stretches go with either" {
  repair = repair_letters("abcdefghij", "Xabcdghij.")
  expect starts_of(repair) == [0, 6]
  expect outcome(repair, [0]) == ("abcd__hij.", [4, 5], [('X', 0), ('g', 5)])
  expect outcome(repair, [6]) == ("Xabc__ghij", [4, 5], [('d', 4), ('.', 9)])
}

test "after two deletions, the lower stretch alone would use a value twice, so it's refused" {
  repair = repair_letters("abcdefghij", "acdeghij..")
  expect starts_of(repair) == [2, 6]
  expect outcome(repair, [6]) fails :needs_stretch(6, 2)
  expect outcome(repair, [2]) == ("a_cde_ij..", [1, 5], [('g', 4), ('h', 5)])
  expect outcome(repair, [6, 2]) == ("a_cde_ghij", [1, 5], [('.', 8), ('.', 9)])
  expect "{ChoiceProblem.needs_stretch(row: 6, needed: 2)}"
    == "the stretch at row 6 needs the one at row 2 too"
}

test "after two insertions, it's the upper stretch that needs the lower" {
  repair = repair_letters("abcdefghij", "aXbcdYefgh")
  expect starts_of(repair) == [1, 4]
  expect outcome(repair, [1]) fails :needs_stretch(1, 4)
  expect outcome(repair, [4]) == ("aXbcefgh__", [8, 9], [('d', 4), ('Y', 5)])
}

test "stretches that meet can be accepted apart, if neither takes a value from the other's rows" {
  repair = repair_letters("abcdefghijk", "acdeXYfghij")
  expect starts_of(repair) == [2, 5]
  expect outcome(repair, [2]) == ("a_cdeYfghij", [1], [('X', 4)])
  expect outcome(repair, [5]) == ("acdeXfghij_", [10], [('Y', 5)])
}

test "a row at which no stretch starts comes before a stretch that's needed" {
  expect outcome(repair_letters("abcdefghij", "acdeghij.."), [6, 9]) fails :no_stretch(9)
}

test "a pinned row stays as it is if its stretch isn't accepted" {
  options = Options { ..usual, pins: [Pin { row: 3, source: 2 }] }
  expect outcome(repair_letters("abcdefghijk", "acdeXfgYhij", options), [7]).0 == "acdeXfghij_"
}

test "where a pin gets the proposal without pins, that has unsure rows and can be accepted" {
  pins: List<Pin> = [Pin { row: 1, source: 2 }]
  options = Options { ..usual, max_offset: 3, margin: 20, leeway: 0, pins }
  repair = repair_letters("abcdefghijklmnopqr", "aXbcegXXhijklXmopq", options)
  expect repair.filled_with('_') == letter_rows("abcdefghijklmnopqr", "abcegXXhijklXmopq_")

  unsure = repair.unsure else panic("there's a leeway")
  expect unsure.map(entry => entry.row) == [3, 4, 5, 6, 12, 13] and unsure[1].choices == [4, 5]
  expect outcome(repair, [1]) == ("abcegXXhijklXmopq_", [17], [('X', 1)])
}

test "accepting gives the table as it was at the call, without any later edit" {
  var rows = letter_rows("abcdefghijk", "acdeXfgYhij")
  repair = repair_column(rows, 1, usual, fit)
  rows[0][1] = 'Z'
  expect rows == letter_rows("abcdefghijk", "ZcdeXfgYhij")
  expect outcome(repair, [7]).0 == "acdeXfghij_"
}

test "a cell that's none, or is the same as the blank, is a value like any other" {
  rows: List<List<Int?>> = [[1, 2], [2, 3], [3, 4], [4, none], [5, 0]]
  repair = repair_column(rows, 1, usual, (value, row) => 10 * Int(value == row[0]))
  blank: Int? = each(0, -1)
  expect repair.accepting([], blank).rows == rows
  expect repair.accepting([1], blank).rows == repair.filled_with(blank)
}

test "cells may borrow from the text that they were read from" {
  rows: List<List<Str>> = "a,b\nb,c\nc,".lines().map(line => line.split(',').list())
  repair = repair_column(rows, 1, usual, (value, row) => 10 * Int(value == row[0]))
  expect repair.accepting([1], "?").rows.map(row => row.join(",")) == ["a,?", "b,b", "c,c"]
}
