// A row is unsure if a repair that gains about as much would fill it differently.

import slipped { Block, Options, Unsure, align, repair_block, repair_column }
import ./letters { align_letters, repaired, usual, with_leeway_0 }

// The unsure rows, each with its choices, and with _ for missing.
fn shown(unsure: List<Unsure>?) -> Text {
  rows = unsure else return "absent"
  rows
    .map(entry => {
      choices = entry.choices.map(choice => if choice is some(source) { "{source}" } else { "_" })
      "{entry.row}: [{choices.join(", ")}]"
    })
    .join(", ")
}

fn expect_found(wanted: Str, column: Str, options: Options, repair: Str, unsure: Str) {
  expect repaired(wanted, column, options) == repair
  expect shown(align_letters(wanted, column, options).unsure) == unsure
}

test "each of several equal rows could have the hole, unless it's confirmed" {
  expect_found("aaabcde", "aabcde.", with_leeway_0, "aa_bcde", "0: [_, 0], 1: [_, 0, 1], 2: [_, 1]")
  expect_found(
    "aaabcde",
    "aabcde.",
    Options { ..with_leeway_0, confirmed: [0] },
    "aa_bcde",
    "1: [_, 1], 2: [_, 1]",
  )
}

test "without a leeway the repair is the same, and the list is absent" {
  expect_found("aaabcde", "aabcde.", usual, "aa_bcde", "absent")
  expect_found("", "", with_leeway_0, "", "")
}

test "a repair that gains exactly the leeway less is a contender" {
  expect_found("abcdef", "acdef.", Options { ..usual, leeway: 9 }, "a_cdef", "")
  expect_found(
    "abcdef",
    "acdef.",
    Options { ..usual, leeway: 10 },
    "a_cdef",
    "0: [_, 0], 1: [_, 0, 1], 2: [_, 1]",
  )
}

test "it takes a leeway of change_cost to see that one hole could be two" {
  expect align_letters("aabbcdef", "abcdef..", with_leeway_0).slips.map(slip => slip.gain) == [45]
  expect_found("aabbcdef", "abcdef..", Options { ..usual, leeway: 4 }, "a__bcdef", "")
  expect_found(
    "aabbcdef",
    "abcdef..",
    Options { ..usual, leeway: 5 },
    "a__bcdef",
    "0: [_, 0], 1: [_, 0], 2: [_, 1], 3: [_, 1]",
  )
}

test "the rows of a slip that the margin holds back are unsure" {
  strict = Options { ..with_leeway_0, margin: 30 }
  expect align_letters("abcde", "abde.", strict).slips.is_empty()
  expect_found("abcde", "abde.", strict, "abde.", "2: [_, 2], 3: [2, 3], 4: [3, 4]")
}

test "values that look alike are told apart by their present rows" {
  expect_found("abcde", "aabcd", with_leeway_0, "abcd_", "0: [0, 1]")
}

test "a column's and a block's repairs list unsure rows too" {
  rows: List<List<Text>> = [["a", "a2"], ["a", "b1"], ["b", "c1"], ["c", ""]]
  column =
    repair_column(rows, 1, with_leeway_0, (value, row) => 10 * Int(value.starts_with(row[0])))
  block = repair_block(rows, Block { start: 1, end: 2 }, with_leeway_0, (cells, row) => {
    10 * Int(cells[0].starts_with(row[0]))
  })

  expect shown(column.unsure) == "0: [_, 0], 1: [_, 0]" and block == column
}

test "the largest scores, cost, offset and leeway don't overflow" {
  most = Int.max_value()
  free = Options { max_offset: most, change_cost: 0, margin: most, leeway: most }
  expect shown(align(3, free, (source, row) => if source == row { most } else { 0 }).unsure) == ""
  expect shown(align(2, free, (_, _) => most).unsure) == "0: [_, 0, 1], 1: [_, 0, 1]"

  costly = Options { ..free, change_cost: most }
  expect shown(align(2, costly, (_, _) => most).unsure) == ""
  expect shown(align(4, costly, (source, row) => if source == row - 1 { most } else { 0 }).unsure)
    == "0: [_, 0], 1: [_, 0]"
}
