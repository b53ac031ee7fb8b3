// A pin says which value a row gets, or that it's missing.

import slipped { Alignment, Block, Options, Pin, Problem, align, repair_block, repair_column }
import ./letters { align_letters, pin, repaired, with_leeway_0 }

// One a has been deleted, and it could have been any of the three.
const three_as = "aabcde."

fn align_three_as(pins: List<Pin>, confirmed: List<Int> = []) -> Alignment {
  align_letters("aaabcde", three_as, Options { ..with_leeway_0, pins, confirmed })
}

fn expect_settled(pins: List<Pin>, column: Str) {
  expect repaired("aaabcde", three_as, Options { ..with_leeway_0, pins }) == column
  found = align_three_as(pins)
  expect found.slips.map(slip => slip.gain) == [35] and found.unsure == []
}

test "a pin says which of several equal rows has the hole" {
  expect_settled([pin(1, 0)], "_aabcde")
  expect_settled([pin(1, 0), pin(1, 0)], "_aabcde")
  expect_settled([pin(1, none)], "a_abcde")
  expect_settled([pin(1, 1)], "aa_bcde")
}

test "a pin says which of two equal values is extra" {
  expect align_letters("abcde", "aabcd", with_leeway_0).extra == [1]

  options = Options { ..with_leeway_0, pins: [pin(0, 1)] }
  expect repaired("abcde", "aabcd", options) == "abcd_"
  found = align_letters("abcde", "aabcd", options)
  expect found.extra == [0] and found.unsure == []
}

test "a pinned row is scored like any other, so it can be a misfit" {
  options = Options { ..with_leeway_0, pins: [pin(3, 2)] }
  expect repaired("abcdef", "ac?ef.", options) == "a_c?ef"
  found = align_letters("abcdef", "ac?ef.", options)
  expect found.slips.map(slip => slip.gain) == [25] and found.misfits == [3] and found.unsure == []
}

test "a row that's pinned to its own value can be a misfit too, unless it's confirmed" {
  options = Options { ..with_leeway_0, pins: [pin(1, 1)] }
  expect align_letters("abc", "a?c", options).misfits == [1]
  expect align_letters("abc", "a?c", Options { ..options, confirmed: [1] }).misfits.is_empty()
}

test "pins may split a hole, if the slip gains a margin for each of its stretches" {
  options = Options { ..with_leeway_0, margin: 20, pins: [pin(3, none), pin(0, none)] }
  found = align_letters("aabbcdef", "abcdef..", options)
  expect repaired("aabbcdef", "abcdef..", options) == "_ab_cdef"
  expect found.slips.map(slip => (slip.stretches.size, slip.gain)) == [(2, 40)]
  expect align_letters("aabbcdef", "abcdef..", Options { ..options, margin: 21 }) fails :weak_pin(0)
}

test "a pin doesn't waive the margin" {
  options = Options { ..with_leeway_0, margin: 30, pins: [pin(3, 2)] }
  expect align_letters("abcde", "abde.", options) fails :weak_pin(3)
  expect repaired("abcde", "abde.", Options { ..options, margin: 15 }) == "ab_de"
}

test "the weak pin that's named is in the topmost weak slip" {
  options = Options {
    ..with_leeway_0,
    margin: 21,
    pins: [pin(14, 13), pin(10, 9), pin(9, 8), pin(2, 1)],
  }

  expect align_letters("abcdefghijklmnop", "acdef?ghjk?lmop.", Options {
    ..options,
    confirmed: [7, 12],
  }) fails :weak_pin(9)
}

test "a pin beyond max_offset is impossible" {
  expect align_three_as([pin(4, 1)]) fails :impossible_pin(4)
}

test "so are pins that cross, share a value or disagree, and the lower row is named" {
  other = each(pin(2, 3), pin(2, 2), pin(3, none))
  expect align_three_as([pin(3, 2), other]) fails :impossible_pin(3)
  expect align_three_as([other, pin(3, 2), other]) fails :impossible_pin(3)
}

test "so is a pin that crosses or moves a confirmed row" {
  expect align_three_as([pin(3, 1)], [2]) fails :impossible_pin(3)
  expect align_three_as([pin(2, none)], [2]) fails :impossible_pin(2)
}

test "so are pins that would just throw a value out of its row" {
  expect align_three_as([pin(0, 0), pin(1, none), pin(2, 2)]) fails :impossible_pin(2)
  expect align_three_as([pin(5, 5), pin(6, none)]) fails :impossible_pin(6)
  expect align_three_as([pin(0, 0), pin(1, none), pin(3, 0)], [2]) fails :impossible_pin(1)
}

test "so is a pin that names a row that doesn't exist" {
  expect align_three_as([pin(9, none)]) fails :impossible_pin(9)
  expect align_three_as([pin(6, 7)]) fails :impossible_pin(6)
  pinned = Options { ..with_leeway_0, pins: [pin(0, 0)] }
  expect align_letters("", "", pinned) fails :impossible_pin(0)

  stray = each(Int.min_value(), -1, 7, Int.max_value())
  expect align_three_as([pin(0, stray)]) fails :impossible_pin(0)
  expect align_three_as([pin(stray, 0), pin(4, 1)]) fails :impossible_pin(min(stray, 4))
}

test "the other problems come before an impossible pin, and that before a weak one" {
  expect align_three_as([pin(9, none)], [8]) fails :no_such_row(8)

  options = Options { ..with_leeway_0, pins: [pin(-1, none)] }
  rows: List<List<Text>> = [["a", "a"], ["b"]]
  expect repair_block(rows, Block { start: 0, end: 0 }, options, (_, _) => 0) fails :empty_block
  expect repair_column(rows, 1, options, (_, _) => 0) fails :short_row(1)
  expect repair_column(rows, 0, options, (_, _) => -1) fails :negative_score(0, 0)

  weak = Options { ..with_leeway_0, margin: 30, pins: [pin(3, 2), pin(9, none)] }
  expect align_letters("abcde", "abde.", weak) fails :impossible_pin(9)
}

test "a score below 0 is refused even where the pins keep that value out" {
  options = Options { ..with_leeway_0, pins: [pin(0, 0), pin(1, 1)] }
  expect align(2, options, (source, row) => row - source) fails :negative_score(0, 1)
}

test "a table's preview keeps the pins" {
  rows: List<List<Text>> = [["a", "a2"], ["a", "b1"], ["b", "c1"], ["c", ""]]
  options = Options { ..with_leeway_0, pins: [pin(0, none)] }
  repair = repair_column(rows, 1, options, (value, row) => 10 * Int(value.starts_with(row[0])))
  expect repair.filled_with("?").map(row => row[1]) == ["?", "a2", "b1", "c1"]
}

expect "{Problem.impossible_pin(3)}" == "row 3 can't be repaired as it's pinned"
expect "{Problem.weak_pin(3)}" == "the slip that row 3's pin needs doesn't gain the margin"

test "pinning any row as it's proposed gives the same repair" {
  wanted = "abcdefghijklmnopqr"
  column = "aXbcegXXhijklXmopq"
  options = Options { ..with_leeway_0, max_offset: 3, margin: 20 }
  proposal = align_letters(wanted, column, options)
  expect repaired(wanted, column, options) == "abcegXXhijklXmopq_"
  expect proposal.slips.map(slip => slip.gain) == [85]

  row = each(0..18)
  found =
    align_letters(wanted, column, Options { ..options, pins: [pin(row, proposal.sources[row])] })
  expect found.sources == proposal.sources and found.slips == proposal.slips
}

test "a hole in the last town gains nothing, so pinning it is still refused" {
  options = Options { ..with_leeway_0, pins: [pin(11, none)] }
  expect align_letters("aaaaabbbbbccccc", "aaaaabbbbbcccc.", options) fails :weak_pin(11)
}

test "once a pin disagrees with the proposal without pins, one that's as proposed can be weak" {
  wanted = "tttuvwxyz" + "abcdefghijklmnopqr"
  column = "ttuvwxy.z" + "aXbcegXXhijklXmopq"
  options = Options { ..with_leeway_0, max_offset: 3, margin: 20, pins: [pin(0, none)] }
  expect align_letters(wanted, column, options).sources[10] == 11

  both = Options { ..options, pins: [pin(0, none), pin(10, 11)] }
  expect align_letters(wanted, column, both) fails :weak_pin(10)
}
