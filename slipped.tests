import ./tests/letters { align_letters, pin, repaired, usual }

// Any gain is enough, so that a short column can show a slip.
const lenient = Options { ..usual, max_offset: 3, margin: 1 }

test "a column that fits is left alone" {
  column = each("", "a", "abcdef", "aaaaaa")
  found = align_letters(column, column, lenient)
  expect found.sources == List<Size?>.filled_by(column.size, row => row)
  expect found.missing.is_empty() and found.extra.is_empty()
}

test "a deleted cell leaves a hole, and the blank at the bottom is extra" {
  expect repaired("abcdefg", "abdefg.", lenient) == "ab_defg"
  found = align_letters("abcdefg", "abdefg.", lenient)
  expect found.missing == [2] and found.extra == [6]
}

test "an inserted cell is extra, and leaves the last row empty" {
  expect repaired("abcdefg", "ab?cdef", lenient) == "abcdef_"
  found = align_letters("abcdefg", "ab?cdef", lenient)
  expect found.missing == [6] and found.extra == [2]
}

expect repaired("abcdef", "bcdef.", lenient) == "_bcdef"
expect repaired("abcdef", "?abcde", lenient) == "abcde_"

// A slip can end, grow or turn around.
expect repaired("abcdefghij", "acdef?ghij", lenient) == "a_cdefghij"
expect repaired("abcdefghij", "acdeghij..", lenient) == "a_cde_ghij"
expect repaired("abcdefghijk", "acde??fghij", lenient) == "a_cdefghij_"

test "a wrong value isn't a slip, even if it's free to move" {
  free = Options { ..lenient, change_cost: 0 }
  expect repaired("abcdef", "ab?def", free) == "ab?def"
  expect repaired("abcdefghij", "a????????j", free) == "a????????j"
}

test "a score below 0 is refused, however far below it is" {
  mismatch = each(-1, -1000, Int.min_value())
  expect align_letters("abcdef", "ab?def", lenient, mismatch) fails :negative_score(0, 1)
  expect align_letters("abcdefghij", "a????????j", lenient, mismatch) fails :negative_score(0, 1)
}

test "a change of offset is charged once, whatever its size" {
  expect repaired("abcdef", "aef...", Options { ..lenient, change_cost: 19 }) == "a___ef"
  expect repaired("abcdef", "aef...", Options { ..lenient, change_cost: 20 }) == "aef..."
}

test "changing back is charged too" {
  expect repaired("abcdefgh", "acd?efgh", Options { ..lenient, change_cost: 9 }) == "a_cdefgh"
  expect repaired("abcdefgh", "acd?efgh", Options { ..lenient, change_cost: 10 }) == "acd?efgh"
}

test "a value isn't moved further than max_offset" {
  expect repaired("abcdefg", "adefg..", Options { ..lenient, max_offset: each(0, 1) }) == "adefg.."

  far = Options { ..lenient, max_offset: each(2, Int.max_value()) }
  expect repaired("abcdefg", "adefg..", far) == "a__defg"
}

test "if the hole could be in any of several rows, the fewest values move" {
  expect repaired("abbbcde", "abbcde.", lenient) == "abb_cde"
}

test "slips with unmoved rows between them are reported apart" {
  expect align_letters("abcdefghijkl", "acde?fg?hijk", lenient).slips == [
    Slip { start: 1, end: 5, stretches: [Stretch { start: 2, end: 5, offset: -1 }], gain: 20 },
    Slip { start: 7, end: 12, stretches: [Stretch { start: 7, end: 11, offset: 1 }], gain: 35 },
  ]
}

test "a column that slips again has two stretches in one slip" {
  stretches: List<Stretch> = [
    Stretch { start: 2, end: 5, offset: -1 },
    Stretch { start: 6, end: 10, offset: -2 },
  ]

  expect align_letters("abcdefghij", "acdeghij..", lenient).slips
    == [Slip { start: 1, end: 10, stretches, gain: 60 }]
}

test "the largest scores don't overflow" {
  found = align(4, lenient, (source, row) => if source == row - 1 { Int.max_value() } else { 0 })
  expect found.slips.map(slip => slip.gain) == [3 * i128(Int.max_value()) - 5]
}

test "a slip that gains exactly the margin is proposed, and one that gains less isn't" {
  expect repaired("abcdef", "acdef.", Options { ..lenient, margin: 35 }) == "a_cdef"
  expect repaired("abcdef", "acdef.", Options { ..lenient, margin: 36 }) == "acdef."
}

test "a clear slip doesn't carry a doubtful one in with it" {
  strict = Options { ..lenient, margin: 21 }
  expect repaired("abcdefghijkl", "acde?fg?hijk", strict) == "acde?fghijk_"
}

test "the right rows between two slips stay put, at any margin that both slips gain" {
  options = Options { ..lenient, margin: each(1, 30) }
  expect repaired("abcdefghijklmnopq", "acdef?ghiklmn?opq", options) == "a_cdefghi_klmnopq"
}

test "a clear slip doesn't run on over right rows to reach a doubtful one" {
  strict = Options { ..lenient, margin: 30 }
  expect repaired("abcdefghijklmnop", "acdefgh?ijlmn?op", strict) == "a_cdefghijlmn?op"
}

test "two doubtful slips may be proposed as one, over the right rows between them" {
  expect repaired("abcdefghijkl", "acde?fgijkl.", lenient) == "a_cdefg_ijkl"
  expect repaired("abcdefghijkl", "acde?fgijkl.", Options { ..lenient, margin: 40 })
    == "a_cde?fgijkl"
}

test "a second stretch has to earn its own margin" {
  expect repaired("abcdefghij", "acdefghj..", Options { ..lenient, margin: 5 }) == "a_cdefgh_j"
  expect repaired("abcdefghij", "acdefghj..", Options { ..lenient, margin: 6 }) == "a_cdefghj."
}

test "a confirmed row stays put, however badly it fits, and the slip is repaired around it" {
  options = Options { ..lenient, confirmed: [5] }
  expect repaired("abcdefghijk", "acdefghijk.", options) == "a_cdeg_hijk"
  expect align_letters("abcdefghijk", "acdefghijk.", options).extra == [4, 10]
}

test "a slip that stops at a confirmed row pays for changing back" {
  options = Options { ..lenient, change_cost: 10, confirmed: [4] }
  expect repaired("abcd", "acd?", Options { ..options, confirmed: [] }) == "a_cd"
  expect repaired("abcde", "acd?e", options) == "acd?e"
}

test "confirmed rows may be repeated and out of order" {
  expect repaired("abcd", "bcd.", Options { ..lenient, confirmed: [3, 0, 2, 3, 1] }) == "bcd."
}

test "a confirmed row has to exist" {
  row = each(-1, 3)
  options = Options { ..lenient, confirmed: [row] }
  expect align_letters("abc", "abc", options) fails :no_such_row(row)
}

test "the rows that max_offset leaves wrong are misfits" {
  wanted = "abcdefghijklmnop"
  column = "acdeghiklmnop..."
  found = align_letters(wanted, column, usual)
  expect repaired(wanted, column, usual) == "a_cde_ghiklmnop."
  expect found.missing == [1, 5] and found.misfits == [9, 10, 11, 12, 13, 14, 15]

  enough = Options { ..usual, max_offset: 3 }
  expect repaired(wanted, column, enough) == "a_cde_ghi_klmnop"
  expect align_letters(wanted, column, enough).misfits.is_empty()
}

test "misfits are listed when there are no slips, except for confirmed rows" {
  found = align_letters("abcdefgh", "aefgh...", usual)
  expect found.slips.is_empty() and found.misfits == [1, 2, 3, 4, 5, 6, 7]

  confirmed = Options { ..usual, confirmed: [7] }
  expect align_letters("abcdefgh", "aefgh...", confirmed).misfits == [1, 2, 3, 4, 5, 6]
}

test "the right rows that two doubtful slips take along are misfits" {
  wanted = "abcdefghijklm"
  column = "acde?fgijk?lm"
  strict = Options { ..usual, margin: 30 }
  found = align_letters(wanted, column, strict)
  expect repaired(wanted, column, strict) == "a_cde?fgijklm"
  expect found.missing == [1] and found.misfits == [5, 6, 7]

  lower = Options { ..usual, margin: 20 }
  expect repaired(wanted, column, lower) == "a_cdefg_ijklm"
  expect align_letters(wanted, column, lower).misfits.is_empty()
}

test "a slip whose last stretch is doubtful may run on over right rows, which are then misfits" {
  wanted = "abcdefghijklmn"
  column = "cdefg?hi?jkmn."
  strict = Options { ..lenient, margin: 20 }
  found = align_letters(wanted, column, strict)
  expect repaired(wanted, column, strict) == "__cdefghi?jkmn"
  expect found.missing == [0, 1] and found.misfits == [9, 10, 11]

  expect repaired(wanted, column, lenient) == "__cdefghijk_mn"
  expect align_letters(wanted, column, lenient).misfits.is_empty()
}

test "confirming or pinning a row that's right by chance can cut a slip in two" {
  wanted = "abcdeefghij"
  column = "acdeefghij."
  expect repaired(wanted, column, usual) == "a_cdeefghij"
  expect align_letters(wanted, column, usual).slips.map(slip => slip.gain) == [75]

  options = each(Options { ..usual, confirmed: [4] }, Options { ..usual, pins: [pin(4, 4)] })
  found = align_letters(wanted, column, options)
  expect repaired(wanted, column, options) == "a_cde_fghij"
  expect found.slips.map(slip => slip.gain) == [10, 45]
  expect found.missing == [1, 5] and found.extra == [3, 10]
}

test "a slip runs to the bottom over rows in which nothing scores, unless one is confirmed" {
  wanted = "abcdef------"
  column = "acdefXpqrstu"
  options = Options { ..usual, leeway: 5 }
  found = align_letters(wanted, column, options)
  expect repaired(wanted, column, options) == "a_cdefXpqrst"
  expect found.slips.map(slip => (slip.stretches.size, slip.gain)) == [(1, 35)]
  expect found.extra == [11] and found.misfits == [6, 7, 8, 9, 10, 11]
  expect (found.unsure else []).map(entry => entry.row) == found.misfits

  confirmed = Options { ..options, confirmed: [6] }
  stopped = align_letters(wanted, column, confirmed)
  expect repaired(wanted, column, confirmed) == "a_cdefpqrstu"
  expect stopped.slips.map(slip => slip.gain) == [30]
  expect stopped.extra == [5] and stopped.misfits == [7, 8, 9, 10, 11]
}

test "a wrong value is only a misfit if it scores exactly 0" {
  wanted = "abcdefghijklmnop"
  column = "acdefhijkmnop..."
  expect repaired(wanted, column, usual, mismatch: each(0, 1)) == "a_cdef_hijkmnop."

  found = align_letters(wanted, column, usual)
  expect found.slips.map(slip => slip.gain) == [70] and found.misfits == [11, 12, 13, 14, 15]

  graded = align_letters(wanted, column, usual, mismatch: 1)
  expect graded.slips.map(slip => slip.gain) == [60] and graded.misfits.is_empty()
}

// The claim on align goes by this constant, and README.md gives the number.
expect max_searches_per_call == 24
