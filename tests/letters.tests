// Tables of letters. `wanted` has the letter that each row should hold, and `column` the one that
// it does. A letter scores 10 in a row that should hold it, and `mismatch` in any other.

import slipped { Alignment, Options, Pin, align }

// A test that needs other options says how they differ from these.
pub const usual = Options { max_offset: 2, change_cost: 5, margin: 10 }

pub const with_leeway_0 = Options { ..usual, leeway: 0 }

pub fn align_letters(
  wanted: Str,
  column: Str,
  options: Options = usual,
  mismatch: Int = 0,
) -> Alignment {
  align(wanted.size, options, (source, row) => {
    if column[source] == wanted[row] { 10 } else { mismatch }
  })
}

// The repaired column, with _ for a missing cell.
pub fn repaired(wanted: Str, column: Str, options: Options = usual, mismatch: Int = 0) -> Text {
  sources = align_letters(wanted, column, options, mismatch).sources
  sources.map(source => if source is some(at) { "{Char(column[at])}" } else { "_" }).join("")
}

pub fn pin(row: Int, source: Int?) -> Pin { Pin { row, source } }
