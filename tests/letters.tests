// Tables of letters, for the tests of pins and unsure rows.

import slipped { Alignment, Options, Pin, align }

pub const usual = Options { max_offset: 2, change_cost: 5, margin: 10, leeway: 0 }

// Aligns a column of letters with the letters that its rows should have. A match scores 10.
pub fn align_letters(wanted: Str, column: Str, options: Options) -> Alignment {
  align(wanted.size, options, (source, row) => if column[source] == wanted[row] { 10 } else { 0 })
}

// The repaired column, with _ for a missing cell.
pub fn repaired(column: Str, found: Alignment) -> Text {
  found.sources.map(source => if source is some(at) { "{Char(column[at])}" } else { "_" }).join("")
}

pub fn pin(row: Int, source: Int?) -> Pin { Pin { row, source } }
