// Columns that are damaged a page at a time, for repeated_damage.stet and the tests in ../tests. A
// script can't import a .tests file, so they're here.
//
// A page should read abc and so on, and no two hold the same values. X fits no row.

import slipped { Options }

// If this page is repeated, then with these options each fence that falls topples the next.
pub data Pattern { page: Text, options: Options }

pub const wide = Pattern {
  page: "acdefefgh",
  options: Options { max_offset: 3, change_cost: 5, margin: 20 },
}

pub const narrow = Pattern {
  page: "aXbXceffg",
  options: Options { max_offset: 2, change_cost: 5, margin: 10 },
}

// Returns the row that each value fits, or -1.
pub fn column_of(pages: [Text]) -> List<Int> {
  var column = List<Int>()
  for page in pages {
    top = column.size
    for letter in page.bytes {
      column.push(if letter == 'X' { -1 } else { top + letter - 'a' })
    }
  }

  column
}

// The last page is cut short if it doesn't fit.
pub fn Pattern.column(self, size: Size) -> List<Int> {
  column_of(List.filled(size.ceil_div(@page.size), @page))[..size]
}
