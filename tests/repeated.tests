// Tables in which every page is damaged in the same way. The number of scores that a call asks for
// stands for its time.

import slipped { Alignment, Options, align }

port Scores {
  fit(is_right: Bool) pure -> Int
}

type TenIfRight {}

TenIfRight is Scores {
  fn fit(self, is_right: Bool) -> Int {
    if is_right { 10 } else { 0 }
  }
}

with Scores = TenIfRight {}

// A page should read abc and so on, and no two hold the same values. X fits no row.
fn fits(page: Str, source: Size, row: Size) -> Bool {
  letter = page[source % page.size]
  letter != 'X' and source - source % page.size + Int(letter - 'a') == row
}

fn scores_asked(page: Str, size: Size, options: Options) -> Int {
  before = Scores.fit.calls.size
  _ = align(size, options, (source, row) => Scores.fit(fits(page, source, row)))
  Scores.fit.calls.size - before
}

const wide = Options { max_offset: 3, change_cost: 5, margin: 20 }
const narrow = Options { max_offset: 2, change_cost: 5, margin: 10 }

test "twice as many damaged pages take about twice as long" {
  (page, options) = each(("acdefefgh", wide), ("aXbXceffg", narrow))
  expect 10 * scores_asked(page, 9 * 60, options) <= 21 * scores_asked(page, 9 * 30, options)
}

test "with one more row, each page is a slip of its own" {
  found = align(45_001, wide, (source, row) => if fits("acdefefgh", source, row) { 10 } else { 0 })
  expect found.slips.size == 5000 and found.slips.all(slip => slip.gain == 30)
}
