// Tables in which every page is damaged in the same way. The number of scores that a call asks for
// stands for its time.

import slipped { Slip, Stretch, align }
import ../test/pages { Pattern, narrow, wide }

port Scores {
  fit(is_right: Bool) pure -> Int
}

type TenIfRight {}

TenIfRight is Scores {
  fn fit(self, is_right: Bool) -> Int {
    if is_right { 10 } else { 0 }
  }
}

with Scores = TenIfRight {}

fn scores_asked(pattern: Pattern, size: Size) -> Int {
  column = pattern.column(size)
  before = Scores.fit.calls.size
  _ = align(size, pattern.options, (source, row) => Scores.fit(column[source] == row))
  Scores.fit.calls.size - before
}

test "twice as many damaged pages take about twice as long" {
  pattern = each(wide, narrow)
  expect 10 * scores_asked(pattern, 9 * 60) <= 21 * scores_asked(pattern, 9 * 30)
}

test "whole pages run on into one slip" {
  column = wide.column(180)
  found = align(180, wide.options, (source, row) => if column[source] == row { 10 } else { 0 })
  stretch = Stretch { start: 4, end: 179, offset: 1 }
  expect found.slips == [Slip { start: 4, end: 180, stretches: [stretch], gain: 605 }]
  expect found.missing == [179] and found.extra == [4] and found.misfits.size == 98
}

test "with one more row, each page is a slip of its own" {
  column = wide.column(45_001)
  found = align(45_001, wide.options, (source, row) => if column[source] == row { 10 } else { 0 })
  expect found.slips.size == 5000 and found.slips.all(slip => slip.gain == 30)
}
