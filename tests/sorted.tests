// In a list that's sorted by town, a code fits every row of its town. So the score can't place a
// hole, and it takes a few lookups to settle it.

import random
import slipped { Alignment, Options, Pin, Unsure, align }

const size = 2000
const town_size = 200

// Row i should have the code i, and this belongs in no row.
const blank = -1

const town_options = Options { max_offset: 3, change_cost: 5, margin: 10, leeway: 5 }

fn align_codes(column: [Int], pins: List<Pin>, options: Options = town_options) -> Alignment {
  align(size, Options { ..options, pins }, (source, row) => {
    if column[source] != blank and column[source] / town_size == row / town_size { 10 } else { 0 }
  })
}

fn without(deleted: [Int]) -> List<Int> {
  var column = List<Int>.filled_by(size, row => row).filter(code => not deleted.has(code))
  column.grow_to(size, blank)
  column
}

fn middle_of_first_run(unsure: [Unsure]) -> Size? {
  top = (try unsure.first()).row
  var length = 0
  while unsure.get(length)?.row == top + length { length += 1 }
  top + length / 2
}

// Looks rows up until none is unsure, and returns the repair and how many lookups that took.
fn settle(column: [Int]) -> (Alignment, Size) {
  var pins = List<Pin>()
  loop {
    found = align_codes(column, pins)
    unsure = found.unsure else panic("there's a leeway")
    row = middle_of_first_run(unsure) else return (found, pins.size)
    pins.push(Pin { row, source: column.find(row) })
  }
}

test "every row of the town with the hole is unsure, and no other" (seed: u64) {
  var rng = random.new(seed)
  deleted = rng.below(size - 2 * town_size)
  top = deleted - deleted % town_size
  unsure = align_codes(without([deleted]), []).unsure else panic("there's a leeway")
  expect unsure.map(entry => Int(entry.row)) == List<Int>.filled_by(town_size, at => top + at)
}

test "eight lookups for each deletion put every code in its own row" (seed: u64) {
  var rng = random.new(seed)
  deleted = List.filled_by(1 + rng.below(2), _ => rng.below(size - 2 * town_size))
  column = without(deleted)
  (found, lookups) = settle(column)
  expect lookups <= 8 * deleted.size
  for row, source in found.sources { expect source == column.find(row) }
}

test "a hole in one of the last two towns gains too little, so settling it is a weak pin" {
  expect settle(without([each(1700, 1850)])) fails :weak_pin(_)
}

test "a pinned hole gains one fit for each town below it, less the cost" {
  towns_below = each(0..10)
  hole = size - (towns_below + 1) * town_size + each(0, 77, town_size - 2)
  pins: List<Pin> = [Pin { row: hole, source: none }]
  strict = Options { ..town_options, change_cost: 15, margin: 30 }
  if towns_below < 5 {
    expect align_codes(without([hole]), pins, strict) fails :weak_pin(hole)
  } else {
    gains = align_codes(without([hole]), pins, strict).slips.map(slip => slip.gain)
    expect gains == [i128(10 * towns_below - 15)]
  }
}
