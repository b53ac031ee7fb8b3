import random
import ./tests/noise { noisy_column }

fn search_within(fences: [Int], column: [Int], options: Options) -> List<Size?> {
  terms = Options { ..options, confirmed: options.confirmed + fences }
  best_sources(column.size, terms, (source, row) => if column[source] == row { 10 } else { 0 })
}

fn is_needed(row: Int, sources: [Size?]) -> Bool {
  is_moved(sources, row - 1) or is_moved(sources, row + 1)
}

test "the fences that are said to last are all needed once the others are down" (seed: u64) {
  var rng = random.new(seed)
  column = noisy_column(200, 3, edit rng)
  options = Options {
    max_offset: 2,
    change_cost: rng.below(9),
    margin: 1 + rng.below(30),
    confirmed: List<Int>.filled_by(rng.below(5), _ => rng.below(200)),
  }

  // Far more of these fall than of those that a draft gives.
  fences = List<Int>.filled_by(40, _ => rng.below(200))
  sources = search_within(fences, column, options)
  lasting = lasting_fences(fences, options.confirmed, sources)
  after = search_within(lasting, column, options)
  expect lasting.all(row => is_needed(row, after))
}

test "a fence falls just if all that holds it up leans on one that falls" {
  // Each | is a fence, ! a confirmed row, m a moved row and . an unmoved one. L is a fence that
  // lasts.
  expected = each(
    ".Lmm.mL.|.",
    ".|.m|.m|.m|.",
    ".|m.|m.|m.|.",
    "mL.mL.mL.|",
    "|.Lm.Lm.Lm",
    ".Lm.LmmL.mL.",
    ".|.m|.!.mL.mL.",
    ".|.m|.mLmmL.",
  )

  rows = List<Int>.filled_by(expected.size, row => row)
  sources = List<Size?>.filled_by(rows.size, row => if expected[row] == 'm' { none } else { row })
  fences = rows.filter(row => expected[row] is '|' | 'L')
  confirmed = rows.filter(row => expected[row] == '!')
  expect lasting_fences(fences, confirmed, sources) == rows.filter(row => expected[row] == 'L')
}
