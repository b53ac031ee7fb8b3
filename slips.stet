// Describes a realignment as the slips that it undoes, and what each is worth.

import ./scoring { Options, empty_score }

// Rows start..end, whose values have all slipped by the same amount. The value for each row is now
// at row + offset, so the offset is negative if they slipped up, and positive if they slipped down.
pub data Stretch { start: Size, end: Size, offset: Int }

// Rows start..end, in none of which the value stays where it is. The rows on either side keep
// theirs, so a slip can be repaired without the others. It has several stretches if the column
// slipped again before it was back in line.
pub data Slip {
  start: Size,
  end: Size,
  stretches: List<Stretch>,
  // How much the repair adds to these rows' scores, less its charges. Any sum of Ints fits.
  gain: i128,
}

internal fn Slip.clears(self, margin: Int) -> Bool {
  not @stretches.is_empty() and @gain >= i128(margin) * @stretches.size
}

// Returns the slips from the top down.
pub fn find_slips(
  sources: [Size?],
  options: Options,
  score: pure fn(Size, Size) -> Int,
) -> List<Slip> {
  var slips = List<Slip>(), start: Size = 0
  for end in 0..=sources.size {
    if end < sources.size and sources[end] != end { continue }
    if start < end {
      slips.push(describe_slip(sources, start, end, options, score))
    }

    start = end + 1
  }

  slips
}

fn describe_slip(
  sources: [Size?],
  start: Size,
  end: Size,
  options: Options,
  score: pure fn(Size, Size) -> Int,
) -> Slip {
  stretches = find_stretches(sources, start, end)

  // The offset changes at the top of each stretch, and once more if it has to change back.
  changes = stretches.size + Int(end < sources.size)
  gain = improvement(sources, start, end, score) - i128(options.change_cost) * changes
  Slip { start, end, stretches, gain }
}

fn find_stretches(sources: [Size?], start: Size, end: Size) -> List<Stretch> {
  var stretches = List<Stretch>()
  for row in start..end {
    source = sources[row] else continue
    offset = source - row
    if edit stretches.last() is some(last) and last.end == row and last.offset == offset {
      last.end = row + 1
    } else {
      stretches.push(Stretch { start: row, end: row + 1, offset })
    }
  }

  stretches
}

fn improvement(
  sources: [Size?],
  start: Size,
  end: Size,
  score: pure fn(Size, Size) -> Int,
) -> i128 {
  var total: i128 = 0
  for row in start..end {
    before = score(row, row)
    after = if sources[row] is some(source) { score(source, row) } else { empty_score(before) }
    total += i128(after) - before
  }

  total
}
