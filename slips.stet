// Describes a realignment as the slips that it undoes, and what each is worth.

import ./options { Options }
import ./rules { is_slip, lists_slips, lists_stretches, row_gain, slip_gain, stretch_count }

// Rows start..end, whose values have all slipped by the same amount. The value for each row is now
// at row + offset, so the offset is negative if they slipped up, and positive if they slipped down.
pub data Stretch { start: Size, end: Size, offset: Int }

// Rows start..end, in none of which the value stays where it is. The rows on either side keep
// theirs, so a slip can be repaired without the others. It has several stretches if the column
// slipped again before it was back in line.
pub data Slip {
  start: Size,
  end: Size,
  stretches: List<Stretch>,
  // How much the repair adds to these rows' scores, less its charges. Any sum of Ints fits.
  gain: i128,
}

// A slip has to gain one margin for each of its stretches.
pub fn gains_margins(slip: Slip, options: Options) -> Bool {
  slip.gain >= i128(options.margin) * slip.stretches.size
}

// Returns the slips from the top down.
pub fn find_slips(
  sources: [Size?],
  options: Options,
  score: pure fn(Size, Size) -> Int,
) -> List<Slip> {
  claim lists_slips(result, sources)
  claim every slip in result {
    slip.stretches.size == stretch_count(sources, slip.start, slip.end)
  }

  claim every slip in result { slip.gain == slip_gain(slip, sources, options, score) }

  var slips = List<Slip>(), start: Size = 0
  for end, source in sources {
    invariant start <= end and every row in start..end { sources[row] != row }
    invariant every slip in slips { slip.end < start and is_slip(slip, sources) }

    invariant every row in 0..start {
      sources[row] == row or any slip in slips { slip.start <= row < slip.end }
    }

    if source != end { continue }
    if start < end {
      slips.push(describe_slip(sources, start, end, options, score))
    }

    start = end + 1
  }

  if start < sources.size {
    slips.push(describe_slip(sources, start, sources.size, options, score))
  }

  slips
}

fn describe_slip(
  sources: [Size?],
  start: Size,
  end: Size,
  options: Options,
  score: pure fn(Size, Size) -> Int,
) -> Slip {
  require start <= end <= sources.size
  claim result.start == start and result.end == end
  claim lists_stretches(result.stretches, sources, start, end)
  claim result.stretches.size == stretch_count(sources, start, end)
  claim result.gain == slip_gain(result, sources, options, score)

  stretches = find_stretches(sources, start, end)

  // The offset changes at the top of each stretch, and once more if it has to change back.
  changes = stretches.size + Int(end < sources.size)
  gain = improvement(sources, start, end, score) - i128(options.change_cost) * changes
  Slip { start, end, stretches, gain }
}

fn find_stretches(sources: [Size?], start: Size, end: Size) -> List<Stretch> {
  require start <= end <= sources.size
  claim never panics
  claim lists_stretches(result, sources, start, end)
  claim result.size == stretch_count(sources, start, end)

  var stretches = List<Stretch>()
  for row in start..end {
    source = sources[row] else continue
    offset = source - row
    if edit stretches.last() is some(last) and last.end == row and last.offset == offset {
      last.end = row + 1
    } else {
      stretches.push(Stretch { start: row, end: row + 1, offset })
    }
  }

  stretches
}

fn improvement(
  sources: [Size?],
  start: Size,
  end: Size,
  score: pure fn(Size, Size) -> Int,
) -> i128 {
  require start <= end <= sources.size
  claim result == range_list(start, end).sum(row => row_gain(sources, row, score))

  var total: i128 = 0
  for row in start..end {
    before = score(row, row)
    after = if sources[row] is some(source) { score(source, row) } else { 0 }
    total += i128(after) - before
  }

  total
}
