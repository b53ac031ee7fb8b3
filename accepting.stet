// Narrows a realignment to the stretches that the caller accepts.

import ./proofs/accepting {
  is_spanned, lack_breaks_order, lacks_above, lacks_below, lacks_nothing, no_lack_keeps_order,
  spans_are_chosen,
}
import ./rules {
  is_first_stray_start, is_orderly_choice, keeps_order, lists_chosen, lists_orderly_slips,
  names_stretches, starts_stretch,
}
import ./slips { Slip, Stretch }

pub type ChoiceProblem = no_stretch(Int) | needs_stretch(row: Size, needed: Size)

ChoiceProblem is Shown {
  fn text(self) -> Text {
    match self {
      :no_stretch(row) => "no stretch starts at row {row}"
      :needs_stretch(row, needed) => "the stretch at row {row} needs the one at row {needed} too"
    }
  }
}

// Returns the value that each row gets if only the stretches that start at these rows are applied.
pub fn accepted_sources(slips: [Slip], sources: [Size?], starts: [Int]) -> List<Size?>
    fails ChoiceProblem {
  spec is_sound = lists_orderly_slips(slips, sources)

  claim if is_sound {
    succeeds == (names_stretches(starts, slips) and is_orderly_choice(starts, slips, sources))
  }

  claim if fails :no_stretch(row) { is_first_stray_start(row, starts, slips) }
  claim if fails :needs_stretch(row, needed) {
    names_stretches(starts, slips)
      and starts.has(row)
      and starts_stretch(needed, slips)
      and not starts.has(needed)
  }

  claim if is_sound and succeeds {
    lists_chosen(result, starts, slips, sources) and keeps_order(result, 0, sources.size)
  }

  refuse_stray_starts(slips, starts)

  accepted = Set.of(starts)
  var chosen = List<Size?>.filled_by(sources.size, row => row)
  for index, slip in slips {
    invariant every row in 0..sources.size {
      chosen[row]
        == if any done in 0..index {
          is_spanned(row, starts, slips[done], slips[done].stretches.size)
        } {
          sources[row]
        } else {
          row
        }
    }

    spec before = chosen
    for at, stretch in slip.stretches {
      invariant if is_sound {
        every done in 0..at {
          not lacks_above(starts, slip, done) and not lacks_below(starts, slip, done)
        }
      }

      invariant every row in 0..sources.size {
        chosen[row] == if is_spanned(row, starts, slip, at) { sources[row] } else { before[row] }
      }

      if not accepted.has(stretch.start) { continue }

      prove if is_sound { sources[stretch.start] == stretch.start + stretch.offset }
      above = slip.stretches.get(at - 1)
      below = slip.stretches.get(at + 1)
      if needed_start(stretch, above, below) is some(needed) and not accepted.has(needed) {
        proof {
          if is_sound { lack_breaks_order(starts, slips, sources, index, at) }
        }

        fail ChoiceProblem.needs_stretch(stretch.start, needed)
      }

      // A slip's rows that aren't in a stretch are missing, so this takes in the ones that adjoin.
      for row in (above?.end else slip.start)..(below?.start else slip.end) {
        chosen[row] = sources[row]
      }
    }
  }

  proof {
    if is_sound {
      no_lack_keeps_order(starts, slips, sources)
      spans_are_chosen(chosen, starts, slips, sources)
    }
  }

  chosen
}

// A stretch needs its neighbor if it takes a value from that one's rows, or from beyond them. If
// the neighbor stayed as it is, a value would be used twice or be out of order.
fn needed_start(stretch: Stretch, above: Stretch?, below: Stretch?) -> Size? {
  if above is some(upper) and stretch.start + stretch.offset < upper.end { return upper.start }
  if below is some(lower) and stretch.end + stretch.offset > lower.start { return lower.start }
  none
}

fn refuse_stray_starts(slips: [Slip], starts: [Int]) fails ChoiceProblem {
  claim succeeds == names_stretches(starts, slips)
  claim if fails {
    fails :no_stretch(row) and is_first_stray_start(row, starts, slips)
  }

  var known = Set<Int>()
  for index, slip in slips {
    invariant every row: Int { known.has(row) == starts_stretch(row, slips[..index]) }

    spec before = known
    for at, stretch in slip.stretches {
      invariant every row: Int {
        known.has(row)
          == (before.has(row) or any done in 0..at { slip.stretches[done].start == row })
      }

      known.add(stretch.start)
    }
  }

  if starts.filter(row => not known.has(row)).min() is some(row) {
    fail ChoiceProblem.no_stretch(row)
  }
}
