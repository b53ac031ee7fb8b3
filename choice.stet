// Narrows a realignment to the stretches that the caller accepts.

import ./slips { Slip, Stretch }

pub type ChoiceProblem = no_stretch(Int) | needs_stretch(row: Size, needed: Size)

ChoiceProblem is Shown {
  fn text(self) -> Text {
    match self {
      :no_stretch(row) => "no stretch starts at row {row}"
      :needs_stretch(row, needed) => "the stretch at row {row} needs the one at row {needed} too"
    }
  }
}

// Returns the value that each row gets if only the stretches that start at these rows are applied.
pub fn accepted_sources(slips: [Slip], sources: [Size?], starts: [Int]) -> List<Size?>
    fails ChoiceProblem {
  refuse_stray_starts(slips, starts)

  accepted = Set.of(starts)
  var chosen = List<Size?>.filled_by(sources.size, row => row)
  for slip in slips {
    for at, stretch in slip.stretches {
      if not accepted.has(stretch.start) { continue }

      above = slip.stretches.get(at - 1)
      below = slip.stretches.get(at + 1)
      if needed_start(stretch, above, below) is some(needed) and not accepted.has(needed) {
        fail ChoiceProblem.needs_stretch(stretch.start, needed)
      }

      // A slip's rows that aren't in a stretch are missing, so this takes in the ones that adjoin.
      for row in (above?.end else slip.start)..(below?.start else slip.end) {
        chosen[row] = sources[row]
      }
    }
  }

  chosen
}

// A stretch needs its neighbor if it takes a value from that one's rows, or from beyond them. If
// the neighbor stayed as it is, a value would be used twice or be out of order.
fn needed_start(stretch: Stretch, above: Stretch?, below: Stretch?) -> Size? {
  if above is some(upper) and stretch.start + stretch.offset < upper.end { return upper.start }
  if below is some(lower) and stretch.end + stretch.offset > lower.start { return lower.start }
  none
}

fn refuse_stray_starts(slips: [Slip], starts: [Int]) fails ChoiceProblem {
  var known = Set<Int>()
  for slip in slips {
    for stretch in slip.stretches { known.add(stretch.start) }
  }

  if starts.filter(row => not known.has(row)).min() is some(row) {
    fail ChoiceProblem.no_stretch(row)
  }
}
