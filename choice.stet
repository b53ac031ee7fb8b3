// Narrows a realignment to the stretches that the caller accepts.

import ./slips { Slip }

pub type ChoiceProblem = no_stretch(Int)

ChoiceProblem is Shown {
  fn text(self) -> Text {
    match self {
      :no_stretch(row) => "no stretch starts at row {row}"
    }
  }
}

// Returns the value that each row gets if only the stretches that start at these rows are applied.
pub fn accepted_sources(slips: [Slip], sources: [Size?], starts: [Int]) -> List<Size?>
    fails ChoiceProblem {
  refuse_stray_starts(slips, starts)

  accepted = Set.of(starts)
  var chosen = List<Size?>.filled_by(sources.size, row => row)
  for slip in slips {
    for at, stretch in slip.stretches {
      if not accepted.has(stretch.start) { continue }

      // A slip's rows that aren't in a stretch are missing, so these take in the ones that adjoin.
      top = slip.stretches.get(at - 1)?.end else slip.start
      bottom = slip.stretches.get(at + 1)?.start else slip.end
      for row in top..bottom { chosen[row] = sources[row] }
    }
  }

  chosen
}

fn refuse_stray_starts(slips: [Slip], starts: [Int]) fails ChoiceProblem {
  var known = Set<Int>()
  for slip in slips {
    for stretch in slip.stretches { known.add(stretch.start) }
  }

  if starts.filter(row => not known.has(row)).min() is some(row) {
    fail ChoiceProblem.no_stretch(row)
  }
}
