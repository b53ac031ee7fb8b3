// The terms that the claims are written in. They're never compiled, and share nothing with the
// code.

// Each value comes from one of the rows start..end, and from below the values that are placed
// above it. So none is used twice.
pub spec fn keeps_order(sources: [Size?], start: Int, end: Int) -> Bool {
  (every source in sources {
    if source is some(value) { start <= value < end }
  })
    and every lower in 0..sources.size {
      every upper in 0..lower {
        if sources[upper] is some(first) and sources[lower] is some(second) { first < second }
      }
    }
}

pub spec fn is_rising(rows: [Size]) -> Bool {
  every lower in 0..rows.size {
    every upper in 0..lower { rows[upper] < rows[lower] }
  }
}

// The list has just the rows that get no value, once each.
pub spec fn lists_missing(missing: [Size], sources: [Size?]) -> Bool {
  is_rising(missing)
    and (every row in missing { row < sources.size and sources[row] is none })
    and every row in 0..sources.size {
      if sources[row] is none { missing.has(row) }
    }
}

// The list has just the values that aren't placed, once each.
pub spec fn lists_extra(extra: [Size], sources: [Size?]) -> Bool {
  is_rising(extra)
    and (every value in extra { value < sources.size and not sources.has(value) })
    and every value in 0..sources.size { sources.has(value) or extra.has(value) }
}
