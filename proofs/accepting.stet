// A stretch brings along just the rows between its neighbors. So accepting some stretches keeps the
// values in order, unless one takes a value from a neighbor that stays as it is.

import ../ranking { source_at }
import ../rules {
  chosen_source, goes_with, has_plain_gaps, is_applied, is_orderly_choice, is_slip, keeps_order,
  lists_chosen, lists_orderly_slips, names_every_stretch,
}
import ../slips { Slip }
import ./margin { is_whole_slip }

// The row lies between the neighbors of the slip's stretch, or the slip's ends where it has none.
pub spec fn is_in_span(row: Int, slip: Slip, at: Int) -> Bool {
  0 <= at < slip.stretches.size
    and (if at == 0 { slip.start } else { slip.stretches[at - 1].end }) <= row
    and row < (if at + 1 == slip.stretches.size { slip.end } else { slip.stretches[at + 1].start })
}

// The stretch is accepted, and takes a value that the one above it keeps.
pub spec fn lacks_above(starts: [Int], slip: Slip, at: Int) -> Bool {
  0 < at < slip.stretches.size
    and starts.has(slip.stretches[at].start)
    and not starts.has(slip.stretches[at - 1].start)
    and slip.stretches[at].start + slip.stretches[at].offset < slip.stretches[at - 1].end
}

pub spec fn lacks_below(starts: [Int], slip: Slip, at: Int) -> Bool {
  0 <= at < slip.stretches.size - 1
    and starts.has(slip.stretches[at].start)
    and not starts.has(slip.stretches[at + 1].start)
    and slip.stretches[at].end + slip.stretches[at].offset > slip.stretches[at + 1].start
}

pub spec fn lacks_nothing(starts: [Int], slip: Slip) -> Bool {
  every at in 0..slip.stretches.size {
    not lacks_above(starts, slip, at) and not lacks_below(starts, slip, at)
  }
}

spec fn is_sorted_above(slip: Slip, end: Int) -> Bool {
  every lower in 0..min(end, slip.stretches.size) {
    every upper in 0..lower { slip.stretches[upper].end <= slip.stretches[lower].start }
  }
}

proof fn stretches_are_sorted(slip: Slip, sources: [Size?], end: Int) {
  require is_slip(slip, sources), 0 <= end <= slip.stretches.size
  claim is_sorted_above(slip, end)
  decreases end

  if end > 0 { stretches_are_sorted(slip, sources, end - 1) }
}

proof fn slip_is_whole(slips: [Slip], sources: [Size?], index: Int) {
  require lists_orderly_slips(slips, sources), 0 <= index < slips.size
  claim is_whole_slip(sources, slips[index].start, slips[index].end)
}

proof fn span_goes_with(slip: Slip, sources: [Size?], at: Int, row: Int) {
  require is_slip(slip, sources), is_whole_slip(sources, slip.start, slip.end)
  require 0 <= at < slip.stretches.size
  claim goes_with(row, slip.stretches[at], sources) == is_in_span(row, slip, at)

  stretches_are_sorted(slip, sources, slip.stretches.size)
}

// The row is in the span of one of the slip's first `count` stretches, which is accepted.
pub spec fn is_spanned(row: Int, starts: [Int], slip: Slip, count: Int) -> Bool {
  any at in 0..count {
    is_in_span(row, slip, at) and starts.has(slip.stretches[at].start)
  }
}

proof fn applied_rows_are_spanned(starts: [Int], slips: [Slip], sources: [Size?], row: Int) {
  require lists_orderly_slips(slips, sources)
  claim is_applied(row, starts, slips, sources)
    == any slip in slips { is_spanned(row, starts, slip, slip.stretches.size) }

  prove every index, slip in slips {
    every at, stretch in slip.stretches {
      goes_with(row, stretch, sources) == is_in_span(row, slip, at)
    }
  } by {
    slip_is_whole(slips, sources, index)
    span_goes_with(slip, sources, at, row)
  }
}

// A row of a stretch is applied just if that stretch is accepted.
proof fn stretch_decides(
  starts: [Int],
  slips: [Slip],
  sources: [Size?],
  index: Int,
  at: Int,
  row: Int,
) {
  require lists_orderly_slips(slips, sources),
    0 <= index < slips.size,
    0 <= at < slips[index].stretches.size
  require slips[index].stretches[at].start <= row < slips[index].stretches[at].end
  claim is_applied(row, starts, slips, sources) == starts.has(slips[index].stretches[at].start)

  prove source_at(sources, row) is not none
}

pub proof fn lack_breaks_order(
  starts: [Int],
  slips: [Slip],
  sources: [Size?],
  index: Int,
  at: Int,
) {
  require lists_orderly_slips(slips, sources), 0 <= index < slips.size
  require lacks_above(starts, slips[index], at) or lacks_below(starts, slips[index], at)
  claim not is_orderly_choice(starts, slips, sources)

  first = if lacks_above(starts, slips[index], at) { at - 1 } else { at }
  upper = slips[index].stretches[first].end - 1
  lower = slips[index].stretches[first + 1].start
  stretch_decides(starts, slips, sources, index, first, upper)
  stretch_decides(starts, slips, sources, index, first + 1, lower)
  prove 0 <= upper < lower < sources.size
}

// An accepted stretch's values come from below each row above it that isn't applied.
proof fn stays_below(
  starts: [Int],
  slip: Slip,
  sources: [Size?],
  slips: [Slip],
  at: Int,
  row: Int,
) {
  require lists_orderly_slips(slips, sources), is_slip(slip, sources)
  require is_whole_slip(sources, slip.start, slip.end), lacks_nothing(starts, slip)
  require 0 <= at < slip.stretches.size, starts.has(slip.stretches[at].start)
  require 0 <= row < slip.stretches[at].end, not is_spanned(row, starts, slip, slip.stretches.size)
  claim row < slip.stretches[at].start + slip.stretches[at].offset
  decreases at

  stretch = slip.stretches[at]
  prove sources[stretch.start] == stretch.start + stretch.offset
  if at > 0 and starts.has(slip.stretches[at - 1].start) {
    upper = slip.stretches[at - 1]
    stays_below(starts, slip, sources, slips, at - 1, row)
    prove sources[upper.start] == upper.start + upper.offset
  }
}

proof fn stays_above(
  starts: [Int],
  slip: Slip,
  sources: [Size?],
  slips: [Slip],
  at: Int,
  row: Int,
) {
  require lists_orderly_slips(slips, sources), is_slip(slip, sources)
  require is_whole_slip(sources, slip.start, slip.end), lacks_nothing(starts, slip)
  require 0 <= at < slip.stretches.size, starts.has(slip.stretches[at].start)
  require slip.stretches[at].start <= row < sources.size
  require not is_spanned(row, starts, slip, slip.stretches.size)
  claim row >= slip.stretches[at].end + slip.stretches[at].offset
  decreases slip.stretches.size - at

  if at + 1 < slip.stretches.size and starts.has(slip.stretches[at + 1].start) {
    lower = slip.stretches[at + 1]
    stays_above(starts, slip, sources, slips, at + 1, row)
    prove sources[lower.end - 1] == lower.end - 1 + lower.offset
  }
}

// An applied row's value doesn't cross a row that isn't applied.
proof fn never_crosses(starts: [Int], slips: [Slip], sources: [Size?], moved: Int, kept: Int) {
  require lists_orderly_slips(slips, sources), every slip in slips { lacks_nothing(starts, slip) }
  require 0 <= moved < sources.size, 0 <= kept < sources.size
  require is_applied(moved, starts, slips, sources), not is_applied(kept, starts, slips, sources)
  claim if source_at(sources, moved) is some(value) {
    if kept < moved { kept < value } else { value < kept }
  }

  applied_rows_are_spanned(starts, slips, sources, kept)
  prove every index, slip in slips {
    every at, stretch in slip.stretches {
      if starts.has(stretch.start) and stretch.start <= moved < stretch.end {
        if kept < moved { kept < moved + stretch.offset } else { moved + stretch.offset < kept }
      }
    }
  } by {
    if starts.has(stretch.start) and stretch.start <= moved < stretch.end {
      slip_is_whole(slips, sources, index)
      if kept < moved {
        stays_below(starts, slip, sources, slips, at, kept)
      } else {
        stays_above(starts, slip, sources, slips, at, kept)
      }
    }
  }
}

pub proof fn no_lack_keeps_order(starts: [Int], slips: [Slip], sources: [Size?]) {
  require lists_orderly_slips(slips, sources), every slip in slips { lacks_nothing(starts, slip) }
  claim is_orderly_choice(starts, slips, sources)

  prove every lower in 0..sources.size {
    every upper in 0..lower {
      if chosen_source(upper, starts, slips, sources) is some(first)
          and chosen_source(lower, starts, slips, sources) is some(second) {
        first < second
      }
    }
  } by {
    is_upper_applied = is_applied(upper, starts, slips, sources)
    is_lower_applied = is_applied(lower, starts, slips, sources)
    if is_upper_applied and not is_lower_applied {
      never_crosses(starts, slips, sources, upper, lower)
    }

    if is_lower_applied and not is_upper_applied {
      never_crosses(starts, slips, sources, lower, upper)
    }
  }
}

pub proof fn spans_are_chosen(chosen: [Size?], starts: [Int], slips: [Slip], sources: [Size?]) {
  require lists_orderly_slips(slips, sources), chosen.size == sources.size
  require is_orderly_choice(starts, slips, sources)
  require every row in 0..sources.size {
    chosen[row]
      == if any done in 0..slips.size {
        is_spanned(row, starts, slips[done], slips[done].stretches.size)
      } {
        sources[row]
      } else {
        row
      }
  }

  claim lists_chosen(chosen, starts, slips, sources) and keeps_order(chosen, 0, sources.size)

  prove every row in 0..sources.size {
    source_at(chosen, row) == chosen_source(row, starts, slips, sources)
  } by {
    applied_rows_are_spanned(starts, slips, sources, row)
  }
}

proof fn spans_cover(starts: [Int], slip: Slip, row: Int, at: Int) {
  require 0 <= at < slip.stretches.size,
    every stretch in slip.stretches { starts.has(stretch.start) }
  require slip.start <= row
  require row < if at + 1 == slip.stretches.size { slip.end } else { slip.stretches[at].end }
  require every stretch in slip.stretches { stretch.start < stretch.end }
  require is_sorted_above(slip, slip.stretches.size)
  claim is_spanned(row, starts, slip, slip.stretches.size)
  decreases at

  if not is_in_span(row, slip, at) { spans_cover(starts, slip, row, at - 1) }
}

pub proof fn all_stretches_are_everything(starts: [Int], slips: [Slip], sources: [Size?]) {
  require lists_orderly_slips(slips, sources),
    has_plain_gaps(sources),
    names_every_stretch(starts, slips)
  claim every row in 0..sources.size {
    chosen_source(row, starts, slips, sources) == source_at(sources, row)
  }

  prove every row in 0..sources.size {
    sources[row] == row or is_applied(row, starts, slips, sources)
  } by {
    applied_rows_are_spanned(starts, slips, sources, row)
    prove every index, slip in slips {
      if slip.start <= row < slip.end { is_spanned(row, starts, slip, slip.stretches.size) }
    } by {
      if slip.start <= row < slip.end {
        slip_is_whole(slips, sources, index)
        stretches_are_sorted(slip, sources, slip.stretches.size)
        spans_cover(starts, slip, row, slip.stretches.size - 1)
      }
    }
  }
}
