// What it means for a repair to be the best one. Like rules.stet, this is only for claims.

import ./options { Options }
import ./rules {
  has_plain_gaps, is_first_weak_pin, keeps_confirmed, keeps_order, keeps_pin, keeps_pins,
  keeps_within, lists_slips, stretch_count,
}
import ./slips { Slip }

// A table as the search sees it. The value from `source` scores scores[row][source] in `row`.
pub spec data Puzzle { scores: List<List<Int>>, options: Options }

pub spec fn puzzle_of(
  row_count: Size,
  options: Options,
  score: pure fn(Size, Size) -> Int,
) -> Puzzle {
  rows = range_list(0, row_count)
  Puzzle { scores: rows.map(row => rows.map(source => score(source, row))), options }
}

pub spec fn Puzzle.size(self) -> Int { @scores.size }

pub spec fn Puzzle.fit(self, source: Int, row: Int) -> Int {
  if 0 <= row < @size() and 0 <= source < @scores[row].size { @scores[row][source] } else { 0 }
}

// The row is the value's own or within max_offset of it. Neither row is confirmed, and nor is one
// between them.
pub spec fn Puzzle.may_go(self, source: Int, row: Int) -> Bool {
  0 <= source < @size()
    and 0 <= row < @size()
    and -@options.max_offset <= source - row <= @options.max_offset
    and every fixed in @options.confirmed { not (min(source, row) <= fixed <= max(source, row)) }
}

pub spec fn Puzzle.is_negative(self, source: Int, row: Int) -> Bool {
  @may_go(source, row) and @fit(source, row) < 0
}

// Some value scores below 0 in a row where it may go.
pub spec fn Puzzle.has_negative(self) -> Bool {
  opaque

  any row in 0..@size() {
    any source in 0..@size() { @is_negative(source, row) }
  }
}

// This is the topmost such row, and the topmost such value for it.
pub spec fn Puzzle.is_first_negative(self, source: Int, row: Int) -> Bool {
  opaque

  @is_negative(source, row)
    and (every above in 0..row {
      every value in 0..@size() { not @is_negative(value, above) }
    })
    and every value in 0..source { not @is_negative(value, row) }
}

// The score is the rows' total, less the charges and a margin for each stretch.
pub spec data Worth { score: Int = 0, stretches: Int = 0, disturbed_rows: Int = 0 }

pub spec fn Worth.plus(self, other: Worth) -> Worth {
  Worth {
    score: @score + other.score,
    stretches: @stretches + other.stretches,
    disturbed_rows: @disturbed_rows + other.disturbed_rows,
  }
}

// A tie goes to more stretches, so that a gain of exactly the margin is enough, and then to fewer
// disturbed rows.
pub spec fn Worth.is_at_most(self, other: Worth) -> Bool {
  if @score != other.score { return @score < other.score }
  if @stretches != other.stretches { return @stretches < other.stretches }
  @disturbed_rows >= other.disturbed_rows
}

// What a row is worth with this value, or with none.
pub spec fn Puzzle.value_worth(self, source: Int?, row: Int) -> Worth {
  if source is some(value) {
    Worth { score: @fit(value, row), disturbed_rows: if value == row { 0 } else { 1 } }
  } else {
    Worth { score: 0, disturbed_rows: 1 }
  }
}

// What it's worth to change the offset, so that this row gets this value. That's free past the end.
pub spec fn Puzzle.change_worth(self, source: Int, row: Int) -> Worth {
  if row >= @size() { return Worth {} }
  if source == row { return Worth { score: -@options.change_cost } }
  Worth { score: -@options.change_cost - @options.margin, stretches: 1 }
}

// The value that a row gets. The rows just outside the table count as keeping their own.
pub spec fn source_at(sources: [Size?], row: Int) -> Int? {
  if 0 <= row < sources.size { sources[row] } else { row }
}

// The offset changes wherever a row's value doesn't follow on from the one in the row above.
pub spec fn Puzzle.entry_worth(self, sources: [Size?], row: Int) -> Worth {
  value = source_at(sources, row) else return Worth {}
  if source_at(sources, row - 1) == value - 1 { Worth {} } else { @change_worth(value, row) }
}

pub spec fn Puzzle.row_worth(self, sources: [Size?], row: Int) -> Worth {
  @entry_worth(sources, row).plus(@value_worth(source_at(sources, row), row))
}

// What rows 0..end of a repair are worth.
pub spec fn Puzzle.worth(self, sources: [Size?], end: Int) -> Worth {
  opaque

  if end <= 0 { Worth {} } else { @worth(sources, end - 1).plus(@row_worth(sources, end - 1)) }
}

// What rows 0..end of a repair gain, after its charges. The margin plays no part.
pub spec fn Puzzle.gain(self, sources: [Size?], end: Int) -> Int {
  opaque

  if end <= 0 { return 0 }
  row = end - 1
  before = @gain(sources, row) - @fit(row, row)
  value = source_at(sources, row) else return before
  is_change = source_at(sources, row - 1) != value - 1
  before + @fit(value, row) - if is_change { @options.change_cost } else { 0 }
}

// The repair keeps every rule but the pins.
pub spec fn Puzzle.is_orderly(self, sources: [Size?]) -> Bool {
  sources.size == @size()
    and keeps_order(sources, 0, sources.size)
    and keeps_confirmed(sources, @options.confirmed)
    and keeps_within(sources, @options.max_offset)
    and has_plain_gaps(sources)
}

pub spec fn Puzzle.allows(self, sources: [Size?]) -> Bool {
  @is_orderly(sources) and keeps_pins(sources, @options.pins)
}

pub spec fn Puzzle.keeps_pins_above(self, sources: [Size?], row: Int) -> Bool {
  every pin in @options.pins {
    if pin.row < row { keeps_pin(sources, pin) }
  }
}

// Some repair keeps all the other rules, and the pins above this row.
pub spec fn Puzzle.can_keep_above(self, row: Int) -> Bool {
  opaque

  any rival: List<Size?> { @is_orderly(rival) and @keeps_pins_above(rival, row) }
}

// This is the topmost pinned row whose pins can't be kept along with those above it.
pub spec fn Puzzle.is_impossible_pin(self, row: Int) -> Bool {
  opaque

  (any pin in @options.pins { pin.row == row })
    and @can_keep_above(row)
    and not @can_keep_above(row + 1)
}

// No repair keeps the pins along with the other rules.
pub spec fn Puzzle.is_impossible(self) -> Bool {
  opaque

  every rival: List<Size?> { not @allows(rival) }
}

// No repair that could be chosen has a value that scores below 0, outside the confirmed rows.
pub spec fn Puzzle.weighs_no_negative(self) -> Bool {
  opaque

  every rival: List<Size?> {
    if @allows(rival) {
      every row, source in rival {
        if source is some(value) { @options.confirmed.has(row) or @fit(value, row) >= 0 }
      }
    }
  }
}

// No repair that's allowed is worth more over the rows that these sources are for.
pub spec fn Puzzle.is_best(self, sources: [Size?]) -> Bool {
  opaque

  every rival: List<Size?> {
    if @allows(rival) {
      @worth(rival, sources.size).is_at_most(@worth(sources, sources.size))
    }
  }
}

// The row keeps its value, and one next to it doesn't.
pub spec fn is_beside_slip(sources: [Size?], row: Int) -> Bool {
  source_at(sources, row) == row
    and (source_at(sources, row - 1) != row - 1 or source_at(sources, row + 1) != row + 1)
}

// The rival doesn't move a row that's beside a slip in both of the other two.
pub spec fn keeps_fences(rival: [Size?], sources: [Size?], draft: [Size?]) -> Bool {
  every row in 0..rival.size {
    if is_beside_slip(sources, row) and is_beside_slip(draft, row) { rival[row] == row }
  }
}

// No repair that keeps those rows is worth more.
pub spec fn Puzzle.is_best_within(self, sources: [Size?], draft: [Size?]) -> Bool {
  opaque

  every rival: List<Size?> {
    if @allows(rival) and keeps_fences(rival, sources, draft) {
      @worth(rival, sources.size).is_at_most(@worth(sources, sources.size))
    }
  }
}

// It's the best repair at the lowest margin.
pub spec fn Puzzle.is_best_draft(self, draft: [Size?]) -> Bool {
  lenient = Puzzle { ..self, options: Options { ..@options, margin: 1 } }
  lenient.allows(draft) and lenient.is_best(draft)
}

// A repair can only be worth more by running on past the end of one of these slips, at a row where
// a slip of the best draft ends too.
pub spec fn Puzzle.is_best_fenced(self, sources: [Size?]) -> Bool {
  opaque

  any draft: List<Size?> { @is_best_draft(draft) and @is_best_within(sources, draft) }
}

// The repair that's chosen has a slip that doesn't gain its margins. This is the topmost pinned row
// in the topmost such slip.
pub spec fn Puzzle.is_weak_pin(self, row: Int) -> Bool {
  opaque

  any sources: List<Size?> {
    @allows(sources) and @is_best_fenced(sources) and any slips: List<Slip> {
      @lists_slip_gains(slips, sources) and is_first_weak_pin(row, slips, @options)
    }
  }
}

pub spec fn Puzzle.without_pins(self) -> Puzzle {
  Puzzle { ..self, options: Options { ..@options, pins: [] } }
}

// It's the best repair with the pins, or else a pin is weak in that, and it's the best without.
pub spec fn Puzzle.is_chosen(self, sources: [Size?]) -> Bool {
  opaque

  @is_best_fenced(sources)
    or (@without_pins().is_best_fenced(sources) and any row: Int { @is_weak_pin(row) })
}

pub spec fn row_gain_of(puzzle: Puzzle, sources: [Size?], row: Int) -> Int {
  puzzle.value_worth(source_at(sources, row), row).score - puzzle.fit(row, row)
}

pub spec fn gain_of(puzzle: Puzzle, sources: [Size?], start: Int, end: Int) -> Int {
  range_list(start, end).sum(row => row_gain_of(puzzle, sources, row))
}

// The gain of the slip in rows start..end, after its charges.
pub spec fn net_gain(puzzle: Puzzle, sources: [Size?], start: Int, end: Int) -> Int {
  changes = stretch_count(sources, start, end) + if end < puzzle.size() { 1 } else { 0 }
  gain_of(puzzle, sources, start, end) - changes * puzzle.options.change_cost
}

// These are the repair's slips, each with its true gain.
pub spec fn Puzzle.lists_slip_gains(self, slips: [Slip], sources: [Size?]) -> Bool {
  lists_slips(slips, sources) and every slip in slips {
    slip.stretches.size == stretch_count(sources, slip.start, slip.end)
      and slip.gain == net_gain(self, sources, slip.start, slip.end)
  }
}

// Giving rows start..end the values from row + offset would gain the margin, and none of them is
// confirmed or pinned. Values don't leave those rows, so the gap at one end is left empty. This
// doesn't use Worth, so it also checks that.
pub spec fn Puzzle.is_clear_slip(self, start: Int, end: Int, offset: Int) -> Bool {
  distance = max(offset, -offset)
  gain = range_list(start, end).sum(row => @shift_gain(start, end, offset, row))
  changes = if end == @size() { 1 } else { 2 }

  0 <= start < end <= @size()
    and 0 < distance <= @options.max_offset
    and distance < end - start
    and (every row in @options.confirmed { not (start <= row < end) })
    and (every pin in @options.pins { not (start <= pin.row < end) })
    and gain - changes * @options.change_cost >= @options.margin
}

pub spec fn Puzzle.shift_gain(self, start: Int, end: Int, offset: Int, row: Int) -> Int {
  now = @fit(row, row)
  if start <= row + offset < end { @fit(row + offset, row) - now } else { -now }
}

// Each clear slip overlaps or touches one that's proposed, which may be a better way to mend it.
pub spec fn Puzzle.finds_clear_slips(self, slips: [Slip]) -> Bool {
  opaque

  every start in 0..@size() {
    every end in 0..@size() + 1 {
      every offset in -@size()..@size() {
        if @is_clear_slip(start, end, offset) {
          any slip in slips { slip.start <= end and start <= slip.end }
        }
      }
    }
  }
}

// It's allowed, and gains at most the leeway less than any other repair that is.
pub spec fn Puzzle.is_contender(self, sources: [Size?], leeway: Int) -> Bool {
  opaque

  @allows(sources) and every rival: List<Size?> {
    if @allows(rival) {
      @gain(rival, rival.size) - leeway <= @gain(sources, sources.size)
    }
  }
}

// Some contender gives the row this value, or leaves it empty if that's none.
pub spec fn Puzzle.is_contested(self, row: Int, choice: Int?, leeway: Int) -> Bool {
  opaque

  any rival: List<Size?> {
    @is_contender(rival, leeway) and source_at(rival, row) == choice
  }
}

// Some contender gives the row something other than the proposal does.
pub spec fn Puzzle.is_unsure(self, row: Int, proposal: [Size?], leeway: Int) -> Bool {
  opaque

  any rival: List<Size?> {
    @is_contender(rival, leeway) and source_at(rival, row) != source_at(proposal, row)
  }
}
