// Finds the best way to match a column's values with its rows, keeping both in order.
//
// The search walks down the rows and the values together. Its position is a row and an offset, and
// the next value is the one that's now at row + offset. It keeps only the best path to each
// position for each last move, as in a banded sequence alignment with a flat charge for a gap.
//
// Each stretch is charged the margin as well. So the best path has no slip that gains less than its
// margins, since the same path without that slip would be better. The exception is a slip that a
// pin needs: at a pinned row, the paths that break the pin are dropped.

part proofs/search, proofs/path, proofs/best, proofs/pins, proofs/overflow

import ./marks { marked }
import ./options { Options }
import ./pins { Demand, ImpossiblePin, demands_of, is_admitted, stands_for, topmost_pin }
import ./proofs/walk {
  Walk, is_position, is_reachable, is_sound, leads_to, next_value, next_value_keeps_up,
  orderly_walks, step, step_extends, step_reaches, walk_ignores_lower_rows, walk_to,
  whole_walk_is_orderly, with_choice,
}
import ./ranking { Puzzle, Worth, puzzle_of, source_at }
import ./rules { carries_on, has_plain_gaps, keeps_order, keeps_within, pins_admit }

// A gap is a run of leave_empty or a run of set_aside, and never both. Together they would just
// throw a value out of its row, which isn't a slip.
type Move = place | leave_empty | set_aside

// How good a path is. Of two that score the same, the one with more stretches is better, because a
// stretch that gains exactly the margin is enough. After that, it's the one that disturbs fewer
// rows.
type Merit { score: i128 = 0, stretches: Int = 0, disturbed_rows: Int = 0 }

// What it takes to end a gap.
type Charge { cost: i128 = 0, stretches: Int = 0 }

// The best paths to one position, by their last move. A path is none if there isn't one.
type Paths { placed: Merit? = none, left_empty: Merit? = none, set_aside: Merit? = none }

// A path to continue from.
type Candidate { merit: Merit?, last_move: Move }

// For each move from one position, the move that came before it on the best path.
type Trail {
  before_place: Move = :place,
  before_leave_empty: Move = :place,
  before_set_aside: Move = :place,
}

// The trails of every position, and how the best path ends.
type Grid { reach: Size, trails: List<Trail>, last_move: Move }

// Returns, for each row, the row whose value it should get, or none if it should be left empty.
pub fn best_sources(
  row_count: Size,
  options: Options,
  score: pure fn(Size, Size) -> Int,
) -> List<Size?> fails ImpossiblePin {
  spec puzzle = puzzle_of(row_count, options, score)

  require options.confirmed.all(row => 0 <= row < row_count)
  claim if succeeds { puzzle.allows(result) and puzzle.is_best(result) }
  claim if fails pin { puzzle.is_impossible_pin(pin.row) }

  is_confirmed = marked(row_count, options.confirmed)
  if topmost_pin(options.pins, row => row < 0) is some(row) {
    proof stray_pin_is_impossible(puzzle, row)
    fail ImpossiblePin { row }
  }

  demands = demands_of(options.pins)

  // No value can cross a confirmed row, so the rows between two of them are searched by themselves.
  prove stands_for(demands, options.pins)
  var sources = List<Size?>()
  proof nothing_is_best(puzzle, sources)
  proof no_pins_are_kept(puzzle, 0)
  for end, is_fixed in is_confirmed {
    invariant puzzle.is_best(sources) and is_edge(puzzle, sources.size - 1)
    invariant puzzle.keeps_pins_above(sources, sources.size) and puzzle.can_keep_above(sources.size)
    invariant every row in 0..end {
      if is_confirmed[row] { row < sources.size and sources[row] == row }
    }

    invariant is_settled(sources)
      and keeps_within(sources, options.max_offset)
      and has_plain_gaps(sources)

    if not is_fixed { continue }
    prove sources.size <= end <= puzzle.size()
    prove is_edge(puzzle, end)
    prove stands_for(demands, puzzle.options.pins)
    prove is_sound(puzzle)
    prove Band { puzzle, demands, start: sources.size, end }.is_open()
    prove sources.is_empty() or sources[sources.size - 1] == sources.size - 1
    extend_to(edit sources, end, row_count, options, demands, score)
    prove puzzle.keeps_pins_above(sources, end) and puzzle.can_keep_above(end)
    proof confirmed_row_is_pinned(puzzle, demands, end)
    if demands.get(end) is some(demand) and not demand.admits(end) {
      fail ImpossiblePin { row: end }
    }

    sources.push(end)
  }

  prove Band { puzzle, demands, start: sources.size, end: row_count }.is_open()
  extend_to(edit sources, row_count, row_count, options, demands, score)
  if topmost_pin(options.pins, row => row >= row_count) is some(row) {
    proof stray_pin_is_impossible(puzzle, row)
    fail ImpossiblePin { row }
  }

  sources
}

// Adds the sources of the rows from sources.size up to end.
fn extend_to(
  edit sources: List<Size?>,
  end: Size,
  row_count: Size,
  options: Options,
  demands: Map<Int, Demand>,
  score: pure fn(Size, Size) -> Int,
) fails ImpossiblePin {
  spec band = Band {
    puzzle: puzzle_of(row_count, options, score),
    demands,
    start: old sources.size,
    end,
  }

  require sources.size <= end <= row_count
  require sources.is_empty() or sources[sources.size - 1] == sources.size - 1
  claim if succeeds { sources.size == end and (old sources).is_prefix_of(sources) }
  claim if succeeds and keeps_order(old sources, 0, old sources.size) {
    keeps_order(sources, 0, end)
  }

  claim if succeeds
      and keeps_within(old sources, options.max_offset)
      and has_plain_gaps(old sources) {
    keeps_within(sources, options.max_offset) and has_plain_gaps(sources)
  }

  claim if succeeds { band.stays_best(old sources, sources) }
  claim if succeeds { band.stays_pinned(old sources, sources) }
  claim if fails pin { band.explains(pin.row) }

  start = sources.size
  if start == end {
    proof empty_band_is_best(band, sources)
    return
  }

  grid = explore(start, end, row_count, options, demands, score)
  proof end_leads_back(band, grid)
  sources.append(trace_back(start, end, grid))
  proof path_extends(band, grid, old sources, sources)
  proof path_is_best(band, grid, old sources, sources)
  proof path_is_pinned(band, grid, old sources, sources)
}

// Searches rows start..end. Here and in the Grid, rows count from start.
fn explore(
  start: Size,
  end: Size,
  row_count: Size,
  options: Options,
  demands: Map<Int, Demand>,
  score: pure fn(Size, Size) -> Int,
) -> Grid fails ImpossiblePin {
  spec band = Band { puzzle: puzzle_of(row_count, options, score), demands, start, end }

  require start < end <= row_count
  claim if succeeds { band.is_explored(result) }
  claim if fails pin { band.explains(pin.row) }

  prove has_int_scores(band.puzzle)

  size = end - start
  reach = min(options.max_offset, size)
  width = 2 * reach + 1
  var trails = List.filled(trail_count(size, width), Trail {})

  change_back = Charge { cost: options.change_cost }
  new_stretch = Charge { cost: i128(options.change_cost) + options.margin, stretches: 1 }

  // These hold the paths to this row and the next, at index offset + reach.
  var here = List.filled(width, Paths {}), below = List.filled(width, Paths {})
  here[reach].placed = Merit {}

  proof start_is_reached(band)
  for row in 0..size {
    invariant here.size == width and below.size == width and trails.size == (size + 1) * width
    invariant band.has_arrivals(here, start + row)
    invariant band.is_reached(start + row)
    invariant every paths in here { paths.set_aside is none }
    invariant every paths in below { paths == Paths {} }
    invariant band.has_trails(trails, start + row, start)
    invariant row == 0 or band.is_reached(start + row - 1)

    proof row_is_begun(band, below, start + row)
    for offset in max(-reach, -row)..min(reach, size - row) + 1 {
      spec source = start + row + offset

      invariant here.size == width and below.size == width and trails.size == (size + 1) * width
      invariant band.has_arrivals(here, start + row)
      invariant if band.has(start + row, source) {
        worth_of(here[offset + reach].set_aside) == band.bests(start + row, source).set_aside
      }

      invariant band.has_arrivals_before(below, start + row + 1, source)
      invariant band.has_trails(trails, start + row, source)

      at = offset + reach
      paths = here[at]
      prove paths.bests() == band.bests(start + row, source)
      prove paths.is_small() by { paths_are_small(band, paths, start + row, source) }
      proof moves_from(band, start + row, source)
      spec old_trails = trails
      spec old_below = below
      edit trail = trails[row * width + at]

      if row + offset < size {
        before = paths.best_after(if offset == 0 { change_back } else { new_stretch })
        trail.before_place = before.last_move
        prove 0 <= start + row + offset < row_count and start + row < row_count
        fit = score(start + row + offset, start + row)
        below[at].placed = before.merit.map(merit => merit.with_row(fit, offset != 0))
        prove band.kept(start + row, source, worth_of(below[at].placed))
          == band.bests(start + row + 1, source + 1).placed
      }

      if offset > -reach {
        before = paths.best_to_leave_empty()
        trail.before_leave_empty = before.last_move
        below[at - 1].left_empty = before.merit.map(merit => merit.with_row(0, true))
        prove band.kept(start + row, none, worth_of(below[at - 1].left_empty))
          == band.bests(start + row + 1, source).left_empty
      }

      if offset < reach {
        before = paths.best_to_set_aside()
        trail.before_set_aside = before.last_move
        here[at + 1].set_aside = before.merit
      }

      proof arrivals_are_added(band, old_below, below, start + row, source)
      proof trail_is_added(band, old_trails, trails, start + row, source)
    }

    spec unpinned = below
    if demands.get(start + row) is some(demand) {
      keep_demand(edit below, demand, start + row - reach)
      proof row_is_finished(band, unpinned, below, start + row)
      proof pinned_row_is_passed(band, below, start + row)
      if below.all(paths => paths == Paths {}) { fail ImpossiblePin { row: start + row } }
    } else {
      proof row_is_finished(band, unpinned, below, start + row)
      proof free_row_is_passed(band, start + row)
    }

    swap(edit here, edit below)
    below.fill(Paths {})
  }

  // Any values that are left after the last row are extra.
  for at in 0..reach {
    spec source = end + at - reach

    invariant here.size == width and trails.size == (size + 1) * width
    invariant band.has_arrivals(here, end)
    invariant worth_of(here[at].set_aside) == band.bests(end, source).set_aside
    invariant band.has_trails(trails, end, source)

    spec old_trails = trails
    prove here[at].is_small() by { paths_are_small(band, here[at], end, source) }
    before = here[at].best_to_set_aside()
    trails[size * width + at].before_set_aside = before.last_move
    here[at + 1].set_aside = before.merit
    proof trail_is_added(band, old_trails, trails, end, source)
  }

  // A slip that runs to the end of the table never changes back, so its last gap is free.
  prove here[reach].is_small() by { paths_are_small(band, here[reach], end, end) }
  last_gap = if end < row_count { change_back } else { Charge {} }
  best = here[reach].best_after(last_gap)

  // The last row's pin leaves it empty with values left over, which would just throw them out.
  if best.merit is none {
    proof dead_end_is_explained(band)
    fail ImpossiblePin { row: end - 1 }
  }

  Grid { reach, trails, last_move: best.last_move }
}

// Drops the paths that break a pin on the row that they've just passed. A path that's at index 0,
// and ends by placing a value, has placed `first_source`.
fn keep_demand(edit arrivals: List<Paths>, demand: Demand, first_source: Int) {
  require -Size.largest() <= first_source <= 2 * Size.largest()
  claim never panics
  claim is_filtered(arrivals, old arrivals, demand, first_source)

  for at in 0..arrivals.size {
    if not demand.admits(first_source + at) { arrivals[at].placed = none }
    if not demand.admits(none) { arrivals[at].left_empty = none }
  }
}

// This only overflows for a grid that's far too large for any machine's memory.
pub fn trail_count(size: Size, width: Int) -> Int { (size + 1) * width }

fn trace_back(start: Size, end: Size, grid: Grid) -> List<Size?> {
  require start <= end
  proved require grid.leads_back(start, end, end, grid.last_move)
  claim never panics
  claim result == grid.path(start, end, end, grid.last_move)
  claim result.size == end - start and keeps_order(result, start, end)

  size = end - start
  var sources = List<Size?>.filled(size, none)
  var row: Size = size, source: Size = size, move = grid.last_move
  while row > 0 or source > 0 {
    invariant grid.leads_back(start, start + row, start + source, move)
    invariant grid.path(start, end, end, grid.last_move)
      == grid.path(start, start + row, start + source, move) + sources[row..]
    invariant every above in 0..row { sources[above] is none }
    invariant keeps_order(sources, start + source, end)
    decreases row + source

    match move {
      :place => {
        row -= 1
        source -= 1
        sources[row] = start + source
        move = grid.trail(row, source).before_place
      }
      :leave_empty => {
        row -= 1
        move = grid.trail(row, source).before_leave_empty
      }
      :set_aside => {
        source -= 1
        move = grid.trail(row, source).before_set_aside
      }
    }
  }

  sources
}

fn Grid.trail(self, row: Size, source: Size) -> Trail {
  @trails[row * (2 * @reach + 1) + source - row + @reach]
}

// The best path of all, once those that end in a gap have paid for changing their offset.
fn Paths.best_after(self, charge: Charge) -> Candidate {
  proved require @is_small() and 0 <= charge.cost <= 1 << 64 and 0 <= charge.stretches <= 1
  claim never panics
  claim has_room(result.merit)
  claim result.is_best(self, :place, charge.worth())

  gap = better(
    Candidate { merit: @left_empty, last_move: :leave_empty },
    Candidate { merit: @set_aside, last_move: :set_aside },
  )

  better(@without_gap(), Candidate {
    ..gap,
    merit: gap.merit.map(merit => merit.with_charge(charge)),
  })
}

fn Paths.best_to_leave_empty(self) -> Candidate {
  claim if @is_small() { has_room(result.merit) }
  claim result.is_best(self, :leave_empty, Worth {})

  better(@without_gap(), Candidate { merit: @left_empty, last_move: :leave_empty })
}

fn Paths.best_to_set_aside(self) -> Candidate {
  claim if @is_small() { has_room(result.merit) }
  claim result.is_best(self, :set_aside, Worth {})

  better(@without_gap(), Candidate { merit: @set_aside, last_move: :set_aside })
}

fn Paths.without_gap(self) -> Candidate { Candidate { merit: @placed, last_move: :place } }

fn better(first: Candidate, second: Candidate) -> Candidate {
  challenger = second.merit else return first
  holder = first.merit else return second
  if challenger.beats(holder) { second } else { first }
}

fn Merit.beats(self, other: Merit) -> Bool {
  (@score, @stretches, other.disturbed_rows) > (other.score, other.stretches, @disturbed_rows)
}

fn Merit.with_row(self, fit: Int, is_disturbed: Bool) -> Merit {
  proved require has_room(self)
  claim never panics

  Merit { ..self, score: @score + fit, disturbed_rows: @disturbed_rows + Int(is_disturbed) }
}

fn Merit.with_charge(self, charge: Charge) -> Merit {
  Merit { ..self, score: @score - charge.cost, stretches: @stretches + charge.stretches }
}
