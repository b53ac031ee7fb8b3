// Compares accepting stretches with a plain model, for every choice from small damaged tables. The
// model works on the caller's own table, and shares no code with the package.

import random
import slipped { Accepted, Block, Extra, Options, Repair, Stretch, repair_block }

const blank = -1

// A row has the value that it should hold, then a block of the one that it does hold and the row's
// number, and then perhaps another cell.
fn damaged_table(edit rng: random.Rng) -> List<List<Int>> {
  size = rng.below(40)
  kinds = 3 + rng.below(20)
  wanted = List.filled_by(size, _ => rng.below(kinds))

  var column = copy wanted
  for _ in 0..rng.below(9) {
    at = rng.below(column.size + 1)
    count = 1 + rng.below(3)
    if rng.below(2) == 0 {
      column.remove_range(at, min(at + count, column.size))
    } else {
      for _ in 0..count { column.insert(at, rng.below(kinds)) }
    }
  }

  List.filled_by(size, row => {
    cells: List<Int> = [wanted[row], column.get(row) else blank, row]
    cells + List.filled(rng.below(2), 100 + row)
  })
}

data Proposal { rows: List<List<Int>>, repair: Repair<Int> }

fn drawn_proposal(seed: u64) -> Proposal {
  var rng = random.new(seed)
  rows = damaged_table(edit rng)
  options = Options {
    max_offset: 1 + rng.below(5),
    change_cost: rng.below(6),
    margin: 1 + rng.below(10),
    confirmed: List<Int>.filled_by(rows.size, row => row).filter(_ => rng.below(20) == 0),
  }

  block = Block { start: 1, end: 3 }
  repair = repair_block(rows, block, options, (cells, row) => 10 * Int(cells[0] == row[0]))
  Proposal { rows, repair }
}

fn Proposal.stretches(self) -> List<Stretch> { @repair.slips.flat_map(slip => slip.stretches) }

fn Proposal.choices(self) -> List<List<Int>> {
  var choices: List<List<Int>> = [[]]
  for stretch in @stretches() {
    choices += choices.map(starts => [Int(stretch.start)] + starts)
  }

  choices
}

// The rows of the accepted stretches, and the missing rows that adjoin them.
fn Proposal.applied_rows(self, starts: [Int]) -> Set<Int> {
  var applied = Set<Int>()
  for stretch in @stretches().filter(stretch => starts.has(stretch.start)) {
    var top = Int(stretch.start), bottom = Int(stretch.end)
    while @repair.missing.any(row => row == top - 1) { top -= 1 }
    while @repair.missing.any(row => row == bottom) { bottom += 1 }
    for row in top..bottom { applied.add(row) }
  }

  applied
}

// Those rows come from the whole repair and the others from the table, even if that has a value
// twice.
fn Proposal.expected(self, starts: [Int]) -> Accepted<Int> {
  applied = @applied_rows(starts)
  whole = @repair.filled_with(blank)
  rows = List.filled_by(@rows.size, row => if applied.has(row) { whole[row] } else { @rows[row] })
  lost = @rows.filter(old_row => not rows.any(row => row[2] == old_row[2]))
  Accepted {
    rows,
    missing: @repair.missing.filter(row => applied.has(row)),
    extra: lost.map(row => Extra { row: Size(row[2]), cells: copy row[1..3] }),
  }
}

// The topmost two rows, with only blanks between them, whose values repeat or are out of order.
fn first_disorder(rows: [List<Int>]) -> (Int, Int)? {
  filled = List<Int>.filled_by(rows.size, row => row).filter(row => rows[row][2] != blank)
  for at in 1..filled.size {
    if rows[filled[at - 1]][2] >= rows[filled[at]][2] { return (filled[at - 1], filled[at]) }
  }

  none
}

fn Proposal.start_around(self, row: Int) -> Size {
  @stretches().first_where(stretch => stretch.start <= row < stretch.end)?.start
    else panic("row {row} isn't in a stretch")
}

test "a choice applies just its stretches, unless a value would repeat or be out of order" (
  seed: u64,
) {
  proposal = drawn_proposal(seed)
  for starts in proposal.choices() {
    expected = proposal.expected(starts)
    if first_disorder(expected.rows) is some((upper_row, lower_row)) {
      upper = proposal.start_around(upper_row)
      lower = proposal.start_around(lower_row)
      (row, needed) = if starts.has(upper) { (upper, lower) } else { (lower, upper) }
      expect proposal.repair.accepting(starts, blank) fails :needs_stretch(row, needed)
    } else {
      expect proposal.repair.accepting(starts, blank) == expected
    }
  }
}

test "accepting every stretch gives the whole repair, and accepting none gives the table" (
  seed: u64,
) {
  proposal = drawn_proposal(seed)
  repair = proposal.repair
  expect repair.accepting(proposal.stretches().map(stretch => Int(stretch.start)), blank)
    == Accepted { rows: repair.filled_with(blank), missing: repair.missing, extra: repair.extra }
  expect repair.accepting([], blank) == Accepted { rows: proposal.rows, missing: [], extra: [] }
}

test "whole slips are never refused" (seed: u64) {
  repair = drawn_proposal(seed).repair
  var rng = random.new(seed +% 1)
  slips = repair.slips.filter(_ => rng.below(2) == 0)
  starts = slips.flat_map(slip => slip.stretches).map(stretch => Int(stretch.start))
  expect repair.accepting(starts, blank).missing
    == repair.missing.filter(row => slips.any(slip => slip.start <= row < slip.end))
}

test "those tables have plenty of choices that are refused, and of others that split a slip" {
  var refused = 0, split = 0
  for seed in 0..100 {
    proposal = drawn_proposal(u64(seed))
    for starts in proposal.choices() {
      is_split = proposal.repair.slips.any(slip => {
        0 < slip.stretches.count(stretch => starts.has(stretch.start)) < slip.stretches.size
      })

      if first_disorder(proposal.expected(starts).rows) is not none {
        refused += 1
      } else if is_split {
        split += 1
      }
    }
  }

  expect refused > 30 and split > 30
}
