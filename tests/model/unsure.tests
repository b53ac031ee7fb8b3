// With a leeway, align lists just the rows and choices that the model's contenders give.

import slipped { Alignment, Options, Pin, Unsure }
import ./drawing { RowCount, damaged_puzzle, random_puzzle, with_drawn_pins }
import ./repairs { Puzzle, small_size, value_in }

// ---- The model ----

// What the contenders give each row. That's found by trying every repair of a small table, and by
// pinning each choice in turn in a long one.
fn Puzzle.contested(self, leeway: Int) -> List<List<Int?>> {
  size = @scores.size
  every_choice = List<Int?>.filled_by(size + 1, i => if i == 0 { none } else { i - 1 })
  least = (@highest_gain() else panic("the call succeeded")) - leeway
  if size <= small_size {
    contenders = @allowed().filter(pairs => @worth(pairs).gain >= least)
    return List.filled_by(size, row => {
      every_choice.filter(choice => contenders.any(pairs => value_in(pairs, row) == choice))
    })
  }

  List.filled_by(size, row => every_choice.filter(source => {
    ((source else row) - row).abs() <= @options.max_offset
      and @with_pins(@options.pins + [Pin { row, source }]).highest_gain() is some(gain)
      and gain >= least
  }))
}

fn expect_exact_choices(puzzle: Puzzle, leeway: Size) {
  lenient = Puzzle { ..puzzle, options: Options { ..puzzle.options, leeway } }
  plain = puzzle.aligned() catch problem {
    expect lenient.aligned() fails problem
    return
  }

  var unsure = List<Unsure>()
  for row, given in puzzle.contested(leeway) {
    proposed = plain.sources[row]
    var choices = given.map(choice => choice.map(source => Size(source)))
    if choices.all(choice => choice == proposed) { continue }
    choices.push_unique(proposed)
    unsure.push(Unsure { row, choices: choices.sorted_by(choice => choice else -1) })
  }

  expect plain.unsure is none and lenient.aligned() == Alignment { ..plain, unsure }
}

// ---- The tests ----

type Leeway = Int where 0 <= it <= 12

test "a small table's unsure rows and choices are just what its contenders give" (
  size: RowCount,
  leeway: Leeway,
  seed: u64,
) {
  puzzle = random_puzzle(size, seed)
  expect_exact_choices(puzzle.stopped_at_zero(), leeway)
  expect_exact_choices(with_drawn_pins(puzzle, 2, seed), leeway)
}

test "so are a longer one's" (leeway: Leeway, seed: u64) {
  expect_exact_choices(with_drawn_pins(damaged_puzzle(20, seed), 1, seed), leeway)
}
