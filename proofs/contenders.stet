// A repair is a contender just if it gains at least `least`, so the layers give a row's choices.

part of unsure

spec fn is_least(least: Int, puzzle: Puzzle, leeway: Int) -> Bool {
  opaque

  every rival: List<Size?> {
    puzzle.is_contender(rival, leeway)
      == (puzzle.allows(rival) and puzzle.gain(rival, rival.size) >= least)
  }
}

proof fn highest_is_found(rests: Layer, puzzle: Puzzle, proposal: [Size?], leeway: Int) {
  require is_sound(puzzle), rests.has_rests(puzzle, 0)
  claim is_within(rests.gain(0, false), puzzle.size())
  claim if puzzle.allows(proposal) {
    rests.gain(0, false) is some(highest) and is_least(highest - leeway, puzzle, leeway)
  }

  if not puzzle.allows(proposal) { return }
  prove every rival: List<Size?> {
    if puzzle.allows(rival) {
      is_at_most(puzzle.gain(rival, rival.size), rests.gain(0, false))
    }
  }

  prove has_no_stray_pin(puzzle) and leads_to(puzzle, [], Walk {})
}

// The best repair through this position gains at least `least`.
spec fn is_close(leads: Layer, rests: Layer, least: Int, next: Int, is_empty: Bool) -> Bool {
  opaque

  is_at_most(least, plus(leads.gain(next, is_empty), rests.gain(next, is_empty)))
}

spec fn is_offered(leads: Layer, rests: Layer, least: Int, choice: Size?) -> Bool {
  if choice is some(value) { return is_close(leads, rests, least, value + 1, false) }
  any next in leads.first..leads.end() { is_close(leads, rests, least, next, true) }
}

spec fn is_choices(
  choices: [Size?],
  proposed: Size?,
  leads: Layer,
  rests: Layer,
  least: Int,
) -> Bool {
  opaque

  is_in_order(choices) and every choice: Size? {
    choices.has(choice) == (choice == proposed or is_offered(leads, rests, least, choice))
  }
}

// The layer has the position below the proposed value, and none below a value that's before it.
spec fn Layer.covers(self, proposed: Size?) -> Bool {
  @gain(@first, false) is none and (proposed is none or @first <= (proposed else 0) < @end() - 1)
}

proof fn contender_is_offered(
  leads: Layer,
  rests: Layer,
  puzzle: Puzzle,
  row: Size,
  least: Int,
  rival: [Size?],
) {
  require leads.has_leads(puzzle, row + 1), rests.has_rests(puzzle, row + 1), row < puzzle.size()
  require is_sound(puzzle), puzzle.allows(rival)
  claim if rival[row] is some(value) { leads.gain(value + 1, false) is not none }
  claim if puzzle.gain(rival, rival.size) >= least { is_offered(leads, rests, least, rival[row]) }

  walk = walk_at(puzzle, rival, row + 1)
  prove is_at_most(walk.gain, leads.of(walk))
}

proof fn close_is_contested(
  leads: Layer,
  rests: Layer,
  puzzle: Puzzle,
  row: Size,
  least: Int,
  leeway: Int,
  next: Int,
  is_empty: Bool,
) {
  choice = if is_empty { none } else { some(next - 1) }

  require leads.has_leads(puzzle, row + 1), rests.has_rests(puzzle, row + 1)
  require has_no_stray_pin(puzzle), is_least(least, puzzle, leeway)
  require is_close(leads, rests, least, next, is_empty)

  claim puzzle.is_contested(row, choice, leeway)

  walk = Walk { next, is_empty, gain: leads.gain(next, is_empty) else 0 }
  prove leads.of(walk) == walk.gain and is_at_most(least, rests.total(walk))
  prove is_reachable(puzzle, row + 1, walk)
  prove every top: List<Size?> {
    if top.size == row + 1 and leads_to(puzzle, top, walk) {
      puzzle.is_contested(row, choice, leeway)
    }
  } by {
    prove source_at(top, row) == choice
    prove can_finish(puzzle, top, rests.total(walk))
    prove every rival: List<Size?> {
      if puzzle.allows(rival)
          and top.is_prefix_of(rival)
          and rests.total(walk) == puzzle.gain(rival, rival.size) {
        puzzle.is_contested(row, choice, leeway)
      }
    } by {
      prove puzzle.is_contender(rival, leeway) and source_at(rival, row) == choice
    }
  }
}

proof fn offered_is_contested(
  leads: Layer,
  rests: Layer,
  puzzle: Puzzle,
  row: Size,
  least: Int,
  leeway: Int,
  choice: Size?,
) {
  require leads.has_leads(puzzle, row + 1), rests.has_rests(puzzle, row + 1), row < puzzle.size()
  require is_sound(puzzle), has_no_stray_pin(puzzle), is_least(least, puzzle, leeway)
  claim is_offered(leads, rests, least, choice) == puzzle.is_contested(row, choice, leeway)

  // No contender's choice is left out. The rest shows that none is made up.
  prove every rival: List<Size?> {
    if puzzle.is_contender(rival, leeway) and source_at(rival, row) == choice {
      is_offered(leads, rests, least, choice)
    }
  }

  if choice is some(value) {
    if is_offered(leads, rests, least, choice) {
      close_is_contested(leads, rests, puzzle, row, least, leeway, value + 1, false)
    }
  } else {
    prove every next in leads.first..leads.end() {
      if is_close(leads, rests, least, next, true) { puzzle.is_contested(row, none, leeway) }
    } by {
      close_is_contested(leads, rests, puzzle, row, least, leeway, next, true)
    }
  }
}

proof fn choices_are_exact(
  choices: [Size?],
  leads: Layer,
  rests: Layer,
  puzzle: Puzzle,
  proposal: [Size?],
  row: Size,
  least: Int,
  leeway: Int,
) {
  require leads.has_leads(puzzle, row + 1), rests.has_rests(puzzle, row + 1), row < puzzle.size()
  require is_sound(puzzle), puzzle.allows(proposal), is_least(least, puzzle, leeway)
  require leads.gain(leads.first, false) is none
  require if leads.covers(proposal[row]) { is_choices(choices, proposal[row], leads, rests, least) }
  claim lists_choices(choices, row, proposal, puzzle, leeway)
  claim (choices.size > 1) == puzzle.is_unsure(row, proposal, leeway)

  contender_is_offered(leads, rests, puzzle, row, least, proposal)
  prove is_choices(choices, proposal[row], leads, rests, least)
  prove every choice: Size? {
    choices.has(choice) == (choice == proposal[row] or puzzle.is_contested(row, choice, leeway))
  } by {
    offered_is_contested(leads, rests, puzzle, row, least, leeway, choice)
  }

  prove choices.has(proposal[row])
  if choices.size > 1 {
    other = if choices[0] == proposal[row] { choices[1] } else { choices[0] }
    prove choices.has(other) and other != proposal[row]
    prove puzzle.is_contested(row, other, leeway)
  } else {
    prove every rival: List<Size?> {
      if puzzle.is_contender(rival, leeway) { source_at(rival, row) == source_at(proposal, row) }
    } by {
      prove puzzle.is_contested(row, rival[row], leeway) and choices.has(rival[row])
    }
  }
}
