// lookups.stet is README.md's example of settling a sorted list, which callers copy.

import random
import system { FakeStdout }

const readme: [u8] = embed "../README.md"
const example: [u8] = embed "lookups.stet"

with Console = FakeStdout.new()

test "README.md shows this example, and what it prints" {
  expect main() == 0
  shown = example.utf8_lossy().replace("import slipped", "import data/slipped")
  expect readme.contains("```stet\n{shown}```\n```text\n{Console.out.utf8_lossy()}```\n")
}

const names: List<Text> = ["Ada", "Ben", "Cem", "Dora", "Emil", "Finn", "Gina"]

// Settles README.md's list with this column for the five Berliners, who truly have these codes.
// Returns their codes as they're printed, and then any lines that follow the table.
fn outcome(column: Str, truth: Str = "10115 10117 10119 10178 10179") -> List<Text> {
  codes = column.words().list()
  var rows = List<List<Text>>.filled_by(5, row => [names[row], "Berlin", codes[row]])
  rows.append([["Finn", "Cologne", "20095"], ["Gina", "Hamburg", ""]])

  true_codes = truth.words().list() + ["50667", "20095"]

  // The leeway changes who is looked up first, and shouldn't change the answer.
  var options = Options { ..recommended, leeway: each(5, 10) }
  repair = settle(rows, edit options, fit, name => {
    true_codes[names.find(name) else panic("{name} isn't in the list")]
  })

  var stdout = FakeStdout.new()
  with Console = edit stdout { print_outcome(repair) }
  lines = stdout.out.utf8_lossy().lines().map(line => "{line}")
  expect lines[5] == "Finn Cologne 50667" and lines[6] == "Gina Hamburg 20095"
  settled = lines[..5].filter_map(line => line.words().last()).join(" ")
  [settled] + lines[7..]
}

test "a deleted code is found" {
  expect outcome("10115 10119 10178 10179 50667") == ["10115 ? 10119 10178 10179"]
}

test "a mistyped code stays in its row, and so do the codes below it" {
  expect outcome("10115 10117 10191 10178 50667") == ["10115 10117 10191 10178 ?"]
}

test "neighbors who share a code both keep it" {
  expect outcome("10115 10117 10117 10178 50667", "10115 10117 10117 10178 10179")
    == ["10115 10117 10117 10178 ?"]
}

test "the rows that no lookup can settle are named" {
  expect outcome("10115 10191 10178 10179 50667")
    == ["10115 10191 ? 10178 10179", "Ben is still unsure.", "Cem is still unsure."]
}

const town_size = 12
const size = 8 * town_size

// A sorted list in which each person is named by their row. A code starts with its town's number.
data Customers {
  true_codes: List<Text>,
  // Each person's code as it was typed.
  typed: List<Text>,
  // The typed codes, after any cells were deleted or inserted.
  column: List<Text>,
}

// Up to `sharing` neighbors have each code. A mistyped code still fits its town.
fn customers(sharing: Int, has_typos: Bool, edit rng: random.Rng) -> Customers {
  true_codes = List.filled_by(size, row => "{row / town_size}-{row / sharing}")
  typed = true_codes.map(code => if has_typos and rng.below(6) == 0 { "{code}x" } else { code })
  Customers { true_codes, typed, column: typed }
}

// The damage is in the top half, so that there are enough towns below it to gain the margin.
fn Customers.delete_one(edit self, edit rng: random.Rng) {
  @column.remove(rng.below(size / 2))
  @column.push("")
}

fn Customers.insert_one(edit self, edit rng: random.Rng) {
  @column.insert(rng.below(size / 2), "stray")
  @column.truncate(size)
}

fn Customers.rows(self) -> List<List<Text>> {
  List<List<Text>>.filled_by(size, row => ["{row}", "{row / town_size}-", @column[row]])
}

fn fits_town(code: Text, row: [Text]) -> Int {
  if code.starts_with(row[1]) { 10 } else { 0 }
}

// The lookups' repair is none if they ended in a weak pin.
data Settled { repair: Repair<Text>?, pins: List<Pin>, asked: List<Int> }

fn Customers.settled(self) -> Settled {
  var options = recommended, asked = List<Int>()
  repair = settle(@rows(), edit options, fits_town, name => {
    row = name.to_int() else panic("{name} isn't in the list")
    asked.push(row)
    @true_codes[row]
  }) catch :weak_pin(_) {
    return Settled { repair: none, pins: options.pins, asked }
  }

  Settled { repair, pins: options.pins, asked }
}

fn unsure_rows(repair: Repair<Text>) -> List<Int> {
  (repair.unsure else panic("there's a leeway")).map(entry => Int(entry.row))
}

// Whoever has a code that fits their town has their own, unless they're listed as unsure.
fn Customers.expect_no_mixup(self, repair: Repair<Text>) {
  unsure = unsure_rows(repair)
  for row, source in repair.sources {
    if source is some(from) and not unsure.has(row) and not repair.misfits.has(row) {
      expect @column[from] == @typed[row]
    }
  }
}

type Sharing = Int where 1 <= it <= 6

test "typos give nobody another's code without a warning" (seed: u64) {
  var rng = random.new(seed)
  var list = customers(1, true, edit rng)
  list.delete_one(edit rng)
  repair = list.settled().repair else panic("a pin was weak")
  list.expect_no_mixup(repair)
  expect repair.missing.size == 1 and repair.misfits.is_empty()
}

test "nor do shared codes" (sharing: Sharing, seed: u64) {
  var rng = random.new(seed)
  var list = customers(sharing, false, edit rng)
  list.delete_one(edit rng)
  repair = list.settled().repair else panic("a pin was weak")
  list.expect_no_mixup(repair)
  expect repair.missing.size == 1 and repair.misfits.is_empty()
}

// Returns false if the lookups end in a weak pin, as they do if the faults all but cancel out.
fn settles_two_faults(seed: u64) -> Bool {
  var rng = random.new(seed)
  var list = customers(1, false, edit rng)
  for _ in 0..2 {
    if rng.below(2) == 0 { list.delete_one(edit rng) } else { list.insert_one(edit rng) }
  }

  repair = list.settled().repair else return false
  list.expect_no_mixup(repair)
  true
}

test "nor do any two deletions or insertions" (seed: u64) { _ = settles_two_faults(seed) }

test "most of those lists are settled, so that isn't an empty test" {
  expect List.filled_by(40, seed => settles_two_faults(u64(seed))).count(is_settled => is_settled)
    > 20
}

test "a row is only pinned to the code that was looked up, if just one choice had it" (
  sharing: Sharing,
  has_typos: Bool,
  seed: u64,
) {
  var rng = random.new(seed)
  var list = customers(sharing, has_typos, edit rng)
  list.delete_one(edit rng)
  Settled { repair, pins, asked } = list.settled()

  // A pin can only be wrong, and so lead to a weak one, if a mistyped code is also shared.
  expect repair is not none or (has_typos and sharing > 1)

  // Nobody is asked twice, and nobody is left unsure without being asked.
  expect Set.of(asked).size == asked.size
  if repair is some(last) { expect unsure_rows(last).all(row => asked.has(row)) }

  for at, pin in pins {
    before = repair_column(list.rows(), 2, Options { ..recommended, pins: pins[..at] }, fits_town)
    entry = (before.unsure else []).first_where(entry => entry.row == pin.row)
      else panic("row {pin.row} wasn't unsure")
    code = list.true_codes[pin.row]
    source = pin.source else panic("row {pin.row} was pinned as missing")
    expect asked.has(pin.row) and list.column[source] == code
    expect entry.choices.count(choice => choice is some(from) and list.column[from] == code) == 1
    expect entry.choices.any(choice => choice == source)
  }
}

test "the rows between an insertion and a deletion in one town are unsure" {
  towns = "aaaaabbbbbccccc"
  column = "aaaaaXbbbbccccc"
  rows = List<List<Text>>.filled_by(15, row => ["{row}", towns[row..row + 1], column[row..row + 1]])
  expect unsure_rows(repair_column(rows, 2, recommended, fits_town)) == [5, 6, 7, 8, 9]
}
