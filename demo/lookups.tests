// lookups.stet is README.md's example of settling a sorted list, which callers copy.

import system { FakeStdout }

const readme: [u8] = embed "../README.md"
const example: [u8] = embed "lookups.stet"

with Console = FakeStdout.new()

test "README.md shows this example, and what it prints" {
  expect main() == 0
  shown = example.utf8_lossy().replace("import slipped", "import data/slipped")
  expect readme.contains("```stet\n{shown}```\n```text\n{Console.out.utf8_lossy()}```\n")
}

const names: List<Text> = ["Ada", "Ben", "Cem", "Dora", "Emil", "Finn", "Gina"]

// Settles README.md's list with this column for the five Berliners, who truly have these codes.
// Returns their codes as they're printed, and then any lines that follow the table.
fn outcome(column: Str, truth: Str = "10115 10117 10119 10178 10179") -> List<Text> {
  codes = column.words().list()
  var rows = List<List<Text>>.filled_by(5, row => [names[row], "Berlin", codes[row]])
  rows.append([["Finn", "Cologne", "20095"], ["Gina", "Hamburg", ""]])

  true_codes = truth.words().list() + ["50667", "20095"]

  // The leeway changes who is looked up first, and shouldn't change the answer.
  var options = Options { ..usual, leeway: each(5, 10) }
  repair = settle(rows, edit options, fit, name => {
    true_codes[names.find(name) else panic("{name} isn't in the list")]
  })

  var stdout = FakeStdout.new()
  with Console = edit stdout { print_outcome(repair) }
  lines = stdout.out.utf8_lossy().lines().map(line => "{line}")
  expect lines[5] == "Finn Cologne 50667" and lines[6] == "Gina Hamburg 20095"
  settled = lines[..5].filter_map(line => line.words().last()).join(" ")
  [settled] + lines[7..]
}

test "a deleted code is found" {
  expect outcome("10115 10119 10178 10179 50667") == ["10115 ? 10119 10178 10179"]
}

test "a mistyped code stays in its row, and so do the codes below it" {
  expect outcome("10115 10117 10191 10178 50667") == ["10115 10117 10191 10178 ?"]
}

test "neighbors who share a code both keep it" {
  expect outcome("10115 10117 10117 10178 50667", "10115 10117 10117 10178 10179")
    == ["10115 10117 10117 10178 ?"]
}

test "the rows that no lookup can settle are named" {
  expect outcome("10115 10191 10178 10179 50667")
    == ["10115 10191 ? 10178 10179", "Ben is still unsure.", "Cem is still unsure."]
}
