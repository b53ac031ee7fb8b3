// lookups.stet is README.md's example of settling a sorted list, which callers copy.

import system { FakeStdout }

const readme: [u8] = embed "../README.md"
const example: [u8] = embed "lookups.stet"

with Console = FakeStdout.new()

test "README.md shows this example, and what it prints" {
  expect main() == 0
  shown = example.utf8_lossy().replace("import slipped", "import data/slipped")
  expect readme.contains("```stet\n{shown}```\n```text\n{Console.out.utf8_lossy()}```\n")
}
