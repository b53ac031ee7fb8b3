import system { FakeLog, FakeStdout }

test "the demo finds Ben's missing code, the extra one, Ida's misfit and the unsure rows" {
  var stdout = FakeStdout.new()
  code = with Console = edit stdout, Log = FakeLog.new() { main() }
  expect code == 0
  expect stdout.out.utf8_lossy().lines() == [
    "Repairing rows 2 to 6 gains 30.",
    "The codes for rows 3 to 6 slipped up by 1.",
    "Row 2's code is missing.",
    "99999, in row 6, is extra.",
    "Row 9's code still doesn't fit.",
    "Row 1 is unsure: its code could be missing or 20095 from row 1.",
    "Row 2 is unsure: its code could be missing or 20095 from row 1.",
    "",
    "name  postal code  town",
    "Ada   20095        Hamburg",
    "Ben   ?            Hamburg",
    "Cem   50667        Cologne",
    "Dora  80331        Munich",
    "Emil  04109        Leipzig",
    "Finn  28195        Bremen",
    "Gina  01067        Dresden",
    "Hugo  10117        Berlin",
    "Ida   02095        Hamburg",
  ]
}
