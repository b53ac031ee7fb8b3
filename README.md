# slipped

Someone deletes one cell, and every postal code below it now belongs to the wrong town. This Stet
package finds the stretches where a column has shifted up or down against the others, lists the
cells that are likely missing or extra, and previews the repaired table. It never changes your rows.

Add it with `stet add PATH/TO/THIS/FOLDER data/slipped`, and then:

```stet
import data/slipped { Options, repair_column }

fn main() {
  rows: List<List<Text>> = [
    ["Berlin", "10115"],
    ["Hamburg", "50667"],
    ["Cologne", "80331"],
    ["Munich", ""],
  ]
  prefixes = Map<Text, Text>.of_pairs([
    ("Berlin", "10"), ("Hamburg", "20"), ("Cologne", "50"), ("Munich", "80"),
  ])

  options = Options { max_offset: 5, change_cost: 5, margin: 10 }
  repair = repair_column(rows, 1, options, (code, row) => {
    if prefixes.get(row[0]) is some(prefix) and code.starts_with(prefix) { 10 } else { 0 }
  })

  for row in repair.filled_with("?") { Console.print(row.join(" ")) }
}
```
```text
Berlin 10115
Hamburg ?
Cologne 50667
Munich 80331
```
demo/main.stet reads a CSV with a header, and prints all that was found. To try it, use
`stet build demo/main.stet -o tmp/demo && tmp/demo`.

## Accepting some of the stretches
`repair.accepting(starts, blank)` gives your table with just the stretches that you accept. Name
each by its first row, in any order, and you may repeat one. Nothing is scored or searched again, so
ask as often as you like.

```stet
import data/slipped { Options, repair_column }

fn main() {
  // Each row has the letter that it should hold, and then the one that it does.
  rows: List<List<Text>> = "aa bc cd de eX ff gg hY ih ji kj"
    .words()
    .map(pair => ["{pair[..1]}", "{pair[1..]}"])

  options = Options { max_offset: 2, change_cost: 5, margin: 10 }
  repair = repair_column(rows, 1, options, (value, row) => if value == row[0] { 10 } else { 0 })
  for stretch in repair.slips.flat_map(slip => slip.stretches) {
    Console.print("A stretch starts at row {stretch.start}.")
  }

  accepted = repair.accepting([2], "_")
  Console.print(accepted.rows.map(row => row[1]).join(""))
  for row in accepted.missing { Console.print("Row {row} is missing.") }
  for extra in accepted.extra { Console.print("{extra.cells[0]}, in row {extra.row}, is extra.") }
}
```
```text
A stretch starts at row 2.
A stretch starts at row 7.
a_cdefgYhij
Row 1 is missing.
X, in row 4, is extra.
```
An accepted stretch's `rows` are as in the preview, and the missing rows that adjoin it get your
blank. Every other row is as it was in the table that you passed in, even if you pinned it.
`missing` and `extra` are for just what was applied. It fails with the first `ChoiceProblem` that
applies:

| ChoiceProblem | Meaning |
|-|-|
| `no_stretch(row)` | This is the topmost row that you named at which no stretch starts. |
| `needs_stretch(row, needed)` | You accepted the stretch at `row`, but not its neighbor at `needed`, and a value would be used twice or be out of order. Accept both, or leave out `row`. This is the topmost such stretch. |

**Take care with a slip of several stretches.** Whole slips can always be accepted, but a stretch
may take values from its neighbor's rows. Say `acdeghij..` is repaired to `a_cde_ghij`. The stretch
at row 6 needs the one at row 2, since g would otherwise stay in row 4 too. The one at row 2 can be
accepted alone, which gives `a_cde_ij..`. That leaves no place for g and h, so **keep `extra`**: it
can have values that the whole repair would have placed.

## Settling a sorted list
If your list is sorted by town, each code fits every row of its town, so the score can't tell which
of them lost its code. Give a `leeway`, and the result lists the rows that are `unsure`. Look up the
middle of a run of them, pin what you find, and call again. Each pin settles about half the run.

A code can't always show where its row's value is. So **pin a row only if exactly one of its
`choices` has the code that you looked up.** Otherwise pin nothing, and try another unsure row. This
example, which is demo/lookups.stet, never looks up a row twice. When there's none left to try, it
prints the table and names any rows that are still unsure.

```stet
import data/slipped { Options, Pin, Repair, repair_column }

const recommended = Options { max_offset: 5, change_cost: 5, margin: 10, leeway: 10 }

// This stands for asking the customer.
table look_up(name: Str) -> Str {
  "Ada"  => "10115"
  "Ben"  => "10117"
  "Cem"  => "10119"
  "Dora" => "10178"
  "Emil" => "10179"
  "Finn" => "50667"
  "Gina" => "20095"
  else   => "unknown"
}

table prefix_of(town: Str) -> Str? {
  "Berlin"  => "10"
  "Cologne" => "50"
  "Hamburg" => "20"
  else      => none
}

fn fit(code: Str, row: [Text]) -> Int {
  if prefix_of(row[1]) is some(prefix) and code.starts_with(prefix) { 10 } else { 0 }
}

// Looks up unsure rows, adds what it learns to the pins, and returns the last repair.
fn settle(
  rows: [List<Text>],
  edit options: Options,
  score: pure fn(Text, [Text]) -> Int,
  ask: fn(Str) -> Text,
) -> Repair<Text> {
  var asked = Set<Size>()
  loop {
    repair = repair_column(rows, 2, options, score)
    unsure = repair.unsure else panic("there's a leeway")
    untried = unsure.filter(entry => not asked.has(entry.row))
    if untried.is_empty() { return repair }

    // Take the middle of the first run of rows that haven't been looked up.
    var length = 1
    while untried.get(length)?.row == untried[0].row + length { length += 1 }
    middle = untried[length / 2]
    Console.print("{unsure.size} rows are unsure, so look up {rows[middle.row][0]}.")
    code = ask(rows[middle.row][0])
    asked.add(middle.row)

    // A code only shows where the row's value is if exactly one of the row's choices has it.
    sources = middle.choices.filter(choice => choice is some(source) and rows[source][2] == code)
    if sources is [some(source)] { options.pins.push(Pin { row: middle.row, source }) }
  }
}

fn print_outcome(repair: Repair<Text>) {
  rows = repair.filled_with("?")
  for row in rows { Console.print(row.join(" ")) }
  for entry in repair.unsure else [] { Console.print("{rows[entry.row][0]} is still unsure.") }
}

fn main() {
  rows: List<List<Text>> = [
    ["Ada", "Berlin", "10115"],
    ["Ben", "Berlin", "10119"],
    ["Cem", "Berlin", "10178"],
    ["Dora", "Berlin", "10179"],
    ["Emil", "Berlin", "50667"],
    ["Finn", "Cologne", "20095"],
    ["Gina", "Hamburg", ""],
  ]

  var options = recommended
  print_outcome(settle(rows, edit options, fit, name => look_up(name)))
}
```
```text
6 rows are unsure, so look up Dora.
3 rows are unsure, so look up Ben.
3 rows are unsure, so look up Ada.
2 rows are unsure, so look up Cem.
Ada Berlin 10115
Ben Berlin ?
Cem Berlin 10119
Dora Berlin 10178
Emil Berlin 10179
Finn Cologne 50667
Gina Hamburg 20095
```
- **A code that isn't found may be mistyped rather than missing,** so it pins nothing. The rows
  beside it usually show which it is. Check any that are still unsure by hand.
- **A mistyped code whose neighbor shares the true one can still mislead it.** The neighbor's code
  is then the only match, so the row is pinned to that. Other rows may then get the wrong codes,
  with none listed as unsure, or a later lookup may end in `weak_pin`.
- **Start with a `leeway` of twice your `change_cost`.** An insertion and a deletion in one town
  leave the rows between them with their neighbors' codes, and it takes two changes to mend that.
  With less, those rows may not be listed. The price is that lists with two faults took about twice
  the lookups that they did at `change_cost`, and more of them ended in `weak_pin`.
- **A row that isn't listed can still be wrong.** The list only says where repairs that score about
  as well disagree. If the true repair scores worse than that, or isn't allowed, it isn't counted.
- **A `weak_pin` calls for a lower `margin` or `change_cost`, or a better score.** Your score gains
  too little from what you pinned. In a sorted list, such a slip gains just one fit for each town
  below the hole, less the cost. So with a fit of 10, a `change_cost` of 15 and a `margin` of 30, a
  hole in any of the last five towns is a `weak_pin`. A hole in the last town gains no fit at all,
  so only a better score will do.
- **Pins that all agree with the proposal made without pins are never refused.** Once one pin
  disagrees with it, any pin can be a `weak_pin`, even one that's just as the last call proposed.

## Calls
Rows and columns count from 0, and a range includes its `start` but not its `end`. Cells can be of
any type that can be copied.

| Call | For | Its score is given |
|-|-|-|
| `repair_column(rows, column, options, score)` | One column | A cell and a row |
| `repair_block(rows, Block { start, end }, options, score)` | Adjacent columns that slipped together | The block's cells and a row |
| `align(row_count, options, score)` | Data in any other form, such as your own records | The number of the row that the value is in now, and of the row to try it in |

A call fails with the first `Problem` that applies:

| Problem | Meaning |
|-|-|
| `empty_block` | The block has no columns. |
| `short_row(row)` | This is the first row that's too short to have the suspect columns. |
| `no_such_row(row)` | This row is confirmed, but doesn't exist. |
| `negative_score(row, source)` | A value scores below 0 in a row where it may go. `row` is the topmost such row, and `source` is the present row of the topmost such value for it. |
| `impossible_pin(row)` | No repair is allowed. This is the topmost pinned row whose pins can't be kept along with those above it. A pin that names a row that doesn't exist can't be kept. |
| `weak_pin(row)` | The repair that's chosen with your pins has a slip that doesn't gain its margins, and the proposal without pins breaks one of them. This is the topmost pinned row in the topmost such slip. |

If your file drops trailing blanks, deleting a cell of the last column leaves the last row short.
**Pad that row with your blank** before you call, since the package won't invent a value.

**The score** is an Int, and higher is better. Make it positive for a value that fits, and 0 for one
that's no better than an empty cell. The row is passed whole, so ignore its suspect columns.

**Keep scores at 0 or above,** as with `max(score, 0)`, or the call fails. That applies wherever a
value may go: its own row or one within `max_offset`, where neither row is confirmed and no
confirmed row lies between them. No other score matters, so a confirmed header may score anything.
Pins don't change which scores matter.

| Option | Meaning |
|-|-|
| `max_offset` | How many rows out of place a value may be. Slips add up, so three deletions need 3. Values that are further out won't be put right, and may be moved by the wrong offset. That isn't a failure, so look at `misfits`. |
| `change_cost` | The charge for each change of offset, whatever its size, including the change back to 0. |
| `margin` | What a slip's repair must gain for each of its stretches, after those charges. It's at least 1. |
| `confirmed` | Rows that keep their values, such as a header. No value crosses one. This is optional. |
| `pins` | What you looked up, in any order, and they may repeat. `Pin { row, source }` says that `row` gets the value that's now in `source`, which may be its own, or is missing if that's none. The repair is chosen from those that keep every pin. They don't waive the margin. A pinned row is scored like any other, so it can be a misfit. This is optional. |
| `leeway` | How much less than the highest gain a repair may have, and still make a row unsure. It's 0 or more, and never changes the repair. This is optional. |

If a fit scores 10, a `change_cost` of 15 and a `margin` of 30 need five mended rows for a slip that
runs to the bottom, and six for one that ends sooner. Raise both if values often fit by chance:
with a low `change_cost`, such fits can break a slip into pieces. Two slips that each fall short of
the margin may be proposed as one, which also moves the right rows between them. A doubtful first
or last stretch can join another slip in the same way, even if its own slip gains its margins as a
whole. The rows that this spoils are in `misfits`, if their new values score 0.

| In the result | Meaning |
|-|-|
| `slips` | Each run of rows that change, with its `gain` and its `stretches`. A stretch's `offset` is negative if its values slipped up. A slip can be repaired without the others. If there are none, nothing moves. |
| `missing` | The rows that are left without a value. |
| `extra` | The values that are left without a row, each with its `row` and `cells`. `align` gives just the rows. |
| `misfits` | The rows whose value scores 0 there after the repair, whether it moved or not, from the top down. Confirmed and missing rows are never listed. It's given even if there are no slips, and has no effect on the repair. |
| `unsure` | Each `row` to which some contender gives something other than the proposal does, from the top down. Its `choices` are all that the proposal and the contenders give it: none for missing, and then the values' present rows from the top down. It's given even if there are no slips. Without a `leeway` it's none, and not empty. |
| `sources` | For each row, the row that its value comes from, or none. |
| `preview` | The repaired table, with none for a missing cell. `filled_with(blank)` fills those in. `align` has no preview, and so no `accepting`. |
| `block` | The suspect columns. `align` has none. |

A repair is *allowed* if it keeps the first four rules under "What's proved", and your pins. A
*contender* is an allowed repair whose total gain, after its charges, is at most `leeway` below the
highest. The margin plays no part in either.

**A long run of misfits may mean that `max_offset` is too small,** and that the repair is only half
done. Raise it and call again.

Time and memory grow with rows × `max_offset`, whatever the damage. A search scores up to 2 ×
`max_offset` + 1 values for each row, and keeps 3 bytes for each. A call checks those scores once
and then searches twice, or a few more times if the table is noisy. Damage that repeats can take up
to 12 searches, which was about 0.25 s for 180,000 rows and a `max_offset` of 3. Before it calls a
pin weak, a call does its searches again without the pins.

Finding the misfits scores each row once more. A million rows with a `max_offset` of 10 and a cheap
score took about 0.5 s and 150 MB. A `leeway` scores each value twice more, and keeps about 40 bytes
for it. With one, a million rows took about 1.5 s and 1 GB, even with a pin on every row. The time
for `accepting` grows only with the table and your list. Accepting 50,000 of the 100,000 stretches
in a million rows took about 0.07 s.

## What's proved
These are proved for tables of any length, and for a score that could give any answers
(proved.stet). rules.stet and ranking.stet have their exact terms.
- The column's values stay in order, and none is invented or used twice.
- Every value is either placed or listed as extra, and never both.
- Confirmed rows keep their values, and no value moves more than `max_offset` rows.
- No value is just thrown out of its row: a gap leaves rows empty or sets values aside, not both.
- The repair keeps every pin.
- Each slip gains at least the margin, and one margin for each of its stretches.
- The repair is the best that's allowed: it has the highest gain, less one margin for each stretch.
  A tie goes to more stretches, and then to fewer changed rows. The exception is that a slip may
  start or stop where one would with a margin of 1, even if moving the row beside it ranks higher.
  If a pin is weak in that repair, you may get the one that's best in this way without your pins,
  provided that it keeps them all.
- A clear slip is never passed over: a slip is proposed that overlaps or touches it, though it may
  not mend all of it. A clear slip is a run of rows, none confirmed or pinned, that would gain the
  margin after its charges if it were shifted by one offset within `max_offset`.
- The slips, stretches and missing rows are just those in `sources`, and each slip's `gain` is the
  change in its rows' scores, less its charges.
- The misfits are just the unconfirmed rows whose value scores 0 after the repair. Each unconfirmed
  row has a value that scores above 0, is missing or is a misfit, and just one of the three.
- With a `leeway`, a row is listed as unsure just when a contender disagrees with the proposal there,
  and its choices are exact and in order. Without one, `unsure` is none.
- The preview has each value where `sources` says, and the other columns are unchanged.
  `filled_with` gives that same table, with your blank in just the holes.
- `accepting` moves just the values of the stretches that you name, and puts your blank in just the
  missing rows that adjoin them. Every other cell is as it was. The values stay in order, none is
  used twice, and `missing` and `extra` are exact for that table.
- Accepting every stretch gives the table that `filled_with` does, and accepting none gives yours.
- `accepting` fails just if you name a row at which no stretch starts, or if a value would be used
  twice or be out of order. `no_stretch` comes first, and names the topmost such row.
  `needs_stretch` names a stretch that you accepted and one that you didn't.
- Each of the three calls fails for just the six reasons under "Calls". Its `Problem` is one that
  applies, and names the rows that it says there. It's only `negative_score` if none of the first
  three applies, and only about a pin if none of the first four does.
- A pin is only called impossible if no repair is allowed.
- If the proposal that `align` makes without pins keeps all your pins, the call with them succeeds.
- A pin is only called weak if its slip doesn't gain its margins in the best repair. Some other
  repair may still keep your pins and gain its margins. Because of the exception above, that one may
  even rank higher.
- If a call succeeds, then no repair that it could have chosen has a value that scores below 0,
  outside the confirmed rows.
- Every call ends, and none panics unless your score does. `align` only asks your score about rows
  that exist.
- A call searches the table at most 24 times.

**Where the proofs stop**
- They're for `align`, and for tables of Text and of Int. Other types of cell run the same code. The
  rule on accepting every stretch or none is stated just for Text. The rule on pins that agree with
  the proposal and the count of searches are stated just for `align`, which the other calls use.
- Those on `accepting` are for a result as a call gave it. If you edit its fields first, it may
  panic.
- The rules on gaps, pins, the margin, `misfits` and `unsure` are about the whole repair. If you
  accept only some stretches, a pin may not be kept, and a value that the whole repair would have
  placed may end up in `extra`.
- They count a call's searches, and not its time. That the time grows with the rows is only tested.
- They take it that your score returns an answer for any value in any row of the table.
- They leave out running out of memory. That includes the one panic that they allow, which is an
  overflow in counting a grid of 2^63 or more cells (`trail_count`).
- "Best" and `gain` go by your score, where a row that's left empty scores 0. The best repair may
  not be what really happened to the table, and it may move values that were right.

`stet add` still reports unproved guards, since it doesn't use these claims. They stay in your
build as run-time checks, and the rule on panics says that only that overflow can fail.

**Only tested**
- Deletions and insertions are found in exactly their rows, if they lie well apart and each value
  fits just one row. Scattered typos aren't taken for a slip.
- Eight true pins settle a hole in a town of 200 rows, if there are enough towns below it to gain
  the margin. The example may take more lookups, since some of them pin nothing.
- The example's lookups only pin a row to the code that was looked up for it, and only if just one
  of its choices has that code. After a deletion in a list with typos, or in one with shared codes,
  nobody has another's code unless they're named as unsure. After any two deletions or insertions in
  a list with neither, the same holds, or the lookups end in `weak_pin`. An inserted cell there fits
  no town, and may stay as a misfit.
- A slip can be repaired without the others, and `accepting` never refuses whole slips.
- `needs_stretch` names the topmost stretch that needs a neighbor, and that neighbor.
- A slip that has one stretch with a margin of 1, and gains your margin, is proposed over just the
  same rows. So it doesn't run on to join the next, as a slip of several stretches may. That's
  tested without pins.
- Your score is only asked about a value where it may go.
- The first three `Problem`s come in the order that's listed, and each `Problem` is worded rightly.
- A `leeway` doesn't change the repair.
- A million rows can be repaired, with or without pins and a `leeway`.

The tests also compare the search with every possible repair of up to six rows, and with a plain
search of 80 rows that have repeated values and confirmed rows. They do the same for pins and unsure
rows, on shorter tables. They compare every choice of stretches with a plain model, in tables of up
to 39 rows. They also compare the search with the plain one on a dozen pages of damage that repeats.
The times and memory under "Calls" were measured by hand.
