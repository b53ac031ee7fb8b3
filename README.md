# slipped

Someone deletes one cell, and every postal code below it now belongs to the wrong town. This Stet
package finds the stretches where a column has shifted up or down against the others, lists the
cells that are likely missing or extra, and previews the repaired table. It never changes your rows.

Add it with `stet add PATH/TO/THIS/FOLDER data/slipped`. Then give it your rows, the suspect column
and a score that says how well a value fits a row:

```stet
import data/slipped { Options, repair_column }

fn main() {
  rows: List<List<Text>> = [
    ["Berlin", "10115"],
    ["Hamburg", "50667"],
    ["Cologne", "80331"],
    ["Munich", ""],
  ]
  prefixes = Map<Text, Text>.of_pairs([
    ("Berlin", "10"), ("Hamburg", "20"), ("Cologne", "50"), ("Munich", "80"),
  ])

  options = Options { max_offset: 5, change_cost: 5, margin: 10 }
  repair = repair_column(rows, 1, options, (code, row) => {
    if prefixes.get(row[0]) is some(prefix) and code.starts_with(prefix) { 10 } else { 0 }
  })

  for row in repair.filled_with("?") { Console.print(row.join(" ")) }
}
```
```text
Berlin 10115
Hamburg ?
Cologne 50667
Munich 80331
```
demo/main.stet reads a CSV with a header, and prints all that was found. You can try it in this
folder with `stet run demo/main.stet`.

## Making a call
Rows and columns count from 0, a range includes its `start` but not its `end`, and a value is named
by the row that it's in now. Cells can be of any type that can be copied. If you suspect several
columns separately, call once for each.

| Call | What it repairs | What its score is given |
|-|-|-|
| `repair_column(rows, column, options, score)` | One column | A cell and a row |
| `repair_block(rows, Block { start, end }, options, score)` | Adjacent columns that slipped together | The block's cells and a row |
| `align(row_count, options, score)` | Data in any other form | The value's present row, and the row to try it in |

A *slip* is a run of rows that the repair changes. It has one or more *stretches*, in each of which
the values have slipped by the same *offset*, which is negative if they slipped up. Its *gain* is
what it adds to those rows' scores, less a charge for each change of offset.

### Choosing a score
The score is an Int. Make it positive for a value that fits, and 0 for one that's no better than an
empty cell, which scores 0. The row is passed whole, so ignore its suspect columns.

**Keep scores at 0 or above,** as with `max(score, 0)`, or the call fails. That applies wherever a
value may go: its own row or one within `max_offset`, where neither row is confirmed and no
confirmed row lies between them. So a confirmed header may score anything, but a pinned row may not.

### Choosing options
| Option | Meaning |
|-|-|
| `max_offset` | This is how many rows out of place a value may be. Slips add up, so three deletions need 3. |
| `change_cost` | This is the charge for each change of offset, whatever its size, including the change back to 0. |
| `margin` | A slip has to gain at least this for each of its stretches. It's 1 or more. |
| `confirmed` (optional) | These rows, such as a header, keep their values, and no value crosses one. |
| `pins` (optional) | `Pin { row, source }` says that `row` gets the value that's now in `source`, which may be its own, or is missing if that's none. Pins may be in any order and may repeat. They don't waive the margin, and a pinned row is scored like any other. |
| `leeway` (optional) | This is 0 or more, and asks for the unsure rows. See "Settling a sorted list". |

If a fit scores 10, a `change_cost` of 15 and a `margin` of 30 need five mended rows for a slip that
runs to the bottom, and six for one that ends sooner. Raise both if values often fit by chance,
since such fits can break a slip into pieces.

### Reading the result
| Field | Meaning |
|-|-|
| `preview` | This is the repaired table, with none for a missing cell. `filled_with(blank)` fills those in. |
| `slips` | Each has its rows, its `gain` and its `stretches`. If there are none, nothing moves. |
| `sources` | For each row, this is the value that it gets, or none. |
| `missing` | These rows are left without a value. |
| `extra` | These values are left without a row. Each has its `row` and `cells`. |
| `misfits` | These unconfirmed rows have a value that scores exactly 0 after the repair, whether it moved or not. |
| `unsure` | These rows could be repaired another way that's about as good. Without a `leeway` it's none, and not empty. |
| `block` | These are the suspect columns. |

Lists run from the top down. `align` gives no `preview` or `block`, and its `extra` has just the
rows.

**The best repair by your score may not be what really happened,** so check it before you save.
- **A long run of misfits may mean that `max_offset` is too small.** The call doesn't fail, but
  values that are further out stay wrong, and may be moved by the wrong offset. Raise it and call
  again.
- **A repair can move rows that were right.** Two slips that each fall short of the margin may be
  proposed as one, over the rows between them. A doubtful first or last stretch can join another
  slip in the same way, even if its own slip gains its margins as a whole. The spoiled rows are only
  misfits if they now score 0.
- **Confirming a row that's right by chance can cut a slip in two,** and so can pinning it to
  itself. If the rows should hold `abcdeefghij`, then `acdeefghij.` is repaired to `a_cdeefghij`.
  Row 4 has an e either way, but if you confirm it you get `a_cde_fghij`, and a right e is extra.

### When a call fails
A call fails with the first `Problem` that applies:

| Problem | Meaning |
|-|-|
| `empty_block` | The block has no columns. |
| `short_row(row)` | This is the topmost row that's too short to have the suspect columns. |
| `no_such_row(row)` | This row is confirmed, but doesn't exist. |
| `negative_score(row, source)` | This is the topmost row in which a value that may go there scores below 0, and the topmost such value. |
| `impossible_pin(row)` | No repair can keep your pins. This is the topmost pinned row whose pins can't be kept along with those above it, as when they name a row that doesn't exist. |
| `weak_pin(row)` | The best repair with your pins has a slip that doesn't gain its margins, and the proposal without pins breaks one of them. This is the topmost pinned row in the topmost such slip. Some other repair, even one that ranks higher, may still keep your pins and gain its margins. |

If your file drops trailing blanks, deleting a cell of the last column leaves the last row short.
**Pad that row with your blank** before you call, since the package won't invent a value.

### Time and memory
Time and memory grow with rows × `max_offset`, whatever the damage. Each search scores up to 2 ×
`max_offset` + 1 values for each row, and most calls search twice. By hand, with a cheap score, a
million rows and a `max_offset` of 10 took about 0.5 s and 150 MB. With a `leeway` they took about
1.5 s and 1 GB, even with a pin on every row. Damage that repeats takes more searches, which was
about 0.25 s for 180,000 rows.

## Accepting some of the stretches
After `repair_column` or `repair_block`, `repair.accepting(starts, blank)` gives your table with
just the stretches that you accept. Name each by its first row, in any order, and you may repeat
one. Nothing is scored or searched again, so ask as often as you like. Its time grows only with the
table and your list.

```stet
import data/slipped { Options, repair_column }

fn main() {
  // Each row has the letter that it should hold, and then the one that it does.
  rows: List<List<Text>> = "aa bc cd de eX ff gg hY ih ji kj"
    .words()
    .map(pair => ["{pair[..1]}", "{pair[1..]}"])

  options = Options { max_offset: 2, change_cost: 5, margin: 10 }
  repair = repair_column(rows, 1, options, (value, row) => if value == row[0] { 10 } else { 0 })
  for stretch in repair.slips.flat_map(slip => slip.stretches) {
    Console.print("A stretch starts at row {stretch.start}.")
  }

  accepted = repair.accepting([2], "_")
  Console.print(accepted.rows.map(row => row[1]).join(""))
  for row in accepted.missing { Console.print("Row {row} is missing.") }
  for extra in accepted.extra { Console.print("{extra.cells[0]}, in row {extra.row}, is extra.") }
}
```
```text
A stretch starts at row 2.
A stretch starts at row 7.
a_cdefgYhij
Row 1 is missing.
X, in row 4, is extra.
```
An accepted stretch's `rows` are as in the preview, and the missing rows that adjoin it get your
blank. Every other row is left as it was, even if you pinned it. `missing` and `extra` are for just
what was applied. It fails with the first `ChoiceProblem` that applies:

| ChoiceProblem | Meaning |
|-|-|
| `no_stretch(row)` | This is the topmost row that you named at which no stretch starts. |
| `needs_stretch(row, needed)` | This is the topmost stretch that you accepted without a neighbor that it needs, so a value would be used twice or be out of order. Accept both, or leave out `row`. |

- **`accepting` gives the table as it was at the call.** It doesn't have any edit that you've made
  since, or any stretch that you accepted earlier and don't name again. If your table has changed,
  get a new repair. Don't edit the result's fields either, or `accepting` may panic.
- **Keep `extra` if you accept part of a slip,** since it can have values that the whole repair
  would have placed. Say `acdeghij..` is repaired to `a_cde_ghij`. The stretch at row 6 needs the
  one at row 2, since g would otherwise stay in row 4 too. The one at row 2 can be accepted alone,
  but that gives `a_cde_ij..`, with no place for g and h.

## Settling a sorted list
If your list is sorted by town, each code fits every row of its town, so the score can't tell which
of them lost its code. Give a `leeway` to find such rows.

A repair is *allowed* if it keeps the values in order, uses none twice, and keeps your `max_offset`,
confirmed rows and pins. It can't just throw a value out of its row, so a change of offset leaves
rows empty or sets values aside, and never both. A *contender* is an allowed repair whose total gain
is at most `leeway` below the highest, whatever the margin. A `row` is in `unsure` if some contender
gives it something other than the proposal does. Its `choices` are all that the proposal and the
contenders give it, with none first if it could be missing.

Look up the middle of a run of unsure rows, pin what you find, and call again. Each pin settles
about half the run. But a code can't always show where its row's value is, so **pin a row only if
exactly one of its `choices` has the code that you looked up.** This example is demo/lookups.stet.

```stet
import data/slipped { Options, Pin, Repair, repair_column }

const recommended = Options { max_offset: 5, change_cost: 5, margin: 10, leeway: 10 }

// This stands for asking the customer.
table look_up(name: Str) -> Str {
  "Ada"  => "10115"
  "Ben"  => "10117"
  "Cem"  => "10119"
  "Dora" => "10178"
  "Emil" => "10179"
  "Finn" => "50667"
  "Gina" => "20095"
  else   => "unknown"
}

table prefix_of(town: Str) -> Str? {
  "Berlin"  => "10"
  "Cologne" => "50"
  "Hamburg" => "20"
  else      => none
}

fn fit(code: Str, row: [Text]) -> Int {
  if prefix_of(row[1]) is some(prefix) and code.starts_with(prefix) { 10 } else { 0 }
}

// Looks up unsure rows, adds what it learns to the pins, and returns the last repair.
fn settle(
  rows: [List<Text>],
  edit options: Options,
  score: pure fn(Text, [Text]) -> Int,
  ask: fn(Str) -> Text,
) -> Repair<Text> {
  var asked = Set<Size>()
  loop {
    repair = repair_column(rows, 2, options, score)
    unsure = repair.unsure else panic("there's a leeway")
    untried = unsure.filter(entry => not asked.has(entry.row))
    if untried.is_empty() { return repair }

    // Take the middle of the first run of rows that haven't been looked up.
    var length = 1
    while untried.get(length)?.row == untried[0].row + length { length += 1 }
    middle = untried[length / 2]
    Console.print("{unsure.size} rows are unsure, so look up {rows[middle.row][0]}.")
    code = ask(rows[middle.row][0])
    asked.add(middle.row)

    // A code only shows where the row's value is if exactly one of the row's choices has it.
    sources = middle.choices.filter(choice => choice is some(source) and rows[source][2] == code)
    if sources is [some(source)] { options.pins.push(Pin { row: middle.row, source }) }
  }
}

fn print_outcome(repair: Repair<Text>) {
  rows = repair.filled_with("?")
  for row in rows { Console.print(row.join(" ")) }
  for entry in repair.unsure else [] { Console.print("{rows[entry.row][0]} is still unsure.") }
}

fn main() {
  rows: List<List<Text>> = [
    ["Ada", "Berlin", "10115"],
    ["Ben", "Berlin", "10119"],
    ["Cem", "Berlin", "10178"],
    ["Dora", "Berlin", "10179"],
    ["Emil", "Berlin", "50667"],
    ["Finn", "Cologne", "20095"],
    ["Gina", "Hamburg", ""],
  ]

  var options = recommended
  print_outcome(settle(rows, edit options, fit, name => look_up(name)))
}
```
```text
6 rows are unsure, so look up Dora.
3 rows are unsure, so look up Ben.
3 rows are unsure, so look up Ada.
2 rows are unsure, so look up Cem.
Ada Berlin 10115
Ben Berlin ?
Cem Berlin 10119
Dora Berlin 10178
Emil Berlin 10179
Finn Cologne 50667
Gina Hamburg 20095
```
- **Start with a `leeway` of twice your `change_cost`.** It takes two changes to mend an insertion
  and a deletion in one town, so with less, the rows between them may not be listed. The price is
  that lists with two faults took about twice the lookups that they did at `change_cost`, and more
  of them ended in `weak_pin`.
- **A row that isn't listed can still be wrong,** if the true repair isn't a contender.
- **A code that isn't found may be mistyped rather than missing,** so it pins nothing. The rows
  beside it usually show which it is. Check any that are still unsure by hand.
- **A mistyped code whose neighbor shares the true one can mislead the lookups,** since the
  neighbor's is then the only match. Other rows may get the wrong codes with none listed as unsure,
  or a later lookup may end in `weak_pin`.
- **A `weak_pin` calls for a lower `margin` or `change_cost`, or a better score.** In a sorted list,
  a slip gains just one fit for each town below the hole, less the cost. So with a fit of 10, a
  `change_cost` of 15 and a `margin` of 30, a hole in any of the last five towns is a `weak_pin`. In
  the last town it gains no fit at all, so only a better score will do.
- **Once one pin disagrees with the proposal made without pins, any pin can be weak,** even one
  that's just as the last call proposed.

## What's proved
These hold for tables of any length, and for a score that could give any answers. The claims are in
slipped.stet and proved.stet, and rules.stet and ranking.stet have their exact terms.
- The repair is allowed: its values stay in order, none is invented, used twice or thrown out of its
  row, and it keeps your `max_offset`, confirmed rows and pins. Every value is either placed or
  listed as extra, and never both.
- Each slip gains at least one margin for each of its stretches.
- No allowed repair has a higher gain, less one margin for each stretch. A tie goes to more
  stretches, and then to fewer changed rows. But a slip may start or stop where one would with a
  margin of 1, even if moving the row beside it ranks higher. And if a pin is weak in the best
  repair, you may get the best one without pins, so long as it keeps them all.
- If a run of rows, none confirmed or pinned, would gain the margin by one shift within
  `max_offset`, then a slip is proposed that overlaps or touches it. That slip may not mend all of
  it.
- `slips`, their gains, `missing`, `misfits` and `unsure` are just as described above. Each
  unconfirmed row has a value that scores above 0, is missing or is a misfit, and just one of the
  three.
- The preview has each value where `sources` says, and the other columns are unchanged.
  `filled_with` puts your blank in just its holes.
- `accepting` gives the table, `missing` and `extra` that are described above, and keeps the values
  in order. Accepting every stretch gives what `filled_with` does, and accepting none gives your
  table.
- `accepting` fails just if you name a row at which no stretch starts, or if a value would be used
  twice or be out of order. `no_stretch` comes first, and names the topmost such row.
  `needs_stretch` names a stretch that you accepted and one that you didn't.
- A call only fails with a `Problem` that applies, and names the rows that the table of problems
  says. A wrong block, a short row or a confirmed row that doesn't exist is reported before a
  negative score, and that before a pin. No repair is chosen with a negative score.
- Pins that all agree with the proposal made without pins are never refused.
- Every call ends, after at most 24 searches, and none panics unless your score does. `align` only
  asks your score about rows that exist.

The proofs have these limits:
- They're for `align`, and for tables of Text and of Int, though other types of cell run the same
  code. Accepting every stretch or none is stated just for Text. The pins that agree and the count
  of searches are stated just for `align`, which the other calls use.
- What they say of changes of offset, pins, the margin, `misfits` and `unsure` is about the whole
  repair, and not the part that you accept.
- They take it that your score returns an answer for any value in any row of the table.
- They leave out running out of memory, and so allow one panic: an overflow in `trail_count`, for a
  search of 2^63 or more cells. `stet add` doesn't use these claims, so it reports other guards too,
  which stay in your build as run-time checks.

## What's only tested
- Deletions and insertions are found in exactly their rows, if they lie well apart and each value
  fits just one row. Scattered typos aren't taken for a slip.
- A slip that has one stretch with a margin of 1, and gains your margin, is proposed over just the
  same rows, so only `change_cost` decides whether the rows beside it stay put. That's tested
  without pins.
- A slip can be repaired without the others, and `accepting` never refuses whole slips.
  `needs_stretch` names the topmost stretch that needs a neighbor, and that neighbor.
- Your score is only asked about a value where it may go, and a `leeway` doesn't change the repair.
- `empty_block`, `short_row` and `no_such_row` come in that order, and each `Problem` is worded
  rightly.
- A call's time grows with the rows, and a million can be repaired, with or without pins and a
  `leeway`.
- Eight true pins settle a hole in a town of 200 rows, if there are enough towns below it to gain
  the margin. The example may take more lookups, since some of them pin nothing.
- The example only pins a row if just one of its choices has the code that was looked up, and pins
  it to that. After a deletion in a list with typos, or in one with shared codes, nobody has
  another's code unless they're named as unsure. After any two deletions or insertions in a list
  with neither, the same holds, or the lookups end in `weak_pin`. An inserted cell there fits no
  town, and may stay as a misfit.

The tests also compare the repair, pins, unsure rows and `accepting` with slow, plain models.
