# Reviews
Each review describes the commit that it names. Bugs 1 to 3 have since been mended, and README.md
answers items 3 and 7. The owner keeps the other behaviors as they are.

## 2027-01-09, of b5b4657
Two bugs, neither of which loses data. Unless a case says otherwise, a letter scores 10 in a row
that should hold it, all else scores 0, `max_offset` is 2, `change_cost` is 5 and `margin` is 10.

### Bug 1: damage that repeats can take minutes, where milliseconds would do
**Input.** An export mangles every page of nine rows in the same way, so that `abcdefghi` becomes
`acdefefgh`. Every row wants a different value.
```stet
offsets = [0, 1, 1, 1, 1, -1, -1, -1, -1]
rows = List<List<Int>>.filled_by(180_000, row => [row, row + offsets[row % 9]])
options = Options { max_offset: 3, change_cost: 5, margin: 20 }
repair = repair_column(rows, 1, options, (value, row) => if value == row[0] { 10 } else { 0 })
```
**Right answer.** Well under a second. README.md says that time grows with rows × `max_offset`, and
that a call "searches twice, or a few more times if the table is noisy".

**What it did.** It took 225 s. With one more row it took 0.044 s, and with a `margin` of 10 it took
0.035 s. Twice the rows take four times as long, so a million would take about two hours.

| Rows | 9,000 | 18,000 | 45,000 | 90,000 | 180,000 |
|-|-|-|-|-|-|
| Seconds | 0.55 | 2.2 | 14 | 57 | 225 |

It also happens at a `margin` of 10. If each page becomes `aXbXceffg`, where X fits no row, 90,000
rows take 57 s, and 90,001 take 0.023 s. I only saw it with damage that repeats, and only for some
patterns and lengths. A million rows of random values needed at most five searches.

### Bug 2: a pin that agrees with the proposal can be refused as weak
**Input.** The rows should hold `abcdefghijklmnopqr`, and the column is `aXbcegXXhijklXmopq`.
`max_offset` is 3 and `margin` is 20. With no pins, the proposal is `abcegXXhijklXmopq_`: one
stretch, which gains 85. I look up row 1, find that b is right as proposed, and call again with
`Pin { row: 1, source: 2 }`.

**Right answer.** The same repair, or one that ranks higher. It keeps the pin, and gains four times
the margin. Rule 11 of NOTES.md says that I'm refused only for a true reason. NOTES.md lets a call
fail despite a repair "which ranks lower", but this one ranks higher: 65, against 45 for the weak
repair that the call chose, `abc_egXhijklXmopq_`.

**What it did.** It failed with `weak_pin(1)`: "the slip that row 1's pin needs doesn't gain the
margin". Add a second pin, `Pin { row: 4, source: 5 }`, and the first proposal comes back, so the
call accepts two pins and refuses one of them alone. This is rare: 4 of 6.4 million such pins, on
short tables with one to four faults.

### For the owner to decide
README.md or NOTES.md allows each of these, but they could hurt a user.
1. **Should `accepting` take right values out of the table?** `acdeghij..` is repaired to
   `a_cde_ghij`. Accepting [2] gives `a_cde_ij..`, so g and h are only in `extra`, though I left
   their stretch out. A caller who saves just `rows` loses them. Accepting [6] is refused, which is
   the open question in NOTES.md.
2. **Should two doubtful slips spoil the right rows between them?** The rows should hold
   `abcdefghijklmnop`, the column is `acdefXghjklmXnop`, and `change_cost` and `margin` are 15 and
   30. The proposal is `a_cdefXghjklmnop`, which moves the right g and h. They're misfits, but it's
   one stretch, so `accepting` can't leave them out.
3. **Is a `leeway` of `change_cost` enough to recommend?** In a sorted list, an insertion and a
   deletion in one town leave the rows between them with their neighbors' codes. For towns
   `aaaaabbbbbccccc` and the column `aaaaaXbbbbccccc`, a `leeway` of 5 lists no unsure row, and only
   row 5 is a misfit. A `leeway` of 10 lists rows 5 to 9. I ran README.md's lookups on 3,000 lists
   of 40 towns, each with two faults, insertions or deletions, in its top half. 67 ended with a
   wrong row that nothing listed, and 149 with `weak_pin`.
4. **Should something that I looked up be refused?** For the same towns and the column
   `aaaaabbbbbcccc.`, pinning row 11 as missing is a `weak_pin`, even with a `change_cost` of 0 and
   a `margin` of 1. So a known hole in the last town can't be repaired with that score.
5. **Should `accepting` warn when it leaves a pin unmet?** The rows should hold `abcdefghijk`, and
   the column is `acdeXfgYhij`. Pin row 7 to the h in row 8, and accept [2]. Row 7 keeps its Y, and
   the result doesn't say so.
6. **Should a `max_offset` that's too small be more than misfits?** The rows should hold
   `abcdefghijklmnop`, and the column is `acdefhijkmnop...`. The proposal is `a_cdef_hijkmnop.`,
   which moves m to p into rows that are still wrong. `accepting` gives no `misfits` of its own.

### What else I tried
All of this ran from a separate project that added the package, except that I counted searches in a
copy, and looked there at the repair that bug 2 refuses. None of it showed another bug.
- README.md's three examples and the demo.
- README.md's lookups on 12,000 sorted lists with one to four deletions. All ended right.
- Cells that are optional, NaN, a variant or non-ASCII text, rows of uneven length, and a block.
- The largest score, `max_offset` and `leeway`, and the largest and smallest rows in pins and starts.
- A million rows that all tie, are all pinned, or have every third row confirmed. Each took under
  2 s.

## 2027-01-09, a second review, of f68e982
One bug, which is in README.md's lookup example. I found no new one in the package's own calls. The
code hasn't changed, so bugs 1 and 2 are still open. The numbers carry on from above, and the score
and options are the same unless a case says otherwise.

### Bug 3: one mistyped code makes the README's lookups give people each other's codes
**Input.** The example under "Settling a sorted list", with just these three rows changed. Emil's
code was deleted, and Cem's 10119 is mistyped as 10191. Every lookup is answered truly.
```stet
["Ben", "Berlin", "10117"],
["Cem", "Berlin", "10191"],
["Dora", "Berlin", "10178"],
```
**Right answer.** Dora keeps her 10178 and Emil's code is missing, as happens without the typo. Or
else the rows stay unsure. Looking up Cem showed that his code is wrong, but not that he has the
hole.

**What it did.** It looked up Cem alone, and ended with nothing in `unsure` or `misfits`. Dora's
right code went to Emil, and she got Cem's:
```text
Cem Berlin ?
Dora Berlin 10191
Emil Berlin 10178
```
The package kept the pin that it was given, but it's the pin that README.md says to give. I ran that
loop on 3,000 lists of 20 towns of 50 rows, each with one deletion in its top half. With no typos,
all ended right. With 1% of codes mistyped so that they still fit their town, 84 ended with other
rows wrong and no warning. Up to 22 rows that had been right were spoiled.

### For the owner to decide
README.md or NOTES.md allows each of these, but they could hurt a user.

7. **How should a sorted list be settled if neighbors share a postal code?** A pin names a row, and
   a lookup only gives a code. The example says that no two codes are the same, which is rare in a
   real list. On the lists of bug 3, with no typos and ten codes to a town, 2,999 of 3,000 runs
   failed, nearly all with `impossible_pin`. When I pinned the first of the row's `choices` that had
   the code, none failed, but 458 ended with up to 34 wrong rows and no warning.
8. **Should confirming a row that's right cost another row its value?** The rows should hold
   `abcdeefghij`, and the column is `acdeefghij.`, which is repaired to `a_cdeefghij`. Row 4 has an
   e before and after. Confirm it, or pin it to itself, and the repair is `a_cde_fghij`: row 5 is
   missing, and a right e is extra.
9. **Should a slip run on over rows that the score can't judge?** The first six rows should hold
   `abcdef`, nothing scores in the last six, and the column is `acdefXpqrstu`. The proposal is
   `a_cdefXpqrst`, since running to the bottom saves a charge. It moves all six with no gain in
   fit, and it's one stretch, so `accepting` can't leave them out. They're misfits whether they move
   or not. A `leeway` of 5 lists them as unsure.
10. **Should `misfits` depend on a score of exactly 0?** In the table of item 6, let a wrong letter
    score 1, as a score of likeness might. The same half-done repair comes back with no misfits, so
    without a `leeway` nothing hints that `max_offset` is too small.
11. **Should `accepting` notice that my table has changed?** In the table of item 5, with no pin,
    accept [2], save, and edit another cell. Then accept [7] from the same result, and save again.
    The first repair and the edit are both gone, since it gives the table as it was at the call.

### What else I tried
All of this ran from separate projects that added the package. None of it showed another bug.
- Releasing a program that imports it, with cells of Text and F64, and with `align` over records.
  `must only panic explicitly` passes. `must not panic` is refused, after three minutes of proving.
- Saving a result as JSON and accepting from the copy, and calling again on a half-accepted table.
- Four things that are only tested, on 150,000 tables with random graded scores, pins and confirmed
  rows: where the score is asked, that a `leeway` changes nothing, that whole slips can be accepted,
  and that a slip of one stretch keeps its rows at a higher margin. All held.
- 300,000 damaged tables, called again with a higher `max_offset`, or with an unmoved row confirmed.
  The first never gave a repair that ranks lower. The second changed the repair 47 times.
- 1.4 million true pins, where the true repair gains its margins. 24 were refused.
- A million rows with dense damage that doesn't repeat, in 48 mixes of density, town size and
  options. Each took under 1 s. Accepting all 100,000 stretches of one slip took 0.13 s.
- Rows of 1,000 cells, cells of 20 kB, and a development build. None was unduly slow.
- A `max_offset` as large as the table. 10,000 rows took 4.5 s, and a million ran out of memory.
