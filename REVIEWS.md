# Reviews

## 2027-01-09, of b5b4657
Two bugs, neither of which loses data. Unless a case says otherwise, a letter scores 10 in a row
that should hold it, all else scores 0, `max_offset` is 2, `change_cost` is 5 and `margin` is 10.

### Bug 1: damage that repeats can take minutes, where milliseconds would do
**Input.** An export mangles every page of nine rows in the same way, so that `abcdefghi` becomes
`acdefefgh`. Every row wants a different value.
```stet
offsets = [0, 1, 1, 1, 1, -1, -1, -1, -1]
rows = List<List<Int>>.filled_by(180_000, row => [row, row + offsets[row % 9]])
options = Options { max_offset: 3, change_cost: 5, margin: 20 }
repair = repair_column(rows, 1, options, (value, row) => if value == row[0] { 10 } else { 0 })
```
**Right answer.** Well under a second. README.md says that time grows with rows × `max_offset`, and
that a call "searches twice, or a few more times if the table is noisy".

**What it did.** It took 225 s. With one more row it took 0.044 s, and with a `margin` of 10 it took
0.035 s. Twice the rows take four times as long, so a million would take about two hours.

| Rows | 9,000 | 18,000 | 45,000 | 90,000 | 180,000 |
|-|-|-|-|-|-|
| Seconds | 0.55 | 2.2 | 14 | 57 | 225 |

It also happens at a `margin` of 10. If each page becomes `aXbXceffg`, where X fits no row, 90,000
rows take 57 s, and 90,001 take 0.023 s. I only saw it with damage that repeats, and only for some
patterns and lengths. A million rows of random values needed at most five searches.

### Bug 2: a pin that agrees with the proposal can be refused as weak
**Input.** The rows should hold `abcdefghijklmnopqr`, and the column is `aXbcegXXhijklXmopq`.
`max_offset` is 3 and `margin` is 20. With no pins, the proposal is `abcegXXhijklXmopq_`: one
stretch, which gains 85. I look up row 1, find that b is right as proposed, and call again with
`Pin { row: 1, source: 2 }`.

**Right answer.** The same repair, or one that ranks higher. It keeps the pin, and gains four times
the margin. Rule 11 of NOTES.md says that I'm refused only for a true reason. NOTES.md lets a call
fail despite a repair "which ranks lower", but this one ranks higher: 65, against 45 for the weak
repair that the call chose, `abc_egXhijklXmopq_`.

**What it did.** It failed with `weak_pin(1)`: "the slip that row 1's pin needs doesn't gain the
margin". Add a second pin, `Pin { row: 4, source: 5 }`, and the first proposal comes back, so the
call accepts two pins and refuses one of them alone. This is rare: 4 of 6.4 million such pins, on
short tables with one to four faults.

### For the owner to decide
README.md or NOTES.md allows each of these, but they could hurt a user.
1. **Should `accepting` take right values out of the table?** `acdeghij..` is repaired to
   `a_cde_ghij`. Accepting [2] gives `a_cde_ij..`, so g and h are only in `extra`, though I left
   their stretch out. A caller who saves just `rows` loses them. Accepting [6] is refused, which is
   the open question in NOTES.md.
2. **Should two doubtful slips spoil the right rows between them?** The rows should hold
   `abcdefghijklmnop`, the column is `acdefXghjklmXnop`, and `change_cost` and `margin` are 15 and
   30. The proposal is `a_cdefXghjklmnop`, which moves the right g and h. They're misfits, but it's
   one stretch, so `accepting` can't leave them out.
3. **Is a `leeway` of `change_cost` enough to recommend?** In a sorted list, an insertion and a
   deletion in one town leave the rows between them with their neighbors' codes. For towns
   `aaaaabbbbbccccc` and the column `aaaaaXbbbbccccc`, a `leeway` of 5 lists no unsure row, and only
   row 5 is a misfit. A `leeway` of 10 lists rows 5 to 9. I ran README.md's lookups on 3,000 lists
   of 40 towns, each with two faults, insertions or deletions, in its top half. 67 ended with a
   wrong row that nothing listed, and 149 with `weak_pin`.
4. **Should something that I looked up be refused?** For the same towns and the column
   `aaaaabbbbbcccc.`, pinning row 11 as missing is a `weak_pin`, even with a `change_cost` of 0 and
   a `margin` of 1. So a known hole in the last town can't be repaired with that score.
5. **Should `accepting` warn when it leaves a pin unmet?** The rows should hold `abcdefghijk`, and
   the column is `acdeXfgYhij`. Pin row 7 to the h in row 8, and accept [2]. Row 7 keeps its Y, and
   the result doesn't say so.
6. **Should a `max_offset` that's too small be more than misfits?** The rows should hold
   `abcdefghijklmnop`, and the column is `acdefhijkmnop...`. The proposal is `a_cdef_hijkmnop.`,
   which moves m to p into rows that are still wrong. `accepting` gives no `misfits` of its own.

### What else I tried
All of this ran from a separate project that added the package, except that I counted searches in a
copy, and looked there at the repair that bug 2 refuses. None of it showed another bug.
- README.md's three examples and the demo.
- README.md's lookups on 12,000 sorted lists with one to four deletions. All ended right.
- Cells that are optional, NaN, a variant or non-ASCII text, rows of uneven length, and a block.
- The largest score, `max_offset` and `leeway`, and the largest and smallest rows in pins and starts.
- A million rows that all tie, are all pinned, or have every third row confirmed. Each took under
  2 s.
