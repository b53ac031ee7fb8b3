# Notes

## Open questions
- **May two doubtful slips be proposed as one?** Here they are, if one shift over both gains the
  margin, as rule 8 requires. That moves the right rows between them: with fits of 10 and a margin
  of 1,000, two slips of 70 rows take the 20 right rows between them along. The alternative is to
  propose nothing there, and so to miss some long slips in noisy tables.
- **Should a caller be told when `max_offset` was too small?** Here they aren't. After three
  deletions with a `max_offset` of 2, the rows below the third are moved by 2 and are still wrong.
  The alternative is to fail, or to mark each stretch whose offset is at the limit.
- **Should a short last row be accepted?** Deleting a cell of the last column leaves one, if the
  file drops trailing blanks. Here the call fails with `short_row`, and the caller has to pad it.
  The alternative is to treat the row as having no value.
- **Does the margin apply to the whole repair, or to each shift?** Here it's each shift, so that one
  clear slip can't carry a doubtful one in with it. Stretches with no unmoved row between them can
  only be applied together, so they're judged together, and need one margin each.
- **Should the package work out which column slipped?** Here the caller names the suspect, since a
  score is written for one column. To try several, call it once for each.

## Rules that must always hold
1. My column's values stay in their order, and none is made up or used twice.
2. No value vanishes. Each one is either placed in a row or listed as extra.
3. A row that I confirmed keeps its value.
4. A shift is only proposed if it improves my score by my margin, after its charges.
5. The columns that I didn't name are left alone.
6. The stretches and missing cells that I'm told about are just what the preview shows.
7. No value moves further than my `max_offset`.
8. A slip that would gain my margin isn't passed over.
9. The table that I save is the preview, with my blank in just its holes.
10. A call doesn't crash my program, unless my score does or memory runs out. If it fails, it tells
    me the right reason and row.
11. I never get a repair that was chosen with a score below 0, and I'm refused only for a true
    reason.

## Other rules
- A gain of exactly the margin is enough.
- A slip that gains its margins doesn't run on past where it would stop with a margin of 1. So only
  `change_cost` decides whether the right rows between it and the next slip stay put.
- If the hole could equally be in any of several rows, as among repeated values, the repair that
  changes the fewest rows is proposed.
- A change of offset either leaves rows empty or sets values aside, and never both. So a value that's
  simply wrong isn't reported: it stays in its row, or moves along with its stretch.
- The preview has as many rows as the table, and a blank is a value like any other. So the blank that
  a deletion leaves at the bottom is listed as extra, and a last row that an insertion added is
  listed as missing its value.
- A slip that runs to the bottom of the table isn't charged for changing back. One that stops at a
  confirmed row is.
- A row that's left empty scores 0.
