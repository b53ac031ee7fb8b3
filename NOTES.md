# Notes

## Rules that must always hold
1. My column's values stay in their order. None is made up or used twice, and each one is either
   placed in a row or listed as extra.
2. A repair keeps my confirmed rows and my pins, moves no value further than my `max_offset`, and
   leaves the columns that I didn't name alone.
3. A shift is only proposed if it improves my score by my margin, after its charges, even if a pin
   needs it. A slip that would gain my margin isn't passed over, unless it covers a row that I
   pinned.
4. The stretches and missing cells that I'm told about are just what the preview shows. Each row
   that I didn't confirm has a value that scores above 0, is listed as missing or is listed as a
   misfit, and it's just one of the three.
5. A row is listed as unsure just when a contender disagrees with the proposal there, and its
   choices are exact.
6. The table that I save has just the stretches that I accepted. Their rows and the missing rows
   that adjoin them are as in the preview, with my blank in just the holes, and every other row is
   as it was in my table. So accepting them all gives the whole preview, and accepting none gives my
   table.
7. A call doesn't crash my program, unless my score does or memory runs out. I'm refused only for a
   true reason, and I'm told that reason and the right row. So a pin is only called impossible if it
   is, and pins that agree with the proposal made without pins are never refused. I never get a
   repair that was chosen with a score below 0.
8. No pattern of damage makes a call's time grow faster than the number of rows.
9. README.md's lookups only pin a row to the code that was looked up for it, and only if just one of
   its choices has that code.

## Other rules
- A value that's simply wrong isn't extra. It stays in its row, or moves along with its stretch.
- The preview has as many rows as the table, and a blank is a value like any other. So the blank
  that a deletion leaves at the bottom is listed as extra, and a last row that an insertion added is
  listed as missing its value.
- A slip that runs to the bottom of the table isn't charged for changing back, so it may run on over
  rows in which nothing scores. One that stops at a confirmed row is charged.
- Where damage repeats, a slip that runs on can make the next one do so, all along the table. If
  that's still going after ten searches, all the slips that it could reach are free to run on at
  once. The others start and stop where they would have.
- A pin on a row below 0 is above all the others, so it's the one that `impossible_pin` names.
- A confirmed row may be pinned to its own value, and is then still just a confirmed row.
- The repair is chosen with my pins first, so pins that agree with a proposal can still change it
  elsewhere. If I get the proposal without pins instead, its slips start and stop as if I'd given
  none.
- The proposal needn't be a contender. A row on which all the contenders agree is still unsure if
  the proposal differs, as where the margin holds a slip back.
- Missing rows between two stretches adjoin both, so accepting either one empties them all. A value
  that was there, and that only the other stretch would have placed, is then extra.
