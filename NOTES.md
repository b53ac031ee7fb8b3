# Notes

## Rules that must always hold
1. My column's values stay in their order, and none is made up or used twice.
2. No value vanishes. Each one is either placed in a row or listed as extra.
3. A row that I confirmed keeps its value.
4. A shift is only proposed if it improves my score by my margin, after its charges.
5. The columns that I didn't name are left alone.
6. The stretches and missing cells that I'm told about are just what the preview shows.
7. No value moves further than my `max_offset`.
8. A slip that would gain my margin isn't passed over, unless it covers a row that I pinned.
9. The table that I save is the preview, with my blank in just its holes. If I accept only some
   stretches, that goes for their rows and the missing rows that adjoin them, and every other row is
   as it is in my table.
10. A call doesn't crash my program, unless my score does or memory runs out. If it fails, it tells
    me the right reason and row.
11. I never get a repair that was chosen with a score below 0, and I'm refused only for a true
    reason.
12. After a repair, each row that I didn't confirm either has a value that scores above 0, or is
    listed as missing or as a misfit, and it's just one of the three.
13. A row is listed as unsure just when a contender disagrees with the proposal there, and its
    choices are exact.
14. A repair that I'm given keeps every pin, and still keeps my order, my confirmed rows, my
    `max_offset` and my margin.
15. I'm told that a pin is impossible only if it is.
16. A stretch that I didn't accept is never applied.
17. Accepting every stretch gives the whole preview with my blank, and accepting none gives my table
    as it is.
18. README.md's lookups only pin a row to the code that was looked up for it, and only if just one
    of its choices has that code.
19. No pattern of damage makes a call's time grow faster than the number of rows.
20. Pins that agree with the proposal made without pins are never refused.

## Other rules
- The caller names the suspect column. To try several, call once for each.
- The margin applies to each shift, so one clear slip can't carry a doubtful one in with it.
  Stretches with no unmoved row between them are judged together, and need one margin each.
- A gain of exactly the margin is enough.
- Two doubtful slips may be proposed as one, if one shift over both gains the margin. That moves the
  right rows between them.
- A `max_offset` that's too small isn't a failure. Values that are further out stay wrong, and may
  be moved by the wrong offset.
- A short last row is refused like any other, since padding it would invent a value.
- If a slip has one stretch with a margin of 1, and gains the real margin, it's proposed over just
  the same rows. So only `change_cost` decides whether the right rows beside it stay put.
- A slip of several stretches may run on past where it would stop with a margin of 1, even if it
  gains its margins as a whole. A doubtful first or last stretch can join another slip beyond it,
  over the right rows between them. Those are then misfits, if their new values score 0.
- Where damage repeats, a slip that runs on can make the next one do so, all along the table. If
  that's still going after ten searches, all the slips that it could reach are free to run on at
  once. The others start and stop where they would have.
- If the hole could equally be in any of several rows, as among repeated values, the repair that
  changes the fewest rows is proposed.
- A change of offset either leaves rows empty or sets values aside, and never both. So a value that's
  simply wrong isn't extra: it stays in its row, or moves along with its stretch. It's a misfit if
  it scores 0 there.
- The preview has as many rows as the table, and a blank is a value like any other. So the blank that
  a deletion leaves at the bottom is listed as extra, and a last row that an insertion added is
  listed as missing its value.
- A slip that runs to the bottom of the table isn't charged for changing back. One that stops at a
  confirmed row is.
- A row that's left empty scores 0.
- A pin on a row below 0 is above all the others, so it's the one that `impossible_pin` names.
- A confirmed row may be pinned to its own value, and is then still just a confirmed row.
- The repair is chosen with my pins first. Only if that has a slip that doesn't gain its margins do
  I get the proposal without pins, whose slips start and stop as if I'd given none. So pins that
  agree with a proposal can still change it elsewhere.
- If that proposal breaks any of my pins, the call fails with `weak_pin`. It does so even if some
  other repair, which may rank higher, keeps the pins and gains its margins. The pin that's named
  may be one that agrees with the proposal.
- The proposal needn't be a contender. A row on which all the contenders agree is still unsure if
  the proposal differs, as where the margin holds a slip back.
- Missing rows between two stretches adjoin both, so accepting either one empties them all. A value
  that was there, and that only the other stretch would have placed, is then extra.
- If I accept a stretch whose values are still in the rows of one that I didn't, the choice fails
  with `needs_stretch`. Nothing else is applied or emptied to make it work.
- Pins and the margin judge the proposal, and not what I accept of it. If I leave out a stretch, its
  rows stay as they are even if they're pinned.
