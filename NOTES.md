# Notes

## Open questions
- **Does the margin apply to the whole repair, or to each shift?** Here it's each shift, so that one
  clear slip can't carry a doubtful one in with it. Stretches with no unmoved row between them can
  only be applied together, so they're judged together, and need one margin each.
- **Should the package work out which column slipped?** Here the caller names the suspect, since a
  score is written for one column. To try several, call it once for each.

## Rules that must always hold
1. My column's values stay in their order, and none is made up or used twice.
2. No value vanishes. Each one is either placed in a row or listed as extra.
3. A row that I confirmed keeps its value.
4. A shift is only proposed if it improves my score by my margin, after its charges.
5. The columns that I didn't name are left alone.
6. The stretches and missing cells that I'm told about are just what the preview shows.
