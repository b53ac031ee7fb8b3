// A claim about a function that takes a score is only proved for the scores that it's given. These
// look their answers up in a table that could hold anything, so they stand for any score.

import ./slipped { Alignment, Block, Options, Repair, align, repair_block, repair_column }

pub fn align_by_any_score(row_count: Size, options: Options, scores: [List<Int>]) -> Alignment {
  align(row_count, options, (source, row) => scores[row][source])
}
