// Returns, for each row of the table, whether it's one of these.
pub fn marked(row_count: Size, rows: [Int]) -> List<Bool> {
  require rows.all(row => 0 <= row < row_count)
  claim never panics
  claim result.size == row_count
  claim every row, is_marked in result { is_marked == rows.has(row) }

  var marks = List.filled(row_count, false)
  for row in rows { marks[row] = true }
  marks
}
