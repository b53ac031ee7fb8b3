import random

// A column whose offset is drawn again about once in `spacing` rows. Each value fits the row that's
// named here, and no other.
pub fn noisy_column(size: Size, spacing: Int, edit rng: random.Rng) -> List<Int> {
  var column = List<Int>(), offset = 0
  for row in 0..size {
    if rng.below(spacing) == 0 { offset = rng.below(6) - 2 }
    column.push(if offset == 3 { -1 } else { row + offset })
  }

  column
}
