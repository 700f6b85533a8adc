// The slow, full table, as the proofs know it. It shares no code with the program.

// The fewest words that must be changed, left out or added to turn the base into the copy.
pub spec fn distance<T: Exact>(base: [T], witness: [T]) -> Int {
  cell(base, witness, base.size, witness.size)
}

// The same, for the first `row` words of the base and the first `column` words of the copy.
pub spec fn cell<T: Exact>(base: [T], witness: [T], row: Int, column: Int) -> Int {
  decreases max(row, 0) + max(column, 0)

  if row <= 0 or column <= 0 { return max(row, 0) + max(column, 0) }

  by_diagonal =
    cell(base, witness, row - 1, column - 1) + Int(not is_match(base, witness, row - 1, column - 1))
  min(
    by_diagonal,
    min(cell(base, witness, row - 1, column), cell(base, witness, row, column - 1)) + 1,
  )
}

pub spec fn is_match<T: Exact>(base: [T], witness: [T], row: Int, column: Int) -> Bool {
  0 <= row < base.size and 0 <= column < witness.size and identical(base[row], witness[column])
}

// Neighboring cells differ by at most 1, and costs never fall along a diagonal.
pub proof fn neighbors(base: [u32], witness: [u32], row: Int, column: Int) {
  require row >= 0, column >= 0
  decreases row + column

  here = cell(base, witness, row, column)
  claim here - 1 <= cell(base, witness, row + 1, column) <= here + 1
  claim here - 1 <= cell(base, witness, row, column + 1) <= here + 1
  claim here
    <= cell(base, witness, row + 1, column + 1)
    <= here + Int(not is_match(base, witness, row, column))

  if row > 0 { neighbors(base, witness, row - 1, column) }
  if column > 0 { neighbors(base, witness, row, column - 1) }
}

// A cell costs no more than an earlier one, and a change, an omission or an addition for each word
// since.
pub proof fn costs_at_most(
  base: [u32],
  witness: [u32],
  top: Int,
  left: Int,
  row: Int,
  column: Int,
) {
  require 0 <= top <= row, 0 <= left <= column
  decreases row + column
  claim cell(base, witness, row, column)
    <= cell(base, witness, top, left) + max(row - top, column - left)

  if row > top or column > left {
    (above, before) = (max(row - 1, top), max(column - 1, left))
    costs_at_most(base, witness, top, left, above, before)
  }
}

pub proof fn is_symmetric(base: [u32], witness: [u32], row: Int, column: Int) {
  decreases max(row, 0) + max(column, 0)
  claim cell(base, witness, row, column) == cell(witness, base, column, row)

  if row > 0 and column > 0 {
    is_symmetric(base, witness, row - 1, column - 1)
    is_symmetric(base, witness, row - 1, column)
    is_symmetric(base, witness, row, column - 1)
  }
}

// The table only depends on which words match.
pub proof fn cells_agree<T: Exact, U: Exact>(
  base: [T],
  witness: [T],
  other_base: [U],
  other: [U],
  row: Int,
  column: Int,
) {
  require every i in 0..row {
    every j in 0..column {
      is_match(base, witness, i, j) == is_match(other_base, other, i, j)
    }
  }

  decreases max(row, 0) + max(column, 0)
  claim cell(base, witness, row, column) == cell(other_base, other, row, column)

  if row > 0 and column > 0 {
    cells_agree(base, witness, other_base, other, row - 1, column - 1)
    cells_agree(base, witness, other_base, other, row - 1, column)
    cells_agree(base, witness, other_base, other, row, column - 1)
  }
}

// The distance between the words that lie between two cells.
pub spec fn between(
  base: [u32],
  witness: [u32],
  top: Int,
  left: Int,
  row: Int,
  column: Int,
) -> Int {
  decreases max(row - top, 0) + max(column - left, 0)

  if row <= top or column <= left { return max(row - top, 0) + max(column - left, 0) }

  by_diagonal = between(base, witness, top, left, row - 1, column - 1)
    + Int(not is_match(base, witness, row - 1, column - 1))
  min(
    by_diagonal,
    min(
      between(base, witness, top, left, row - 1, column),
      between(base, witness, top, left, row, column - 1),
    ) + 1,
  )
}

pub proof fn between_is_a_table(
  base: [u32],
  witness: [u32],
  top: Int,
  left: Int,
  row: Int,
  column: Int,
) {
  require 0 <= top <= base.size, 0 <= left <= witness.size
  decreases max(row - top, 0) + max(column - left, 0)
  claim between(base, witness, top, left, row, column)
    == cell(base[top..], witness[left..], row - top, column - left)

  if row > top and column > left {
    between_is_a_table(base, witness, top, left, row - 1, column - 1)
    between_is_a_table(base, witness, top, left, row - 1, column)
    between_is_a_table(base, witness, top, left, row, column - 1)
  }
}

// Going by way of another cell is never cheaper.
pub proof fn no_shortcut(base: [u32], witness: [u32], top: Int, left: Int, row: Int, column: Int) {
  require 0 <= top <= row, 0 <= left <= column
  decreases row + column
  claim cell(base, witness, row, column)
    <= cell(base, witness, top, left) + between(base, witness, top, left, row, column)

  if row > top and column > left {
    no_shortcut(base, witness, top, left, row - 1, column - 1)
    no_shortcut(base, witness, top, left, row - 1, column)
    no_shortcut(base, witness, top, left, row, column - 1)
  }
}

// Leaving out the first word of both texts doesn't raise their distance.
pub proof fn drops_first_word(
  base: [u32],
  witness: [u32],
  top: Int,
  left: Int,
  row: Int,
  column: Int,
) {
  require row > top, column > left
  decreases row - top + column - left
  claim between(base, witness, top + 1, left + 1, row, column)
    <= between(base, witness, top, left, row, column)

  if row > top + 1 and column > left + 1 {
    drops_first_word(base, witness, top, left, row - 1, column - 1)
    drops_first_word(base, witness, top, left, row - 1, column)
    drops_first_word(base, witness, top, left, row, column - 1)
  } else if row > top + 1 {
    drops_first_word(base, witness, top, left, row - 1, column)
  } else if column > left + 1 {
    drops_first_word(base, witness, top, left, row, column - 1)
  }
}

pub proof fn only_equal_texts_are_free<T: Exact>(base: [T], witness: [T], row: Int, column: Int) {
  require row >= 0, column >= 0
  decreases row + column
  claim cell(base, witness, row, column) > 0
    or cell(base, witness, row, column) == 0
      and row == column
      and every k in 0..row { is_match(base, witness, k, k) }

  if row > 0 and column > 0 {
    only_equal_texts_are_free(base, witness, row - 1, column - 1)
    only_equal_texts_are_free(base, witness, row - 1, column)
    only_equal_texts_are_free(base, witness, row, column - 1)
  }
}
