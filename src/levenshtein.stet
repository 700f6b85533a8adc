// The slow, full table, as the proofs know it. It shares no code with the program.

// The fewest words that must be changed, left out or added to turn the base into the copy.
pub spec fn distance<T: Exact>(base: [T], witness: [T]) -> Int {
  cell(base, witness, base.size, witness.size)
}

// The same, for the first `row` words of the base and the first `column` words of the copy.
pub spec fn cell<T: Exact>(base: [T], witness: [T], row: Int, column: Int) -> Int {
  decreases max(row, 0) + max(column, 0)

  if row <= 0 or column <= 0 { return max(row, 0) + max(column, 0) }

  by_diagonal =
    cell(base, witness, row - 1, column - 1) + Int(not is_match(base, witness, row - 1, column - 1))
  min(
    by_diagonal,
    min(cell(base, witness, row - 1, column), cell(base, witness, row, column - 1)) + 1,
  )
}

pub spec fn is_match<T: Exact>(base: [T], witness: [T], row: Int, column: Int) -> Bool {
  0 <= row < base.size and 0 <= column < witness.size and identical(base[row], witness[column])
}

// Neighboring cells differ by at most 1, and costs never fall along a diagonal.
pub proof fn neighbors(base: [u32], witness: [u32], row: Int, column: Int) {
  require row >= 0, column >= 0
  decreases row + column

  here = cell(base, witness, row, column)
  claim here - 1 <= cell(base, witness, row + 1, column) <= here + 1
  claim here - 1 <= cell(base, witness, row, column + 1) <= here + 1
  claim here
    <= cell(base, witness, row + 1, column + 1)
    <= here + Int(not is_match(base, witness, row, column))

  if row > 0 { neighbors(base, witness, row - 1, column) }
  if column > 0 { neighbors(base, witness, row, column - 1) }
}

// A cell costs no more than an earlier one, and a change, an omission or an addition for each word
// since.
pub proof fn costs_at_most(
  base: [u32],
  witness: [u32],
  top: Int,
  left: Int,
  row: Int,
  column: Int,
) {
  require 0 <= top <= row, 0 <= left <= column
  decreases row + column
  claim cell(base, witness, row, column)
    <= cell(base, witness, top, left) + max(row - top, column - left)

  if row > top or column > left {
    (above, before) = (max(row - 1, top), max(column - 1, left))
    neighbors(base, witness, above, before)
    costs_at_most(base, witness, top, left, above, before)
  }
}

pub proof fn is_symmetric(base: [u32], witness: [u32], row: Int, column: Int) {
  decreases max(row, 0) + max(column, 0)
  claim cell(base, witness, row, column) == cell(witness, base, column, row)

  if row > 0 and column > 0 {
    is_symmetric(base, witness, row - 1, column - 1)
    is_symmetric(base, witness, row - 1, column)
    is_symmetric(base, witness, row, column - 1)
  }
}
