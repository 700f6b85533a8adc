// The slow, full table, straight from the textbook. It shares no code with the program.

pub fn costs<T: Equal>(base: [T], witness: [T]) -> List<List<Int>> {
  var table: List<List<Int>> = [List.filled_by(witness.size + 1, column => column)]
  for above, word in base {
    var row: List<Int> = [above + 1]
    for left, other in witness {
      by_diagonal = table[above][left] + if word == other { 0 } else { 1 }
      row.push(min(by_diagonal, min(table[above][left + 1], row[left]) + 1))
    }

    table.push(row)
  }

  table
}

pub fn distance<T: Equal>(base: [T], witness: [T]) -> Int {
  costs(base, witness)[base.size][witness.size]
}

// Returns the distance, and where each difference starts and ends in the base and in the copy. Ties
// are broken as NOTES.md says.
pub fn alignment<T: Equal>(base: [T], witness: [T]) -> (Int, List<(Int, Int, Int, Int)>) {
  table = costs(base, witness)
  var row = base.size, column = witness.size, last = (1, 1)
  var agreements: List<(Int, Int)> = [(row, column)]
  while row > 0 or column > 0 {
    is_match = row > 0 and column > 0 and base[row - 1] == witness[column - 1]
    last = [last, (1, 1), (1, 0), (0, 1)].first_where(((up, left)) => {
      price = if (up, left) == (1, 1) and is_match { 0 } else { 1 }
      up <= row and left <= column and table[row - up][column - left] + price == table[row][column]
    }) else panic("every cell's cost comes from a neighbor")

    row -= last.0
    column -= last.1
    if last == (1, 1) and is_match { agreements.push((row, column)) }
  }

  var differences = List<(Int, Int, Int, Int)>(), next = (0, 0)
  for agreement in reverse agreements {
    if agreement != next { differences.push((next.0, agreement.0, next.1, agreement.1)) }
    next = (agreement.0 + 1, agreement.1 + 1)
  }

  (table[base.size][witness.size], differences)
}
