// The slow, full table, straight from the textbook. It shares no code with the program.

pub fn costs<T: Equal>(base: [T], witness: [T]) -> List<List<Int>> {
  var table: List<List<Int>> = [List.filled_by(witness.size + 1, column => column)]
  for above, word in base {
    var row: List<Int> = [above + 1]
    for left, other in witness {
      by_diagonal = table[above][left] + if word == other { 0 } else { 1 }
      row.push(min(by_diagonal, min(table[above][left + 1], row[left]) + 1))
    }

    table.push(row)
  }

  table
}

pub fn distance<T: Equal>(base: [T], witness: [T]) -> Int {
  costs(base, witness)[base.size][witness.size]
}
