// Finds the edit distance between two texts, in words.
import ./band { Cell, Row, Table, WordId }

// What the first band allows beyond the difference in length, which every alignment has to pay.
const first_slack = 64

// Returns the goal's cell at its true cost, or none if that's more than the goal allows.
fn sweep(edit table: Table, start: Row, goal: Cell) -> Cell? {
  var row = copy start
  while row.narrow(goal) {
    if row.index == goal.row { return row.last_cell() }
    table.descend(edit row, goal, _ => {})
  }

  none
}

// Widens the band until a path fits its limit. A cheaper path would fit too, so it's the best.
pub fn distance(base: [WordId], witness: [WordId]) -> Int {
  var table = Table(base, witness), slack = first_slack
  loop {
    limit = (base.size - witness.size).abs() + slack
    goal = Cell { row: base.size, column: witness.size, cost: limit }
    if sweep(edit table, table.top_row(), goal) is some(corner) { return corner.cost }
    slack *= 2
  }
}
