// Myers's bit-parallel step, which works out 64 cells of the edit-distance table at once.
//
// The table has a row for each word of the base and a column for each word of the copy. A cell's
// cost is the distance between the base up to its row and the copy up to its column. Neighboring
// cells differ by -1, 0 or 1, so a column can be kept as those differences, a bit for each row.

pub const block_rows = 64

// A difference for each of 64 rows, with the top row in the lowest bit. It's 1 where `plus` has the
// row's bit, -1 where `minus` has it, and otherwise 0.
pub data Deltas { plus: u64, minus: u64 }

// 64 cells of one column.
pub data Block {
  vertical: Deltas,    // each cell minus the one above it
  horizontal: Deltas,  // each cell minus the one to its left
  diagonal: u64,       // the cells that a match or a substitution reaches at their lowest cost
}

// Works out a block from the vertical differences of the block to its left. `matches` has the rows
// whose word is this column's word. The lowest bit of `carry` is the horizontal difference of the
// cell just above the block, and its other bits are ignored.
pub inline fn advance(left: Deltas, matches: u64, carry: Deltas) -> Block {
  // Each of the 64 cells is what the slow table's rule makes of its three neighbors.
  claim if is_sound(left) and is_sound(carry) {
    every row in 0..64 { follows_the_table(left, matches, carry, result, row) }
  } by bits

  claim if is_sound(left) and is_sound(carry) {
    is_sound(result.vertical) and is_sound(result.horizontal)
  } by bits

  // A cell is level with the one above and to its left if their words match, or if a neighbor is
  // lower than that one. The addition takes this down a whole run of rising rows at once.
  seeds = matches | (carry.minus & 1)
  level = (((seeds & left.plus) +% left.plus) ^ left.plus) | seeds | left.minus

  horizontal = Deltas { plus: left.minus | ~(level | left.plus), minus: left.plus & level }
  above_plus = (horizontal.plus <<% 1) | (carry.plus & 1)
  above_minus = (horizontal.minus <<% 1) | (carry.minus & 1)
  vertical = Deltas { plus: above_minus | ~(level | above_plus), minus: above_plus & level }
  Block { vertical, horizontal, diagonal: matches | ~level }
}

// Returns the carry for the block below this one.
pub inline fn Block.carry(self) -> Deltas {
  claim delta(result, 0) == delta(@horizontal, 63) by bits
  claim if is_sound(@horizontal) { is_sound(result) } by bits

  Deltas { plus: @horizontal.plus >> 63, minus: @horizontal.minus >> 63 }
}

pub spec fn is_sound(deltas: Deltas) -> Bool { deltas.plus & deltas.minus == 0 }

spec fn bit(bits: u64, row: Int) -> Int {
  if (bits >> row) & 1 == 1 { 1 } else { 0 }
}

pub spec fn delta(deltas: Deltas, row: Int) -> Int {
  bit(deltas.plus, row) - bit(deltas.minus, row)
}

// The textbook rule for one cell, with costs counted from the cell above and to its left.
pub spec fn follows_the_table(
  left: Deltas,
  matches: u64,
  carry: Deltas,
  block: Block,
  row: Int,
) -> Bool {
  left_cost = delta(left, row)
  above_cost = if row == 0 { delta(carry, 0) } else { delta(block.horizontal, row - 1) }
  by_diagonal = 1 - bit(matches, row)
  cost = min(by_diagonal, min(left_cost + 1, above_cost + 1))

  delta(block.vertical, row) == cost - above_cost
    and delta(block.horizontal, row) == cost - left_cost
    and (bit(block.diagonal, row) == 1) == (cost == by_diagonal)
}

test "the first column of a table, worked by hand" {
  // The column's word is only in the third row, so the costs from the top are 1, 1, 2, 2, 3, 4…
  block = advance(Deltas { plus: ~u64(0), minus: 0 }, 0b100, Deltas { plus: 1, minus: 0 })
  expect block.vertical == Deltas { plus: ~u64(0b101), minus: 0 }
  expect block.horizontal == Deltas { plus: 0, minus: ~u64(0b11) }
  expect block.carry() == Deltas { plus: 0, minus: 1 }
}
