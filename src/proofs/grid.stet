// The costs that Myers's step works out, a block at a time, for proofs.
import ./bits
import ./levenshtein { cell }
import ../myers { Block, Deltas, delta, is_sound }

// A part of a table, whose cells follow the textbook rule from the costs along its top. Its first
// `pad` rows match nothing and start level. Each other cell of its first column is reached from
// above.
pub spec data Grid { down: List<u32>, across: List<u32>, top: List<Int>, pad: Int = 0 }

pub spec fn whole(down: [u32], across: [u32]) -> Grid {
  Grid { down, across, top: range_list(0, across.size + 1) }
}

pub spec fn Grid.height(self) -> Int { @pad + @down.size }

pub spec fn Grid.is_match(self, row: Int, column: Int) -> Bool {
  levenshtein.is_match(@down, @across, row - @pad, column)
}

pub spec fn Grid.cost(self, row: Int, column: Int) -> Int {
  decreases max(row, 0) + max(column, 0)

  if row <= 0 { return @top.get(column) else 0 }
  if column <= 0 { return (@top.first() else 0) + max(row - @pad, 0) }

  by_diagonal = @cost(row - 1, column - 1) + Int(not @is_match(row - 1, column - 1))
  min(by_diagonal, min(@cost(row - 1, column), @cost(row, column - 1)) + 1)
}

// Whether these are the vertical differences in block `k` of a column. Rows below the grid don't
// count.
pub spec fn Grid.has_steps(self, steps: Deltas, k: Int, column: Int) -> Bool {
  is_sound(steps) and every row in 64 * k..min(64 * k + 64, @height()) {
    delta(steps, row - 64 * k) == @cost(row + 1, column) - @cost(row, column)
  }
}

// Whether this is the horizontal difference just above block `k`, from this column to the next.
pub spec fn Grid.has_carry(self, carry: Deltas, k: Int, column: Int) -> Bool {
  is_sound(carry)
    and (64 * k > @height() or delta(carry, 0) == @cost(64 * k, column + 1) - @cost(64 * k, column))
}

pub spec fn Grid.has_matches(self, matches: u64, k: Int, column: Int) -> Bool {
  every row in 64 * k..min(64 * k + 64, @height()) {
    has_bit(matches, row - 64 * k) == @is_match(row, column)
  }
}

// One step gives a block of the next column, and the carry for the block below.
pub proof fn advances(
  grid: Grid,
  k: Int,
  column: Int,
  left: Deltas,
  matches: u64,
  carry: Deltas,
  block: Block,
) {
  require k >= 0, column >= 0, block == myers.advance(left, matches, carry)
  require grid.has_steps(left, k, column),
    grid.has_matches(matches, k, column),
    grid.has_carry(carry, k, column)
  claim grid.has_steps(block.vertical, k, column + 1)
    and grid.has_carry(block.carry(), k + 1, column)

  prove every row in 64 * k..min(64 * k + 64, grid.height()) {
    delta(block.horizontal, row - 64 * k)
        == grid.cost(row + 1, column + 1) - grid.cost(row + 1, column)
      and delta(block.vertical, row - 64 * k)
        == grid.cost(row + 1, column + 1) - grid.cost(row, column + 1)
  }
}

// Counting a block's bits adds up its first `count` differences.
pub proof fn adds_up(grid: Grid, steps: Deltas, k: Int, column: Int, count: Int) {
  require grid.has_steps(steps, k, column),
    0 <= count <= 64,
    count == 0 or 64 * k + count <= grid.height()

  mask = bits.low_bits(count)
  claim grid.cost(64 * k + count, column) - grid.cost(64 * k, column)
    == (steps.plus & mask).count_ones() - (steps.minus & mask).count_ones()

  bits.counts_ones(steps.plus, count)
  bits.counts_ones(steps.minus, count)
  if count > 0 {
    adds_up(grid, steps, k, column, count - 1)
    bits.counts_ones(steps.plus, count - 1)
    bits.counts_ones(steps.minus, count - 1)
    prove delta(steps, count - 1)
      == grid.cost(64 * k + count, column) - grid.cost(64 * k + count - 1, column)
  }
}

pub proof fn whole_is_the_table(down: [u32], across: [u32], row: Int, column: Int) {
  require row >= 0, 0 <= column <= across.size
  decreases row + column
  claim whole(down, across).cost(row, column) == cell(down, across, row, column)

  if row > 0 and column > 0 {
    whole_is_the_table(down, across, row - 1, column - 1)
    whole_is_the_table(down, across, row - 1, column)
    whole_is_the_table(down, across, row, column - 1)
  }
}
