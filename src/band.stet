// Works down the edit-distance table a strip of rows at a time, and only across a band of it.
//
// The band is set by a goal, which is a cell and the most that it may cost. It has the cells that
// could be on a path that meets the goal. Every cost found is that of a real path, so it's never
// too low, and it's exact on each cheapest path to the goal, since those never leave the band.
part proofs/band, proofs/matches

import ./lexicon { WordId }
import ./myers { Block, Deltas, block_rows }
import ./proofs/bits
import ./proofs/grid { Grid }
import ./proofs/levenshtein { cell }

// The blocks of a strip stay in registers, and the processor overlaps their work.
pub const strip_blocks = 4
pub const strip_rows = strip_blocks * block_rows

// The cell for the first `row` words of the base and the first `column` words of the copy.
pub data Cell { row: Int, column: Int, cost: Int }

// The part of one row that's in the band.
pub type Row {
  pub readonly index: Size,
  pub readonly first_column: Int,
  first_cost: Int,
  last_cost: Int,
  steps: List<i8>,  // each later cell minus the one to its left
  costs: ProofOnly<Costs>,
}
  claim @first_column >= 0 and @costs.are_stepped(@first_column, @steps)
  claim @first_cost == @costs.at(@first_column)
    and @last_cost == @costs.at(@first_column + @steps.size)

// The two texts. "Witness" is the editors' word for a copy.
pub type Table {
  pub readonly base: [WordId],
  pub readonly witness: [WordId],
  // For each word of the current strip, the rows that have it. Entry 0 is for all other words.
  matches: List<[u64; strip_blocks]>,
  entries: List<u16>,  // each word's entry in `matches`. Both lists are all zeros between strips
}
  claim are_clear(@entries, @matches)

pub fn Table.new(base: [WordId], witness: [WordId]) -> Table {
  claim result.base == base and result.witness == witness

  id_count = Int(max(base.max() else 0, witness.max() else 0)) + 1
  matches = List.filled(strip_rows + 1, [u64(0); strip_blocks])
  Table { base, witness, matches, entries: List.filled(id_count, u16(0)) }
}

pub fn Table.top_row(self) -> Row {
  claim every limit: Int { result.is_true(@base, @witness, limit) }

  steps = List.filled(@witness.size, i8(1))
  Row {
    index: 0,
    first_column: 0,
    first_cost: 0,
    last_cost: @witness.size,
    steps,
    costs: proof_only(Costs { values: range_list(0, @witness.size + 1) }),
  }
}

pub fn Row.last_cell(self) -> Cell {
  Cell { row: @index, column: @first_column + @steps.size, cost: @last_cost }
}

// Gives each of these words an entry in `matches`, with a bit for each place that has it. Places
// are counted from `first`. Returns a bit for every place.
pub inline fn enter_matches(
  words: [WordId],
  first: Int,
  edit entries: [u16],
  edit matches: [[u64; strip_blocks]],
) -> [u64; strip_blocks] {
  proved require are_clear(entries, matches) and 0 <= first <= strip_rows - words.size
  claim entries.size == (old entries).size and matches.size == (old matches).size
  claim every word in words { word < entries.size }
  claim are_entered(words, entries, words.size)
    and have_matches(words, first, entries, matches, words.size)
  claim are_places(result, first, first + words.size)

  var places = [u64(0); strip_blocks]
  for offset, word in words {
    invariant are_entered(words, entries, offset)

    entries[word] = u16(offset + 1)
  }

  for offset, word in words {
    invariant have_matches(words, first, entries, matches, offset)
      and are_places(places, first, first + offset)

    place = first + offset
    set_bit(edit matches[entries[word]], place)
    set_bit(edit places, place)
  }

  places
}

inline fn set_bit(edit bits: [u64; strip_blocks], place: Int) {
  proved require 0 <= place < strip_rows
  claim every at in 0..strip_rows { is_set(bits, at) == (is_set(old bits, at) or at == place) }

  bits[place / block_rows] |= u64(1) << (place % block_rows)
}

// What a path through this cell has to spare, if it then only pays for the gap that it can't avoid.
fn Cell.slack(self, goal: Cell) -> Int {
  goal.cost - @cost - ((goal.column - @column) - (goal.row - @row)).abs()
}

// Drops the cells at both ends from which the goal can't be met. Returns false if that's all of
// them.
pub fn Row.narrow(edit self, goal: Cell) -> Bool {
  claim if result { @is_narrowed(old self, goal) }

  while @last_cell().column > goal.column or @last_cell().slack(goal) < 0 {
    invariant @steps.size <= (old @steps).size
      and @costs.are_stepped(@first_column, @steps)
      and @last_cost == @costs.at(@last_column())
    invariant every column in @last_column() + 1..=(old self).last_column() {
      not (old self).could_meet(column, goal)
    }

    step = @steps.pop() else return false
    @last_cost -= step
  }

  // This stops at the last cell, if not before.
  var dropped = 0
  while Cell { row: @index, column: @first_column, cost: @first_cost }.slack(goal) < 0 {
    invariant 0 <= dropped <= @steps.size
      and @first_column == old @first_column + dropped
      and @first_cost == @costs.at(@first_column)
    invariant every column in old @first_column..@first_column {
      not (old self).could_meet(column, goal)
    }

    @first_cost += @steps[dropped]
    @first_column += 1
    dropped += 1
  }

  @steps.remove_range(0, dropped)
  true
}

// Moves a row that has been narrowed to this goal down by one strip. `visit` gets the strip's
// blocks from the top down, for each column after the row's first.
//
// Strips are counted from the bottom of the table, so only the top one can be short. It's padded
// above with rows that match nothing and start level, each of which comes out equal to the top row.
pub inline fn Table.descend(edit self, edit row: Row, goal: Cell, visit: fn(Block)) {
  require row.index < goal.row <= @base.size
  claim @base == old @base and @witness == old @witness
  claim if is_corner(goal, @base, @witness) and (old row).is_true(@base, @witness, goal.cost) {
    row.is_true(@base, @witness, goal.cost)
  }

  height = (@base.size - row.index - 1) % strip_rows + 1
  words = @base[row.index..row.index + height]

  // Costs never fall along a diagonal, so the band moves right by at most a column for each row.
  added = min(height, goal.column - row.last_cell().column)
  row.steps.grow_by(added, 1)
  spec costs = (old row).strip(@base, @witness, height, row.steps.size)
  proof strip_has_top(old row, @base, @witness, height, row.steps)

  // Nothing is known left of the band, so each cell of its first column is reached from above.
  var verticals = [Deltas { plus: 0, minus: 0 }; strip_blocks]
  places = enter_matches(words, strip_rows - height, edit @entries, edit @matches)
  for k in 0..strip_blocks { verticals[k].plus = places[k] }
  proof strip_has_side(costs, places, verticals)

  columns = @witness[row.first_column..row.first_column + row.steps.size]
  spec top_steps = row.steps
  for at, edit step in row.steps {
    invariant every k in 0..strip_blocks { costs.has_steps(verticals[k], k, at) }
    invariant row.steps.size == top_steps.size
      and every later in at..top_steps.size { row.steps[later] == top_steps[later] }
    invariant every done in 0..at {
      -1 <= row.steps[done] <= 1
        and row.steps[done] == costs.cost(strip_rows, done + 1) - costs.cost(strip_rows, done)
    }

    matches = @matches[@entries[columns[at]]]
    proof strip_has_matches(costs, @entries, @matches, at)
    var carry = Deltas { plus: u64(step > 0), minus: u64(step < 0) }
    for k in 0..strip_blocks {
      invariant costs.has_carry(carry, k, at) and carry.plus <= 1 and carry.minus <= 1
      invariant every other in 0..strip_blocks {
        costs.has_steps(verticals[other], other, at + Int(other < k))
      }

      block = myers.advance(verticals[k], matches[k], carry)
      proof grid.advances(costs, k, at, verticals[k], matches[k], carry, block)
      verticals[k] = block.vertical
      carry = block.carry()
      visit(block)
    }

    step = i8(carry.plus) - i8(carry.minus)
  }

  for done, word in words {
    invariant every id in 0..@entries.size {
      @entries[id] == 0 or @entries[id] > done and words.get(@entries[id] - 1) == id
    }

    @entries[word] = 0
  }

  @matches.fill([0; strip_blocks])
  row.index += height
  row.first_cost += height
  row.last_cost = row.first_cost + row.steps.sum(step => Int(step))
  row.costs = proof_only(bottom_of(costs, row.first_column))
  proof steps_add_up(row.costs, row.first_column, row.steps)
  proof if is_corner(goal, @base, @witness) and (old row).is_true(@base, @witness, goal.cost) {
    next_row_is_true(old row, row, @base, @witness, goal.cost, height)
  }
}
