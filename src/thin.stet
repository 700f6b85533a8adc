// Works down a table that's only a strip wide, however tall it is, as where a copy skips a passage.
//
// Here the bits run along a row, so Myers's step sees the table on its side. After the first few
// rows, nearly every one is just the row above plus 1. Those are passed over, and aren't kept.
part proofs/thin

import ./band { strip_blocks, strip_rows }
import ./lexicon { WordId }
import ./myers { Block, Deltas, block_rows }
import ./proofs/bits
import ./proofs/grid { Grid }
import ./proofs/levenshtein

pub const max_columns = strip_rows

type Bits = [u64; strip_blocks]

// Each cell of row `index` minus the one to its left.
data Row { index: Size, steps: [Deltas; strip_blocks] }

pub type Thin {
  pub readonly base: [WordId],
  // for each word of the copy, the columns that have it. Entry 0 is for others
  matches: List<Bits>,
  entries: List<u16>,  // each word's entry in `matches`. The last stands for all higher ids
  rows: List<Row>,     // the top row, and those that aren't the one above plus 1
  columns: Bits,       // those that the copy has
  pub readonly witness: ProofOnly<List<WordId>>,
}
  claim @witness.size <= max_columns and band.are_places(@columns, 0, @witness.size)
  claim @rows.last() is some(last) and is_row(@base, @witness, last.steps, @base.size)

pub simd fn Thin.new(base: [WordId], witness: [WordId]) -> Thin {
  from base
  require witness.size <= max_columns
  claim result.base == base and result.witness == witness

  var entries = List.filled(Int(witness.max() else 0) + 2, u16(0))
  var matches = List.filled(witness.size + 1, [u64(0); strip_blocks])
  columns = band.enter_matches(witness, 0, edit entries, edit matches)

  var steps = [Deltas { plus: ~u64(0), minus: 0 }; strip_blocks]
  var rows: List<Row> = [Row { index: 0, steps }], index = 0
  while index < base.size {
    invariant 0 <= index <= base.size and is_row(base, witness, steps, index)
    invariant rows.last() is some(last) and last.steps == steps

    proof finds_matches(base, witness, entries, matches, index)
    next_row(
      edit steps,
      matches_of(entries, matches, base[index]),
      proof_only(grid.whole(witness, base)),
      proof_only(index),
    )
    index += 1
    rows.push(Row { index, steps })

    // If no step rises, only a match in a level column can make a cell cheaper than from above.
    var rises = copy columns, level = copy columns
    for k in 0..strip_blocks {
      rises[k] = steps[k].plus
      level[k] &= ~steps[k].minus
    }

    if not overlap(rises, columns) {
      while index < base.size {
        // A row that's passed over has the same steps as the last one that was kept.
        invariant 0 <= index <= base.size and is_row(base, witness, steps, index)

        found = matches_of(entries, matches, base[index])
        if overlap(found, level) { break }
        proof finds_matches(base, witness, entries, matches, index)
        proof row_is_passed_over(base, witness, steps, index, columns, found)
        index += 1
      }
    }
  }

  Thin { base, matches, entries, rows, columns, witness: proof_only(witness) }
}

inline fn next_row(
  edit steps: [Deltas; strip_blocks],
  found: Bits,
  costs: ProofOnly<Grid>,
  index: ProofOnly<Int>,
) {
  proved require index >= 0 and costs.has_carry(Deltas { plus: 1, minus: 0 }, 0, index)
  proved require every k in 0..strip_blocks {
    costs.has_steps(steps[k], k, index) and costs.has_matches(found[k], k, index)
  }

  claim every k in 0..strip_blocks { costs.has_steps(steps[k], k, index + 1) }

  var carry = Deltas { plus: 1, minus: 0 }
  for k in 0..strip_blocks {
    block = myers.advance(steps[k], found[k], carry)
    proof grid.advances(costs, k, index, steps[k], found[k], carry, block)
    (steps[k], carry) = (block.vertical, block.carry())
  }
}

inline fn matches_of(entries: [u16], matches: [Bits], word: WordId) -> Bits {
  matches[entries[min(Int(word), entries.size - 1)]]
}

inline fn overlap(first: Bits, second: Bits) -> Bool {
  claim result or every k in 0..strip_blocks { first[k] & second[k] == 0 }

  var common: u64 = 0
  for k in 0..strip_blocks { common |= first[k] & second[k] }
  common != 0
}

pub fn Thin.distance(self) -> Int {
  claim result == levenshtein.distance(@base, @witness)

  spec costs = grid.whole(@witness, @base)
  var cost = @base.size
  for k, steps in @rows[@rows.size - 1].steps {
    invariant cost == costs.cost(min(64 * k, @witness.size), @base.size)

    spec count = (@witness.size - 64 * k).clamp(0, 64)
    proof band.places_are_low_bits(@columns, @witness.size, k)
    proof grid.adds_up(costs, steps, k, @base.size, count)
    cost += (steps.plus & @columns[k]).count_ones() - (steps.minus & @columns[k]).count_ones()
  }

  proof grid.whole_is_the_table(@witness, @base, @witness.size, @base.size)
  proof levenshtein.is_symmetric(@base, @witness, @base.size, @witness.size)
  cost
}

// The last row up to this one that may be anything but the one above it plus 1.
pub fn Thin.last_change(self, row: Int) -> Size { @kept_row(row).index }

fn Thin.kept_row(self, row: Int) -> Row {
  @rows[@rows.partition_point(kept => kept.index <= row) - 1]
}

// The 64 cells of a row that include this column. Rows and columns count from 1.
pub fn Thin.block(self, row: Int, column: Int) -> Block {
  (above, found) = (@kept_row(row - 1).steps, matches_of(@entries, @matches, @base[row - 1]))
  var block = myers.advance(above[0], found[0], Deltas { plus: 1, minus: 0 })
  for k in 1..=(column - 1) / block_rows {
    block = myers.advance(above[k], found[k], block.carry())
  }

  Block { vertical: block.horizontal, horizontal: block.vertical, diagonal: block.diagonal }
}
