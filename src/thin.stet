// Works down a table that's only a strip wide, however tall it is, as where a copy skips a passage.
//
// Here the bits run along a row, so Myers's step sees the table on its side. After the first few
// rows, nearly every one is just the row above plus 1. Those are passed over, and aren't kept.
import ./band { strip_blocks, strip_rows }
import ./lexicon { WordId }
import ./myers { Block, Deltas, block_rows }

pub const max_columns = strip_rows

type Bits = [u64; strip_blocks]

// Each cell of row `index` minus the one to its left.
data Row { index: Size, steps: [Deltas; strip_blocks] }

pub type Thin {
  base: [WordId],
  // for each word of the copy, the columns that have it. Entry 0 is for others
  matches: List<Bits>,
  entries: List<u16>,  // each word's entry in `matches`. The last stands for all higher ids
  rows: List<Row>,     // the top row, and those that aren't the one above plus 1
  columns: Bits,       // those that the copy has
}

pub simd fn Thin.new(base: [WordId], witness: [WordId]) -> Thin {
  from base
  require witness.size <= max_columns

  var entries = List.filled(Int(witness.max() else 0) + 2, u16(0))
  var matches = List.filled(witness.size + 1, [u64(0); strip_blocks])
  var columns = [u64(0); strip_blocks]
  for column, word in witness { entries[word] = u16(column + 1) }
  for column, word in witness {
    bit = u64(1) << (column % block_rows)
    matches[entries[word]][column / block_rows] |= bit
    columns[column / block_rows] |= bit
  }

  var steps = [Deltas { plus: ~u64(0), minus: 0 }; strip_blocks]
  var table = Thin { base, matches, entries, rows: [Row { index: 0, steps }], columns }
  var index = 0
  while index < base.size {
    found = table.matches_of(base[index])
    var carry = Deltas { plus: 1, minus: 0 }, rising: u64 = 0, level = copy columns
    for k in 0..strip_blocks {
      block = myers.advance(steps[k], found[k], carry)
      (steps[k], carry) = (block.vertical, block.carry())
      rising |= steps[k].plus & columns[k]
      level[k] &= ~steps[k].minus
    }

    index += 1
    table.rows.push(Row { index, steps })

    // If no step rises, only a match in a level column can make a cell cheaper than from above.
    if rising == 0 {
      while index < base.size and not overlap(table.matches_of(base[index]), level) { index += 1 }
    }
  }

  table
}

inline fn Thin.matches_of(self, word: WordId) -> Bits {
  @matches[@entries[min(Int(word), @entries.size - 1)]]
}

inline fn overlap(first: Bits, second: Bits) -> Bool {
  var common: u64 = 0
  for k in 0..strip_blocks { common |= first[k] & second[k] }
  common != 0
}

pub fn Thin.distance(self) -> Int {
  var cost = @base.size
  for k, steps in @rows[@rows.size - 1].steps {
    cost += (steps.plus & @columns[k]).count_ones() - (steps.minus & @columns[k]).count_ones()
  }

  cost
}

// The last row up to this one that may be anything but the one above it plus 1.
pub fn Thin.last_change(self, row: Int) -> Size { @kept_row(row).index }

fn Thin.kept_row(self, row: Int) -> Row {
  @rows[@rows.partition_point(kept => kept.index <= row) - 1]
}

// The 64 cells of a row that include this column. Rows and columns count from 1.
pub fn Thin.block(self, row: Int, column: Int) -> Block {
  (above, found) = (@kept_row(row - 1).steps, @matches_of(@base[row - 1]))
  var block = myers.advance(above[0], found[0], Deltas { plus: 1, minus: 0 })
  for k in 1..=(column - 1) / block_rows {
    block = myers.advance(above[k], found[k], block.carry())
  }

  Block { vertical: block.horizontal, horizontal: block.vertical, diagonal: block.diagonal }
}
