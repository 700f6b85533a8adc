import random
import ./full_table

fn random_words(edit rng: random.Rng, size: Int, vocabulary: Int) -> List<WordId> {
  List.filled_by(size, _ => u32(rng.below(vocabulary)))
}

// A base of up to four strips, and a copy with small slips and a few long gaps and additions. A
// small vocabulary gives many ties, and a large one few.
fn random_pair(seed: u32) -> (List<WordId>, List<WordId>) {
  var rng = random.new(seed)
  vocabulary = [2, 5, 40, 1000][rng.below(4)]
  base = random_words(edit rng, rng.below(1000), vocabulary)
  var witness = copy base
  for longest in [2, 300] {
    for _ in 0..rng.below(if longest == 2 { 120 } else { 4 }) {
      at = rng.between(0, witness.size)
      end = min(at + rng.below(2) * rng.between(1, longest), witness.size)
      added = random_words(edit rng, rng.below(2) * rng.between(1, longest), vocabulary)
      witness = witness[..at] + added + witness[end..]
    }
  }

  (base, witness)
}

fn distance(base: [WordId], witness: [WordId]) -> Int { align(base, witness).distance }

fn bounds(alignment: Alignment) -> List<(Int, Int, Int, Int)> {
  alignment.differences.map(at => (at.base.start, at.base.end, at.witness.start, at.witness.end))
}

// With two checkpoints, even a short text is traced through several levels of them.
fn expect_full_table_result(base: [WordId], witness: [WordId]) {
  alignment = align(base, witness)
  expect (alignment.distance, bounds(alignment)) == full_table.alignment(base, witness)
  expect align(base, witness, max_checkpoints: 2) == alignment

  // Each way of tracing is tried on all the tables that it can take.
  by_band = trace_band(base, witness, 2)
  if base.size <= block_rows { expect trace_block(base, witness) == by_band }
  if witness.size <= thin.max_columns { expect trace_thin(base, witness) == by_band }
}

test "kitten is three edits from sitting" {
  expect distance("kitten".bytes.map(c => u32(c)), "sitting".bytes.map(c => u32(c))) == 3
}

test "every pair of short texts agrees with the full table" {
  // The bits below each number's highest are a text of up to five words.
  texts = List.filled_by(63, n => {
    List.filled_by(u64(n + 1).bit_width() - 1, at => u32(((n + 1) >> at) & 1))
  })

  for base in texts {
    for witness in texts { expect_full_table_result(base, witness) }
  }
}

test "long texts with gaps and additions agree with the full table" (seed: u32) {
  (base, witness) = random_pair(seed)
  expect_full_table_result(base, witness)
}

test "a fragment of a tall base agrees with the full table" (seed: u32) {
  var rng = random.new(seed)
  vocabulary = [3, 40, 1000][rng.below(3)]
  base = random_words(edit rng, 1500, vocabulary)
  start = rng.below(1200)
  var witness = copy base[start..start + rng.between(1, 256)]
  for _ in 0..rng.below(20) {
    witness[rng.below(witness.size)] = u32(rng.below(vocabulary))
  }

  expect_full_table_result(base, witness)
}

test "leaving out a common start changes nothing" (seed: u32) {
  var rng = random.new(seed)
  for _ in 0..20 {
    vocabulary = rng.between(1, 3)
    lead = random_words(edit rng, rng.below(8), vocabulary)
    base = random_words(edit rng, rng.below(8), vocabulary)
    witness = random_words(edit rng, rng.below(8), vocabulary)
    alignment = align(base, witness, lead)
    at = lead.size
    found = bounds(alignment).map(((a, b, c, d)) => (at + a, at + b, at + c, at + d))
    expect (alignment.distance, found) == full_table.alignment(lead + base, lead + witness)
  }
}

test "unrelated texts agree with the full table, at the edges of blocks and strips" {
  var rng = random.new(1)
  for base_size in [0, 1, 63, 64, 65, 255, 256, 257, 512, 513] {
    for witness_size in [0, 1, 64, 65, 256, 257, 600] {
      base = random_words(edit rng, base_size, 6)
      expect_full_table_result(base, random_words(edit rng, witness_size, 6))
    }
  }
}

// The lengths are equal, so the first bands are narrow, and all that they hold is a worse path.
test "a skipped passage is found when an addition elsewhere hides it" {
  base = List.filled_by(900, at => u32(at))
  added = List.filled(200, u32(900))
  expect distance(base, base[..100] + base[300..] + added) == 400
  expect distance(base, added + base[..600] + base[800..]) == 400
}

test "the tightest band finds the distance, and a tighter one finds nothing" (seed: u32) {
  (base, witness) = random_pair(seed)
  corner = Cell { row: base.size, column: witness.size, cost: full_table.distance(base, witness) }
  var table = Table(base, witness)
  expect sweep(edit table, table.top_row(), corner, 2)?.end == corner
  expect sweep(edit table, table.top_row(), Cell { ..corner, cost: corner.cost - 1 }, 2) is none
}

test "a passage that's skipped or added is one difference, whatever words it has" (seed: u32) {
  var rng = random.new(seed)
  base = random_words(edit rng, 2000, rng.between(1, 20))
  start = rng.below(base.size)
  end = rng.between(start + 1, base.size)
  shorter = base[..start] + base[end..]
  expect align(base, shorter).differences.map(at => at.base.size()) == [end - start]
  expect align(shorter, base).differences.map(at => at.witness.size()) == [end - start]
}

test "a sweep of a long text keeps only a few rows, and little of each" {
  base = List.filled_by(20_000, at => u32(at))
  var table = Table(base, base)
  rows = widen(edit table, 8).checkpoints
  expect rows.size == 8
  expect rows.all(row => row.last_cell().column - row.first_column <= first_slack)
}
