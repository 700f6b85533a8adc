// Why a thin table's rows are the slow table's, even where some are passed over.
part of thin

// Whether these are the steps along a row of the table, which is a column of the table on its side.
spec fn is_row(
  base: [WordId],
  witness: [WordId],
  steps: [Deltas; strip_blocks],
  index: Int,
) -> Bool {
  every k in 0..strip_blocks { grid.whole(witness, base).has_steps(steps[k], k, index) }
}

spec fn has_words(witness: [WordId], entries: [u16], matches: [Bits]) -> Bool {
  witness.size <= max_columns
    and entries.size > 0
    and (every word in witness { word < entries.size - 1 })
    and (every entry in entries { entry < matches.size })
    and band.have_matches(witness, 0, entries, matches, witness.size)
}

proof fn finds_matches(
  base: [WordId],
  witness: [WordId],
  entries: [u16],
  matches: [Bits],
  index: Int,
) {
  require has_words(witness, entries, matches), 0 <= index < base.size

  found = matches[entries[min(Int(base[index]), entries.size - 1)]]
  claim every k in 0..strip_blocks { grid.whole(witness, base).has_matches(found[k], k, index) }
}

proof fn row_is_passed_over(
  base: [WordId],
  witness: [WordId],
  steps: [Deltas; strip_blocks],
  index: Int,
  columns: Bits,
  found: Bits,
) {
  costs = grid.whole(witness, base)

  require 0 <= index < base.size,
    witness.size <= max_columns,
    is_row(base, witness, steps, index),
    band.are_places(columns, 0, witness.size)
  require every k in 0..strip_blocks {
    costs.has_matches(found[k], k, index)
      and steps[k].plus & columns[k] == 0
      and found[k] & (columns[k] & ~steps[k].minus) == 0
  }

  claim is_row(base, witness, steps, index + 1)

  prove every place in 0..witness.size {
    step = costs.cost(place + 1, index) - costs.cost(place, index)
    step == -1 or step == 0 and not costs.is_match(place, index)
  } by {
    k = place / 64
    prove band.is_set(columns, place)
      and costs.has_steps(steps[k], k, index)
      and costs.has_matches(found[k], k, index)
  }

  prove every place in 0..=witness.size {
    costs.cost(place, index + 1) == costs.cost(place, index) + 1
  }
}
