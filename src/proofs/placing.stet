// Why counting the words that each variant adds or leaves out finds its reading in the copy.
part of placing

spec fn surplus_at(corner: Corner) -> Int { corner.column - corner.row }

// Whether each difference has its variant's base words, and as many of the copy's as its reading,
// and starts on the diagonal where the last one ended.
pub spec fn are_placed(changes: [Change], differences: [Difference]) -> Bool {
  differences.size == changes.size and every k in 0..changes.size {
    differences[k].base.start == changes[k].start
      and differences[k].base.end == changes[k].end
      and differences[k].witness.end - differences[k].witness.start
        == words_in(changes[k].reading).size
      and surplus_at(differences[k].first(0)) == surplus_at(resumes(0, differences, k))
  }
}

// Whether the copy has this variant's reading in this place.
pub spec fn is_reading_at(witness: [List<u8>], change: Change, place: Span) -> Bool {
  0 <= place.start <= place.end <= witness.size
    and witness[place.start..place.end] == words_in(change.reading)
}

// Whether the texts have the same words between two corners.
pub spec fn words_agree(base: [List<u8>], witness: [List<u8>], start: Corner, end: Corner) -> Bool {
  0 <= start.row <= end.row <= base.size
    and 0 <= start.column <= end.column <= witness.size
    and base[start.row..end.row] == witness[start.column..end.column]
}

// If the variants reproduce the copy as far as this corner, each reading is where it was placed,
// and the texts agree everywhere else.
pub proof fn finds_readings(
  base: [List<u8>],
  witness: [List<u8>],
  changes: [Change],
  differences: [Difference],
  end: Corner,
) {
  require are_placed(changes, differences), 0 <= end.column <= witness.size
  require applied(base, changes, end.row) == witness[..end.column]
  decreases changes.size
  claim every k in 0..changes.size { is_reading_at(witness, changes[k], differences[k].witness) }
  claim every k in 0..changes.size {
    words_agree(base, witness, resumes(0, differences, k), differences[k].first(0))
  }

  claim words_agree(base, witness, resumes(0, differences, changes.size), end)

  if changes.last() is some(change) {
    count = changes.size - 1
    before = applied(base, changes[..count], change.start) else []
    finds_readings(base, witness, changes[..count], differences[..count], Corner {
      row: change.start,
      column: before.size,
    })
  }
}
