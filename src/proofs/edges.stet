// Why a copy's listed variants are an alignment of its ids, which swallows no run.
part of edges

spec fn are_ids_of(base: Manuscript, witness: [List<u8>], ids: [WordId]) -> Bool {
  ids.size == witness.size and every k in 0..ids.size { ids[k] == base.lexicon.id_of(witness[k]) }
}

// Variants that reproduce the copy are an alignment of its ids.
proof fn variants_align(
  base: Manuscript,
  witness: [List<u8>],
  ids: [WordId],
  changes: [Change],
  differences: [Difference],
) {
  require are_ids_of(base, witness, ids), placing.are_placed(changes, differences)
  require reproduces(base.words, changes, witness), swallow_nothing(base.words, changes)
  claim is_revised(base.ids, ids, 0, differences)

  end = Corner { row: base.words.size, column: witness.size }
  placing.finds_readings(base.words, witness, changes, differences, end)
  prove every k in 0..changes.size {
    agree(base.ids, ids, resumes(0, differences, k), differences[k].first(0))
      and long_gaps.has_no_run_to_split(
        base.ids,
        ids,
        differences[k].first(0),
        differences[k].last(0),
      )
  } by {
    ids_have_no_run(base, witness, ids, differences[k].first(0), differences[k].last(0))
  }
}

spec fn is_stretch(base: Manuscript, witness: [List<u8>], first: Corner, last: Corner) -> Bool {
  0 <= first.row <= last.row <= base.words.size and 0 <= first.column <= last.column <= witness.size
}

proof fn ids_have_no_run(
  base: Manuscript,
  witness: [List<u8>],
  ids: [WordId],
  first: Corner,
  last: Corner,
) {
  require are_ids_of(base, witness, ids), is_stretch(base, witness, first, last)

  (lemma, reading) = (base.words[first.row..last.row], witness[first.column..last.column])

  require not swallows_run(lemma, reading)

  claim long_gaps.has_no_run_to_split(base.ids, ids, first, last)

  (lemma_ids, reading_ids) = (base.ids[first.row..last.row], ids[first.column..last.column])
  prove every row in 0..lemma.size - 7 {
    every column in 0..reading.size - 7 {
      if runs.is_run(lemma_ids, reading_ids, row, column, 8) {
        lemma[row..row + 8] == reading[column..column + 8]
      }
    }
  }
}
