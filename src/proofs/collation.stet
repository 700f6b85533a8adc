// Why the variants of each settled slip and each window carry on from those before them.
part of collation

// Whether the variants so far reproduce the copy up to the end of this slip.
spec fn Collation.has_passed(self, rough: Draft, index: Int) -> Bool {
  rough.slips.get(index) is some(slip)
    and 0 <= slip.column_end() <= rough.words.size
    and applied(rough.base_words, @variants.changes, slip.end) == rough.words[..slip.column_end()]
    and @word_count == rough.base_words.size + slip.column_end() - slip.end
}

proof fn passes_run(found: Collation, rough: Draft, index: Int) {
  require 0 < index < rough.slips.size, found.has_passed(rough, index - 1)

  (before, slip) = (rough.slips[index - 1], rough.slips[index])
  claim applied(rough.base_words, found.variants.changes, slip.start)
    == rough.words[..slip.column()]
  claim found.word_count == rough.base_words.size + slip.column() - slip.start

  prove draft.is_run(rough.base_words, rough.words, before, slip)
}

proof fn drops_last_space(text: [u8], start: Int, end: Int, reading: [u8]) {
  require is_tidy(text, start, end), reading == text[start..max(end - 1, start)]
  claim is_neat(reading) and words_in(reading) == words_in(text[start..end])

  if start < end { words.skips_spaces(text, start, end - 1, end) }
}

// Whether the variants reproduce the copy as far as this corner of the window's table. The earlier
// ones were there before the window, and the copy has the base's words from their end to its start.
spec fn has_crossed(
  base: Manuscript,
  window: Window,
  earlier: [Change],
  changes: [Change],
  here: Corner,
) -> Bool {
  resumed = earlier.last()?.end else 0
  0 <= resumed <= here.column <= window.led_words(base).size
    and resumed <= window.start
    and applied(base.words, earlier, resumed) is some(before)
    and applied(base.words, changes, here.row)
      == before + window.led_words(base)[resumed..here.column]
}

proof fn enters_window(
  base: Manuscript,
  window: Window,
  text: [u8],
  earlier: [Change],
  here: Corner,
) {
  require window.is_loaded(base, text), applied(base.words, earlier, window.start) is not none
  require here.row == here.column == (earlier.last()?.end else 0)
  claim has_crossed(base, window, earlier, earlier, here)
}

proof fn runs_have_no_strangers(
  base: Manuscript,
  window: Window,
  text: [u8],
  start: Corner,
  end: Corner,
) {
  require window.is_loaded(base, text),
    agree(base.ids[..window.end], window.led_ids(base), start, end)
  claim window.strangers_before(end.column - window.start)
    == window.strangers_before(start.column - window.start)

  prove every k in start.column - window.start..end.column - window.start {
    window.ids.get(k) != not_in_base
  }
}

proof fn crosses_run(
  base: Manuscript,
  window: Window,
  text: [u8],
  earlier: [Change],
  changes: [Change],
  start: Corner,
  end: Corner,
) {
  require window.is_loaded(base, text), has_crossed(base, window, earlier, changes, start)
  require agree(base.ids[..window.end], window.led_ids(base), start, end)
  claim has_crossed(base, window, earlier, changes, end)
}

// Equal words have equal ids, so a run of words would be a run of ids.
proof fn swallows_no_words(
  base: Manuscript,
  window: Window,
  text: [u8],
  first: Corner,
  last: Corner,
) {
  require window.is_loaded(base, text)
  require long_gaps.has_no_run_to_split(base.ids[..window.end], window.led_ids(base), first, last)

  (lemma, reading) =
    (base.words[first.row..last.row], window.led_words(base)[first.column..last.column])
  claim not swallows_run(lemma, reading)

  (lemma_ids, reading_ids) =
    (base.ids[..window.end][first.row..last.row], window.led_ids(base)[first.column..last.column])

  prove every row in 0..lemma.size - 7 {
    every column in 0..reading.size - 7 {
      if lemma[row..row + 8] == reading[column..column + 8] {
        runs.is_run(lemma_ids, reading_ids, row, column, 8)
      }
    }
  }
}

proof fn leaves_window(base: Manuscript, window: Window, earlier: [Change], changes: [Change]) {
  require 0 <= window.start <= base.words.size
  require has_crossed(base, window, earlier, changes, Corner {
    row: window.end,
    column: window.start + window.words.size,
  })

  claim applied(base.words, earlier, window.start) is some(before)
    and applied(base.words, changes, window.end) == before + window.words
}

spec fn ids_of(base: Manuscript, witness: [List<u8>]) -> [WordId] {
  witness.map(word => base.lexicon.id_of(word))
}

spec fn is_route_of(base: Manuscript, rough: Draft, route: Route) -> Bool {
  route.base == base.ids
    and route.spans(rough.slips)
    and route.witness.size == rough.words.size
    and every column in 0..rough.words.size {
      route.witness[column] == base.lexicon.id_of(rough.words[column])
    }
}

proof fn ids_match_as_words_do(base: Manuscript, row: Int, word: [u8]) {
  require 0 <= row < base.ids.size
  claim (base.ids[row] == base.lexicon.id_of(word)) == (base.words[row] == word)
}

proof fn route_spans_draft(base: Manuscript, rough: Draft, route: Route) {
  require rough.base_words == base.words,
    route.base == base.ids,
    route.witness == ids_of(base, rough.words)
  claim is_route_of(base, rough, route)
  claim route.cost(base.words.size, rough.words.size)
    == levenshtein.distance(base.words, rough.words)

  levenshtein.cells_agree(
    base.ids, route.witness, base.words, rough.words, base.words.size, rough.words.size,
  )
  prove every k in 1..rough.slips.size {
    draft.is_run(route.base, route.witness, rough.slips[k - 1], rough.slips[k])
  } by {
    (before, after) = (rough.slips[k - 1], rough.slips[k])
    prove draft.is_run(base.words, rough.words, before, after)
  }
}

proof fn settled_slip_is_cheapest(base: Manuscript, rough: Draft, route: Route, index: Int) {
  require is_route_of(base, rough, route),
    rough.base_words == base.words,
    0 < index < rough.slips.size,
    rough.slips[index].is_settled

  slip = rough.slips[index]
  claim levenshtein.distance(
    route.base[slip.start..slip.end],
    route.witness[slip.column()..slip.column_end()],
  ) == routes.cost_of(slip)

  (lemma, reading) =
    (route.base[slip.start..slip.end], route.witness[slip.column()..slip.column_end()])
  prove draft.is_slip(base.words, rough.words, rough.text, rough.slips[index - 1].text_end, slip)
  prove every k in 0..min(lemma.size, reading.size) { lemma[k] != reading[k] } by {
    ids_match_as_words_do(base, slip.start + k, rough.words[slip.column() + k])
  }

  unfold levenshtein.cell(lemma, reading, lemma.size, reading.size) 4
}

spec fn are_ids_of(base: Manuscript, witness: [List<u8>], ids: [WordId]) -> Bool {
  ids.size == witness.size and every k in 0..ids.size { ids[k] == base.lexicon.id_of(witness[k]) }
}

// Variants that reproduce the copy are an alignment of its ids.
proof fn variants_align(
  base: Manuscript,
  witness: [List<u8>],
  ids: [WordId],
  changes: [Change],
  differences: [Difference],
) {
  require are_ids_of(base, witness, ids), placing.are_placed(changes, differences)
  require applying.reproduces(base.words, changes, witness), swallow_nothing(base.words, changes)
  claim is_revised(base.ids, ids, 0, differences)

  end = Corner { row: base.words.size, column: witness.size }
  placing.finds_readings(base.words, witness, changes, differences, end)
  ids_agree(base, witness, ids, resumes(0, differences, changes.size), end)
  prove every k in 0..changes.size {
    agree(base.ids, ids, resumes(0, differences, k), differences[k].first(0))
      and long_gaps.has_no_run_to_split(
        base.ids,
        ids,
        differences[k].first(0),
        differences[k].last(0),
      )
  } by {
    ids_agree(base, witness, ids, resumes(0, differences, k), differences[k].first(0))
    ids_have_no_run(base, witness, ids, differences[k].first(0), differences[k].last(0))
  }
}

proof fn ids_agree(
  base: Manuscript,
  witness: [List<u8>],
  ids: [WordId],
  start: Corner,
  end: Corner,
) {
  require are_ids_of(base, witness, ids), placing.words_agree(base.words, witness, start, end)
  claim agree(base.ids, ids, start, end)
}

spec fn is_stretch(base: Manuscript, witness: [List<u8>], first: Corner, last: Corner) -> Bool {
  0 <= first.row <= last.row <= base.words.size and 0 <= first.column <= last.column <= witness.size
}

proof fn ids_have_no_run(
  base: Manuscript,
  witness: [List<u8>],
  ids: [WordId],
  first: Corner,
  last: Corner,
) {
  require are_ids_of(base, witness, ids), is_stretch(base, witness, first, last)

  (lemma, reading) = (base.words[first.row..last.row], witness[first.column..last.column])

  require not swallows_run(lemma, reading)

  claim long_gaps.has_no_run_to_split(base.ids, ids, first, last)

  (lemma_ids, reading_ids) = (base.ids[first.row..last.row], ids[first.column..last.column])
  prove every row in 0..lemma.size - 7 {
    every column in 0..reading.size - 7 {
      if runs.is_run(lemma_ids, reading_ids, row, column, 8) {
        lemma[row..row + 8] == reading[column..column + 8]
      }
    }
  }
}
