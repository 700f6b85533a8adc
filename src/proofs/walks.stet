// Why the variants of each settled slip and each window carry on from those before them.
part of walks

// Whether the variants reproduce all of the copy and swallow no run, and its words are counted.
pub spec fn Walk.has_listed(self, rough: Draft) -> Bool {
  reproduces(rough.base_words, @listed.variants.changes, rough.words)
    and @word_count == rough.words.size
    and swallow_nothing(rough.base_words, @listed.variants.changes)
}

// Whether the variants so far reproduce the copy up to the end of this slip.
spec fn Walk.has_passed(self, rough: Draft, index: Int) -> Bool {
  rough.slips.get(index) is some(slip)
    and 0 <= slip.column_end() <= rough.words.size
    and applied(rough.base_words, @listed.variants.changes, slip.end)
      == rough.words[..slip.column_end()]
    and @word_count == rough.base_words.size + slip.column_end() - slip.end
}

proof fn passes_run(walk: Walk, rough: Draft, index: Int) {
  require 0 < index < rough.slips.size, walk.has_passed(rough, index - 1)

  (before, slip) = (rough.slips[index - 1], rough.slips[index])
  claim applied(rough.base_words, walk.listed.variants.changes, slip.start)
    == rough.words[..slip.column()]
  claim walk.word_count == rough.base_words.size + slip.column() - slip.start

  prove draft.is_run(rough.base_words, rough.words, before, slip)
}

spec fn ids_of(base: Manuscript, witness: [List<u8>]) -> [WordId] {
  witness.map(word => base.lexicon.id_of(word))
}

spec fn is_route_of(base: Manuscript, rough: Draft, route: Route) -> Bool {
  route.base == base.ids
    and route.spans(rough.slips)
    and route.witness.size == rough.words.size
    and every column in 0..rough.words.size {
      route.witness[column] == base.lexicon.id_of(rough.words[column])
    }
}

proof fn ids_match_as_words_do(base: Manuscript, row: Int, word: [u8]) {
  require 0 <= row < base.ids.size
  claim (base.ids[row] == base.lexicon.id_of(word)) == (base.words[row] == word)
}

proof fn route_spans_draft(base: Manuscript, rough: Draft, route: Route) {
  require rough.base_words == base.words,
    route.base == base.ids,
    route.witness == ids_of(base, rough.words)
  claim is_route_of(base, rough, route)
  claim route.cost(base.words.size, rough.words.size)
    == levenshtein.distance(base.words, rough.words)

  levenshtein.cells_agree(
    base.ids, route.witness, base.words, rough.words, base.words.size, rough.words.size,
  )
  prove every k in 1..rough.slips.size {
    draft.is_run(route.base, route.witness, rough.slips[k - 1], rough.slips[k])
  } by {
    (before, after) = (rough.slips[k - 1], rough.slips[k])
    prove draft.is_run(base.words, rough.words, before, after)
  }
}

proof fn settled_slip_is_cheapest(base: Manuscript, rough: Draft, route: Route, index: Int) {
  require is_route_of(base, rough, route),
    rough.base_words == base.words,
    0 < index < rough.slips.size,
    rough.slips[index].is_settled

  slip = rough.slips[index]
  claim levenshtein.distance(
    route.base[slip.start..slip.end],
    route.witness[slip.column()..slip.column_end()],
  ) == routes.cost_of(slip)

  (lemma, reading) =
    (route.base[slip.start..slip.end], route.witness[slip.column()..slip.column_end()])
  prove draft.is_slip(base.words, rough.words, rough.text, rough.slips[index - 1].text_end, slip)
  prove every k in 0..min(lemma.size, reading.size) { lemma[k] != reading[k] } by {
    ids_match_as_words_do(base, slip.start + k, rough.words[slip.column() + k])
  }

  unfold levenshtein.cell(lemma, reading, lemma.size, reading.size) 4
}
