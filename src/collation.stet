// Turns the draft of a copy into its collation: its distance from the base, and its variants.
import ./draft { Draft }
import ./edges
import ./listing { are_apart, is_neat }
import ./manuscript { Manuscript }
import ./variants { Variants }
import ./walks
import ./proofs/applying
import ./proofs/levenshtein
import ./proofs/words

pub type Collation {
  pub readonly word_count: Int,
  pub readonly distance: Int,
  pub readonly variants: Variants,
}
  // The variants are in the order of the base, with at least one word between each and the next.
  claim are_apart(@variants.changes)
  claim every change in @variants.changes { is_neat(change.reading) }

// Whether its distance is the slow, full table's, and its variants reproduce the copy and swallow
// no run of the base.
pub spec fn Collation.is_of(self, base: [List<u8>], witness: [List<u8>]) -> Bool {
  @distance == levenshtein.distance(base, witness)
    and applying.reproduces(base, @variants.changes, witness)
    and @word_count == witness.size
    and applying.swallow_nothing(base, @variants.changes)
}

// A copy that differs from the base never passes for one that agrees with it.
pub proof fn no_difference_is_hidden(found: Collation, base: [List<u8>], witness: [List<u8>]) {
  require found.is_of(base, witness), witness != base
  claim found.distance > 0 and found.variants.count > 0

  levenshtein.only_equal_texts_are_free(base, witness, base.size, witness.size)
}

pub fn of_text(base: Manuscript, text: Str) -> Collation {
  claim result.is_of(base.words, words.words_of(text.bytes))

  collate(base, draft.of_bytes(base, text) else panic("a Str is UTF-8"))
}

pub fn collate(base: Manuscript, rough: Draft) -> Collation {
  require not base.text.is_empty()
  proved require rough.base_words == base.words
  claim result.is_of(base.words, rough.words)

  var walk = walks.through(base, rough)
  if edges.may_move(
    walk.revised_gaps(),
    walk.listed.variants.count,
    base.ids.size,
    walk.word_count,
  ) {
    walk.listed = edges.relist(base, rough, walk.listed.variants)
  }

  Collation {
    word_count: walk.word_count,
    distance: walk.distance,
    variants: (take walk.listed).finish(),
  }
}
