// Turns the alignment of a copy's words into its variants.
import ./align
import ./band { WordId }

// The copy has `reading` for the base's words from `start` up to but not including `end`.
pub data Variant { start: Int, end: Int, reading: [Str] }

// The variants are in the order of the base.
pub data Collation { word_count: Int, distance: Int, variants: List<Variant> }

// The base's words, numbered once for all of the copies.
pub type Base { words: [Str], ids: List<WordId>, lexicon: Map<Str, WordId> }

// A copy's words are never compared with each other, so all that the base lacks can share an id.
const not_in_base: WordId = 0

pub fn Base.new(words: [Str]) -> Base {
  var lexicon = Map<Str, WordId>(), ids = List<WordId>()
  for word in words {
    next_id = u32(lexicon.size + 1)
    ids.push(lexicon.get_or_insert(word, next_id))
  }

  Base { words, ids, lexicon }
}

pub fn Base.collate(self, witness: [Str]) -> Collation {
  // This holds because it's checked below, and the aligner has no part in the proof.
  claim reproduces(@words, result.variants, witness)

  alignment = align.align(@ids, witness.map(word => @lexicon.get(word) else not_in_base))
  variants = alignment.differences.map(difference => Variant {
    start: difference.base.start,
    end: difference.base.end,
    reading: witness[difference.witness.start..difference.witness.end],
  })

  if not reproduces(@words, variants, witness) { panic("the variants don't reproduce the copy") }
  Collation { word_count: witness.size, distance: alignment.distance, variants }
}

// Whether the variants are in order, and applying them to the base gives exactly the copy's words.
fn reproduces(base: [Str], variants: [Variant], witness: [Str]) -> Bool {
  var words = List<Str>(), done = 0
  for variant in variants {
    if not (done <= variant.start <= variant.end <= base.size) { return false }
    words.extend(base[done..variant.start])
    words.extend(variant.reading)
    done = variant.end
  }

  words.extend(base[done..])
  words == witness
}
