// Turns the alignment of a copy's words into its variants.
import ./align { Difference }
import ./lexicon { WordId, not_in_base }

// The copy has `reading` for the base's words from `start` up to but not including `end`.
pub data Variant { start: Int, end: Int, reading: [Str] }

// The variants are in the order of the base.
pub data Collation { word_count: Int, distance: Int, variants: List<Variant> }

// The base's words, numbered once for all of the copies.
pub type Base { words: [Str], ids: List<WordId>, lexicon: Map<Str, WordId> }

pub fn Base.new(words: [Str]) -> Base {
  var lexicon = Map<Str, WordId>(), ids = List<WordId>()
  for word in words {
    next_id = u32(lexicon.size + 1)
    ids.push(lexicon.get_or_insert(word, next_id))
  }

  Base { words, ids, lexicon }
}

pub fn Base.collate(self, witness: [Str]) -> Collation {
  // This holds because it's checked below, and the aligner has no part in the proof.
  claim reproduces(@words, result.variants, witness)

  alignment = align.align(@ids, witness.map(word => @lexicon.get(word) else not_in_base))
  variants = join_long_gaps(alignment.differences).map(difference => Variant {
    start: difference.base.start,
    end: difference.base.end,
    reading: witness[difference.witness.start..difference.witness.end],
  })

  if not reproduces(@words, variants, witness) { panic("the variants don't reproduce the copy") }
  Collation { word_count: witness.size, distance: alignment.distance, variants }
}

// A gap is long if the base and the copy differ in length there by this many words.
const long_gap = 20

// If a scribe slipped just beside a passage that he skipped, it's often cheapest to pair the words
// around the slip with chance matches inside that passage. That breaks one gap into several, and
// has the copy vouch for lines that it lacks. So long gaps with few words between them are joined.
fn join_long_gaps(differences: [Difference]) -> List<Difference> {
  var joined = List<Difference>(), last_long: Int? = none
  for difference in differences {
    if (difference.base.size() - difference.witness.size()).abs() < long_gap {
      joined.push(difference)
    } else if last_long is some(at) and words_between(joined[at], difference) < long_gap {
      joined.truncate(at + 1)
      joined[at].base.end = difference.base.end
      joined[at].witness.end = difference.witness.end
    } else {
      last_long = joined.size
      joined.push(difference)
    }
  }

  joined
}

// In whichever text has fewer.
fn words_between(first: Difference, second: Difference) -> Int {
  min(second.base.start - first.base.end, second.witness.start - first.witness.end)
}

// Whether the variants are in order, and applying them to the base gives exactly the copy's words.
fn reproduces(base: [Str], variants: [Variant], witness: [Str]) -> Bool {
  var words = List<Str>(), done = 0
  for variant in variants {
    if not (done <= variant.start <= variant.end <= base.size) { return false }
    words.extend(base[done..variant.start])
    words.extend(variant.reading)
    done = variant.end
  }

  words.extend(base[done..])
  words == witness
}
