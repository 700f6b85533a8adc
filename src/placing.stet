// Finds each variant's words in its copy, since a variant only has its place in the base.
part proofs/placing

import ./align { Corner, Difference, Span, resumes }
import ./variants { Change, Variants }
import ./proofs/applying { applied }
import ./proofs/words { words_in }

// Where each variant is in the base and in the copy.
pub fn differences_of(all: Variants) -> List<Difference> {
  claim are_placed(all.changes, result)

  var differences = List<Difference>()
  var surplus = 0  // how many more words the copy has had than the base
  for done, variant in all.list() {
    invariant surplus == surplus_at(resumes(0, differences, done))

    size = variant.word_count()
    column = variant.start + surplus
    differences.push(Difference {
      base: Span { start: variant.start, end: variant.end },
      witness: Span { start: column, end: column + size },
    })

    surplus += size - (variant.end - variant.start)
  }

  differences
}
