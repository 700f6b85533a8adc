// What the proofs mean by applying a copy's variants, and by a gap that swallows a run. It shares
// no code with the program.
import ../variants { Change }
import ./words { words_in }

// Whether applying the variants to the base gives exactly the copy's words.
pub spec fn reproduces(base: [List<u8>], changes: [Change], witness: [List<u8>]) -> Bool {
  applied(base, changes, base.size) == witness
}

// The base up to `end`, with each variant's reading in place of its own words. It's none if the
// variants are out of order or out of range.
pub spec fn applied(base: [List<u8>], changes: [Change], end: Int) -> [List<u8>]? {
  last = changes.last() else return if 0 <= end <= base.size { base[..end] } else { none }
  if not (0 <= last.start <= last.end <= end <= base.size) { return none }

  before = try applied(base, changes[..changes.size - 1], last.start)
  before + words_in(last.reading) + base[last.end..end]
}

pub spec fn swallow_nothing(base: [List<u8>], changes: [Change]) -> Bool {
  opaque

  every change in changes {
    0 <= change.start <= change.end <= base.size
      and not swallows_run(base[change.start..change.end], words_in(change.reading))
  }
}

// Whether a variant is a long gap that has 8 words in a row in both its base words and its reading.
pub spec fn swallows_run(lemma: [List<u8>], reading: [List<u8>]) -> Bool {
  opaque

  (lemma.size - reading.size).abs() >= 20 and any row in 0..lemma.size - 7 {
    any column in 0..reading.size - 7 { lemma[row..row + 8] == reading[column..column + 8] }
  }
}
