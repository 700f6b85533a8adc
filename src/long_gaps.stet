// Revises a cheapest alignment where it has long gaps. That pairs words with chance matches inside
// them, so the gaps are joined, and then split around the runs where the copy really agrees.
import ./align { Difference, Span, are_in_step, is_alignment, resumes }
import ./lexicon { WordId }
import ./runs

// A gap is long if the base and the copy differ in length there by this many words.
pub const long_gap = 20

// A long gap is split around a run of at least this many words that both texts have.
const min_run = 8

// Takes the differences that `align.align` found for these texts and their lead.
pub fn revise(
  base: [WordId],
  witness: [WordId],
  lead: [WordId],
  differences: [Difference],
) -> List<Difference> {
  var revised = List<Difference>()
  for difference in join(differences) {
    if is_long(difference)
        and split(words(lead, base, difference.base), words(lead, witness, difference.witness))
          is some(parts) {
      add_parts(edit revised, difference, parts)
    } else {
      revised.push(difference)
    }
  }

  revised
}

fn words(lead: [WordId], text: [WordId], span: Span) -> List<WordId> {
  List.filled_by(span.size(), at => align.word_at(lead, text, span.start + at))
}

// The parts' places are counted from the start of the whole.
fn add_parts(edit differences: List<Difference>, whole: Difference, parts: [Difference]) {
  for part in parts {
    differences.push(part.shifted(whole.base.start, whole.witness.start))
  }
}

// Returns the differences that take the place of a variant with these words, or none if it stays
// whole.
fn split(lemma: [WordId], reading: [WordId]) -> List<Difference>? {
  var parts = List<Difference>()
  for side in try sides_of_longest_runs(lemma, reading) {
    base = lemma[side.base.start..side.base.end]
    witness = reading[side.witness.start..side.witness.end]
    add_parts(edit parts, side, split(base, witness) else collate_afresh(base, witness))
  }

  parts
}

fn collate_afresh(base: [WordId], witness: [WordId]) -> List<Difference> {
  revise(base, witness, [], align.align(base, witness).differences)
}

// Cuts a long gap at its longest run, and then each side that's a long gap and has a run of the
// same size. A copy that's made of excerpts may have thousands, which share one search in this way.
// Returns none if the gap isn't long, or its runs are too short.
fn sides_of_longest_runs(lemma: [WordId], reading: [WordId]) -> List<Difference>? {
  whole = Difference {
    base: Span { start: 0, end: lemma.size },
    witness: Span { start: 0, end: reading.size },
  }

  if not is_long(whole) { return none }

  longest = try runs.longest(lemma, reading, min_run)
  var sides: List<Difference> = [whole], done = 0
  while done < sides.size {
    if is_long(sides[done]) and longest.sides(sides[done]) is some((before, after)) {
      sides[done] = before
      sides.insert(done + 1, after)
    } else {
      done += 1
    }
  }

  sides
}

// If a scribe slipped just beside a passage that he skipped, it's often cheapest to pair the words
// around the slip with chance matches inside that passage. That breaks one gap into several, and
// has the copy vouch for lines that it lacks. So long gaps with few words between them are joined.
fn join(differences: [Difference]) -> List<Difference> {
  claim every texts: align.Texts {
    align.Texts { base, witness, origin } = texts
    if is_alignment(base, witness, origin, differences) {
      is_alignment(base, witness, origin, result)
    }
  }

  var joined = List<Difference>(), last_long: Int? = none
  for done, difference in differences {
    invariant every texts: align.Texts {
      resumes(texts.origin, joined, joined.size) == resumes(texts.origin, differences, done)
    }

    invariant every texts: align.Texts {
      align.Texts { base, witness, origin } = texts
      if are_in_step(base, witness, origin, differences) {
        are_in_step(base, witness, origin, joined) and every earlier in joined {
          earlier.first(origin).row <= resumes(origin, differences, done).row
            and earlier.first(origin).column <= resumes(origin, differences, done).column
        }
      }
    }

    if not is_long(difference) {
      joined.push(difference)
    } else if last_long is some(at) and are_close(joined[at], difference) {
      joined.truncate(at + 1)
      joined[at].base.end = difference.base.end
      joined[at].witness.end = difference.witness.end
    } else {
      last_long = joined.size
      joined.push(difference)
    }
  }

  joined
}

pub fn is_long(difference: Difference) -> Bool {
  (difference.base.size() - difference.witness.size()).abs() >= long_gap
}

// The words between them are counted in whichever text has fewer.
pub fn are_close(first: Difference, second: Difference) -> Bool {
  min(second.base.start - first.base.end, second.witness.start - first.witness.end) < long_gap
}
