// Revises a cheapest alignment where it has long gaps. That pairs words with chance matches inside
// them, so the gaps are joined, and then split around the runs where the copy really agrees.
part proofs/long_gaps

import ./align { Corner, Difference, Span, agree, are_in_step, is_alignment, resumes }
import ./lexicon { WordId }
import ./runs { have_no_run }

// A gap is long if the base and the copy differ in length there by this many words.
const long_gap = 20

// A long gap is split around a run of at least this many words that both texts have.
const min_run = 8

// Takes the differences that `align.align` found for these texts and their lead.
pub fn revise(
  base: [WordId],
  witness: [WordId],
  lead: [WordId],
  differences: [Difference],
) -> List<Difference> {
  spec texts = align.led(base, witness, lead)
  proved require is_alignment(texts.base, texts.witness, texts.origin, differences)
  claim is_revised(texts.base, texts.witness, texts.origin, result)

  joined = join(differences)
  var revised = List<Difference>()
  for done, difference in joined {
    invariant is_revised_to(
      texts.base,
      texts.witness,
      texts.origin,
      revised,
      resumes(texts.origin, joined, done),
    )

    add_split(edit revised, base, witness, lead, difference)
  }

  revised
}

// Adds the difference, or its parts if it's a long gap with a run.
pub inline fn add_split(
  edit revised: List<Difference>,
  base: [WordId],
  witness: [WordId],
  lead: [WordId],
  difference: Difference,
) {
  spec texts = align.led(base, witness, lead)
  spec here = resumes(texts.origin, old revised, (old revised).size)
  proved require is_revised_to(texts.base, texts.witness, texts.origin, revised, here)
  proved require is_next(texts.base, texts.witness, texts.origin, here, difference)
  claim is_revised_to(
    texts.base,
    texts.witness,
    texts.origin,
    revised,
    difference.last(texts.origin),
  )

  if is_long(difference)
      and split(ids_in(lead, base, difference.base), ids_in(lead, witness, difference.witness))
        is some(parts) {
    add_parts(edit revised, difference, parts)
  } else {
    revised.push(difference)
  }
}

// The words of a span of `text`. One that starts below 0 begins in the `lead` that comes before it.
pub fn ids_in(lead: [WordId], text: [WordId], span: Span) -> List<WordId> {
  proved require -lead.size <= span.start <= span.end <= text.size
  claim result == (lead + text)[lead.size + span.start..lead.size + span.end]

  List.filled_by(span.size(), at => align.word_at(lead, text, span.start + at))
}

// The parts' places are counted from the start of the whole.
fn add_parts(edit differences: List<Difference>, whole: Difference, parts: [Difference]) {
  claim differences.size == (old differences).size + parts.size
  claim every k in 0..(old differences).size { differences[k] == (old differences)[k] }
  claim every k in 0..parts.size {
    is_moved(parts[k], whole, differences[(old differences).size + k])
  }

  for part in parts {
    differences.push(part.shifted(whole.base.start, whole.witness.start))
  }
}

// Returns the differences that take the place of a variant with these words, or none if it stays
// whole.
fn split(lemma: [WordId], reading: [WordId]) -> List<Difference>? {
  claim if result is some(found) {
    is_revised(lemma, reading, 0, found)
  } else {
    may_stay_whole(lemma, reading)
  }

  sides = try sides_of_longest_runs(lemma, reading)
  var parts = List<Difference>()
  for done, side in sides {
    // The parts so far align the texts up to the end of the last side, and swallow no run.
    invariant is_revised_to(lemma, reading, 0, parts, resumes(0, sides, done))

    base = lemma[side.base.start..side.base.end]
    witness = reading[side.witness.start..side.witness.end]
    found = split(base, witness) else collate_afresh(base, witness)
    spec before = parts
    add_parts(edit parts, side, found)
    proof parts_fit(lemma, reading, 0, before, resumes(0, sides, done), side, found, parts)
  }

  parts
}

fn collate_afresh(base: [WordId], witness: [WordId]) -> List<Difference> {
  claim is_revised(base, witness, 0, result)

  revise(base, witness, [], align.align(base, witness).differences)
}

// Cuts a long gap at its longest run, and then each side that's a long gap and has a run of the
// same size. A copy that's made of excerpts may have thousands, which share one search in this way.
// Returns none if the gap isn't long, or its runs are too short.
fn sides_of_longest_runs(lemma: [WordId], reading: [WordId]) -> List<Difference>? {
  claim if result is some(found) {
    is_alignment(lemma, reading, 0, found)
  } else {
    may_stay_whole(lemma, reading)
  }

  whole = Difference {
    base: Span { start: 0, end: lemma.size },
    witness: Span { start: 0, end: reading.size },
  }

  if not is_long(whole) { return none }

  longest = try runs.longest(lemma, reading, min_run)
  var sides: List<Difference> = [whole], done = 0
  while done < sides.size {
    if is_long(sides[done]) and longest.sides(sides[done]) is some((before, after)) {
      sides[done] = before
      sides.insert(done + 1, after)
    } else {
      done += 1
    }
  }

  sides
}

// If a scribe slipped just beside a passage that he skipped, it's often cheapest to pair the words
// around the slip with chance matches inside that passage. That breaks one gap into several, and
// has the copy vouch for lines that it lacks. So long gaps with few words between them are joined.
fn join(differences: [Difference]) -> List<Difference> {
  claim every texts: align.Texts {
    align.Texts { base, witness, origin } = texts
    if is_alignment(base, witness, origin, differences) {
      is_alignment(base, witness, origin, result)
    }
  }

  var joined = List<Difference>(), last_long: Int? = none
  for done, difference in differences {
    invariant every texts: align.Texts {
      resumes(texts.origin, joined, joined.size) == resumes(texts.origin, differences, done)
    }

    invariant every texts: align.Texts {
      align.Texts { base, witness, origin } = texts
      if are_in_step(base, witness, origin, differences) {
        are_in_step(base, witness, origin, joined) and every earlier in joined {
          earlier.first(origin).row <= resumes(origin, differences, done).row
            and earlier.first(origin).column <= resumes(origin, differences, done).column
        }
      }
    }

    if not is_long(difference) {
      joined.push(difference)
    } else if last_long is some(at) and are_close(joined[at], difference) {
      joined.truncate(at + 1)
      joined[at].base.end = difference.base.end
      joined[at].witness.end = difference.witness.end
    } else {
      last_long = joined.size
      joined.push(difference)
    }
  }

  joined
}

pub fn is_long(difference: Difference) -> Bool {
  (difference.base.size() - difference.witness.size()).abs() >= long_gap
}

// The first and last long gaps, if there are any.
pub fn outermost(differences: [Difference]) -> (Difference, Difference)? {
  first = try differences.first_where(difference => is_long(difference))
  (first, try differences.last_where(difference => is_long(difference)))
}

// The words between them are counted in whichever text has fewer.
pub fn are_close(first: Difference, second: Difference) -> Bool {
  min(second.base.start - first.base.end, second.witness.start - first.witness.end) < long_gap
}
