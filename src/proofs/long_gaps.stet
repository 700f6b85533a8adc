// Why the parts of a gap fit in its place, and none of them swallows a run.
part of long_gaps

// Whether the differences align the texts, and none is a long gap with a run of 8 words.
pub spec fn is_revised(
  base: [WordId],
  witness: [WordId],
  origin: Int,
  differences: [Difference],
) -> Bool {
  is_revised_to(base, witness, origin, differences, Corner { row: base.size, column: witness.size })
}

// The same, as far as this corner.
pub spec fn is_revised_to(
  base: [WordId],
  witness: [WordId],
  origin: Int,
  differences: [Difference],
  end: Corner,
) -> Bool {
  are_in_step(base, witness, origin, differences)
    and agree(base, witness, resumes(origin, differences, differences.size), end)
    and every difference in differences {
      has_no_run_to_split(base, witness, difference.first(origin), difference.last(origin))
    }
}

pub spec fn has_no_run_to_split(
  base: [WordId],
  witness: [WordId],
  first: Corner,
  last: Corner,
) -> Bool {
  0 <= first.row <= last.row <= base.size
    and 0 <= first.column <= last.column <= witness.size
    and may_stay_whole(base[first.row..last.row], witness[first.column..last.column])
}

pub spec fn may_stay_whole(lemma: [WordId], reading: [WordId]) -> Bool {
  opaque

  (lemma.size - reading.size).abs() < long_gap or have_no_run(lemma, reading, min_run)
}

spec fn is_moved(part: Difference, whole: Difference, moved: Difference) -> Bool {
  moved.base.start == whole.base.start + part.base.start
    and moved.base.end == whole.base.start + part.base.end
    and moved.witness.start == whole.witness.start + part.witness.start
    and moved.witness.end == whole.witness.start + part.witness.end
}

pub spec fn is_next(
  base: [WordId],
  witness: [WordId],
  origin: Int,
  here: Corner,
  whole: Difference,
) -> Bool {
  whole.is_forward()
    and agree(base, witness, here, whole.first(origin))
    and whole.last(origin).row <= base.size
    and whole.last(origin).column <= witness.size
}

proof fn parts_fit(
  base: [WordId],
  witness: [WordId],
  origin: Int,
  before: [Difference],
  here: Corner,
  whole: Difference,
  parts: [Difference],
  after: [Difference],
) {
  (first, last) = (whole.first(origin), whole.last(origin))

  require is_revised_to(base, witness, origin, before, here),
    is_next(base, witness, origin, here, whole)

  (lemma, reading) = (base[first.row..last.row], witness[first.column..last.column])

  require is_revised(lemma, reading, 0, parts)
  require after.size == before.size + parts.size,
    every k in 0..before.size { after[k] == before[k] }
  require every k in 0..parts.size { is_moved(parts[k], whole, after[before.size + k]) }

  claim is_revised_to(base, witness, origin, after, last)
}
