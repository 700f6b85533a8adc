import random
import ./plain

fn place_of(part: Difference) -> (Int, Int, Int, Int) {
  (part.base.start, part.base.end, part.witness.start, part.witness.end)
}

fn any_span(edit rng: random.Rng, size: Int) -> Span {
  start = rng.between(0, size / 2)
  Span { start, end: rng.between(start, size) }
}

// A few words that nearly repeat themselves give long runs, and many ties.
fn repetitive(edit rng: random.Rng, pattern: [WordId], change_chance: F64) -> List<WordId> {
  List.filled_by(rng.below(70), at => {
    if rng.chance(change_chance) { u32(rng.between(1, 4)) } else { pattern[at % pattern.size] }
  })
}

test "the run that's chosen is the plain version's, in the whole texts or a part" (seed: u32) {
  var rng = random.new(seed)
  pattern = List.filled_by(rng.between(1, 5), _ => u32(rng.between(1, 3)))
  base = repetitive(edit rng, pattern, [0.0, 0.1, 1.0][rng.below(3)])
  witness = repetitive(edit rng, pattern, [0.0, 0.1, 1.0][rng.below(3)])
  whole = Difference {
    base: Span { start: 0, end: base.size },
    witness: Span { start: 0, end: witness.size },
  }

  min_size = rng.between(2, 9)
  found = longest(base, witness, min_size)
  expect (found is none) == (plain.sides_of_run(base, witness, place_of(whole), min_size) is none)

  runs = found else return
  expect runs.sides(whole) is not none
  parts = List.filled_by(9, _ => {
    Difference { base: any_span(edit rng, base.size), witness: any_span(edit rng, witness.size) }
  })

  for part in [whole] + parts {
    expect runs.sides(part).map(((before, after)) => (place_of(before), place_of(after)))
      == plain.sides_of_run(base, witness, place_of(part), runs.size)
  }
}

test "words that the base lacks match nothing, though they share an id" {
  stranger = lexicon.not_in_base
  expect longest([1, 2, 3, 4], [1, stranger, stranger, 4], 2) is none
}
