// The distance, and each variant's place among the base's written words with its written reading.
fn variants_of(base_text: Str, text: Str) -> (Int, List<(Int, Int, Text)>) {
  base = Base(Spelling(), manuscript.parse(base_text))
  (found, wording) = collate(base, manuscript.parse(text))
  listed: List<(Int, Int, Text)> = found.variants.list().map(variant => {
    (start, end) = base.written_place(variant.start, variant.end)
    reading: Text = if variant.reading.is_empty() { "" } else { wording.reading_at(variant.start) }
    (start, end, reading)
  })

  (found.distance, listed)
}

test "capitals, punctuation and marks make no variant" {
  expect variants_of("Ketil rode · west.", "¶ ketil · rode, WEST") == (0, [])
}

test "a variant has the marks between its words, and none outside" {
  expect variants_of("a · b · c · d", "a ¶ X, ; y ¶ d") == (2, [(2, 5, "X, ; y")])
}

test "an addition follows the last word before it that isn't a mark" {
  expect variants_of("· a · b ·", "x a · y b · z") == (3, [(0, 0, "x"), (2, 2, "y"), (4, 4, "z")])
}

test "readings are found after words were left out and added" {
  expect variants_of("a b c d e f g h i j", "a · d e f X Y g h · Z j")
    == (5, [(1, 3, ""), (6, 6, "X Y"), (8, 9, "Z")])
}

test "of a doubled word, the first spelling is the added one" {
  expect variants_of("a b c", "a B, b. c") == (1, [(1, 1, "B,")])
}

test "a text may be all marks, or empty" {
  nothing = each("", "· ·")
  expect variants_of(nothing, "· A ·") == (1, [(0, 0, "A")])
  expect variants_of("· A ·", nothing) == (1, [(1, 2, "")])
}
