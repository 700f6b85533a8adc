import ./manuscript

fn readings_of(base_text: Str, texts: [Str]) -> List<(Int, Int, Text, List<Int>)> {
  base = manuscript.parse(base_text)
  gather(texts.map(text => collation.of_text(base, text))).map(reading => {
    variant = reading.variant
    (variant.start, variant.end, variant.reading, reading.witnesses)
  })
}

test "copies share a reading only if they have the same words in the same place" {
  expect readings_of("a b c d", ["a b c x", "a y c d", "a x c x", "a b c d", "a y c"])
    == [(1, 2, "y", [1, 4]), (1, 2, "x", [2]), (3, 4, "x", [0, 2]), (3, 4, "", [4])]
}

test "an addition comes before the variants of the next word, and short ones before long" {
  expect readings_of("a b c", ["a", "a c", "a x b c"])
    == [(1, 1, "x", [2]), (1, 2, "", [1]), (1, 3, "", [0])]
}
