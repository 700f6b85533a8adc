import ./manuscript
import ./samples
import ./variants { Variant }

fn gather_all(base: manuscript.Manuscript, copies: [Collation]) -> List<(Variant, List<Int>)> {
  var listed = List<(Variant, List<Int>)>()
  for number in 0..=base.ids.size / section_words {
    section = gather(copies, number)
    for position, reading in section.readings {
      listed.push((variants.unpack(number, reading.record), section.witnesses(position)))
    }
  }

  listed
}

fn readings_of(base_text: Str, texts: [Str]) -> List<(Int, Int, Text, List<Int>)> {
  base = manuscript.parse(base_text)
  gather_all(base, texts.map(text => collation.of_text(base, text)))
    .map(((variant, witnesses)) => (variant.start, variant.end, variant.reading, witnesses))
}

test "copies share a reading only if they have the same words in the same place" {
  expect readings_of("a b c d", ["a b c x", "a y c d", "a x c x", "a b c d", "a y c"])
    == [(1, 2, "y", [1, 4]), (1, 2, "x", [2]), (3, 4, "x", [0, 2]), (3, 4, "", [4])]
}

test "an addition comes before the variants of the next word, and short ones before long" {
  expect readings_of("a b c", ["a", "a c", "a x b c"])
    == [(1, 1, "x", [2]), (1, 2, "", [1]), (1, 3, "", [0])]
}

test "long variants that start together go by where they end" {
  expect readings_of("a b c d e f", ["a", "a f", "a e f", "a f"])
    == [(1, 4, "", [2]), (1, 5, "", [1, 3]), (1, 6, "", [0])]
}

test "each variant is listed once, with all the copies that have it and no others" (seed: u32) {
  texts = samples.tradition(seed, 2500, 5)
  base = manuscript.parse(texts[0])
  copies = texts[1..].map(text => collation.of_text(base, text))
  var model = Map<Variant, List<Int>>()
  for index, found in copies {
    for variant in found.variants.list() { model.get_or_insert(variant, []).push(index) }
  }

  listed = model.map((variant, witnesses) => (variant, witnesses))
  expect gather_all(base, copies)
    == listed.sorted_by(((variant, _)) => (variant.start, variant.end))
}
