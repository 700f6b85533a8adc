import random
import ./full_table

fn variants_of(base: Str, witness: Str) -> List<(Int, Int, Text)> {
  base_words = base.words().list()
  witness_words = witness.words().list()
  variants = Base(base_words).collate(witness_words).variants
  variants.map(variant => (variant.start, variant.end, variant.reading.join(" ")))
}

test variants_of {
  "a b c", "a b c"     => []
  "a b c", "a x c"     => [(1, 2, "x")]
  "a b c", "a B c,"    => [(1, 3, "B c,")]
  "a b c", "a c"       => [(1, 2, "")]
  "a b c", "x a b c y" => [(0, 0, "x"), (3, 3, "y")]
  "a b c", "a b b c"   => [(1, 1, "b")]
  "a b c d", "a c b d" => [(1, 3, "c b")]
  "a b", ""            => [(0, 2, "")]
  "", "a b"            => [(0, 0, "a b")]
  "", ""               => []
}

fn numbers(start: Int, end: Int) -> Text {
  List.filled_by(end - start, at => "{start + at}").join(" ")
}

test "a skipped passage is one variant, though a word that's added beside it matches inside it" {
  expect variants_of(numbers(0, 100), "{numbers(0, 10)} 40 45 {numbers(90, 100)}")
    == [(10, 90, "40 45")]
}

test "gaps are joined only if both are long and few words are between them" {
  base = numbers(0, 100)
  expect variants_of(base, numbers(20, 39)) == [(0, 100, numbers(20, 39))]
  expect variants_of(numbers(20, 39), base) == [(0, 19, base)]
  expect variants_of(base, numbers(20, 40)) == [(0, 20, ""), (40, 100, "")]
  expect variants_of(base, numbers(19, 21)) == [(0, 19, ""), (21, 100, "")]
}

fn expect_exact_distance(base: [Str], witness: [Str]) {
  collation = Base(base).collate(witness)
  expect collation.distance == full_table.distance(base, witness)
  expect collation.distance
    == collation.variants.sum(at => full_table.distance(base[at.start..at.end], at.reading))
}

test "joined variants still account for the distance exactly" (seed: u32) {
  var rng = random.new(seed), shorter = List<Str>(), at = 0
  text = List.filled_by(300, _ => "{rng.below(60)}").join(" ")
  words = text.words().list()
  while at < words.size {
    shorter.push(words[at])
    at += if rng.chance(0.1) { rng.below(60) } else { 1 }
  }

  expect_exact_distance(words, shorter)
  expect_exact_distance(shorter, words)
}

type Word = and_then | ketil | rode | north | home

test "the distance is the full table's, and the variants account for all of it" (
  base_words: List<Word>,
  witness_words: List<Word>,
) {
  expect_exact_distance(base_words.map(word => word.name), witness_words.map(word => word.name))
}

test "the check refuses variants that are wrong, missing, out of order or out of range" {
  base: List<Str> = ["a", "b", "c"]
  witness: List<Str> = ["x", "b"]
  first = Variant { start: 0, end: 1, reading: witness[..1] }
  second = Variant { start: 2, end: 3, reading: [] }
  expect reproduces(base, [first, second], witness)
  expect not reproduces(base, [Variant { ..first, reading: witness[1..] }, second], witness)
  expect not reproduces(base, [first], witness)
  expect not reproduces(base, [second, first], witness)
  expect not reproduces(base, [first, Variant { ..second, end: 4 }], witness)
}
