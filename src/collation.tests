import random
import ./full_table
import ./plain
import ./samples { numbers }

pub fn variants_of(base: Str, witness: Str) -> List<(Int, Int, Text)> {
  of_text(manuscript.parse(base), witness).variants.list().map(at => (at.start, at.end, at.reading))
}

test variants_of {
  "a b c", "a b c"     => []
  "a b c", "a x c"     => [(1, 2, "x")]
  "a b c", "a B c,"    => [(1, 3, "B c,")]
  "a b c", "a c"       => [(1, 2, "")]
  "a b c", "x a b c y" => [(0, 0, "x"), (3, 3, "y")]
  "a b c", "a b b c"   => [(1, 1, "b")]
  "a b c d", "a c b d" => [(1, 3, "c b")]
  "a b", ""            => [(0, 2, "")]
  "", "a b"            => [(0, 0, "a b")]
  "", ""               => []
}

test "a skipped passage is one variant, though a word that's added beside it matches inside it" {
  expect variants_of(numbers(0, 100), "{numbers(0, 10)} 40 45 {numbers(90, 100)}")
    == [(10, 90, "40 45")]
}

// Every seventh is changed, so no gap is split around these.
fn miscopied(start: Int, end: Int) -> Text {
  List.filled_by(end - start, at => if at % 7 == 6 { "x" } else { "{start + at}" }).join(" ")
}

test "gaps are joined only if both are long and few words are between them" {
  base = numbers(0, 100)
  expect variants_of(base, miscopied(20, 39)) == [(0, 100, miscopied(20, 39))]
  expect variants_of(miscopied(20, 39), base) == [(0, 19, base)]
  expect variants_of(base, miscopied(20, 40))
    == [(0, 20, ""), (26, 27, "x"), (33, 34, "x"), (40, 100, "")]
  expect variants_of(base, numbers(20, 40)) == [(0, 20, ""), (40, 100, "")]
  expect variants_of(base, "{numbers(0, 8)} {numbers(27, 29)}") == [(8, 27, ""), (29, 100, "")]
}

test "a long gap reaches an edge over short gaps, if either text has few words there" {
  base = numbers(0, 100)
  expect variants_of(base, numbers(19, 21)) == [(0, 100, "19 20")]
  expect variants_of(base, numbers(79, 81)) == [(0, 100, "79 80")]
  expect variants_of(numbers(19, 21), base) == [(0, 2, base)]
}

test "a gap that has reached an edge is split, if it then has a run" {
  witness = "{numbers(30, 38)} {numbers(100, 140)}"
  base = "x 30 31 32 33 x {numbers(0, 140)}"
  expect variants_of(base, witness) == [(0, 36, ""), (44, 106, "")]
}

test "joined gaps are split again around a run, whichever text has them" {
  base = numbers(0, 100)
  expect variants_of(base, numbers(20, 39)) == [(0, 20, ""), (39, 100, "")]
  expect variants_of(numbers(20, 39), base) == [(0, 0, numbers(0, 20)), (19, 19, numbers(39, 100))]
}

test "a gap is split at its longest run, though the variants then add up to more" {
  islands = "{numbers(400, 419)} {numbers(500, 519)}"
  witness = "{numbers(0, 100)} {islands} {numbers(200, 220)} {numbers(800, 900)}"
  expect variants_of(numbers(0, 900), witness) == [(100, 200, islands), (220, 800, "")]
  expect of_text(manuscript.parse(numbers(0, 900)), witness).distance == 700 - 38
}

fn expect_exact_distance(base: [Str], witness: [Str]) {
  collation = of_text(manuscript.parse(base.join(" ")), witness.join(" "))
  expect collation.distance == full_table.distance(base, witness)
  expect collation.distance == collation.variants.list()
    .sum(at => full_table.distance(base[at.start..at.end], at.reading.words().list()))
}

test "joined variants still account for the distance exactly" (seed: u32) {
  var rng = random.new(seed), shorter = List<Str>(), at = 0
  text = List.filled_by(300, _ => "{rng.below(60)}").join(" ")
  words = text.words().list()
  while at < words.size {
    shorter.push(words[at])
    at += if rng.chance(0.1) { rng.below(60) } else { 1 }
  }

  expect_exact_distance(words, shorter)
  expect_exact_distance(shorter, words)
}

type Word = and_then | ketil | rode | north | home

test "the distance is the full table's, and variants that aren't split account for all of it" (
  base_words: List<Word>,
  witness_words: List<Word>,
) {
  (base, witness) = (base_words.map(word => word.name), witness_words.map(word => word.name))
  if plain.splits_a_gap(base.map(word => "{word}"), witness.map(word => "{word}")) {
    expect_plain_version(base.join(" "), witness.join(" "))
  } else {
    expect_exact_distance(base, witness)
  }
}

// Whether the variants are in order, and applying them to the base gives exactly the copy's words.
fn reproduces(base: [Text], variants: [(Int, Int, Text)], witness: [Text]) -> Bool {
  var words = List<Text>(), done = 0
  for (start, end, reading) in variants {
    if not (done <= start <= end <= base.size) { return false }
    words.extend(base[done..start])
    for word in reading.words() { words.push(word) }
    done = end
  }

  words + base[done..] == witness
}

test "the check refuses variants that are wrong, missing, out of order or out of range" {
  base: List<Text> = ["a", "b", "c"]
  witness: List<Text> = ["x", "b"]
  expect reproduces(base, [(0, 1, "x"), (2, 3, "")], witness)
  expect not reproduces(base, [(0, 1, "b"), (2, 3, "")], witness)
  expect not reproduces(base, [(0, 1, "x")], witness)
  expect not reproduces(base, [(2, 3, ""), (0, 1, "x")], witness)
  expect not reproduces(base, [(0, 1, "x"), (2, 4, "")], witness)
}

fn expect_plain_version(base: Str, witness: Str) {
  variants = variants_of(base, witness)
  expect reproduces(plain.parse(base).0, variants, plain.parse(witness).0)

  found = of_text(manuscript.parse(base), witness)
  model = plain.collate(base, witness)
  expect (found.word_count, found.distance) == (model.word_count, model.distance)
  expect variants == model.variants.map(at => (at.start, at.end, at.reading))
}

test "a copy's variants reproduce it, and are the plain version's" (seed: u32) {
  texts = samples.tradition(seed, 900, 1)
  expect_plain_version(texts[0], texts[1])
}

test "so do the variants of excerpts, and of a copy whose base is excerpts" (seed: u32) {
  (base, witness) = samples.excerpts(seed)
  expect_plain_version(base, witness)
}

test "so do the variants of texts with a long gap near an edge" (seed: u32) {
  (base, witness) = samples.near_edges(seed)
  expect_plain_version(base, witness)
}

// Each of these words is followed by some others.
fn scattered(edit rng: random.Rng, words: [Text]) -> List<Text> {
  words.flat_map(word => [word] + List.filled(rng.below(15), "other"))
}

test "a leaf is two omissions, though the saga's edges have a few of its own edges' words" (
  seed: u32,
) {
  var rng = random.new(seed)
  leaf: List<Text> = List.filled_by(rng.between(22, 60), at => "{at}")
  lost: List<Text> = List.filled(rng.between(20, 200), "lost")
  before = scattered(edit rng, leaf.first_items(rng.below(8))) + lost
  after = lost + scattered(edit rng, leaf.last_items(rng.below(8))) + leaf.last_items(rng.below(2))
  whole = before + leaf + after

  expect variants_of(whole.join(" "), leaf.join(" "))
    == [(0, before.size, ""), (before.size + leaf.size, whole.size, "")]
  expect variants_of(leaf.join(" "), whole.join(" "))
    == [(0, 0, before.join(" ")), (leaf.size, leaf.size, after.join(" "))]
}

test "no long gap has 8 words in a row in both its base words and its reading" (seed: u32) {
  (base, witness) = each(samples.excerpts(seed), samples.near_edges(seed))
  base_words = base.words().list()
  for (start, end, reading) in variants_of(base, witness) {
    (lemma, added) = (" {base_words[start..end].join(" ")} ", reading.words().list())
    if (end - start - added.size).abs() < 20 { continue }

    for at in 0..added.size - 7 { expect not lemma.contains(" {added[at..at + 8].join(" ")} ") }
  }
}
