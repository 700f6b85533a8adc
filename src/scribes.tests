import ./collation
import ./manuscript

fn slipped(slip: Slip, text: Str) -> Text {
  var rng = random.new(1), written = List<Text>()
  words: List<Text> = text.words().map(word => "{word}")
  used = make_slip(edit rng, slip, words, edit written)
  (written + words[used..]).join(" ")
}

test slipped {
  :misspelling, "the end"           => "þe end"
  :omission, "a b"                  => "b"
  :doubling, "a b"                  => "a a b"
  :swap, "a b c"                    => "b a c"
  :swap, "a"                        => "a"
  :eye_skip, "the ship and the men" => "the men"
  :eye_skip, "a b"                  => "b"
}

test siglum {
  0  => "A"
  25 => "Z"
  26 => "A2"
}

test "a long skip takes out one stretch, across passages" (seed: Int) {
  var rng = random.new(seed)
  var passages = List.filled_by(100, n => List.filled_by(3, at => "{3 * n + at}"))
  words = passages.flat_map(passage => passage)
  skip_long_stretch(edit rng, edit passages)
  left = passages.flat_map(passage => passage)
  start = left.partition_point(word => left.find(word) == words.find(word))
  expect left == words[..start] + words[start + 12..]
}

test "copies differ by a few percent, and a family shares its mistakes" {
  var rng = random.new(1), texts = List<Text>()
  passages = saga.compose(edit rng, 5000)
  make_copies(edit rng, passages, 4, (_, written) => texts.push(saga.to_text(written)))

  base = manuscript.parse(saga.to_text(passages))
  collations = texts.map(text => collation.of_text(base, text))
  expect collations.all(collation => 100 <= collation.distance <= 450)

  lists = collations.map(found => found.variants.list())
  in_common = lists.map(other => other.count(at => lists[0].has(at)))
  expect in_common[1] > 30 and in_common[2] > 30 and in_common[3] < 5
}
