import ./manuscript

fn composed(seed: Int, word_count: Int) -> List<Passage> {
  var rng = random.new(seed)
  compose(edit rng, word_count)
}

test "a saga ends with the passage that makes it long enough" (seed: Int, word_count: u8) {
  passages = composed(seed, Int(word_count) + 1)
  total = passages.sum(passage => passage.size)
  expect total - passages[passages.size - 1].size <= word_count < total
}

test "a seed always gives the same saga, and another gives another" {
  expect composed(1, 200) == composed(1, 200) and composed(1, 200) != composed(2, 200)
}

test "no slot is left unfilled" {
  for word in composed(1, 10_000).flat_map(passage => passage) { expect word != word.upper_ascii() }
}

test "the text reads back as the same words and passages" {
  passages = composed(1, 1000)
  text = to_text(passages)
  saga = manuscript.parse(text)
  words = saga.ids.map(id => saga.lexicon.spelling(id).utf8_lossy())
  expect words == passages.flatten()
  expect saga.passage_count() == passages.size
  expect text.lines().all(line => line.size <= line_width)
}
