import random

test "words have the same id just if they're equal, however long they are" (seed: u32) {
  var rng = random.new(seed), lexicon = Lexicon(0), model = Map<List<u8>, WordId>()
  text = List.filled_by(300, _ => if rng.chance(0.03) { u8(1) } else { u8(0) })
  for _ in 0..300 {
    (at, size) = (rng.below(200), rng.between(1, 70))
    word = text[at..at + size]
    expect lexicon.find(text, at, size) == (model.get(word) else not_in_base)

    next_id = u32(model.size + 1)
    id = lexicon.add(text, at, size)
    expect id == model.get_or_insert(word, next_id) and lexicon.spelling(id) == word
  }
}
