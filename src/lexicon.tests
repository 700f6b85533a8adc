import random

fn any_word(edit rng: random.Rng) -> List<u8> {
  List.filled_by(rng.between(1, 70), _ => if rng.chance(0.03) { u8(1) } else { u8(0) })
}

fn padded(word: [u8]) -> List<u8> { concat([word, " ", "x".repeat(padding)]) }

test "words have the same id just if they're equal, however long they are" (seed: u32) {
  var rng = random.new(seed), lexicon = Lexicon(0), model = Map<List<u8>, WordId>()
  for _ in 0..300 {
    word = any_word(edit rng)
    expect lexicon.find(padded(word), 0, word.size) == (model.get(word) else not_in_base)

    id = lexicon.add(padded(word), 0, word.size)
    expect id == model.get_or_insert(word, id) and lexicon.spelling(id) == word
    expect not_in_base < id < lexicon.id_count()
  }

  var merged = Lexicon(0)
  known = merged.add(padded([0]), 0, 1)
  ids = merged.add_all(lexicon)
  for word, id in model {
    expect merged.spelling(ids[id]) == word and (ids[id] == known) == (word == [0])
  }
}
