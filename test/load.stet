// Makes up texts whose words are spread as a real language's are: a few very common and most rare.
// It shares no code with the program.
import random { Rng }

// A word is its position in the vocabulary, or this.
pub const paragraph_break = -1

// `totals` adds up the words' weights. The nth word is an nth as common as the first.
pub type Vocabulary { spellings: List<Text>, totals: List<F64> }

const syllables: List<Str> = ["á", "ok", "þar", "við", "en", "sk", "hól", "mu", "ær", "gi", "t"]

pub fn Vocabulary.new(size: Int) -> Vocabulary {
  var totals = List<F64>()
  for rank in 1..=size { totals.push((totals.last() else 0.0) + 1.0 / F64(rank)) }
  Vocabulary { spellings: List.filled_by(size, rank => spell(rank)), totals }
}

fn spell(rank: Int) -> Text {
  last: Text = syllables[rank % syllables.size]
  if rank < syllables.size { last } else { spell(rank / syllables.size - 1) + last }
}

pub fn Vocabulary.pick(self, edit rng: Rng) -> Int {
  point = rng.float() * @totals[@totals.size - 1]
  @totals.partition_point(total => total < point)
}

// Paragraphs have about fifty words.
pub fn Vocabulary.compose(self, edit rng: Rng, word_count: Int) -> List<Int> {
  var words = List<Int>()
  for _ in 0..word_count {
    words.push(@pick(edit rng))
    if rng.below(50) == 0 { words.push(paragraph_break) }
  }

  words
}

// Changes, drops, adds or swaps a word here and there.
pub fn Vocabulary.transcribe(self, edit rng: Rng, exemplar: [Int], slip_chance: F64) -> List<Int> {
  var words = List<Int>()
  for word in exemplar {
    if word == paragraph_break or not rng.chance(slip_chance) {
      words.push(word)
      continue
    }

    match rng.below(4) {
      0 => words.push(@pick(edit rng))
      1 => {}
      2 => words.extend([word, @pick(edit rng)])
      else => words.insert(max(words.size - 1, 0), word)
    }
  }

  words
}

pub fn Vocabulary.to_text(self, words: [Int]) -> Text {
  var out = ""
  for at, word in words {
    if word == paragraph_break {
      out.add("\n\n")
    } else {
      if at > 0 and words[at - 1] != paragraph_break { out.push(' ') }
      out.add(@spellings[word])
    }
  }

  out
}

// Passes `deliver` a base of `word_count` words as number 0, and then each copy. Three copies share
// half of their slips, every fourth skips a passage, and every twelfth is a fragment.
pub fn tradition<E>(seed: Int, word_count: Int, copy_count: Int, deliver: fn(Int, Str) fails E) {
  var rng = random.new(seed), exemplar = List<Int>()
  vocabulary = Vocabulary(word_count / 10)
  base = vocabulary.compose(edit rng, word_count)
  deliver(0, vocabulary.to_text(base))
  for index in 0..copy_count {
    if index % 3 == 0 { exemplar = vocabulary.transcribe(edit rng, base, 0.015) }
    var words = vocabulary.transcribe(edit rng, exemplar, 0.015)
    if index % 4 == 3 {
      size = rng.between(word_count / 100, word_count / 25)
      start = rng.below(words.size - size)
      words.remove_range(start, start + size)
    } else if index % 12 == 5 {
      size = rng.between(word_count / 10, word_count / 2)
      start = rng.below(words.size - size)
      words = copy words[start..start + size]
    }

    deliver(index + 1, vocabulary.to_text(words))
  }
}
