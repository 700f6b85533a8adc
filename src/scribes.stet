// Makes up the scribes' copies of a saga, with the kinds of mistake that real scribes made.
import random { Rng }
import ./saga { Passage }

// Each family is copied from one lost exemplar, so its copies share that exemplar's mistakes.
const family_size = 3
const slip_chance = 0.012  // at each word, each time that it's copied

// Every fourth scribe also skips one long stretch, of a twenty-fifth of the saga.
const copies_per_long_skip = 4
const long_skip_divisor = 25

type Slip = misspelling | other_word | omission | doubling | swap | gloss | eye_skip

const spellings: List<(Str, Str)> = [
  ("th", "þ"),
  ("Th", "Þ"),
  ("ll", "l"),
  ("ee", "e"),
  ("ou", "ow"),
  ("i", "y"),
  ("k", "c"),
  ("f", "ff"),
  ("o", "ø"),
  ("a", "æ"),
  ("d", "ð"),
]

const small_words: List<Str> = ["and", "but", "then", "now", "that", "the", "his", "there", "so"]
const glosses: List<Str> = ["indeed", "also", "as men say", "so it is told", "God help him"]

// Passes `deliver` the name and the text of each copy in turn.
pub fn make_copies<E>(
  edit rng: Rng,
  base: [Passage],
  count: Int,
  deliver: fn(Str, [Passage]) fails E,
) {
  var exemplar = List<Passage>()
  for index in 0..count {
    if index % family_size == 0 { exemplar = transcribe(edit rng, base) }
    var passages = transcribe(edit rng, exemplar)
    if (index + 1) % copies_per_long_skip == 0 { skip_long_stretch(edit rng, edit passages) }
    deliver(siglum(index), passages)
  }
}

// Editors name manuscripts by letter. After Z come A2, B2 and so on.
fn siglum(index: Int) -> Text {
  letter = Char(u8(index % 26) + 'A')
  if index < 26 { "{letter}" } else { "{letter}{index / 26 + 1}" }
}

fn transcribe(edit rng: Rng, exemplar: [Passage]) -> List<Passage> {
  exemplar.map(passage => {
    var written = List<Text>(), at = 0
    while at < passage.size {
      if rng.chance(slip_chance) {
        slip = Slip.all[rng.below(Slip.all.size)]
        at += make_slip(edit rng, slip, passage[at..], edit written)
      } else {
        written.push(passage[at])
        at += 1
      }
    }

    written
  })
}

// Writes the start of `rest` wrongly, and returns how many of its words that used up.
fn make_slip(edit rng: Rng, slip: Slip, rest: [Text], edit written: Passage) -> Int {
  require not rest.is_empty()

  word = rest[0]
  match slip {
    :misspelling => written.push(misspell(edit rng, word))
    :other_word => written.push(small_words[rng.below(small_words.size)])
    :omission => {}
    :doubling => written.extend([word, word])
    :swap => {
      pair = rest.first_items(2)
      written.append(pair.reversed())
      return pair.size
    }
    :gloss => {
      written.push(word)
      for added in glosses[rng.below(glosses.size)].words() { written.push(added) }
    }
    // The eye jumps to where the same word comes again, if it's near.
    :eye_skip => return (rest[1..].first_items(12).find(word) else 0) + 1
  }

  1
}

fn misspell(edit rng: Rng, word: Str) -> Text {
  possible = spellings.filter(((usual, _)) => word.contains(usual))
  (usual, odd) = rng.choice(possible) else return "e{word}"
  word.replace(usual, odd)
}

// As when a leaf is lost, the stretch starts and ends with no regard for passages.
fn skip_long_stretch(edit rng: Rng, edit passages: List<Passage>) {
  total = passages.sum(passage => passage.size)
  start = rng.between(0, total - total / long_skip_divisor)
  end = start + total / long_skip_divisor
  var offset = 0
  for edit passage in passages {
    size = passage.size
    passage.remove_range((start - offset).clamp(0, size), (end - offset).clamp(0, size))
    offset += size
  }
}
