// Generates a base and its copies, with all that real ones seldom have.
import random { Rng }
import unicode
import /test/load { Vocabulary }
import ./plain_spelling { Rules }
import ./proofs/routes { Route }

// Only proofs look at a route, so any will do for a test.
pub fn any_route() -> ProofOnly<Route> { proof_only(routes.cheapest([], [])) }

// A text of the numbers from `start` up to but not including `end`, each after `prefix`.
pub fn numbers(start: Int, end: Int, prefix: Str = "") -> Text {
  List.filled_by(end - start, at => "{prefix}{start + at}").join(" ")
}

const odd_spaces: List<Str> = [
  "\n",
  "  ",
  "\t",
  "\r\n",
  "\r\n \r\n",
  "\r",
  "\n\r",
  "\u{2028}",
  "\u{2029}",
  "\u{b}",
  "\u{85}",
  "\u{a0}",
  "\n\u{2003}\n",
  "\u{3000}",
  "                                                                      ",
]

// These go inside words.
const odd_letters: List<Str> = [
  `"`,
  `\`,
  "\u{0}",
  "\u{1b}",
  "\u{7f}",
  "\u{9f}",
  "«",
  "\u{ad}",
  "\u{308}",
  "\u{34f}",
  "\u{3164}",
  "\u{e0100}",
  "\u{61c}",
  "ᚠ",
  "’",
  "\u{202e}",
  "\u{feff}",
  "𐌰",
  "alonglongword",
  "aword_that_is_longer_than_any_vector_that_the_program_ever_loads_at_once",
]

// Returns a base of up to `max_words` words, and then the copies. A small vocabulary gives many
// ties, and a large one few.
pub fn tradition(seed: Int, max_words: Int, copy_count: Int) -> List<Text> {
  var rng = random.new(seed)
  vocabulary = Vocabulary([1, 3, 30, 300, 3000, 3000][rng.below(6)])
  var base = vocabulary.compose(edit rng, rng.between(0, max_words))
  if rng.chance(0.3) { add_stretch(edit rng, vocabulary, edit base) }

  exemplar = miscopy(edit rng, vocabulary, base)
  var texts: List<Text> = [vocabulary.to_text(base)]
  for _ in 0..copy_count {
    words = miscopy(edit rng, vocabulary, if rng.chance(0.5) { base } else { exemplar })
    texts.push(vocabulary.to_text(words))
  }

  odd_letter = if rng.chance(0.5) { odd_letters[rng.below(odd_letters.size)] } else { "mu" }
  texts.map(text => lay_out(edit rng, text.replace("mu", odd_letter)))
}

pub fn miscopy(edit rng: Rng, vocabulary: Vocabulary, exemplar: [Int]) -> List<Int> {
  slip_chance = [0.0, 0.01, 0.03, 0.03, 0.1, 0.3][rng.below(6)]
  var words = vocabulary.transcribe(edit rng, exemplar, slip_chance)
  for _ in 0..rng.below(4) {
    start = rng.between(0, words.size)
    end = rng.between(start, words.size)
    match rng.below(8) {
      0 => words = copy words[start..end]
      1 => words.remove_range(start, end)
      2 => words.remove_range(start, min(end, start + 40))
      3 => words.remove_range(start, end - min(end - start, rng.below(25)))
      4 => add_stretch(edit rng, vocabulary, edit words)
      5 => words = words[..end] + words[max(start, end - 3)..]
      6 => {
        // Two gaps, with a few words between them.
        middle = (start + end) / 2
        words = words[..start] + words[middle..min(end, middle + rng.below(30))] + words[end..]
      }
      else => {}
    }
  }

  words
}

// Returns a text that's full of formulas, and some short pieces of it with slips. They're mostly in
// order, and may have other words between them. Either text may come first, as the base.
pub fn excerpts(seed: Int) -> (Text, Text) {
  var rng = random.new(seed), whole = List<Int>(), pieces = List<Int>(), at = 0
  vocabulary = Vocabulary([2, 5, 30, 300, 3000][rng.below(5)])
  formulas = List.filled_by(3, _ => vocabulary.compose(edit rng, rng.between(6, 12)))
  for _ in 0..rng.between(3, 20) {
    whole.extend(formulas[rng.below(formulas.size)])
    whole.extend(vocabulary.compose(edit rng, rng.below(25)))
  }

  slip_chance = [0.0, 0.03, 0.1][rng.below(3)]
  while at < whole.size {
    piece = whole[at..].first_items([0, 7, 8, 9, 19, 30][rng.below(6)])
    pieces.extend(vocabulary.transcribe(edit rng, piece, slip_chance))
    if rng.chance(0.15) { pieces.extend(vocabulary.compose(edit rng, rng.below(45))) }
    if rng.chance(0.15) { pieces.extend(formulas[rng.below(formulas.size)]) }
    at += piece.size + [1, 19, 20, 21, 60, 150][rng.below(6)]
  }

  texts = (vocabulary.to_text(whole), vocabulary.to_text(pieces))
  if rng.chance(0.7) { texts } else { (texts.1, texts.0) }
}

// Returns two texts with a long gap or two, and few words outside those at either end. There the
// texts have slips, short gaps and chance matches. Either may come first, as the base.
pub fn near_edges(seed: Int) -> (Text, Text) {
  var rng = random.new(seed), whole = List<Int>(), kept = List<Int>()
  vocabulary = Vocabulary([2, 4, 30, 3000][rng.below(4)])
  slip_chance = [0.0, 0.1, 0.3][rng.below(3)]
  edge_sizes = (rng.below(11), rng.below(11))
  for index, size in [edge_sizes.0, [0, 5, 12, 40][rng.below(4)], edge_sizes.1] {
    if index > 0 and rng.chance(0.8) {
      whole.extend(vocabulary.compose(edit rng, rng.between(15, 60)))
    }

    piece = vocabulary.compose(edit rng, size)
    for word in vocabulary.transcribe(edit rng, piece, slip_chance) {
      kept.push(word)
      if rng.chance(0.03) { kept.extend(vocabulary.compose(edit rng, rng.below(20))) }
    }

    whole.extend(piece)
  }

  texts = (vocabulary.to_text(whole), vocabulary.to_text(kept))
  if rng.chance(0.5) { texts } else { (texts.1, texts.0) }
}

// Adds new words, or repeats some that are there already.
fn add_stretch(edit rng: Rng, vocabulary: Vocabulary, edit words: List<Int>) {
  size = rng.between(0, words.size / 3)
  source = rng.between(0, words.size - size)
  at = [source, rng.between(0, words.size)][rng.below(2)]
  added = if rng.chance(0.5) {
    vocabulary.compose(edit rng, size)
  } else {
    copy words[source..source + size]
  }

  words = words[..at] + added + words[at..]
}

fn lay_out(edit rng: Rng, text: Str) -> Text {
  odd_chance = [0.0, 0.0, 0.05, 0.5][rng.below(4)]
  var out: Text = if rng.chance(0.1) { "\u{feff}" } else { "" }
  for at, part in text.split(' ').list() {
    if rng.chance(odd_chance) {
      out.add(odd_spaces[rng.below(odd_spaces.size)])
    } else if at > 0 {
      out.push(' ')
    }

    out.add(part)
  }

  if rng.chance(0.5) { out + "\n" } else { out }
}

pub const norse = Rules {
  letters: [["th", "Þ", "ð"], ["ok", "⁊"], ["k", "c"], ["ae", "æ"]],
  words: [["á", "aa"], ["En", "enn"]],
}

const marks: List<Str> = ["·", "¶", "—", "...", "\u{200b}", "* * *"]

// Changes a text's spelling and its marks, but not its regular forms by the rules in `norse`. Its
// paragraphs are new too.
pub fn respell(edit rng: Rng, text: Str) -> Text {
  chance = [0.05, 0.5][rng.below(2)]
  var out = ""
  for word in unicode.words(text) {
    if rng.chance(chance) { out.add("{marks[rng.below(marks.size)]} ") }
    if rng.chance(0.02) { out.add("\n\n") }
    ways: List<Text> = [
      unicode.upper(word),
      unicode.nfd(word),
      "\"{word},\"",
      "\u{ad}{word}",
      word.replace("þ", "th").replace("ð", "Þ"),
      word.replace("ok", "⁊").replace("sk", "sc"),
      if word == "en" { "Enn." } else if word == "á" { "aa" } else { word },
    ]

    out.add(if rng.chance(chance) { ways[rng.below(ways.size)] } else { word })
    out.push(' ')
  }

  if rng.chance(chance) { out + "·" } else { out }
}
