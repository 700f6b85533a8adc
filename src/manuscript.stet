// A manuscript as the collator sees it: a series of words, in passages.
import unicode

pub type Manuscript {
  pub readonly words: List<Str>,
  // The index of each passage's first word, in rising order.
  passage_starts: List<Int>,
}

// Where a word stands. Both numbers count from 1.
pub data Location { passage: Int, word: Int }

// White space separates words, and a blank line separates passages.
pub fn parse(text: Str) -> Manuscript {
  var words = List<Str>(), passage_starts = List<Int>(), is_in_passage = false
  for line in text.lines() {
    line_words = unicode.words(line)
    if not line_words.is_empty() and not is_in_passage { passage_starts.push(words.size) }
    is_in_passage = not line_words.is_empty()
    words.append(line_words)
  }

  Manuscript { words, passage_starts }
}

pub fn Manuscript.passage_count(self) -> Int { @passage_starts.size }

pub fn Manuscript.locate(self, index: Int) -> Location {
  require 0 <= index < @words.size

  passage = @passage_starts.partition_point(start => start <= index)
  Location { passage, word: index - @passage_starts[passage - 1] + 1 }
}
