// The base as the collator sees it: a series of words, in passages.
import masks
import ./letters
import ./lexicon { Lexicon, WordId }
import ./survey { Survey }

// How many bytes follow the last space of a manuscript's text, so that vectors can run past it.
const padding = 128

pub type Manuscript {
  // Every byte of white space has become a space, and one follows the last word. The padding is of
  // line feeds, which no text has once it's been blanked.
  pub readonly text: List<u8>,
  pub readonly ids: List<WordId>,
  pub readonly lexicon: Lexicon,
  pub readonly survey: Survey,
  // The index of each passage's first word, in rising order.
  passage_starts: List<Int>,
}

// White space separates words, and a blank line separates passages.
pub fn parse(take source: Text) -> Manuscript {
  has_mark = source.starts_with("\u{feff}")
  var text = source.into_bytes()
  if has_mark { text[..3].fill(' ') }

  size = (text.size + 1).round_up(64)
  text.reserve_exact(size + padding - text.size)
  text.grow_to(size, ' ')
  (word_count, passage_starts) = blank_spaces(edit text)
  text.grow_by(padding, '\n')

  var lexicon = Lexicon(word_count / 16), ids = List.filled(word_count, u32(0))
  number_words(text, edit lexicon, edit ids)
  survey = Survey(ids, lexicon.id_count())
  Manuscript { text, ids, lexicon, survey, passage_starts }
}

// Returns the number of words, and where the passages start.
simd fn blank_spaces(edit text: [u8]) -> (Int, List<Int>) {
  var passage_starts: List<Int> = [0], word_count = 0, words_at_line_start = 0, carry: u64 = 1
  letters.blank(edit text, (row, line_feeds) => {
    starts = letters.word_starts(row, edit carry)
    var line_ends = line_feeds
    while line_ends != 0 {
      words = word_count + (starts & (line_ends ^ (line_ends - 1))).count_ones()
      if words == words_at_line_start and passage_starts.last() != words {
        passage_starts.push(words)
      }

      words_at_line_start = words
      line_ends = masks.clear_first_set_bit(line_ends)
    }

    word_count += starts.count_ones()
  })

  if passage_starts.last() == word_count { passage_starts.pop() }
  (word_count, passage_starts)
}

simd fn number_words(text: [u8], edit lexicon: Lexicon, edit ids: [WordId]) {
  var count = 0, carry: u64 = 1
  for at in 0..text.size - padding by 64 {
    var starts = letters.word_starts(text[at..at + 64], edit carry)
    while starts != 0 {
      start = at + masks.first_set_bit(starts)
      ids[count] = lexicon.add(text, start, letters.word_size(text, start))
      count += 1
      starts = masks.clear_first_set_bit(starts)
    }
  }
}

pub fn Manuscript.passage_count(self) -> Int { @passage_starts.size }

// The passage that has a word, which is `earliest` or a later one. Passages are numbered from 1,
// and word -1 is in passage 0.
pub inline fn Manuscript.passage_of(self, index: Int, earliest: Int) -> Int {
  if @passage_starts.get(earliest + 1) is some(next) and index >= next {
    earliest + @passage_starts[earliest..].partition_point(start => start <= index)
  } else {
    earliest + Int(index >= @passage_bounds(earliest).1)
  }
}

// A passage's first word, and the one after its last.
pub inline fn Manuscript.passage_bounds(self, passage: Int) -> (Int, Int) {
  (@passage_starts.get(passage - 1) else -1, @passage_starts.get(passage) else @ids.size)
}
