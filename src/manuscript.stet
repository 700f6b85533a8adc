// The base as the collator sees it: a series of words, in passages.
import masks
import parallel
import ./letters
import ./lexicon { Lexicon, WordId }
import ./survey { Survey }

// How many bytes follow the last space of a manuscript's text, so that vectors can run past it.
const padding = 128

pub type Manuscript {
  // Every byte of white space has become a space, and one follows the last word. The padding is of
  // line feeds, which no text has once it's been blanked.
  pub readonly text: List<u8>,
  pub readonly ids: List<WordId>,
  pub readonly lexicon: Lexicon,
  pub readonly survey: Survey,
  // The index of each passage's first word, in rising order.
  passage_starts: List<Int>,
}

// A long text's words are numbered in this many parts at once. Joining them is serial, so more
// parts would be slower.
const max_parts = 4

pub fn parse(source: Str) -> Manuscript { of_bytes(copy source.bytes) else panic("a Str is UTF-8") }

// White space separates words, and a blank line separates passages. Returns none if the text isn't
// UTF-8. No part is made smaller than `min_part_size` bytes, which doesn't affect the words.
pub fn of_bytes(take text: List<u8>, min_part_size: Int = 1 << 17) -> Manuscript? {
  if text.starts_with("\u{feff}") { text[..3].fill(' ') }

  size = (text.size + 1).round_up(64)
  text.reserve_exact(size + padding - text.size)
  text.grow_to(size, ' ')
  part_size = max(size.ceil_div(max_parts), min_part_size).round_up(64)
  (part_bounds, passage_starts) = blank_spaces(edit text, part_size)
  text.grow_by(padding, '\n')

  (ids, lexicon) = number_words(text, part_size, part_bounds)
  if not lexicon.is_utf8() { return none }

  survey = Survey(ids, lexicon.id_count())
  Manuscript { text, ids, lexicon, survey, passage_starts }
}

// Returns how many words start before each part and in all, and where the passages start.
simd fn blank_spaces(edit text: [u8], part_size: Int) -> (List<Int>, List<Int>) {
  var part_bounds = List<Int>(), at = 0
  var passage_starts: List<Int> = [0], word_count = 0, words_at_line_start = 0, carry: u64 = 1
  letters.blank(edit text, (row, line_feeds) => {
    if at == part_bounds.size * part_size { part_bounds.push(word_count) }
    at += row.size

    starts = letters.word_starts(row, edit carry)
    var line_ends = line_feeds
    while line_ends != 0 {
      words = word_count + (starts & (line_ends ^ (line_ends - 1))).count_ones()
      if words == words_at_line_start and passage_starts.last() != words {
        passage_starts.push(words)
      }

      words_at_line_start = words
      line_ends = masks.clear_first_set_bit(line_ends)
    }

    word_count += starts.count_ones()
  })

  if passage_starts.last() == word_count { passage_starts.pop() }
  part_bounds.push(word_count)
  (part_bounds, passage_starts)
}

// Each part gets a lexicon of its own, and the later ones are then added to the first.
fn number_words(text: [u8], part_size: Int, part_bounds: [Int]) -> (List<WordId>, Lexicon) {
  word_count = part_bounds[part_bounds.size - 1]
  var ids = List.filled(word_count, u32(0))
  var lexicons = parallel.map_parts(edit ids, part_bounds, (part, edit part_ids) => {
    number_part(
      text,
      part * part_size,
      if part == 0 { word_count / 8 } else { part_ids.size / 4 },
      edit part_ids,
    )
  })

  var lexicon = lexicons.remove(0)
  new_ids = lexicons.map(later => lexicon.add_all(later))
  parallel.parts(edit ids, part_bounds[1..], (part, edit part_ids) => {
    table = new_ids[part]
    for edit id in part_ids { id = table[id] }
  })

  (ids, lexicon)
}

// Numbers as many words as `ids` has room for, from a row's start.
simd fn number_part(text: [u8], start: Int, expected: Int, edit ids: [WordId]) -> Lexicon {
  var lexicon = Lexicon(expected), count = 0, at = start
  var carry = u64(start == 0 or text[start - 1] == ' ')
  while count < ids.size {
    var starts = letters.word_starts(text[at..at + 64], edit carry)
    while starts != 0 {
      word_at = at + masks.first_set_bit(starts)
      ids[count] = lexicon.add(text, word_at, letters.word_size(text, word_at))
      count += 1
      starts = masks.clear_first_set_bit(starts)
    }

    at += 64
  }

  lexicon
}

// Frees what only collating needs, so that the report can use its memory.
pub fn Manuscript.end_collating(edit self) {
  @text = []
  @survey = Survey([], 0)
}

pub fn Manuscript.passage_count(self) -> Int { @passage_starts.size }

// Passages are numbered from 1. Number 0 comes before the text, and has just word -1.
pub data Passage { number: Int, start: Int, end: Int }

pub inline fn Manuscript.passage(self, number: Int) -> Passage {
  start = @passage_starts.get(number - 1) else -1
  Passage { number, start, end: @passage_starts.get(number) else @ids.size }
}

// The passage that has a word. It's `earliest` or a later one, and usually one of the first two.
pub inline fn Manuscript.passage_of(self, index: Int, earliest: Passage) -> Passage {
  if index < earliest.end { return earliest }
  next = @passage(earliest.number + 1)
  if index < next.end {
    next
  } else {
    @passage(@passage_starts.partition_point(start => start <= index))
  }
}
