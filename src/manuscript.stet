// The base as the collator sees it: a series of words, in passages. With `--loose`, each copy is
// read in the same way.
part proofs/manuscript

import masks
import parallel
import ./letters
import ./lexicon { Lexicon, WordId }
import ./survey { Survey }
import ./proofs/bits
import ./proofs/words { blanked, starts_before, without_bom }

// How many bytes follow the last space of a manuscript's text, so that vectors can run past it.
const padding = 128

pub type Manuscript {
  // Every byte of white space has become a space, and one follows the last word. The padding is of
  // line feeds, which no text has once it's been blanked.
  pub readonly text: List<u8>,
  pub readonly ids: List<WordId>,
  pub readonly lexicon: Lexicon,
  pub readonly survey: Survey,
  // The index of each passage's first word, in rising order.
  passage_starts: List<Int>,
  pub readonly words: ProofOnly<List<List<u8>>>,
}
  // The ids spell the words, and so does the text until collating ends.
  claim @ids.size == @words.size and are_numbered(@lexicon, @ids, @words, 0)
  claim @text.is_empty() or is_text_of(@text, @words) and @survey.ids == @ids

// Whether these are the ids of the words from `first` on.
pub spec fn are_numbered(lexicon: Lexicon, ids: [WordId], all: [List<u8>], first: Int) -> Bool {
  0 <= first <= all.size - ids.size and every k in 0..ids.size {
    lexicon.has(ids[k]) and lexicon.words[ids[k]] == all[first + k]
  }
}

pub spec fn text_end(text: [u8]) -> Int { text.size - padding }

pub spec fn is_text_of(text: [u8], all: [List<u8>]) -> Bool {
  end = text_end(text)
  end > 0
    and text[end - 1] == ' '
    and words.is_letters(text, end, text.size)
    and words.words_in(text[..end]) == all
}

// A long text's words are numbered in this many parts at once. Joining them is serial, so more
// parts would be slower.
const max_parts = 4

pub fn parse(source: Str) -> Manuscript { of_bytes(copy source.bytes) else panic("a Str is UTF-8") }

// White space separates words, and a blank line or U+2029 separates passages. Returns none if the
// text isn't UTF-8. No part is made smaller than `min_part_size` bytes, which doesn't affect the
// words.
pub fn of_bytes(take text: List<u8>, min_part_size: Int = 1 << 17) -> Manuscript? {
  claim if result is some(base) {
    base.words == words.words_of(text) and not base.text.is_empty()
  }

  spec file = text
  if text.starts_with("\u{feff}") { text[..3].fill(' ') }

  size = (text.size + 1).round_up(64)
  text.reserve_exact(size + padding - text.size)
  text.grow_to(size, ' ')
  part_size = max(size.ceil_div(max_parts), min_part_size).round_up(64)
  spec filled = text
  (part_bounds, passage_starts) = blank_spaces(edit text, part_size)
  proof words.spaces_after_add_nothing(without_bom(file), filled, text)
  text.grow_by(padding, '\n')

  (ids, lexicon) = number_words(text, part_size, part_bounds, proof_only(words.words_of(file)))
  if not lexicon.is_utf8() { return none }

  survey = Survey(ids, lexicon.id_count())
  Manuscript { text, ids, lexicon, survey, passage_starts, words: proof_only(words.words_of(file)) }
}

// Returns how many words start before each part and in all, and where the passages start.
simd fn blank_spaces(edit text: [u8], part_size: Int) -> (List<Int>, List<Int>) {
  proved require text.size % 64 == 0 and part_size > 0 and part_size % 64 == 0
  claim text == blanked(old text) and are_part_bounds(result.0, text, text.size, part_size)

  spec done = blanked(text)
  var part_bounds = List<Int>(), at = 0
  var passage_starts: List<Int> = [0], word_count = 0, words_at_line_start = 0, carry: u64 = 1
  letters.blank(edit text, (row, breaks) => {
    invariant at % 64 == 0 and word_count == starts_before(done, at)
    invariant 0 <= at <= done.size and carry == u64(at == 0 or done[at - 1] == ' ')
    invariant at == 0 or part_bounds.size > 0
    invariant every part, bound in part_bounds {
      part * part_size < at and bound == starts_before(done, part * part_size)
    }

    prove row == done[at..at + 64]
    if at == part_bounds.size * part_size { part_bounds.push(word_count) }
    at += row.size

    starts = letters.word_starts(row, edit carry)
    proof words.counts_starts(starts, done, at - 64, 64)
    proof bits.counts_ones(starts, 64)
    var ends = breaks.line_ends | breaks.paragraph_ends
    while ends != 0 {
      so_far = ends ^ (ends - 1)
      words = word_count + (starts & so_far).count_ones()
      ends_passage = words == words_at_line_start or breaks.paragraph_ends & ends & so_far != 0
      if ends_passage and passage_starts.last() != words { passage_starts.push(words) }

      words_at_line_start = words
      ends = masks.clear_first_set_bit(ends)
    }

    word_count += starts.count_ones()
  })

  if passage_starts.last() == word_count { passage_starts.pop() }
  part_bounds.push(word_count)
  (part_bounds, passage_starts)
}

// Each part gets a lexicon of its own, and the later ones are then added to the first.
fn number_words(
  text: [u8],
  part_size: Int,
  part_bounds: [Int],
  all: ProofOnly<List<List<u8>>>,
) -> (List<WordId>, Lexicon) {
  proved require is_text_of(text, all)
    and are_part_bounds(part_bounds, text, text.size - padding, part_size)
  proved require part_size > 0
  claim result.0.size == all.size and are_numbered(result.1, result.0, all, 0)

  proof words.counts_words(text, text.size - padding)
  word_count = part_bounds[part_bounds.size - 1]
  var ids = List.filled(word_count, u32(0))
  var lexicons = parallel.map_parts(edit ids, part_bounds, (part, edit part_ids) => {
    number_part(
      text,
      part * part_size,
      if part == 0 { word_count / 8 } else { part_ids.size / 4 },
      edit part_ids,
      all,
    )
  })

  prove every part in 0..lexicons.size {
    every k in part_bounds[part]..part_bounds[part + 1] {
      lexicons[part].has(ids[k]) and lexicons[part].words[ids[k]] == all[k]
    }
  }

  var lexicon = lexicons.remove(0)
  spec first = lexicon
  spec local_ids = ids
  var new_ids = List<List<WordId>>()
  for done, later in lexicons {
    invariant lexicon.extends(first) and new_ids.size == done
    invariant every part in 0..done { lexicon.translates(lexicons[part], new_ids[part]) }

    new_ids.push(lexicon.add_all(later))
  }

  parallel.parts(edit ids, part_bounds[1..], (part, edit part_ids) => {
    invariant ids.size == all.size and every k in 0..part_bounds[part + 1] {
      lexicon.has(ids[k]) and lexicon.words[ids[k]] == all[k]
    }

    invariant every k in part_bounds[part + 1]..ids.size { ids[k] == local_ids[k] }

    translate(new_ids[part], edit part_ids)
  })

  (ids, lexicon)
}

inline fn translate(table: [WordId], edit ids: [WordId]) {
  claim ids.size == (old ids).size and every k in 0..ids.size { table.get((old ids)[k]) == ids[k] }

  for edit id in ids { id = table[id] }
}

// Numbers as many words as `ids` has room for, from a row's start.
simd fn number_part(
  text: [u8],
  start: Int,
  expected: Int,
  edit ids: [WordId],
  all: ProofOnly<List<List<u8>>>,
) -> Lexicon {
  spec first = starts_before(text, start)
  proved require is_text_of(text, all) and start >= 0 and first + ids.size <= all.size
  claim ids.size == (old ids).size and are_numbered(result, ids, all, first)

  var lexicon = Lexicon(expected), count = 0, at = start
  var carry = u64(start == 0 or text[start - 1] == ' ')
  while count < ids.size {
    invariant 0 <= at <= text.size and carry == u64(at == 0 or text[at - 1] == ' ')
    invariant 0 <= count <= ids.size and first + count == starts_before(text, at)
    invariant are_numbered(lexicon, ids[..count], all, first)

    var starts = letters.word_starts(text[at..at + 64], edit carry)
    spec var done = at
    while starts != 0 {
      invariant at <= done <= at + 64
        and 0 <= count <= ids.size
        and first + count == starts_before(text, done)
      invariant every k in 0..64 {
        has_bit(starts, k) == (at + k >= done and words.starts_word(text, at + k))
      }

      word_at = at + masks.first_set_bit(starts)
      size = letters.word_size(text, word_at)
      edit id = ids[count]
      proof words.no_starts(text, done, word_at)
      proof finds_word(text, all, word_at, size)
      id = lexicon.add(text, word_at, size)
      count += 1
      starts = masks.clear_first_set_bit(starts)
      spec done = word_at + 1
    }

    proof words.no_starts(text, done, at + 64)
    at += 64
  }

  lexicon
}

// Frees what only collating needs, so that the report can use its memory.
pub fn Manuscript.end_collating(edit self) {
  @text = []
  @survey = Survey([], 0)
}

pub simd fn Manuscript.word(self, index: Int) -> Str {
  claim 0 <= index < @words.size and result.bytes == @words[index]

  @lexicon.spelling(@ids[index]).utf8() else panic("words are UTF-8")
}

// The words from `start` up to but not including `end`, with a space between each and the next.
pub fn Manuscript.excerpt(self, start: Int, end: Int) -> Text {
  List.filled_by(end - start, at => @word(start + at)).join(" ")
}

pub fn Manuscript.passage_count(self) -> Int { @passage_starts.size }

// Passages are numbered from 1. Number 0 comes before the text, and has just word -1.
pub data Passage { number: Int, start: Int, end: Int }

pub inline fn Manuscript.passage(self, number: Int) -> Passage {
  start = @passage_starts.get(number - 1) else -1
  Passage { number, start, end: @passage_starts.get(number) else @ids.size }
}

// The passage that has a word. It's `earliest` or a later one, and usually one of the first two.
pub inline fn Manuscript.passage_of(self, index: Int, earliest: Passage) -> Passage {
  if index < earliest.end { return earliest }
  next = @passage(earliest.number + 1)
  if index < next.end {
    next
  } else {
    @passage(@passage_starts.partition_point(start => start <= index))
  }
}
