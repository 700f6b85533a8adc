// What the proofs mean by a text's words.
import ./bits { ones_below }

// The words of a file. White space separates them, and a byte-order mark isn't part of the first.
pub spec fn words_of(file: [u8]) -> [List<u8>] { words_in(blanked(without_bom(file))) }

pub spec fn without_bom(file: [u8]) -> [u8] {
  if file.size >= 3 and file[0] == 0xef and file[1] == 0xbb and file[2] == 0xbf {
    [' ', ' ', ' '] + file[3..]
  } else {
    file
  }
}

// The text with each byte of white space turned into a space.
pub spec fn blanked(text: [u8]) -> [u8] {
  opaque

  claim result.size == text.size
  claim every at in 0..text.size {
    result[at] == if is_white(text, at) { ' ' } else { text[at] }
  }

  range_list(0, text.size).map(at => if is_white(text, at) { ' ' } else { text[at] })
}

pub spec fn is_white(text: [u8], at: Int) -> Bool {
  text.get(at) is some(byte) and (byte == ' ' or '\t' <= byte <= '\r')
    or wide_space_size(text, at) > 0
    or wide_space_size(text, at - 1) > 1
    or wide_space_size(text, at - 2) > 2
}

// The size of the white space beyond ASCII that starts here, or 0 if none does.
pub spec fn wide_space_size(text: [u8], at: Int) -> Int {
  (first, second, third) = (text.get(at) else 0, text.get(at + 1) else 0, text.get(at + 2) else 0)
  if first == 0xc2 and (second == 0x85 or second == 0xa0) { return 2 }
  is_space = first == 0xe1 and second == 0x9a and third == 0x80
    or first == 0xe2
      and second == 0x80
      and (0x80 <= third <= 0x8a or third == 0xa8 or third == 0xa9 or third == 0xaf)
    or first == 0xe2 and second == 0x81 and third == 0x9f
    or first == 0xe3 and second == 0x80 and third == 0x80
  if is_space { 3 } else { 0 }
}

// The words of a text that's been blanked.
pub spec fn words_in(text: [u8]) -> [List<u8>] {
  opaque

  text.parts(' ').filter(part => part.size > 0)
}

pub spec fn is_word(word: [u8]) -> Bool {
  word.size > 0 and every byte in word { byte != ' ' }
}

pub spec fn is_spaces(text: [u8], start: Int, end: Int) -> Bool {
  0 <= start <= end <= text.size and every at in start..end { text[at] == ' ' }
}

pub spec fn is_letters(text: [u8], start: Int, end: Int) -> Bool {
  0 <= start <= end <= text.size and every at in start..end { text[at] != ' ' }
}

// Whether these bytes are a word, and a space follows it.
pub spec fn is_word_at(text: [u8], at: Int, size: Int) -> Bool {
  size > 0 and is_letters(text, at, at + size) and text.get(at + size) == ' '
}

// Whether the text can be cut here without cutting a word.
pub spec fn is_between_words(text: [u8], at: Int) -> Bool {
  0 <= at <= text.size and (at == 0 or at == text.size or text[at - 1] == ' ' or text[at] == ' ')
}

// Whether these bytes are words, with just one space after each.
pub spec fn is_tidy(text: [u8], start: Int, end: Int) -> Bool {
  0 <= start <= end <= text.size
    and (start == end or text[start] != ' ' and text[end - 1] == ' ')
    and every at in start + 1..end { text[at - 1] != ' ' or text[at] != ' ' }
}

pub spec fn starts_word(text: [u8], at: Int) -> Bool {
  0 <= at < text.size and text[at] != ' ' and (at == 0 or text[at - 1] == ' ')
}

// How many words start before this byte.
pub spec fn starts_before(text: [u8], at: Int) -> Int {
  claim result >= 0

  if at <= 0 { 0 } else { starts_before(text, at - 1) + Int(starts_word(text, at - 1)) }
}

pub proof fn no_words(text: [u8], start: Int, end: Int) {
  require is_spaces(text, start, end)
  decreases end - start
  claim words_in(text[start..end]).size == 0

  if start == end {} else {
    no_words(text, start, start)
    no_words(text, start + 1, end)
    splits_at_space(text, start, start, end)
  }
}

proof fn splits_at_space(text: [u8], start: Int, at: Int, end: Int) {
  require 0 <= start <= at < end <= text.size, text[at] == ' '

  (before, after) = (text[start..at], text[at + 1..end])
  claim words_in(text[start..end]) == words_in(before) + words_in(after)

  prove text[start..end] == before + [' '] + after
}

pub proof fn splits(text: [u8], start: Int, at: Int, end: Int) {
  require 0 <= start <= at <= end <= text.size,
    at == start or at == end or is_between_words(text, at)
  claim words_in(text[start..end]) == words_in(text[start..at]) + words_in(text[at..end])

  if start < at < end {
    if text[at] == ' ' {
      splits_at_space(text, start, at, end)
    } else {
      splits_at_space(text, start, at - 1, end)
      splits_at_space(text, start, at - 1, at)
    }
  }
}

// Spaces at the end add no words.
pub proof fn skips_spaces(text: [u8], start: Int, at: Int, end: Int) {
  require 0 <= start <= at, is_spaces(text, at, end)
  claim words_in(text[start..end]) == words_in(text[start..at])

  splits(text, start, at, end)
  no_words(text, at, end)
}

// Passing a word adds it to the words so far.
pub proof fn passes_word(text: [u8], start: Int, at: Int, end: Int) {
  require 0 <= start <= at < end, is_letters(text, at, end), at == start or text[at - 1] == ' '
  claim words_in(text[start..end]) == words_in(text[start..at]) + [text[at..end]]

  splits(text, start, at, end)
}

// Where the letters that run up to `end` start.
pub spec fn word_start(text: [u8], end: Int) -> Int {
  require 0 <= end <= text.size
  claim is_letters(text, result, end) and (result == 0 or text[result - 1] == ' ')

  if end == 0 or text[end - 1] == ' ' { end } else { word_start(text, end - 1) }
}

pub proof fn counts_words(text: [u8], end: Int) {
  require 0 <= end <= text.size
  claim words_in(text[..end]).size == starts_before(text, end)

  if end == 0 { return }

  counts_words(text, end - 1)
  start = word_start(text, end)
  if start == end {
    skips_spaces(text, 0, end - 1, end)
  } else {
    passes_word(text, 0, start, end)
    if start < end - 1 { passes_word(text, 0, start, end - 1) }
  }
}

pub proof fn no_starts(text: [u8], start: Int, end: Int) {
  require start <= end, every at in start..end { not starts_word(text, at) }
  claim starts_before(text, end) == starts_before(text, start)
}

// Whether a mask has a bit for each word that starts in the 64 bytes from here.
pub spec fn has_starts(mask: u64, text: [u8], at: Int) -> Bool {
  every k in 0..64 { has_bit(mask, k) == starts_word(text, at + k) }
}

pub proof fn counts_starts(mask: u64, text: [u8], at: Int, count: Int) {
  require has_starts(mask, text, at), at >= 0, 0 <= count <= 64
  claim starts_before(text, at + count) == starts_before(text, at) + ones_below(mask, count)
}

// A text is blanked with spaces after it, which changes none of its words.
pub proof fn spaces_after_add_nothing(source: [u8], filled: [u8], text: [u8]) {
  require source.size < text.size <= filled.size,
    every at in 0..filled.size { filled[at] == (source.get(at) else ' ') }
  require every at in 0..text.size { text[at] == blanked(filled)[at] }
  claim is_spaces(text, source.size, text.size) and text[..source.size] == blanked(source)
  claim words_in(text) == words_in(blanked(source))

  skips_spaces(text, 0, source.size, text.size)
}

pub proof fn writes_word(before: [u8], after: [u8], start: Int, at: Int, word: [u8]) {
  end = at + word.size + 1

  require is_tidy(before, start, at), is_word(word), end <= after.size, after[end - 1] == ' '
  require every k in 0..at { after[k] == before[k] }
  require after[at..end - 1] == word

  claim is_tidy(after, start, end)
    and words_in(after[start..end]) == words_in(before[start..at]) + [word]

  passes_word(after, start, at, end - 1)
  skips_spaces(after, start, end - 1, end)
}
