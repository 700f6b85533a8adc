// Why the parts of a text are numbered as the whole would be.
part of manuscript

// Each bound but the last is how many words start before its part, and the last is how many there
// are.
spec fn are_part_bounds(bounds: [Int], text: [u8], size: Int, part_size: Int) -> Bool {
  bounds.size > 0
    and bounds[bounds.size - 1] == starts_before(text, size)
    and (size == 0 or bounds.size > 1)
    and every part in 0..bounds.size - 1 {
      0 <= part * part_size < size and bounds[part] == starts_before(text, part * part_size)
    }
}

proof fn finds_word(text: [u8], all: [List<u8>], at: Int, size: Int) {
  require is_text_of(text, all), words.starts_word(text, at), starts_before(text, at) < all.size
  require words.is_letters(text, at, at + size), at + size == text.size or text[at + size] == ' '
  claim words.is_word_at(text, at, size) and all[starts_before(text, at)] == text[at..at + size]

  end = text.size - padding
  words.counts_words(text, end)
  words.passes_word(text, 0, at, at + size)
  words.splits(text, 0, at + size, end)
}
