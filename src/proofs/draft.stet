// Why a draft stays true as it takes in each run, each slip and each piece of a file.
part of draft

// The slips are true, and the words after the last one are the base's up to `row`.
spec fn is_drafted(
  base: [List<u8>],
  witness: [List<u8>],
  slips: [Slip],
  text: [u8],
  text_end: Int,
  row: Int,
) -> Bool {
  opaque

  claim if result {
    0 <= row <= base.size and 0 <= text_end <= text.size and slips.size > 0
  }

  are_true(base, witness, slips, text)
    and slips.last() is some(last)
    and last.text_end == text_end
    and 0 <= text_end <= text.size
    and 0 <= last.start <= last.end <= row <= base.size
    and 0 <= last.column()
    and last.column_end() <= witness.size
    and base[last.end..row] == witness[last.column_end()..]
}

// Whether word `row` is the next one in the base's text.
spec fn is_at(base: [u8], at: Int, row: Int) -> Bool {
  is_after_space(base, at) and row == starts_before(base, at)
}

spec fn is_in_piece(piece: [u8], at: Int, end: Int) -> Bool {
  0 < at <= end < piece.size
    and is_between_words(piece, at)
    and piece[end - 1] == ' '
    and is_letters(piece, end, piece.size)
}

spec fn Drafter.is_true(self, base: [u8]) -> Bool {
  manuscript.is_text_of(base, @base_words)
    and is_at(base, @base_at, @row)
    and is_drafted(@base_words, @words, @slips, @text, @text_end, @row)
}

// Whether it's still true, and has taken in just the piece's words from `start` to `end`.
spec fn Drafter.has_passed(
  self,
  before: Drafter,
  base: [u8],
  piece: [u8],
  start: Int,
  end: Int,
) -> Bool {
  @is_true(base)
    and @base_words == before.base_words
    and 0 <= start <= end <= piece.size
    and @words == before.words + words_in(piece[start..end])
}

proof fn text_ends_rise(base: [List<u8>], witness: [List<u8>], slips: [Slip], text: [u8], k: Int) {
  require are_true(base, witness, slips, text), 0 <= k < slips.size
  decreases slips.size - k
  claim slips[k].text_end <= slips[slips.size - 1].text_end

  if k + 1 < slips.size { text_ends_rise(base, witness, slips, text, k + 1) }
}

proof fn text_after_is_ignored(
  base: [List<u8>],
  witness: [List<u8>],
  slips: [Slip],
  before: [u8],
  after: [u8],
  text_end: Int,
  row: Int,
) {
  require is_drafted(base, witness, slips, before, text_end, row), text_end <= after.size
  require every at in 0..text_end { after[at] == before[at] }
  claim is_drafted(base, witness, slips, after, text_end, row)

  text_ends_rise(base, witness, slips, before, 0)
}

proof fn drafts_run(
  base: [List<u8>],
  witness: [List<u8>],
  slips: [Slip],
  text: [u8],
  text_end: Int,
  row: Int,
  size: Int,
) {
  require is_drafted(base, witness, slips, text, text_end, row), 0 <= size <= base.size - row
  claim is_drafted(base, witness + base[row..row + size], slips, text, text_end, row + size)
}

proof fn drafts_slip(
  base: [List<u8>],
  witness: [List<u8>],
  slips: [Slip],
  before: [u8],
  after: [u8],
  text_start: Int,
  slip: Slip,
  added: [List<u8>],
) {
  require is_drafted(base, witness, slips, before, text_start, slip.start),
    slip.start <= slip.end <= base.size
  require is_tidy(after, text_start, slip.text_end),
    every at in 0..text_start { after[at] == before[at] }
  require words_in(after[text_start..slip.text_end]) == added,
    slip.column() == witness.size,
    slip.word_count == added.size
  require not slip.is_settled or is_lone(base[slip.start..slip.end], added)
  claim is_drafted(base, witness + added, slips + [slip], after, slip.text_end, slip.end)

  text_after_is_ignored(base, witness, slips, before, after, text_start, slip.start)
}

// Whether a piece has the words of the bytes that were read: all of them at the file's end, and
// otherwise those up to the last white space.
spec fn is_cut_from(raw: [u8], is_first: Bool, is_last: Bool, piece: [u8]) -> Bool {
  whole = words.blanked(if is_first { words.without_bom(raw) } else { raw })
  if is_last { return words_in(piece) == words_in(whole) }

  piece.size <= whole.size
    and piece == whole[..piece.size]
    and is_after_space(whole, piece.size)
    and is_letters(whole, piece.size, whole.size)
}

// Whether these are a file's words up to this offset, where it can be cut without cutting a word,
// a wide space or a byte-order mark.
spec fn is_read_to(file: [u8], offset: Int, found: [List<u8>]) -> Bool {
  text = words.without_bom(file)
  is_after_space(words.blanked(text), offset)
    and found == words_in(words.blanked(text)[..offset])
    and words.wide_space_size(text, offset - 1) == 0
    and words.wide_space_size(text, offset - 2) <= 2
    and (offset == 0 or offset >= 3 or text == file)
}

proof fn reads_piece(
  file: [u8],
  offset: Int,
  found: [List<u8>],
  raw: [u8],
  is_last: Bool,
  piece: [u8],
) {
  require is_read_to(file, offset, found), is_cut_from(raw, offset == 0, is_last, piece)
  require offset + raw.size <= file.size, raw == file[offset..offset + raw.size]
  require if is_last { offset + raw.size == file.size } else { raw.size >= 3 }
  claim if is_last {
    found + words_in(piece) == words.words_of(file)
  } else {
    is_read_to(file, offset + piece.size, found + words_in(piece))
  }

  text = words.without_bom(file)
  source = if offset == 0 { words.without_bom(raw) } else { raw }
  size = if is_last { raw.size } else { piece.size }
  prove source == text[offset..offset + raw.size]
  blanks_piece(text, offset, source, size)
  words.splits(words.blanked(text), 0, offset, offset + size)
}

proof fn blanks_piece(text: [u8], offset: Int, source: [u8], size: Int) {
  require 0 <= offset <= text.size - source.size,
    source == text[offset..offset + source.size],
    0 <= size <= source.size
  require words.wide_space_size(text, offset - 1) == 0, words.wide_space_size(text, offset - 2) <= 2

  whole = words.blanked(source)

  require offset + size == text.size
    or is_after_space(whole, size) and is_letters(whole, size, whole.size)

  claim whole[..size] == words.blanked(text)[offset..offset + size]
  claim words.wide_space_size(text, offset + size - 1) == 0
    and words.wide_space_size(text, offset + size - 2) <= 2
}
